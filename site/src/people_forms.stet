// The dialogs in which a manager invites someone, or changes what they do.
import editing { Draft }
import widgets/dialog
import ../../src/newsroom { Desk }
import ../../src/people { Job, Person }
import ../../src/roles { Role }
import ./layout { Field }
import ./words

pub view InviteDialog(desks: [Desk], on.close) {
  var draft = Draft<Job>.blank()

  <dialog.Dialog aria-label="Invitation" on.close={on.close()}>
    <form
      edits={edit @draft}
      key={1}
      on.submit={
        await Server.people.invite(form)
        on.close()
      }
    >
      <h2>"Send an invitation"</h2>
      <Field label="Their name" name="name" required autocomplete="off"/>
      <Field label="Their email" name="email" type="email" required autocomplete="off"/>
      <JobFields job={edit @draft} desks={desks}/>
      <footer>
        <button type="button" on.click={on.close()}>"Cancel"</button>
        <button class="primary">"Invite"</button>
      </footer>
    </form>
  </dialog.Dialog>
}

pub view JobDialog(person: Person, desks: [Desk], on.close) {
  var draft = Draft.of(person.job)

  <dialog.Dialog aria-label="Role and desk" on.close={on.close()}>
    <form
      edits={edit @draft}
      key={person.id}
      on.submit={
        await Server.people.set_job(person.id, form)
        on.close()
      }
    >
      <h2>{person.name}</h2>
      <JobFields job={edit @draft} desks={desks}/>
      <footer>
        <button type="button" on.click={on.close()}>"Cancel"</button>
        <button class="primary">"Save"</button>
      </footer>
    </form>
  </dialog.Dialog>
}

view JobFields(edit job: Draft<Job>, desks: [Desk]) {
  <label>
    "Their role"
    <select value={edit @job.role}>
      for role in Role.all { <option value={role.name}>{words.role(role)}</option> }
    </select>
    if @job.role.value() is some(:manager) {
      <small>"A manager can demote or disable any other manager, including you."</small>
    }
  </label>
  if @job.role.value() is some(:editor) {
    <label>
      "Their desk"
      <select value={edit @job.desk_id}>
        <option value="">"Choose a desk"</option>
        for desk in desks { <option value={desk.id}>{desk.name}</option> }
      </select>
    </label>
  }
}
