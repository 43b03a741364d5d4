// Where a manager sets up the newsroom.
import editing { Draft }
import text_search
import widgets/combobox
import widgets/toasts
import ../../src/newsroom { Desk }
import ./layout { Heading, Shell }

view NewsroomScreen() at "/newsroom" in Shell {
  live desks = await Server.newsroom.desks()
  live time_zone = await Server.newsroom.time_zone()

  <main class="flow narrow">
    <Heading
      title="Newsroom"
      lead="Set up your desks and time zone, and then give people their roles."
    />
    <section>
      <h2>"Desks"</h2>
      if @desks.is_empty() {
        <p class="empty">"There are no desks yet. An editor needs one to book for."</p>
      }
      <ul class="list">
        for desk in @desks { <DeskRow desk={desk}/> }
      </ul>
      <form
        class="row"
        on.submit={
          _ = await Server.newsroom.add_desk(form)
          form.reset()
        }
      >
        <div>
          <input name="name" aria-label="New desk" placeholder="Metro, Sports, Culture…" required/>
        </div>
        <button class="primary">"Add desk"</button>
      </form>
    </section>
    <section>
      <h2>"When a day ends"</h2>
      <p class="muted">
        "Cancellation fees rise at midnight in this time zone, wherever people are."
      </p>
      <TimeZoneForm saved={@time_zone}/>
    </section>
  </main>
}

view DeskRow(desk: Desk) {
  var is_renaming = false

  <li tabindex="-1">
    if @is_renaming {
      <RenameForm desk={desk} on.close={@is_renaming = false}/>
    } else {
      <div><strong>{desk.name}</strong></div>
      <button class="ghost small" aria-label="Rename {desk.name}" on.click={@is_renaming = true}>
        "Rename"
      </button>
    }
  </li>
}

view RenameForm(desk: Desk, on.close) {
  var draft = Draft.of(desk.name)

  <form
    class="row"
    edits={edit @draft}
    key={desk.id}
    on.submit={
      await Server.newsroom.rename_desk(desk.id, form)
      on.close()
    }
  >
    <div><input aria-label="Desk name" value={edit @draft} required autofocus/></div>
    <button>"Save name"</button>
    <button type="button" class="ghost" on.click={on.close()}>"Cancel"</button>
  </form>
}

view TimeZoneForm(saved: Text?) {
  var draft = Draft.of(saved)
  var search = ""
  live zones = Server.newsroom.time_zones()
  live options = @zones.map(
    names => names.map(zone_option).filter(option => text_search.contains(option.label, @search))
  )

  <form
    class="row"
    edits={edit @draft}
    key={1}
    on.submit={
      await Server.newsroom.set_time_zone(form)
      toasts.show("The time zone is saved.", kind: :success)
    }
  >
    <div>
      <combobox.SelectField
        value={edit @draft}
        aria-label="Time zone"
        options={@options}
        saved={saved.map(zone_option)}
        required
        on.search={@search = value}
      />
    </div>
    <button>"Save time zone"</button>
  </form>
}

fn zone_option(name: Text) -> combobox.Option {
  combobox.Option { value: name, label: name.replace("_", " ") }
}
