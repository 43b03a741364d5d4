// Lets an editor correct an assignment's description.
import calls
import widgets/dialog
import widgets/toasts
import ../../src/corrections { Description }
import ../../src/schedule { DeskAssignment }
import ./layout { Field }

pub view CorrectionDialog(assignment: DeskAssignment, on.close) {
  var story: Text = assignment.story
  var first_seen = assignment.corrections
  live decision = calls.deciding_on(Description {
    photographer_id: assignment.photographer_id,
    assignment_id: assignment.id,
    story: assignment.story,
    corrections: assignment.corrections,
  })

  <dialog.Dialog aria-label="Correction" on.close={on.close()}>
    <form
      on.submit={
        await Server.corrections.correct(@decision.seen, form)
        toasts.show("The description is saved.", kind: :success)
        on.close()
      }
    >
      <hgroup>
        <h2>"Correct the description"</h2><p>"{assignment.photographer}, for {assignment.desk}"</p>
      </hgroup>
      if assignment.corrections != @first_seen {
        <p class="alert warning" role="status">
          <span>
            "It was corrected elsewhere, and is now: " <strong>{assignment.story}</strong>
          </span>
        </p>
      }
      <Field
        label="Description"
        name="story"
        value={edit @story}
        placeholder="What, where and when"
        required
        autofocus
        autocomplete="off"
      />
      <small>
        "If you change it, {assignment.photographer} gets a mail. Months that have ended keep their wording."
      </small>
      <footer>
        <button type="button" on.click={on.close()}>"Keep it as it is"</button>
        <button class="primary">"Save description"</button>
      </footer>
    </form>
  </dialog.Dialog>
}
