// Shows an editor all that they're agreeing to, and books the day.
import locale
import widgets/dialog
import widgets/toasts
import ../../share/money { Money }
import ../../share/plan { Pick, Step }
import ../../src/board { Opening }
import ./layout { Field }
import ./owed_days { extra_cost, Saving }
import ./planning { planning, PlanSummary }
import ./words

// `owed` is every day that the paper owes a fee for. `on.choose` switches to one of them.
pub view BookingDialog(opening: Opening, owed: [Opening], on.choose: Opening, on.close) {
  live date = opening.offer.date
  var story = ""
  live planned = planning(Step {
    photographer_id: opening.offer.photographer_id,
    picks: [Pick { date: @date, move: :add }],
  })

  <dialog.Dialog aria-label="New booking" on.close={on.close()}>
    <div class="stack">
      <hgroup><h2>{opening.photographer}</h2><p>{locale.date(@date, :full)}</p></hgroup>
      if opening.owed > 0 {
        <Saving opening={opening}/>
      } else {
        for other in owed if other.offer.date == @date key other.offer.photographer_id {
          <Suggestion opening={other} on.choose={on.choose(other)}/>
        }
      }
      <BookingForm
        key={opening.offer.photographer_id}
        photographer={opening.photographer}
        planned={@planned}
        story={edit @story}
        on.close={on.close()}
      />
    </div>
  </dialog.Dialog>
}

view Suggestion(opening: Opening, on.choose) {
  <div class="alert warning">
    <p>
      "The paper already owes {opening.photographer} {words.price(opening.owed)} for this date, "
      "so booking them adds {words.price(extra_cost(opening))}. "
      <button class="link" on.click={on.choose()}>"Book {opening.photographer} instead"</button>
    </p>
  </div>
}

view BookingForm(photographer: Str, planned: planning, edit story: Text, on.close) {
  live lines = planned.plan?.lines else []
  live days = @lines.filter_map(line => if line.effect is :adds(day) { day } else { none })

  <form
    on.submit={
      dates = words.dates(@lines.map(line => line.date))
      await planned.book(form)
      toasts.show("{photographer} is booked for {dates}.", kind: :success)
      on.close()
    }
  >
    <Field
      label="Assignment"
      name="story"
      value={edit @story}
      placeholder="What, where and when"
      required
      autofocus
      autocomplete="off"
    />
    <PlanSummary planned={planned} photographer={photographer}/>
    <footer>
      <button type="button" on.click={on.close()}>"Close"</button>
      <button class="primary" disabled={not planned.is_ready}>
        "Book"
        if not @days.is_empty() {
          " for {words.price(@days.sum(day => Money(day.terms.day_rate)))}"
        }
      </button>
    </footer>
  </form>
}
