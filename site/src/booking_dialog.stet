// Shows an editor all that they're agreeing to, and books the day.
import calls
import locale
import time { Date }
import widgets/dialog
import widgets/toasts
import ../../src/board { Opening }
import ../../src/bookings
import ./fee_ladder { DatedFeeLadder }
import ./layout { Field }
import ./owed_days { extra_cost, Saving }
import ./words

// `owed` is every day that the paper owes a fee for. `on.choose` switches to one of them.
pub view BookingDialog(
  opening: Opening,
  owed: [Opening],
  today: Date,
  on.choose: Opening,
  on.close,
) {
  live date = opening.offer.date
  var story = ""

  <dialog.Dialog aria-label="New booking" on.close={on.close()}>
    <div class="stack">
      <hgroup><h2>{opening.photographer}</h2><p>{locale.date(@date, :full)}</p></hgroup>
      if opening.owed > 0 {
        <Saving opening={opening}/>
      } else {
        for other in owed if other.offer.date == @date key other.offer.photographer_id {
          <Suggestion opening={other} on.choose={on.choose(other)}/>
        }
      }
      if opening.offer.terms.day_rate > opening.usual_rate {
        <small>
          "{opening.photographer} now charges {words.price(opening.usual_rate)}, but a day isn't sold for less than the fee that it has already earned."
        </small>
      }
      <BookingForm
        key={opening.offer.photographer_id}
        opening={opening}
        today={today}
        story={edit @story}
        on.close={on.close()}
      />
    </div>
  </dialog.Dialog>
}

view Suggestion(opening: Opening, on.choose) {
  <div class="alert warning">
    <p>
      "The paper already owes {opening.photographer} {words.price(opening.owed)} for this date, "
      "so booking them adds {words.price(extra_cost(opening))}. "
      <button class="link" on.click={on.choose()}>"Book {opening.photographer} instead"</button>
    </p>
  </div>
}

view BookingForm(opening: Opening, today: Date, edit story: Text, on.close) {
  live offer = opening.offer
  live decision = calls.deciding_on(@offer)

  <form
    on.submit={
      await Server.bookings.book(@decision.seen, form)
      toasts.show("{opening.photographer} is booked for {words.date(@offer.date)}.", kind: :success)
      on.close()
    }
  >
    <Field
      label="Assignment"
      name="story"
      value={edit @story}
      placeholder="What, where and when"
      required
      autofocus
      autocomplete="off"
    />
    <div class="stack">
      <h3>"If you cancel"</h3>
      <DatedFeeLadder terms={@offer.terms} date={@offer.date} today={today}/>
      <small>"These terms are fixed once you book, and only you can cancel."</small>
    </div>
    <footer>
      <button type="button" on.click={on.close()}>"Close"</button>
      <button class="primary">"Book for {words.price(@offer.terms.day_rate)}"</button>
    </footer>
  </form>
}
