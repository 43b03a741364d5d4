// Shows an editor all that they're agreeing to, and books the day.
import calls
import time { Date }
import widgets/dialog
import widgets/toasts
import ../../src/board { Opening }
import ../../src/bookings
import ./fee_ladder { DatedFeeLadder }
import ./layout { Field }
import ./words

pub view BookingDialog(opening: Opening, today: Date, on.close) {
  live offer = opening.offer
  live decision = calls.deciding_on(@offer)

  <dialog.Dialog aria-label="New booking" on.close={on.close()}>
    <form
      on.submit={
        await Server.bookings.book(@decision.seen, form)
        toasts.show(
          "{opening.photographer} is booked for {words.date(@offer.date)}.",
          kind: :success,
        )
        on.close()
      }
    >
      <h2>"{opening.photographer} · {words.date(@offer.date)}"</h2>
      <Field
        label="Assignment"
        name="story"
        placeholder="What, where and when"
        required
        autofocus
        autocomplete="off"
      />
      <div class="stack">
        <h3>"If you cancel"</h3>
        <DatedFeeLadder terms={@offer.terms} date={@offer.date} today={today}/>
        <small>"These terms are fixed once you book, and only you can cancel."</small>
      </div>
      <footer>
        <button type="button" on.click={on.close()}>"Close"</button>
        <button class="primary">"Book for {words.price(@offer.terms.day_rate)}"</button>
      </footer>
    </form>
  </dialog.Dialog>
}
