// A desk's coming bookings, and what it would cost to cancel each.
import calls
import time { Date }
import widgets/dialog
import widgets/toasts
import ../../share/money { Money }
import ../../src/bookings
import ../../src/schedule { Assignment }
import ./date_leaf { DateLeaf }
import ./fee_ladder { DatedFeeLadder }
import ./layout { Heading, Shell }
import ./words

view BookingsScreen() at "/bookings" in Shell {
  live coming = await Server.schedule.for_desk()

  <main class="flow">
    <Heading
      title="Bookings"
      lead="Your desk's coming days. Only the editor who booked one can cancel it."
    />
    if @coming.assignments.is_empty() {
      <div class="empty">
        <p>"Your desk has nobody booked."</p> <a href="/board">"Find a photographer"</a>
      </div>
    }
    <ul class="list" tabindex="-1">
      for assignment in @coming.assignments {
        <BookingRow assignment={assignment} today={@coming.today}/>
      }
    </ul>
  </main>
}

view BookingRow(assignment: Assignment, today: Date) {
  var is_canceling = false

  <li>
    <DateLeaf date={assignment.date}/>
    <div class="story">
      <strong>{assignment.story}</strong>
      <small>
        "{assignment.photographer} · {words.price(assignment.terms.day_rate)} · booked by {assignment.editor}"
      </small>
    </div>
    <CancelingCost assignment={assignment} today={today}/>
    <span class="action">
      if assignment.may_cancel {
        <button
          class="small"
          aria-label="Cancel {assignment.photographer} on {words.date(assignment.date)}"
          on.click={@is_canceling = true}
        >
          "Cancel…"
        </button>
      }
    </span>
    if @is_canceling {
      <CancelDialog assignment={assignment} today={today} on.close={@is_canceling = false}/>
    }
  </li>
}

view CancelingCost(assignment: Assignment, today: Date) {
  live fee = assignment.quote.fee
  live rises_on = today.through(assignment.date).first_where(day => fee_on(assignment, day) > @fee)

  <p class="cost">
    <span>"{words.fee(@fee)} to cancel today"</span>
    if @rises_on is some(day) {
      is_tomorrow = today.plus_days(1) == day
      when = if is_tomorrow { "tomorrow" } else { "on {words.date(day)}" }
      <small class.warning={is_tomorrow}>
        "Rises to {words.price(fee_on(assignment, day))} {when}"
      </small>
    }
  </p>
}

fn fee_on(assignment: Assignment, day: Date) -> Money {
  assignment.terms.fee(time.days_between(day, assignment.date))
}

view CancelDialog(assignment: Assignment, today: Date, on.close) {
  live decision = calls.deciding_on(assignment.quote)
  live fee = assignment.quote.fee

  <dialog.AlertDialog aria-label="Cancellation" on.close={on.close()}>
    <form
      on.submit={
        await Server.bookings.cancel(@decision.seen)
        toasts.show("The booking is canceled.", kind: :success)
      }
    >
      <h2>"Cancel {assignment.photographer} on {words.date(assignment.date)}?"</h2>
      <p>
        if @fee == 0 {
          "There's no fee for canceling today."
        } else {
          "{assignment.desk} will be charged {words.price(@fee)}. That's waived if any desk rebooks the day and keeps it."
        }
      </p>
      <DatedFeeLadder terms={assignment.terms} date={assignment.date} today={today}/>
      <footer>
        <button type="button" autofocus on.click={on.close()}>"Keep the booking"</button>
        <button class="danger">
          if @fee == 0 { "Cancel for free" } else { "Cancel for {words.price(@fee)}" }
        </button>
      </footer>
    </form>
  </dialog.AlertDialog>
}
