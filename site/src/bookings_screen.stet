// A desk's coming bookings, and what it would cost to cancel each.
import calls
import time { Date }
import widgets/dialog
import widgets/toasts
import ../../share/money { Money }
import ../../src/bookings
import ../../src/schedule { Assignment, BookedDay }
import ./date_leaf { DateLeaf }
import ./fee_ladder { DatedFeeLadder }
import ./layout { Heading, Shell }
import ./words

view BookingsScreen() at "/bookings" in Shell {
  live coming = await Server.schedule.for_desk()

  <main class="flow">
    <Heading
      title="Bookings"
      lead="Your desk's coming days. Only the editor who booked one can cancel it."
    />
    if @coming.assignments.is_empty() {
      <div class="empty">
        <p>"Your desk has nobody booked."</p> <a href="/board">"Find a photographer"</a>
      </div>
    }
    <ul class="list" tabindex="-1">
      for assignment in @coming.assignments {
        <AssignmentRow assignment={assignment} today={@coming.today}/>
      }
    </ul>
  </main>
}

view AssignmentRow(assignment: Assignment, today: Date) {
  <li>
    <div class="story">
      <strong>{assignment.story}</strong>
      <small>
        "{assignment.photographer} · {words.days_and_total(assignment)} · booked by {assignment.editor}"
      </small>
    </div>
    <ul class="days">
      for day in assignment.days { <DayRow assignment={assignment} day={day} today={today}/> }
    </ul>
  </li>
}

view DayRow(assignment: Assignment, day: BookedDay, today: Date) {
  var is_canceling = false

  <li>
    <DateLeaf date={day.date}/>
    <span class="rate">{words.price(day.terms.day_rate)}</span>
    <CancelingCost booked={day} today={today}/>
    <span class="action">
      if assignment.may_change {
        <button
          class="small"
          aria-label="Cancel {assignment.photographer} on {words.date(day.date)}"
          on.click={@is_canceling = true}
        >
          "Cancel…"
        </button>
      }
    </span>
    if @is_canceling {
      <CancelDialog assignment={assignment} day={day} today={today} on.close={@is_canceling = false}/>
    }
  </li>
}

view CancelingCost(booked: BookedDay, today: Date) {
  live fee = booked.quote.fee
  live rises_on = today.through(booked.date).first_where(day => fee_on(booked, day) > @fee)

  <p class="cost">
    <span>"{words.fee(@fee)} to cancel today"</span>
    if @rises_on is some(day) {
      is_tomorrow = today.plus_days(1) == day
      when = if is_tomorrow { "tomorrow" } else { "on {words.date(day)}" }
      <small class.warning={is_tomorrow}>
        "Rises to {words.price(fee_on(booked, day))} {when}"
      </small>
    }
  </p>
}

fn fee_on(booked: BookedDay, day: Date) -> Money {
  booked.terms.fee(time.days_between(day, booked.date))
}

view CancelDialog(assignment: Assignment, day: BookedDay, today: Date, on.close) {
  live decision = calls.deciding_on(day.quote)
  live fee = day.quote.fee

  <dialog.AlertDialog aria-label="Cancellation" on.close={on.close()}>
    <form
      on.submit={
        await Server.bookings.cancel(@decision.seen)
        toasts.show("The booking is canceled.", kind: :success)
      }
    >
      <h2>"Cancel {assignment.photographer} on {words.date(day.date)}?"</h2>
      <p>
        if @fee == 0 {
          "There's no fee for canceling today."
        } else {
          "{assignment.desk} will be charged {words.price(@fee)}. That's waived if any desk rebooks the day and keeps it."
        }
      </p>
      <DatedFeeLadder terms={day.terms} date={day.date} today={today}/>
      <footer>
        <button type="button" autofocus on.click={on.close()}>"Keep the booking"</button>
        <button class="danger">
          if @fee == 0 { "Cancel for free" } else { "Cancel for {words.price(@fee)}" }
        </button>
      </footer>
    </form>
  </dialog.AlertDialog>
}
