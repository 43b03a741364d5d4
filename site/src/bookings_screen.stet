// A desk's coming bookings, and what it would cost to cancel each.
import time { Date }
import ../../src/schedule { DeskAssignment, DeskDay }
import ./canceling
import ./change_dialog { ChangeDialog }
import ./correction_dialog { CorrectionDialog }
import ./date_leaf { DateLeaf }
import ./layout { Heading, Shell }
import ./words

view BookingsScreen() at "/bookings" in Shell {
  live coming = await Server.schedule.for_desk()
  var changing: (DeskAssignment, List<Date>)? = none
  var correcting: DeskAssignment? = none

  <main class="flow">
    <Heading
      title="Bookings"
      lead="Your desk's coming days. Only the editor who booked an assignment can change it."
    />
    if @coming.assignments.is_empty() {
      <div class="empty">
        <p>"Your desk has nobody booked."</p> <a href="/board">"Find a photographer"</a>
      </div>
    }
    <ul class="list" tabindex="-1">
      for assignment in @coming.assignments {
        <AssignmentRow
          assignment={assignment}
          today={@coming.today}
          on.change={@changing = (assignment, value)}
          on.correct={@correcting = assignment}
        />
      }
    </ul>
    if @changing is some((chosen, first_drops)) {
      <ChangeDialog
        key={chosen.id}
        assignment={latest(chosen, @coming.assignments)}
        first_drops={first_drops}
        today={@coming.today}
        on.close={@changing = none}
      />
    }
    if @correcting is some(chosen) {
      <CorrectionDialog
        key={chosen.id}
        assignment={latest(chosen, @coming.assignments)}
        on.close={@correcting = none}
      />
    }
  </main>
}

// A dialog stays open if its assignment ends meanwhile, to say so.
fn latest(chosen: DeskAssignment, coming: [DeskAssignment]) -> DeskAssignment {
  coming.first_where(it => it.id == chosen.id) else DeskAssignment { ..chosen, days: [] }
}

// `on.change` is given the days to start out dropping.
view AssignmentRow(assignment: DeskAssignment, today: Date, on.change: List<Date>, on.correct) {
  <li>
    <div class="story">
      <strong>{assignment.story}</strong>
      <small>
        "{assignment.photographer} · {words.days_and_total(assignment.days.size, assignment.total)} · booked by {assignment.editor}"
      </small>
      if assignment.may_change {
        <div class="row">
          <button class="small" aria-label="Change {assignment.story}" on.click={on.change([])}>
            "Change days…"
          </button>
          <button class="small" aria-label="Correct {assignment.story}" on.click={on.correct()}>
            "Correct description…"
          </button>
        </div>
      }
    </div>
    <ul class="days">
      for day in assignment.days {
        <DayRow assignment={assignment} day={day} today={today} on.cancel={on.change([day.date])}/>
      }
    </ul>
  </li>
}

view DayRow(assignment: DeskAssignment, day: DeskDay, today: Date, on.cancel) {
  <li>
    <DateLeaf date={day.date} today={today}/>
    <span class="rate">{words.price(day.terms.day_rate)}</span>
    <CancelingCost assignment={assignment} booked={day} today={today}/>
    <span class="action">
      if assignment.may_change {
        <button
          class="small"
          aria-label="Cancel {assignment.photographer} on {words.date(day.date, today)}"
          on.click={on.cancel()}
        >
          "Cancel…"
        </button>
      }
    </span>
  </li>
}

view CancelingCost(assignment: DeskAssignment, booked: DeskDay, today: Date) {
  <p class="cost">
    <span>{canceling.cost_today(assignment.payer, booked.cost)}</span>
    if booked.rise is some(rise) {
      is_tomorrow = today.plus_days(1) == rise.date
      when = if is_tomorrow { "tomorrow" } else { "on {words.date(rise.date, today)}" }
      <small class.warning={is_tomorrow}>"Rises to {words.price(rise.cost)} {when}"</small>
    }
    if canceling.caveat(assignment.payer, assignment.desk) is some(caveat) {
      <small>{caveat}</small>
    }
  </p>
}
