// A photographer's month. Pressing a date posts it or withdraws it.
import locale
import time { Date, YearMonth }
import ../../src/availability { CalendarDay }
import ../../src/schedule { PhotographerAssignment }
import ./date_leaf { DateLeaf }
import ./layout { Heading, Shell }
import ./month_picker { MonthPicker }
import ./words

view CalendarScreen(month: YearMonth? = none) at "/calendar" in Shell {
  live calendar = await Server.availability.calendar(month)
  live coming = await Server.schedule.for_photographer()

  <main class="flow">
    <Heading
      title="Your dates"
      lead="Press a date to offer it to every desk. Press it again to withdraw it."
    />
    if not @calendar.has_terms {
      <p class="alert warning">
        <span><a href="/terms">"Set your terms"</a> " first, and then you can post dates."</span>
      </p>
    }
    <div class="with-aside">
      <div class="stack">
        <div class="row">
          <MonthPicker screen="calendar" month={@calendar.month}/>
          <MonthButtons days={@calendar.days.filter(day => day.may_change)}/>
        </div>
        <div class="calendar">
          for weekday in 1..=7 {
            <small class="weekday">{locale.weekday_name(weekday, short: true)}</small>
          }
          for _ in 1..@calendar.month.first_day().weekday() { <span class="before-month"></span> }
          for day in @calendar.days {
            <DayButton day={day} is_today={day.date == @calendar.today}/>
          }
        </div>
      </div>
      <ComingUp assignments={@coming.assignments} today={@coming.today}/>
    </div>
  </main>
}

view ComingUp(assignments: [PhotographerAssignment], today: Date) {
  <aside class="stack">
    <h2>"Coming up"</h2>
    if assignments.is_empty() { <p class="empty">"Your bookings will be listed here."</p> }
    <ul class="list">
      for assignment in assignments {
        <li>
          <div>
            <strong>{assignment.story}</strong>
            <small>
              "{assignment.editor}, {assignment.desk} · {words.days_and_total(assignment.days.size, assignment.total)}"
            </small>
            for day in assignment.days {
              <div class="coming-day">
                <DateLeaf date={day.date} today={today}/>
                <div>
                  {words.price(day.day_rate)}
                  <small>
                    "If canceled today, the fee is {words.price(day.earnings_if_canceled)}"
                  </small>
                </div>
              </div>
            }
          </div>
        </li>
      }
    </ul>
  </aside>
}

view MonthButtons(days: [CalendarDay]) {
  live to_post =
    days.filter(day => not day.is_posted and day.date.weekday() <= 5).map(day => day.date)
  live to_withdraw = days.filter(day => day.is_posted).map(day => day.date)

  <div class="row end">
    <button
      disabled={@to_post.is_empty()}
      on.click={await Server.availability.set_dates(@to_post, true)}
    >
      "Post all weekdays"
    </button>
    <button
      class="ghost"
      disabled={@to_withdraw.is_empty()}
      on.click={await Server.availability.set_dates(@to_withdraw, false)}
    >
      "Withdraw all"
    </button>
  </div>
}

view DayButton(day: CalendarDay, is_today: Bool) {
  // A press shows at once, and goes back if the server refuses it.
  live is_posted = Server.availability.set_date.pending_for(day.date)?.is_posted else day.is_posted
  live is_on_offer = @is_posted and day.may_change
  live has_fee = day.booked_by is none and day.earnings > 0

  <button
    class="plain day"
    class.booked={day.booked_by is not none}
    class.owed={@has_fee}
    aria-label={label(day)}
    aria-pressed={@is_on_offer}
    aria-current={if is_today { "date" }}
    disabled={not day.may_change}
    on.click={Server.availability.set_date(day.date, not @is_posted)}
  >
    <time>"{day.date.day}"</time>
    if day.booked_by is some(desk) {
      <strong>{desk}</strong>
      <span class="wide-only">{words.price(day.earnings)}</span>
    } else {
      if @is_on_offer { <span>"Open"</span> }
      if @has_fee {
        <strong>"Fee" <span class="wide-only">" {words.price(day.earnings)}"</span></strong>
      }
    }
  </button>
}

fn label(day: CalendarDay) -> Text {
  date = words.date_without_year(day.date)
  if day.booked_by is some(desk) { return "{date}, booked by {desk}" }
  if day.earnings > 0 { "{date}, canceled for a fee of {words.price(day.earnings)}" } else { date }
}
