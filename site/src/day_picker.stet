// A month of one photographer's days, in which an editor picks the free ones that they want.
import icons { Icon }
import locale
import time { Date, YearMonth }
import ../../src/access { DayStatus }
import ./planning { planning }
import ./words
import ../../src/board

pub view DayPicker(planned: planning, first_month: YearMonth) {
  var month = first_month
  live latest = Server.board.month(planned.step.photographer_id, @month)
  live statuses = @latest else []

  <div class="stack picker" role="group" aria-label="Days to book">
    <div class="row">
      <strong>{locale.date(@month.first_day(), :month_and_year)}</strong>
      <button
        type="button"
        class="icon end"
        aria-label="Previous month"
        on.click={@month = @month.plus_months(-1) else @month}
      >
        <Icon name={icons.chevron_left}/>
      </button>
      <button
        type="button"
        class="icon"
        aria-label="Next month"
        on.click={@month = @month.plus_months(1) else @month}
      >
        <Icon name={icons.chevron_right}/>
      </button>
    </div>
    <div class="days">
      for weekday in 1..=7 { <small>{locale.weekday_name(weekday, short: true)}</small> }
      for _ in 1..@month.first_day().weekday() { <span></span> }
      for i, date in @month.first_day().through(@month.last_day()) key date {
        <DayButton planned={planned} date={date} status={@statuses.get(i) else :not_offered}/>
      }
    </div>
    <small>"Amber days have a fee that the paper owes, which booking them waives."</small>
  </div>
}

view DayButton(planned: planning, date: Date, status: DayStatus) {
  live is_picked = planned.has(date, :add)
  live owed = if status is :free(day) { day.owed } else { 0 }
  live fee_note = if @owed > 0 { ", fee of {words.price(@owed)} owed" } else { "" }

  <button
    type="button"
    class="plain day"
    class.owed={@owed > 0}
    aria-label="Add {words.date_without_year(date)}{@fee_note}"
    aria-pressed={@is_picked}
    disabled={not @is_picked and (status is not :free(_) or planned.has(date, :drop))}
    on.click={planned.toggle(date, :add)}
  >
    "{date.day}"
    if @owed > 0 { <span>"Fee"</span> }
  </button>
}
