import icons { Icon }
import locale
import time { YearMonth }

// Links to the months on either side of the one that a screen shows.
pub view MonthPicker(screen: Str, month: YearMonth) {
  <div class="row month-picker">
    if month.plus_months(-1) is some(previous) {
      <a class="button icon" href="/{screen}?month={previous}" aria-label="Previous month">
        <Icon name={icons.chevron_left}/>
      </a>
    }
    <h2>{locale.date(month.first_day(), :month_and_year)}</h2>
    if month.plus_months(1) is some(next) {
      <a class="button icon" href="/{screen}?month={next}" aria-label="Next month">
        <Icon name={icons.chevron_right}/>
      </a>
    }
  </div>
}
