import locale
import time { Date }

// A date, drawn as a leaf from a desk calendar.
pub view DateLeaf(date: Date, today: Date) {
  <span class="leaf" role="img" aria-label={locale.date(date, :full)}>
    <span class="month">{locale.date(date, :short_month)}</span>
    <b>"{date.day}"</b>
    <span>{locale.date(date, :short_weekday)}</span>
    if date.year != today.year { <span class="year">"{date.year}"</span> }
  </span>
}
