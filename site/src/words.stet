// How the screens word things, so that they all do it alike.
import locale
import time { Date }
import ../../share/money { currency, Money }
import ../../src/roles { Role }
import ../../src/statements { LineKind }

pub table role(held: Role) -> Str {
  :newcomer     => "No role yet"
  :photographer => "Photographer"
  :editor       => "Editor"
  :manager      => "Manager"
}

pub table line_kind(kind: LineKind) -> Str {
  :day_rate    => "Day rate"
  :fee         => "Cancellation fee"
  :reduced_fee => "Fee reduced by a later one"
  :waived_fee  => "Fee waived, day rebooked"
  :no_fee      => "No fee"
}

pub fn price(amount: Money) -> Text { locale.money(amount, currency) }

pub fn fee(amount: Money) -> Text {
  if amount == 0 { "Free" } else { price(amount) }
}

// As in "Fri, Mar 5", or "Fri, Mar 3, 2028" in another year than the newsroom's. It follows the
// browser's language, so the server can't share it, and has `plans.short_date` to match.
pub fn date(day: Date, today: Date) -> Text {
  if day.year == today.year { return date_without_year(day) }
  "{locale.date(day, :short_weekday)}, {locale.date(day, :medium)}"
}

// For a month or a week that has its year above it.
pub fn date_without_year(day: Date) -> Text {
  "{locale.date(day, :short_weekday)}, {locale.date(day, :month_and_day)}"
}

// As in "Fri, Mar 5" or "3 days".
pub fn dates(days: [Date], today: Date) -> Text {
  if days is [only] { date(only, today) } else { "{days.size} days" }
}

// As in "$400.00" or "3 days, $1,200.00".
pub fn days_and_total(count: Int, total: Money) -> Text {
  if count == 1 { price(total) } else { "{count} days, {price(total)}" }
}
