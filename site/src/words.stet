// How the screens word things, so that they all do it alike.
import locale
import time { Date }
import ../../share/money { currency, Money }
import ../../src/roles { Role }

pub table role(held: Role) -> Str {
  :newcomer     => "No role yet"
  :photographer => "Photographer"
  :editor       => "Editor"
  :manager      => "Manager"
}

pub fn price(amount: Money) -> Text { locale.money(amount, currency) }

pub fn fee(amount: Money) -> Text {
  if amount == 0 { "Free" } else { price(amount) }
}

// As in "Fri, Mar 5".
pub fn date(day: Date) -> Text {
  "{locale.date(day, :short_weekday)}, {locale.date(day, :month_and_day)}"
}
