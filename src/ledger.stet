// The charges for a run of days. Every schedule and statement is a selection of these entries.
import time { Date, YearMonth }
import ./day { Charge, Day }

// With no `last`, it never ends.
pub data Period { first: Date, last: Date? }

pub fn Period.starting(first: Date) -> Period { Period { first, last: none } }

pub fn Period.of(month: YearMonth) -> Period {
  Period { first: month.first_day(), last: month.last_day() }
}

pub data DatedDay { date: Date, photographer_id: Text, day: Day }

// `is_day_booked` says whether any booking stands on the entry's day.
pub data Entry { date: Date, photographer_id: Text, charge: Charge, is_day_booked: Bool }

pub fn entries(days: [DatedDay]) -> List<Entry> {
  // Over any run of days, the desks are charged what the photographers earn.
  claim result.sum(entry => entry.charge.amount) == days.sum(dated => dated.day.earnings())

  var found = List<Entry>()
  for DatedDay { date, photographer_id, day } in days {
    is_day_booked = day.booking is not none
    found += day.charges().map(charge => Entry { date, photographer_id, charge, is_day_booked })
  }

  found
}
