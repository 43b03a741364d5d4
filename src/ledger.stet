// The charges for a run of days. Every schedule and statement is a selection of these entries.
import time { Date, YearMonth }
import ./day { Charge, Day }
import ../share/money { Money }

// With no `last`, it never ends.
pub data Period { first: Date, last: Date? }

pub fn Period.starting(first: Date) -> Period { Period { first, last: none } }

pub fn Period.of(month: YearMonth) -> Period {
  Period { first: month.first_day(), last: month.last_day() }
}

pub data DatedDay { date: Date, photographer_id: Text, day: Day }

// `is_day_booked` says whether any booking stands on the entry's day.
pub data Entry { date: Date, photographer_id: Text, charge: Charge, is_day_booked: Bool }

pub fn entries(days: [DatedDay]) -> List<Entry> {
  // Over any run of days, the desks are charged what the photographers earn.
  claim result.sum(entry => entry.charge.amount) == days.sum(dated => dated.day.earnings())

  var found = List<Entry>()
  for DatedDay { date, photographer_id, day } in days {
    is_day_booked = day.booking is not none
    found += day.charges().map(charge => Entry { date, photographer_id, charge, is_day_booked })
  }

  found
}

// Each total is under a desk's or a photographer's id.
pub data Balance { charged: Map<Text, Money>, earned: Map<Text, Money> }

// The two sides are worked out separately, one from the charges and one from the earnings.
pub fn balance(days: [DatedDay]) -> Balance {
  claim result.charged.values().sum() == result.earned.values().sum()

  Balance {
    charged: totals(entries(days)
      .map(entry => Share { id: entry.charge.booking.desk_id, amount: entry.charge.amount })),
    earned: totals(days.map(dated => Share {
      id: dated.photographer_id,
      amount: dated.day.earnings(),
    })),
  }
}

data Share { id: Text, amount: Money }

fn totals(shares: [Share]) -> Map<Text, Money> {
  claim result.values().sum() == shares.sum(share => share.amount)

  var by_id = Map<Text, Money>()
  for share in shares { by_id.get_or_insert(share.id, 0) += share.amount }
  by_id
}
