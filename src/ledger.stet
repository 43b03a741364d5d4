// The charges for a run of days. Every schedule and statement is a selection of these entries.
import time { Date, YearMonth }
import ./day { Charge, Day }
import ../share/money { Money }

// With no `last`, it never ends.
pub data Period { first: Date, last: Date? }

pub spec fn Period.has(self, date: Date) -> Bool {
  @first <= date and if @last is some(last) { date <= last }
}

pub fn Period.starting(first: Date) -> Period { Period { first, last: none } }

pub fn Period.of(month: YearMonth) -> Period {
  claim every date: Date { result.has(date) == (date.year_month() == month) }

  Period { first: month.first_day(), last: month.last_day() }
}

pub data DatedDay { date: Date, photographer_id: Text, day: Day }

// `is_day_booked` says whether any booking stands on the entry's day.
pub data Entry { date: Date, photographer_id: Text, charge: Charge, is_day_booked: Bool }

// Each of the days' charges, once, under its own date and photographer.
pub spec fn itemized(days: [DatedDay]) -> List<Entry> {
  days.flat_map(dated => dated.day.charges().map(charge => Entry {
    date: dated.date,
    photographer_id: dated.photographer_id,
    charge,
    is_day_booked: dated.day.booking is not none,
  }))
}

// Claims use these three for one desk's or one photographer's part of a total.

pub spec fn charged_to(desk_id: Text, listed: [Entry]) -> Money {
  listed.sum(entry => if entry.charge.booking.desk_id == desk_id { entry.charge.amount } else { 0 })
}

pub spec fn paid_to(id: Text, listed: [Entry]) -> Money {
  listed.sum(entry => if entry.photographer_id == id { entry.charge.amount } else { 0 })
}

pub spec fn earned_by(id: Text, days: [DatedDay]) -> Money {
  days.sum(dated => if dated.photographer_id == id { dated.day.earnings() } else { 0 })
}

pub fn entries(days: [DatedDay]) -> List<Entry> {
  // Over any run of days, the desks are charged what the photographers earn.
  claim result.sum(entry => entry.charge.amount) == days.sum(dated => dated.day.earnings())

  claim identical(result, itemized(days))
  claim every id: Text { paid_to(id, result) == earned_by(id, days) }
  claim every id: Text {
    charged_to(id, result) == days.sum(dated => dated.day.share_of(id))
  }

  var found = List<Entry>()
  for DatedDay { date, photographer_id, day } in days {
    is_day_booked = day.booking is not none
    found += day.charges().map(charge => Entry { date, photographer_id, charge, is_day_booked })
  }

  found
}

// Each total is under a desk's or a photographer's id.
pub data Balance { charged: Map<Text, Money>, earned: Map<Text, Money> }

// The two sides are worked out separately, one from the charges and one from the earnings.
pub fn balance(days: [DatedDay]) -> Balance {
  claim result.charged.values().sum() == result.earned.values().sum()
  claim every id: Text {
    (result.charged.get(id) else 0) == charged_to(id, entries(days))
  }

  claim every id: Text { (result.earned.get(id) else 0) == earned_by(id, days) }

  Balance {
    charged: totals(entries(days)
      .map(entry => Share { id: entry.charge.booking.desk_id, amount: entry.charge.amount })),
    earned: totals(days.map(dated => Share {
      id: dated.photographer_id,
      amount: dated.day.earnings(),
    })),
  }
}

data Share { id: Text, amount: Money }

fn totals(shares: [Share]) -> Map<Text, Money> {
  claim result.values().sum() == shares.sum(share => share.amount)
  claim every id: Text {
    (result.get(id) else 0) == shares.filter(share => share.id == id).sum(share => share.amount)
  }

  var by_id = Map<Text, Money>()
  for share in shares { by_id.get_or_insert(share.id, 0) += share.amount }
  by_id
}
