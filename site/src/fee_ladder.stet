// Shows how a cancellation fee rises as the date approaches.
import time { Date }
import ../../share/terms { Terms }
import ./words

// A run of days with the same fee, from the most notice to the least. The first has no beginning.
data FeeBand { most_notice: Int?, key least_notice: Int }

fn bands(terms: Terms) -> List<FeeBand> {
  var found = List<FeeBand>(), most_notice: Int? = none
  for step in terms.steps_in_order() {
    days = step.days_before
    if most_notice == days or terms.fee(days) == terms.fee(days + 1) { continue }
    found.push(FeeBand { most_notice, least_notice: days + 1 })
    most_notice = days
  }

  found.push(FeeBand { most_notice, least_notice: 0 })
  found
}

fn FeeBand.in_days(self) -> Text {
  most = @most_notice
    else return if @least_notice == 0 {
      "At any time"
    } else {
      "{@least_notice} or more days before"
    }

  days = most.with_noun("day", "days")
  if most == 0 { return "On the day" }
  if @least_notice == 0 { return "From {days} before" }
  if @least_notice == most { "{days} before" } else { "{@least_notice} to {days} before" }
}

fn FeeBand.in_dates(self, date: Date, today: Date) -> Text {
  if @most_notice == 0 { return "On the day" }
  if @most_notice is some(most) and date.plus_days(-most) is some(first) and first > today {
    return "From {words.date(first, today)}"
  }

  last = date.plus_days(-@least_notice) else panic("it's between today and the date")
  "Through {words.date(last, today)}"
}

// `is_whole_cost` is false if a desk may pay more than these fees, and no rung is then called free.
pub view FeeLadder(terms: Terms, is_whole_cost: Bool = true) {
  <dl class="ladder">
    for band in bands(terms) {
      <Rung terms={terms} band={band} label={band.in_days()} is_whole_cost={is_whole_cost}/>
    }
  </dl>
}

// The fees that still lie ahead for one date.
pub view DatedFeeLadder(terms: Terms, date: Date, today: Date, is_whole_cost: Bool) {
  <dl class="ladder">
    for band in bands(terms) if band.least_notice <= time.days_between(today, date) {
      <Rung
        terms={terms}
        band={band}
        label={band.in_dates(date, today)}
        is_whole_cost={is_whole_cost}
      />
    }
  </dl>
}

view Rung(terms: Terms, band: FeeBand, label: Str, is_whole_cost: Bool) {
  live fee = terms.fee(band.least_notice)

  <div style.background-size="{terms.percent(band.least_notice)}% 100%">
    <dt>{label}</dt>
    <dd>
      {if is_whole_cost { words.fee(@fee) } else { words.price(@fee) }}
    </dd>
  </div>
}

pub view EarlierFeeNote() {
  <small>"These are the booking's own fees. Your desk's earlier fee can come back too."</small>
}
