// How the screens word what canceling costs. An editor who has moved is only sent the booking's own
// fee, so they're told that their old desk may pay more, and never that canceling is free.
import time { Date }
import ../../share/money { Money }
import ../../share/plan { Drop, Payer, Plan }
import ./fee_ladder { DatedFeeLadder, EarlierFeeNote }
import ./words

// ## One day

pub fn cost_today(payer: Payer, cost: Money) -> Text {
  match payer {
    :own_desk(_) => "{words.fee(cost)} to cancel today"
    :old_desk => "The booking's fee is {words.price(cost)} today"
  }
}

pub fn caveat(payer: Payer, desk: Str) -> Text? {
  if payer is :old_desk { may_pay_more(desk) } else { none }
}

fn may_pay_more(desk: Str) -> Text { "{desk} may pay more, if an earlier fee comes back." }

pub fn drop_fee(payer: Payer, drop: Drop) -> Text {
  if drop.fee == 0 and is_whole_cost(payer, drop) {
    "No fee"
  } else {
    "{words.price(drop.fee)} fee"
  }
}

// Whether the booking's own fee is known to be all that the desk would pay.
fn is_whole_cost(payer: Payer, drop: Drop) -> Bool { payer is :own_desk(_) and drop.returning == 0 }

// ## A step that only drops days

pub type Canceling { payer: Payer, today: Date, drops: List<(Date, Drop)> }

// It's none if the plan drops no day.
pub fn Canceling.of(shown: Plan) -> Canceling? {
  drops = shown.lines.filter_map(line => {
    if line.effect is :drops(drop) { (line.date, copy drop) } else { none }
  })

  if drops.is_empty() { none } else { Canceling { payer: shown.payer, today: shown.today, drops } }
}

fn Canceling.cost(self) -> Money { @drops.sum(((_, drop)) => drop.cost()) }

fn Canceling.sentence(self, desk: Str) -> Text {
  match @payer {
    :old_desk => "{cost_today(@payer, @cost())}. {may_pay_more(desk)}"
    :own_desk(_) if @cost() == 0 => "There's no fee for canceling today."
    :own_desk(_) => "{desk} will be charged {words.price(@cost())}. A day's fee is waived if any desk rebooks it and keeps it."
  }
}

pub fn Canceling.button(self) -> Text {
  if @cost() > 0 { return "Cancel for {words.price(@cost())}" }
  match @payer {
    :own_desk(_) => "Cancel for free"
    :old_desk => "Confirm the cancellation"
  }
}

pub fn Canceling.toast(self) -> Text {
  if @drops.size == 1 { "The booking is canceled." } else { "{@drops.size} days are canceled." }
}

// `desk` is the name of the desk that pays. A single day also gets its table of fees.
pub view CancelingSummary(canceling: Canceling, desk: Str) {
  <p>{canceling.sentence(desk)}</p>
  if canceling.drops is [(date, drop)] {
    <DatedFeeLadder
      terms={drop.terms}
      date={date}
      today={canceling.today}
      is_whole_cost={is_whole_cost(canceling.payer, drop)}
    />
    if drop.returning > 0 { <EarlierFeeNote/> }
  }
}
