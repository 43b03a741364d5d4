// A photographer's prices. The page uses this to show the same fees that the server charges.
import ./money { Money }

pub type Rate = Money where 1 <= it <= 100_000, "Enter a day rate from 1 to 100,000."

// A day rate or a part of one.
pub type Amount = Money where 0 <= it <= 100_000

pub type DaysBefore = Int where 0 <= it <= 90, "Enter from 0 to 90 days."
pub type Percent = Int where 0 <= it <= 100, "Enter a whole percentage, up to 100."

// Canceling with this much notice, or less, costs this share of the day rate.
pub data FeeStep { days_before: DaysBefore, percent: Percent }

pub const max_steps = 5

pub data Terms { day_rate: Rate, steps: List<FeeStep> }

// `notice` is the number of days from the cancellation to the booked date, so 0 on the day itself.
pub fn Terms.percent(self, notice: Int) -> Percent {
  // It's the highest of the steps that have been reached, or nothing if none has.
  claim every step in @steps {
    if notice <= step.days_before { step.percent <= result }
  }

  claim result == 0 or any step in @steps { notice <= step.days_before and step.percent == result }

  var highest: Percent = 0
  for step in @steps {
    if notice <= step.days_before and step.percent > highest { highest = step.percent }
  }

  highest
}

pub fn Terms.fee(self, notice: Int) -> Amount {
  claim result <= @day_rate

  // It's the nearest cent, and half a cent goes to the photographer.
  claim -50 < result.units * 100 - @day_rate.units * @percent(notice) <= 50

  Money.units((@day_rate.units * @percent(notice) + 50) / 100)
}

pub proof fn fee_never_falls(terms: Terms, longer_notice: Int, shorter_notice: Int) {
  claim if shorter_notice <= longer_notice { terms.fee(longer_notice) <= terms.fee(shorter_notice) }
}

// A step that doesn't raise the fee would have no effect, so it's probably a typing mistake.
pub fn Terms.has_rising_steps(self) -> Bool {
  steps = @steps_in_order()
  for i in 1..steps.size {
    (earlier, later) = (steps[i - 1], steps[i])
    if earlier.days_before == later.days_before or earlier.percent >= later.percent { return false }
  }

  true
}

// The steps in the order that they're reached.
pub fn Terms.steps_in_order(self) -> List<FeeStep> { @steps.sorted_by(step => -step.days_before) }
