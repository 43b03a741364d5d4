// What an editor has picked, and what that would do. They confirm the plan that they were shown.
import time { Date }
import ./money { Money }
import ./terms { Amount, Terms }

// The most booked days that an assignment can have from today on.
pub const max_days = 31

// Which desk pays for an assignment that an editor can see. It's their old one if they've moved
// since they booked it. They then can't add days, or see that desk's other charges.
pub type Payer = own_desk(id: Text) | old_desk

pub type Move = add | drop
pub data Pick { key date: Date, move: Move }

// With no `assignment_id`, this books a new assignment.
pub data Step { photographer_id: Text, assignment_id: Text? = none, picks: List<Pick> }

// `owed` is the fee that booking the day waives, and `owed_by_desk` is the part of that which falls
// on the desk that's asking.
pub data FreeDay { terms: Terms, owed: Amount, owed_by_desk: Amount }

// `booking_id` is the booking that it ends, and `returning` is how much of the desk's earlier fees
// for the day would come back.
pub data Drop { booking_id: Text, terms: Terms, fee: Amount, returning: Amount }

// What the desk is left paying for the day.
pub fn Drop.cost(self) -> Money { Money(@fee) + @returning }

pub table Obstacle | words: Str {
  passed           | "Now in the past"
  taken            | "Already booked"
  withdrawn        | "Not on offer"
  not_held         | "No longer in this assignment"
}

pub type Effect = adds(FreeDay) | drops(Drop) | blocked(Obstacle)
pub data PlanLine { key date: Date, effect: Effect }

// A day from today on that an assignment has, or has had. `drops` counts its cancellations, so that
// a day that was dropped and added again isn't taken for the one that the editor saw.
pub data AssignedDay { date: Date, is_booked: Bool, drops: Int }

pub data Plan {
  step: Step,
  today: Date,
  desk: Text,
  payer: Payer,
  usual_rate: Money?,
  assigned: List<AssignedDay>,
  lines: List<PlanLine>,  // One for each pick.
}

pub fn PlanLine.desk_change(self) -> Money {
  match @effect {
    :adds(day) => Money(day.terms.day_rate) - day.owed_by_desk
    :drops(drop) => drop.cost() - drop.terms.day_rate
    :blocked(_) => 0
  }
}

// A day that was dropped and added again is another booking, but may cost just the same.
fn PlanLine.has_figures_of(self, other: PlanLine) -> Bool {
  if @effect is :drops(own) and other.effect is :drops(theirs) {
    return @date == other.date and own == Drop { ..theirs, booking_id: own.booking_id }
  }

  self == other
}

// How much the desk's charges go up, over all months.
pub fn Plan.desk_change(self) -> Money { @lines.sum(line => line.desk_change()) }

// Whether it can be carried out, and would do just what the editor saw. A kept day that has passed
// since then makes no difference.
pub fn Plan.is_as_seen(self, seen: Plan) -> Bool {
  @lines.all(line => line.effect is not :blocked(_))
    and @lines == seen.lines
    and @payer == seen.payer
    and @assigned == seen.assigned.filter(day => day.date >= @today)
}

// Tells the editor which dates aren't as they saw them.
pub fn Plan.what_changed(self, seen: Plan, format: fn(Date) -> Text) -> Text {
  repriced = @lines.filter(line => {
    line.effect is not :blocked(_) and not seen.lines.any(earlier => earlier.has_figures_of(line))
  })

  altered = @assigned.filter(day => not seen.assigned.has(day))
  [
    "Nothing was saved.",
    obstacles(@lines, format),
    listing("The terms or the fee have changed", repriced.map(line => line.date), format),
    listing("The assignment was changed elsewhere", altered.map(day => day.date), format),
    if @payer == seen.payer { "" } else { " You've moved desks." },
    " Check the new figures, and confirm again.",
  ].join("")
}

// The code of the refusal that has that message.
pub const stale = "stale"

// As in " Already booked: Tue, Mar 9; Wed, Mar 10.", and empty if nothing is in the way.
pub fn obstacles(lines: [PlanLine], format: fn(Date) -> Text) -> Text {
  Obstacle.all
    .map(obstacle => {
      dates = lines.filter(line => line.effect == :blocked(obstacle)).map(line => line.date)
      listing(obstacle.words, dates, format)
    })
    .join("")
}

fn listing(heading: Str, dates: [Date], format: fn(Date) -> Text) -> Text {
  if dates.is_empty() { "" } else { " {heading}: {dates.sorted().map(format).join("; ")}." }
}
