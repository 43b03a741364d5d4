// Works out what booking or changing an assignment would do, before the editor confirms it.
part plan_rules

import calls
import time { Date }
import zone
import server/backend { Now, User }
import ../share/money { Money }
import ../share/plan { AssignedDay, Effect, max_days, obstacles, Pick, Plan, PlanLine, Step }
import ./access { Editor }
import ./day { Booking }
import ./state { opened, State }

// A page keeps showing a query's last result if a later run fails. So a step that has stopped being
// possible gets an answer, which takes its plan off the screen.
pub type Preview = planned(Plan) | refused(reason: Text)

export query preview(user: User, db: State, now: Now, step: Step) -> Preview {
  claim if succeeds {
    access.editor(db, user) returns editor and match result {
      :planned(shown) => shown.step == step and is_true(shown, db, editor, db.today(now))
      :refused(_) => not is_allowed(db, editor, db.today(now), step)
    }
  }

  :planned(plan_for(db, access.editor(db, user), db.today(now), step) catch e {
    if e.kind is :invalid { return :refused(e.message) }
    fail e
  })
}

// This fails if the step as a whole isn't allowed. A day that can't be had only blocks its line.
pub fn plan_for(db: State, editor: Editor, today: Date, step: Step) -> Plan {
  claim succeeds == is_allowed(db, editor, today, step)
  claim if succeeds {
    result.step == step
      and result.today == today
      and is_true(result, db, editor, today)
      and result.assigned == assigned_now(db, editor, today, step)
  }

  claim if succeeds {
    every date: Date {
      result.assigned.any(day => day.date == date and day.is_booked)
        == (date >= today and held(db, step, date) is not none)
    }
  }

  coming = editor.coming_days(db, step.photographer_id, step.assignment_id, today)
  if step.picks.is_empty() { fail calls.invalid("Pick at least one day.") }
  if has_repeats(step.picks) { fail calls.invalid("A date can only be picked once.") }

  added = step.picks.count(pick => pick.move is :add)
  if added > 0 and coming.payer is :old_desk {
    fail calls.invalid("You've moved desks, so you can't add days to this assignment.")
  }

  if added > 0 and added + kept_dates(coming.days, step.picks).size > max_days {
    fail calls.invalid("An assignment can have up to {max_days} days from today on.")
  }

  lines = step.picks.map(pick => PlanLine {
    date: pick.date,
    effect: effect_of(db, editor, today, step, pick),
  })

  if step.assignment_id is not none and coming.assignment is none {
    in_the_way = obstacles(lines, date => short_date(date, today))
    fail calls.invalid("This assignment is over, so it can't be changed.{in_the_way}")
  }

  Plan {
    step,
    today,
    desk: db.desk_name(editor.desk_id),
    payer: coming.payer,
    usual_rate: db.rate_cards.get(step.photographer_id).map(card => Money(card.terms.day_rate)),
    assigned: coming.days,
    lines,
  }
}

fn has_repeats(picks: [Pick]) -> Bool {
  claim result == not picks.all_distinct(pick => pick.date)

  var dates = Set<Date>()
  for done, pick in picks {
    invariant picks[..done].all_distinct(it => it.date)
    invariant every date: Date {
      dates.has(date) == any i in 0..done { picks[i].date == date }
    }

    if dates.has(pick.date) { return true }
    dates.add(pick.date)
  }

  false
}

pub fn kept_dates(assigned: [AssignedDay], picks: [Pick]) -> List<Date> {
  claim every date: Date {
    result.has(date)
      == (assigned.any(day => day.date == date and day.is_booked)
        and not picks.any(pick => pick.date == date))
  }

  assigned
    .filter(day => day.is_booked and not picks.any(pick => pick.date == day.date))
    .map(day => day.date)
}

fn effect_of(db: State, editor: Editor, today: Date, step: Step, pick: Pick) -> Effect {
  claim is_effect_of(result, pick, db, editor, today, step)

  key = (pick.date, step.photographer_id)
  if pick.date < today { return :blocked(:passed) }
  if pick.move is :drop {
    return :drops(editor.drop(db, key, step.assignment_id, today) else return :blocked(:not_held))
  }

  match editor.day_status(db, key) {
    :not_offered => :blocked(:withdrawn)
    :ours | :taken => :blocked(:taken)
    :free(free) => :adds(free)
  }
}

// As in "Fri, Mar 5", or "Fri, Mar 3, 2028" in another year than the newsroom's. This is for the
// server's refusals. The page's `words.date` reads the same in American English, but follows the
// browser's language, which the server doesn't know. So change the two together.
pub fn short_date(date: Date, today: Date) -> Text {
  zone.format(
    if date.year == today.year { "%a, %b %-d" } else { "%a, %b %-d, %Y" },
    date.start_of_day(),
  )
}
