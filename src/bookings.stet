// Booking an assignment, and changing it. Each is one change to the store, so it happens whole or
// not at all.
import calls { Seen }
import time { Date }
import server/backend { Tx, User }
import server/private_rows { Private }
import ../share/plan { Line, Plan }
import ./access { Editor }
import ./day { Assignment, Day, Story }
import ./notices { ChangedDay, News }
import ./plans
import ./state { opened, State }

// Books a new assignment.
export mutation book(user: User, edit db: State, edit tx: Tx, seen: Seen<Plan>, story: Story) {
  editor = access.editor(db, user)
  if seen.value.step.assignment_id is not none { fail calls.invalid("That's already booked.") }
  agreed = confirmed(db, editor, db.today(tx.now), seen.value)
  carry_out(edit db, edit tx, agreed, Assignment {
    id: tx.new_id(),
    editor_id: editor.id,
    desk_id: editor.desk_id,
    story,
  })
}

// Drops some of an assignment's days, and adds others.
export mutation change(user: User, edit db: State, edit tx: Tx, seen: Seen<Plan>) {
  (editor, today) = (access.editor(db, user), db.today(tx.now))
  agreed = confirmed(db, editor, today, seen.value)
  days = editor.assignment_days(db, agreed.step, today)
  next = days.first_where(day => day.booking is not none)?.booking
    else fail calls.invalid("There's no assignment to change.")
  carry_out(edit db, edit tx, agreed, next.assignment())
}

// Works the plan out again, since any part of what the page sent may be stale or made up.
fn confirmed(db: State, editor: Editor, today: Date, seen: Plan) -> Plan {
  current = plans.plan_for(db, editor, today, seen.step)
  if not current.is_as_seen(seen) {
    fail calls.invalid(current.what_changed(seen, plans.short_date)).with_code(plan.stale)
  }

  current
}

fn carry_out(edit db: State, edit tx: Tx, agreed: Plan, assignment: Assignment) {
  photographer_id = agreed.step.photographer_id
  var changed = List<ChangedDay>()
  for Line { date, effect } in agreed.lines {
    key = (date, photographer_id)
    saved = opened(db.days.get(key))
    day = match effect {
      :adds(free) => Day { ..saved, booking: assignment.booking(tx.new_id(), free.terms) }
      :drops(_) => saved.canceled(date, agreed.today)
      :blocked(_) => panic("a plan that's blocked isn't confirmed")
    }

    changed.push(ChangedDay { date, is_booked: day.booking is not none, earnings: day.earnings() })
    db.days.put(key, Private(photographer_id, day))
  }

  kept = plans.kept_dates(agreed.assigned, agreed.step.picks)
  notices.tell(edit db, edit tx, photographer_id, News { assignment, changed, kept })
}
