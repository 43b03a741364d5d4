// Booking an assignment, and changing it. Each is one change to the store, so it happens whole or
// not at all.
import calls { Seen }
import time { Date }
import server/backend { Tx, User }
import server/private_rows { Private }
import ../share/money { Money }
import ../share/plan { Line, Plan }
import ./access { Editor }
import ./day { Assignment, Day, Story }
import ./notices { ChangedDay, News }
import ./plans
import ./state { opened, State }

// What an editor agrees to by canceling. The fee can rise overnight, while their screen is open.
pub data Quote { date: Date, photographer_id: Text, booking_id: Text, fee: Money }

// Books a new assignment.
export mutation book(user: User, edit db: State, edit tx: Tx, seen: Seen<Plan>, story: Story) {
  editor = access.editor(db, user)
  if seen.value.step.assignment_id is not none { fail calls.invalid("That's already booked.") }
  agreed = confirmed(db, editor, db.today(tx.now), seen.value)
  carry_out(edit db, edit tx, agreed, Assignment {
    id: tx.new_id(),
    editor_id: editor.id,
    desk_id: editor.desk_id,
    story,
  })
}

// Drops some of an assignment's days, and adds others.
export mutation change(user: User, edit db: State, edit tx: Tx, seen: Seen<Plan>) {
  (editor, today) = (access.editor(db, user), db.today(tx.now))
  agreed = confirmed(db, editor, today, seen.value)
  days = editor.assignment_days(db, agreed.step, today)
  next = days.first_where(day => day.booking is not none)?.booking
    else fail calls.invalid("There's no assignment to change.")
  carry_out(edit db, edit tx, agreed, next.assignment())
}

// Works the plan out again, since any part of what the page sent may be stale or made up.
fn confirmed(db: State, editor: Editor, today: Date, seen: Plan) -> Plan {
  current = plans.plan_for(db, editor, today, seen.step)
  if not current.is_as_seen(seen) {
    fail calls.invalid(current.what_changed(seen, plans.short_date)).with_code(plan.stale)
  }

  current
}

fn carry_out(edit db: State, edit tx: Tx, agreed: Plan, assignment: Assignment) {
  photographer_id = agreed.step.photographer_id
  var changed = List<ChangedDay>()
  for Line { date, effect } in agreed.lines {
    key = (date, photographer_id)
    saved = opened(db.days.get(key))
    day = match effect {
      :adds(free) => Day { ..saved, booking: assignment.booking(tx.new_id(), free.terms) }
      :drops(_) => saved.canceled(date, agreed.today)
      :blocked(_) => panic("a plan that's blocked isn't confirmed")
    }

    changed.push(ChangedDay { date, is_booked: day.booking is not none, earnings: day.earnings() })
    db.days.put(key, Private(photographer_id, day))
  }

  kept = plans.kept_dates(agreed.assigned, agreed.step.picks)
  notices.tell(edit db, edit tx, photographer_id, News { assignment, changed, kept })
}

export mutation cancel(user: User, edit db: State, edit tx: Tx, seen: Seen<Quote>) {
  spec quote = seen.value
  spec day_key = (quote.date, quote.photographer_id)
  spec was = opened((old db).days.row(day_key))
  spec notice = time.days_between((old db).today((old tx).now), quote.date)

  // The booking editor can cancel until the day ends, as long as they've seen today's fee.
  claim succeeds
    == (access.is_editor(old db, user)
      and notice >= 0
      and was.booking is some(standing)
      and standing.id == quote.booking_id
      and standing.editor_id == user.id
      and quote.fee == standing.terms.fee(notice))

  claim if succeeds {
    day = opened(db.days.row(day_key))
    day == was.canceled(quote.date, (old db).today((old tx).now))
      and day.cancellations.last() is some(last)
      and last.booking.id == quote.booking_id
      and last.fee == quote.fee
  }

  // The date stays posted, so it's on offer again at once.
  claim identical(db.posted, (old db).posted)
  claim db.days.differs_only_at((old db).days, day_key)

  // The mail gives what the saved day earns, which may be an earlier desk's fee.
  claim if succeeds { notices.tell.calls.size == 1 }
  claim before notices.tell(after, _, mailed_id, news) {
    mailed_id == quote.photographer_id
      and was.booking?.assignment() == news.assignment
      and news.changed.size == 1
      and news.changed[0].earnings == opened(after.days.row(day_key)).earnings()
  }

  editor = access.editor(db, user)
  Quote { date, photographer_id, booking_id, .. } = seen.value
  key = (date, photographer_id)
  today = db.today(tx.now)
  saved = opened(db.days.get(key))
  booking = saved.booking else fail already_canceled()
  if booking.id != booking_id { fail already_canceled() }
  if not editor.may_cancel(booking) {
    fail calls.forbidden("Only the editor who made a booking can cancel it.")
  }

  if date < today {
    fail calls.invalid("That date has passed, so it can't be canceled.")
  }

  fee = booking.cancellation(date, today).fee
  seen.check_unchanged(
    Quote { date, photographer_id, booking_id, fee },
    "The fee has changed since you saw it. Check it, and cancel again.",
  )

  freed = saved.canceled(date, today)
  db.days.put(key, Private(photographer_id, freed))
  changed = [ChangedDay { date, is_booked: false, earnings: freed.earnings() }]
  notices.tell(edit db, edit tx, photographer_id, News {
    assignment: booking.assignment(),
    changed,
    kept: [],
  })
}

fn already_canceled() -> calls.CallError {
  calls.invalid("That booking has already been canceled.")
}
