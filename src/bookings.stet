// Booking an assignment, and changing it. Each is one change to the store, so it happens whole or
// not at all.
part booking_rules

import calls { Seen }
import time { Date }
import server/backend { Tx, User }
import server/private_rows { Private }
import ../share/plan { Plan, PlanLine, Step }
import ../share/terms { Terms }
import ./access { Editor }
import ./day { Assignment, Day, Story }
import ./notices { ChangedDay, News }
import ./plans { held }
import ./state { DayKey, opened, State }

// Books a new assignment.
export mutation book(user: User, edit db: State, edit tx: Tx, seen: Seen<Plan>, story: Story) {
  spec shown = seen.value
  spec today = (old db).today((old tx).now)

  // Any editor can book days that are on offer, as long as they've seen their terms.
  claim succeeds
    == (shown.step.assignment_id is none
      and access.editor(old db, user) returns editor
      and may_confirm(shown, old db, editor, today))

  claim if succeeds {
    day_in(db, shown, shown.lines[0].date).booking is some(first)
      and first.story == story
      and is_carried_out(shown, old db, db, today, first.assignment())
  }

  claim if succeeds { books_as(user, old db, db) }
  claim if succeeds { moves_charges_as_shown(shown, old db, db) }
  claim if fails { identical(db, old db) and notices.tell never called }
  claim if succeeds { notices.tell.calls.size == 1 }
  claim before notices.tell(after, _, news) {
    is_news_of(news, shown, old db, after, today) and news.assignment.story == story
  }

  booker = access.editor(db, user)
  if seen.value.step.assignment_id is not none { fail calls.invalid("That's already booked.") }
  agreed = confirmed(db, booker, db.today(tx.now), seen.value)
  assignment = Assignment { id: tx.new_id(), editor_id: booker.id, desk_id: booker.desk_id, story }
  save_days(edit db, edit tx, agreed, assignment)
  notices.tell(edit db, edit tx, news_of(db, agreed, assignment))
}

// Drops some of an assignment's days, and adds others.
export mutation change(user: User, edit db: State, edit tx: Tx, seen: Seen<Plan>) {
  spec shown = seen.value
  spec today = (old db).today((old tx).now)

  // The booking editor can change it until it's over, as long as they've seen today's figures.
  claim succeeds
    == (shown.step.assignment_id is not none
      and access.editor(old db, user) returns editor
      and may_confirm(shown, old db, editor, today))

  // The added days have the description, the editor and the desk of one of its coming days.
  claim if succeeds {
    any date: Date {
      date >= today
        and held(old db, shown.step, date) is some(booking)
        and is_carried_out(shown, old db, db, today, booking.assignment())
    }
  }

  // A cancellation ends the very booking that the editor saw, and an added day ends none.
  claim if succeeds {
    every line in shown.lines {
      ends_what_was_seen(line, day_in(old db, shown, line.date), day_in(db, shown, line.date))
    }
  }

  // The dates stay posted, so a dropped one is on offer again at once.
  claim identical(db.posted, (old db).posted)

  claim if succeeds { books_as(user, old db, db) }
  claim if succeeds { moves_charges_as_shown(shown, old db, db) }
  claim if fails { identical(db, old db) and notices.tell never called }
  claim if succeeds { notices.tell.calls.size == 1 }
  claim before notices.tell(after, _, news) {
    is_news_of(news, shown, old db, after, today) and any date: Date {
      date >= today and held(old db, shown.step, date)?.assignment() == news.assignment
    }
  }

  booker = access.editor(db, user)
  agreed = confirmed(db, booker, db.today(tx.now), seen.value)
  Step { photographer_id, assignment_id, .. } = agreed.step
  assignment = booker.coming_days(db, photographer_id, assignment_id, agreed.today).assignment
    else fail calls.invalid("There's no assignment to change.")
  save_days(edit db, edit tx, agreed, assignment)
  notices.tell(edit db, edit tx, news_of(db, agreed, assignment))

  // These spare the prover a long search for the claims about who books, and what's canceled.
  proof true_plan_books_as_its_editor(shown, old db, db, user, booker, today, assignment)
  proof true_plan_ends_what_was_seen(shown, old db, db, booker, today, assignment)
}

// Works the plan out again, since any part of what the page sent may be stale or made up.
fn confirmed(db: State, editor: Editor, today: Date, seen: Plan) -> Plan {
  claim succeeds == may_confirm(seen, db, editor, today)
  claim if succeeds {
    result.step == seen.step
      and result.lines == seen.lines
      and result.payer == seen.payer
      and result.today == today
      and result.assigned == plans.assigned_now(db, editor, today, seen.step)
  }

  claim if succeeds {
    result.lines.all_distinct(line => line.date) and is_priced(result, db)
  }

  claim if succeeds {
    lists_kept_days(plans.kept_dates(result.assigned, seen.step.picks), seen.step, db, today)
  }

  current = plans.plan_for(db, editor, today, seen.step)
  if not current.is_as_seen(seen) {
    message = current.what_changed(seen, date => plans.short_date(date, today))
    fail calls.invalid(message).with_code(plan.stale)
  }

  current
}

fn save_days(edit db: State, edit tx: Tx, agreed: Plan, assignment: Assignment) {
  proved require agreed.lines.all_distinct(line => line.date)
  proved require is_priced(agreed, db)
  proved require if agreed.payer is :own_desk(desk_id) { desk_id == assignment.desk_id }
  claim is_carried_out(agreed, old db, db, agreed.today, assignment)
  claim moves_charges_as_shown(agreed, old db, db)

  photographer_id = agreed.step.photographer_id
  for done, line in agreed.lines {
    invariant every i in 0..done {
      earlier = agreed.lines[i]
      is_done(
        earlier,
        day_in(old db, agreed, earlier.date),
        day_in(db, agreed, earlier.date),
        agreed.today,
        assignment,
      )
    }

    invariant every key: DayKey {
      identical(db.days.row(key), (old db).days.row(key))
        or (key.1 == photographer_id and any i in 0..done { agreed.lines[i].date == key.0 })
    }

    invariant if agreed.payer is :own_desk(desk_id) {
      change_in_charges(old db, db, desk_id)
        == agreed.lines[..done].sum(it => it.desk_change().units)
    }

    key = (line.date, photographer_id)
    saved = opened(db.days.get(key))
    spec was = day_in(old db, agreed, line.date)
    prove identical(saved, was)
    day = match line.effect {
      :adds(free) => Day { ..saved, booking: assignment.booking(tx.new_id(), free.terms) }
      :drops(_) => saved.canceled(line.date, agreed.today)
      :blocked(_) => panic("a plan that's blocked isn't confirmed")
    }

    prove if agreed.payer is :own_desk(desk_id) {
      day.share_of(desk_id).units - was.share_of(desk_id).units == line.desk_change().units
    }

    db.days.put(key, Private(photographer_id, day))
  }
}

fn news_of(db: State, agreed: Plan, assignment: Assignment) -> News {
  photographer_id = agreed.step.photographer_id
  changed = agreed.lines.map(line => ChangedDay {
    date: line.date,
    is_booked: line.effect is :adds(_),
    earnings: opened(db.days.get((line.date, photographer_id))).earnings(),
  })

  kept = plans.kept_dates(agreed.assigned, agreed.step.picks)
  News { photographer_id, assignment, changed, kept }
}
