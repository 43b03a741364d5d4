// When a plan can be confirmed, and what that does. Only claims use these, so they never run.
part of bookings

// The step is allowed, and nothing that the editor saw has gone stale.
spec fn may_confirm(shown: Plan, db: State, editor: Editor, today: Date) -> Bool {
  plans.is_allowed(db, editor, today, shown.step)
    and plans.is_true(shown, db, editor, today)
    and (every line in shown.lines { line.effect is not :blocked(_) })
    and shown.assigned.filter(day => day.date >= today)
      == plans.assigned_now(db, editor, today, shown.step)
}

spec fn day_in(db: State, shown: Plan, date: Date) -> Day {
  opened(db.days.row((date, shown.step.photographer_id)))
}

// Each of its days is as if it had been booked or canceled by itself, and no other day is touched.
spec fn is_carried_out(
  shown: Plan,
  before: State,
  after: State,
  today: Date,
  assignment: Assignment,
) -> Bool {
  (every line in shown.lines {
    is_done(
      line,
      day_in(before, shown, line.date),
      day_in(after, shown, line.date),
      today,
      assignment,
    )
  })
    and every key: DayKey {
      identical(after.days.row(key), before.days.row(key))
        or (key.1 == shown.step.photographer_id and any line in shown.lines { line.date == key.0 })
    }
}

spec fn is_done(line: PlanLine, was: Day, day: Day, today: Date, assignment: Assignment) -> Bool {
  match line.effect {
    :adds(free) => day.cancellations == was.cancellations
      and day.booking is some(made)
      and made.terms == free.terms
      and made.assignment_id == assignment.id
      and made.editor_id == assignment.editor_id
      and made.desk_id == assignment.desk_id
      and made.story == assignment.story
    :drops(_) => day.booking is none
      and was.canceled(line.date, today) returns _
      and day == was.canceled(line.date, today)
    :blocked(_) => false
  }
}

// The booking that stood on a dropped day is the one that its line names, and is now the day's last
// cancellation, at the line's fee.
spec fn ends_what_was_seen(line: PlanLine, was: Day, day: Day) -> Bool {
  if line.effect is :drops(drop) {
    was.booking is some(ended)
      and ended.id == drop.booking_id
      and day.cancellations.last() is some(last)
      and last.booking == ended
      and last.fee == drop.fee
  } else {
    was.booking is none
  }
}

// A true plan names the booking that stands, and carrying it out cancels just that one.
proof fn true_plan_ends_what_was_seen(
  shown: Plan,
  before: State,
  after: State,
  editor: Editor,
  today: Date,
  assignment: Assignment,
) {
  require plans.is_true(shown, before, editor, today)
  require is_carried_out(shown, before, after, today, assignment)
  claim every line in shown.lines {
    ends_what_was_seen(line, day_in(before, shown, line.date), day_in(after, shown, line.date))
  }
}

// Each new booking is in the user's name, for their desk, on a posted date, at the terms on offer.
spec fn books_as(user: User, before: State, after: State) -> Bool {
  every key: DayKey {
    if not identical(after.days.row(key), before.days.row(key))
        and opened(after.days.row(key)).booking is some(made) {
      made.editor_id == user.id
        and before.editor_desks.row(user.id) == made.desk_id
        and is_posted_on_terms(before, key, made.terms)
    }
  }
}

// An added day is at the terms that were on offer, and has the assignment's editor and desk. Those
// are the user's, since only its own editor can add to it, and only while they're at its desk.
proof fn true_plan_books_as_its_editor(
  shown: Plan,
  before: State,
  after: State,
  user: User,
  editor: Editor,
  today: Date,
  assignment: Assignment,
) {
  require editor.id == user.id and before.editor_desks.row(user.id) == editor.desk_id
  require plans.is_true(shown, before, editor, today)
  require is_carried_out(shown, before, after, today, assignment)
  require assignment.editor_id == editor.id
  require every line in shown.lines {
    if line.effect is :adds(_) { assignment.desk_id == editor.desk_id }
  }

  claim books_as(user, before, after)
}

// This says nothing of whether the day is free.
spec fn is_posted_on_terms(db: State, key: DayKey, terms: Terms) -> Bool {
  db.posted.row(key) is not none
    and db.rate_cards.row(key.1) is some(card)
    and terms == opened(db.days.row(key)).terms_on_offer(card.terms)
}

// How many cents a desk's charges have gone up or down by, over every day that has ever been saved.
spec fn change_in_charges(before: State, after: State, desk_id: Text) -> Int? {
  after.days.sum_change(before.days, row => opened(row).share_of(desk_id).units)
}

spec fn moves_charges_as_shown(shown: Plan, before: State, after: State) -> Bool {
  if shown.payer is :own_desk(desk_id) {
    change_in_charges(before, after, desk_id) == shown.desk_change().units
  }
}

// Each line's figures are right for the desk that it names.
spec fn is_priced(shown: Plan, db: State) -> Bool {
  if shown.payer is :own_desk(desk_id) {
    every line in shown.lines {
      was = day_in(db, shown, line.date)
      match line.effect {
        :adds(free) => free.owed_by_desk == was.share_of(desk_id)
        :drops(drop) => was.share_of(desk_id) == drop.terms.day_rate
          and if was.canceled(line.date, shown.today) returns freed {
            freed.share_of(desk_id) == drop.fee + drop.returning
          }
        :blocked(_) => false
      }
    }
  }
}

// It gives what each saved day earns, which may be an earlier desk's fee.
spec fn is_news_of(news: News, shown: Plan, before: State, after: State, today: Date) -> Bool {
  news.photographer_id == shown.step.photographer_id
    and lists_kept_days(news.kept, shown.step, before, today)
    and news.changed.size == shown.lines.size
    and every i, line in shown.lines {
      news.changed[i].date == line.date
        and news.changed[i].is_booked == (line.effect is :adds(_))
        and news.changed[i].earnings == day_in(after, shown, line.date).earnings()
    }
}

spec fn lists_kept_days(kept: [Date], step: Step, db: State, today: Date) -> Bool {
  every date: Date {
    kept.has(date)
      == (date >= today
        and held(db, step, date) is not none
        and not step.picks.any(pick => pick.date == date))
  }
}
