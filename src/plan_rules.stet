// Which steps are allowed, and what a true plan says. Only claims use these, so they never run.
part of plans

// The booking that a step's assignment has on a date.
pub spec fn held(db: State, step: Step, date: Date) -> Booking? {
  access.booking_in(db, (date, step.photographer_id), step.assignment_id)
}

// These are the rules about a step as a whole.
pub spec fn is_allowed(db: State, editor: Editor, today: Date, step: Step) -> Bool {
  added = step.picks.count(pick => pick.move is :add)
  is_theirs = every date: Date {
    if date >= today and held(db, step, date) is some(booking) { booking.editor_id == editor.id }
  }

  is_under_way = any date: Date { date >= today and held(db, step, date) is not none }
  kept = assigned_now(db, editor, today, step)
    .count(day => day.is_booked and not step.picks.any(pick => pick.date == day.date))

  step.picks.size > 0
    and step.picks.all_distinct(pick => pick.date)
    and is_theirs
    and (step.assignment_id is none or is_under_way)
    and (added == 0 or (is_for_own_desk(db, editor, today, step) and added + kept <= 31))
}

spec fn is_for_own_desk(db: State, editor: Editor, today: Date, step: Step) -> Bool {
  every date: Date {
    if date >= today and held(db, step, date) is some(booking) { booking.desk_id == editor.desk_id }
  }
}

pub spec fn assigned_now(db: State, editor: Editor, today: Date, step: Step) -> List<AssignedDay> {
  if editor.coming_days(db, step.photographer_id, step.assignment_id, today) returns coming {
    coming.days
  } else {
    []
  }
}

// It has a true line for each pick, and only names a desk to charge if the editor is still there.
pub spec fn is_true(shown: Plan, db: State, editor: Editor, today: Date) -> Bool {
  step = shown.step
  shown.lines.size == step.picks.size
    and (every i, line in shown.lines {
      line.date == step.picks[i].date
        and is_effect_of(line.effect, step.picks[i], db, editor, today, step)
    })
    and if is_for_own_desk(db, editor, today, step) {
      shown.payer is :own_desk(id) and id == editor.desk_id
    } else {
      shown.payer is :old_desk
    }
}

spec fn is_possible(pick: Pick, db: State, editor: Editor, today: Date, step: Step) -> Bool {
  key = (pick.date, step.photographer_id)
  pick.date >= today and match pick.move {
    :add => db.posted.row(key) is not none
      and db.rate_cards.row(key.1) is not none
      and opened(db.days.row(key)).booking is none
    :drop => held(db, step, pick.date)?.editor_id == editor.id
  }
}

// An added day is at the terms on offer now, and a dropped one at today's fee under its own terms.
spec fn is_effect_of(
  effect: Effect,
  pick: Pick,
  db: State,
  editor: Editor,
  today: Date,
  step: Step,
) -> Bool {
  day = opened(db.days.row((pick.date, step.photographer_id)))
  is_possible(pick, db, editor, today, step) == (effect is not :blocked(_)) and match effect {
    :adds(free) => pick.move is :add
      and db.rate_cards.row(step.photographer_id) is some(card)
      and free.terms == day.terms_on_offer(card.terms)
      and free.owed == day.earnings()
      and free.owed_by_desk == day.share_of(editor.desk_id)
    :drops(drop) => pick.move is :drop
      and day.booking is some(booking)
      and drop.booking_id == booking.id
      and drop.terms == booking.terms
      and drop.fee == booking.terms.fee(time.days_between(today, pick.date))
      and drop.returning
        == if booking.desk_id == editor.desk_id {
          day.canceled(pick.date, today).share_of(editor.desk_id) - drop.fee
        } else {
          0
        }
    :blocked(_) => true
  }
}
