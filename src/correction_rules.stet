// When a description can be corrected, and what that does. Only claims use these.
part of corrections

// The booking that the assignment has on a date, unless that has passed.
spec fn coming(shown: Description, db: State, today: Date, date: Date) -> Booking? {
  booking = try opened(db.days.row((date, shown.photographer_id))).booking
  if date >= today and booking.assignment_id == shown.assignment_id { booking } else { none }
}

// The assignment isn't over, it's the user's own, and it hasn't been corrected since they saw it.
spec fn may_correct(shown: Description, db: State, user: User, today: Date) -> Bool {
  access.is_editor(db, user)
    and (any date: Date { coming(shown, db, today, date) is not none })
    and (every date: Date {
      if coming(shown, db, today, date) is some(booking) { booking.editor_id == user.id }
    })
    and shown.corrections == (db.corrections.row(shown.assignment_id) else 0)
}

// The assignment's bookings have the new description, unless their month has ended. Every other
// booking has the one that it had, and nothing else about any day is different.
spec fn is_corrected(
  shown: Description,
  story: Story,
  before: State,
  after: State,
  user: User,
  now: Moment,
) -> Bool {
  every key: DayKey {
    is_open = key.1 == shown.photographer_id and not before.has_ended(key.0.year_month(), now)
    opened(before.days.row(key)).is_reworded_as(opened(after.days.row(key)), (was, wording) => {
      is_its_own = was.assignment_id == shown.assignment_id and was.editor_id == user.id
      wording == if is_open and is_its_own { story } else { was.story }
    })
  }
}

// A row is only saved again if one of its descriptions changes.
spec fn is_reworded_if(
  is_reached: Bool,
  old_row: Private<Day>?,
  row: Private<Day>?,
  assignment: Assignment,
) -> Bool {
  (was, day) = (opened(old_row), opened(row))
  (identical(row, old_row) or (is_reached and day != was))
    and if is_reached {
      was.is_reworded_as(
        day,
        (booking, story) => story
          == if booking.is_in(assignment) { assignment.story } else { booking.story },
      )
    }
}
