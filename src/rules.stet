// The tests behind `State.rules` and `State.invariants`. Each compares the State before a change
// with the one after it.
part of state

// A correction changes some of a day's descriptions, and nothing else.
fn is_correction(old_day: Day, new_day: Day) -> Bool {
  new_day != old_day and old_day.is_reworded_as(new_day, (_, _) => true)
}

fn all_corrections(before: State, after: State, rule: fn(DayKey, Day, Day) -> Bool) -> Bool {
  after.days.all_changes(before.days, (key, old_row, new_row) => {
    (old_day, new_day) = (opened(old_row), opened(new_row))
    not is_correction(old_day, new_day) or rule(key, old_day, new_day)
  })
}

// Tests every change to a day that isn't a correction.
fn all_day_changes(before: State, after: State, rule: fn(DayKey, Day, Day) -> Bool) -> Bool {
  after.days.all_changes(before.days, (key, old_row, new_row) => {
    (old_day, new_day) = (opened(old_row), opened(new_row))
    is_correction(old_day, new_day) or rule(key, old_day, new_day)
  })
}

fn corrects_only_own_bookings(before: State, after: State, user_id: Str) -> Bool {
  all_corrections(before, after, (_, old_day, new_day) => {
    old_day.is_reworded_as(new_day, (was, story) => story == was.story or was.editor_id == user_id)
  })
}

fn corrects_no_ended_month(before: State, after: State, today: Date) -> Bool {
  all_corrections(before, after, (key, _, _) => key.0 >= today.year_month().first_day())
}

fn leaves_past_days_alone(before: State, after: State, today: Date) -> Bool {
  all_day_changes(before, after, (key, _, _) => key.0 >= today)
}

fn reopens_nothing(before: State, new_today: Date, old_today: Date) -> Bool {
  new_today >= old_today
    or (new_today.year_month() == old_today.year_month() and not before.has_dates_from(new_today))
}

fn cancels_only_own_bookings(before: State, after: State, user_id: Str) -> Bool {
  all_day_changes(before, after, (_, old_day, new_day) => {
    booking = old_day.booking else return true
    new_day.booking == booking or booking.editor_id == user_id
  })
}

// Apart from a correction, all that can happen to a booking is that it's canceled, at the fee that
// its own terms set for today. So it can't be edited, or replaced by a second one.
fn keeps_bookings(before: State, after: State, today: Date) -> Bool {
  all_day_changes(before, after, (key, old_day, new_day) => {
    if old_day.booking is none { return new_day.cancellations == old_day.cancellations }
    new_day == old_day.canceled(key.0, today)
  })
}

fn books_as_editor(before: State, after: State, user_id: Str) -> Bool {
  all_day_changes(before, after, (_, _, new_day) => {
    booking = new_day.booking else return true
    booking.editor_id == user_id and before.editor_desks.get(user_id) == booking.desk_id
  })
}

fn books_what_is_on_offer(before: State, after: State) -> Bool {
  all_day_changes(before, after, (key, old_day, new_day) => {
    booking = new_day.booking else return true
    card = before.rate_cards.get(key.1) else return false
    before.posted.has(key) and booking.terms == old_day.terms_on_offer(card.terms)
  })
}

// A manager withdraws the dates of a photographer who has left.
fn posts_only_own_dates(before: State, after: State, user_id: Str, is_manager: Bool) -> Bool {
  after.posted.all_changes(before.posted, (key, _, new_row) => {
    if new_row is not none { return key.1 == user_id }
    is_manager or (key.1 == user_id and opened(after.days.get(key)).booking is none)
  })
}

fn offers_only_as_photographer(before: State, after: State, rank: Int?) -> Bool {
  has_other_role = rank is some(held) and held != Role.photographer.rank()
  not has_other_role
    or (after.posted.all_changes(before.posted, (_, _, new_row) => new_row is none)
      and after.rate_cards.all_changes(before.rate_cards, (_, _, _) => false))
}

fn posts_with_terms(before: State, after: State) -> Bool {
  after.rate_cards.all_changes(before.rate_cards, (_, _, new_card) => new_card is not none)
    and after.posted.all_changes(before.posted, (key, _, new_row) => {
      new_row is none or after.rate_cards.has(key.1)
    })
}
