// Who may see and do what. Queries and mutations get their rows from these functions, and don't
// test the user themselves.
import calls
import time { Date }
import server/backend { Staff, Tx, User }
import ../share/money { Money }
import ../share/plan { AssignedDay, Drop, FreeDay, Payer }
import ./day { Assignment, Booking, Day }
import ./ledger { DatedDay, Entry, Period }
import ./roles { Role }
import ./state { DayKey, keys_on, opened, RateCard, State }

// ## Photographers

// Only this module can make one of these, so an export can't skip the test, or ask as someone else.
pub check Photographer { pub readonly id: Text }

pub fn photographer(user: User) -> Photographer {
  claim succeeds == (user.role == Role.photographer.rank())
  claim if succeeds { result.id == user.id }

  if user.role != Role.photographer.rank() { fail only_for_photographers() }

  Photographer { id: user.id }
}

// For a mutation. `user.role` is from when the request arrived, and the store only refuses the
// change if their rank has fallen since, and not if they've become an editor or a manager.
pub fn still_photographer(user: User, tx: Tx) -> Photographer {
  claim if succeeds {
    result.id == user.id and tx.members.get(user.id)?.role == Role.photographer.rank()
  }

  if tx.members.get(user.id)?.role != Role.photographer.rank() { fail only_for_photographers() }
  photographer(user)
}

fn only_for_photographers() -> calls.CallError { calls.forbidden("That's only for photographers.") }

pub fn Photographer.rate_card(self, db: State) -> RateCard? { db.rate_cards.get(@id) }
pub fn Photographer.day(self, db: State, date: Date) -> Day { opened(db.days.get((date, @id))) }

pub fn Photographer.entries(self, db: State, period: Period) -> List<Entry> {
  claim every entry in result { entry.photographer_id == @id }
  claim identical(result, saved_entries(db, period).filter(entry => entry.photographer_id == @id))
  claim result.sum(entry => entry.charge.amount) == ledger.earned_by(@id, saved_days(db, period))

  ledger.entries(days_in(db, period)).filter(entry => entry.photographer_id == @id)
}

// ## Editors

pub check Editor { pub readonly id: Text, pub readonly desk_id: Text }

pub spec fn is_editor(db: State, user: User) -> Bool {
  user.role == Role.editor.rank() and db.editor_desks.row(user.id) is not none
}

pub fn editor(db: State, user: User) -> Editor {
  claim succeeds == is_editor(db, user)
  claim if succeeds {
    result.id == user.id and db.editor_desks.row(user.id) == result.desk_id
  }

  if user.role == Role.editor.rank() and db.editor_desks.get(user.id) is some(desk_id) {
    return Editor { id: user.id, desk_id }
  }

  fail calls.forbidden("That's only for editors.")
}

// Only the editor who made a booking can cancel it, change its assignment or correct its
// description.
pub fn Editor.owns(self, booking: Booking) -> Bool { booking.editor_id == @id }

pub fn Editor.payer_of(self, booking: Booking) -> Payer {
  if booking.desk_id == @desk_id { :own_desk(@desk_id) } else { :old_desk }
}

// All that an editor may know of a day that another desk may have booked.
pub type DayStatus = not_offered | free(FreeDay) | ours | taken

// The board and the plans both go by this, so they agree on which days can be booked, and at what.
pub fn Editor.day_status(self, db: State, key: DayKey) -> DayStatus {
  spec saved = opened(db.days.row(key))
  claim match result {
    :not_offered =>
      db.rate_cards.row(key.1) is none or (db.posted.row(key) is none and saved.booking is none)
    :ours => saved.booking?.desk_id == @desk_id
    :taken => saved.booking is some(standing) and standing.desk_id != @desk_id
    :free(free) => saved.booking is none
      and db.posted.row(key) is not none
      and db.rate_cards.row(key.1) is some(card)
      and free.terms == saved.terms_on_offer(card.terms)
      and free.owed == saved.earnings()
      and free.owed_by_desk
        == saved.charges().sum(it => if it.booking.desk_id == @desk_id { it.amount } else { 0 })
  }

  card = db.rate_cards.get(key.1) else return :not_offered
  day = opened(db.days.get(key))
  if day.booking is some(booking) {
    return if booking.desk_id == @desk_id { :ours } else { :taken }
  }

  if not db.posted.has(key) { return :not_offered }
  :free(FreeDay {
    terms: day.terms_on_offer(card.terms),
    owed: day.earnings(),
    owed_by_desk: day.charged_to(@desk_id),
  })
}

// What a desk would be left paying for a day, if its booking were canceled on `canceled_on`. That's
// the booking's own fee, and any of the desk's earlier fees that come back. Those aren't counted
// for an editor who has moved, since their old desk's other charges are no longer their business.
// It's none if the editor can't see a booking there.
pub fn Editor.cost_of_canceling(self, db: State, key: DayKey, canceled_on: Date) -> Money? {
  day = opened(db.days.get(key))
  booking = try day.booking
  if @payer_of(booking) is :own_desk(_) {
    return day.canceled(key.0, canceled_on).charged_to(@desk_id)
  }

  if @owns(booking) { Money(booking.cancellation(key.0, canceled_on).fee) } else { none }
}

// What it would do to drop a day, or none if that isn't in this editor's assignment.
pub fn Editor.drop(self, db: State, key: DayKey, assignment_id: Text?, today: Date) -> Drop? {
  spec standing = opened(db.days.row(key)).booking
  claim (result is not none)
    == (standing is some(own) and own.editor_id == @id and own.assignment_id == assignment_id)
  claim if result is some(shown) and standing?.desk_id != @desk_id { shown.returning == 0 }

  booking = try opened(db.days.get(key)).booking
  if booking.assignment_id != assignment_id or not @owns(booking) { return none }

  fee = Money(booking.cancellation(key.0, today).fee)
  cost = try @cost_of_canceling(db, key, today)
  Drop { booking_id: booking.id, terms: booking.terms, fee, returning: cost - fee }
}

// What there is of an assignment from today on. `days` has those that it has dropped too.
//
// `assignment` is none once it's over. It's read from the next booked day, and not from an earlier
// one, since a day in a month that has ended keeps its description from before any correction.
pub data ComingDays { days: List<AssignedDay>, assignment: Assignment?, payer: Payer }

// The booking that an assignment has on a day.
pub spec fn booking_in(db: State, key: DayKey, assignment_id: Text?) -> Booking? {
  booking = try opened(db.days.row(key)).booking
  if booking.assignment_id == assignment_id { booking } else { none }
}

// This fails if the assignment is another editor's. A new one has no id yet, and so no days.
pub fn Editor.coming_days(
  self,
  db: State,
  photographer_id: Text,
  assignment_id: Text?,
  today: Date,
) -> ComingDays {
  claim succeeds == every date: Date {
    if date >= today and booking_in(db, (date, photographer_id), assignment_id) is some(booking) {
      booking.editor_id == @id
    }
  }

  claim if succeeds {
    result.is_true_of(db, self, photographer_id, assignment_id, today)
  }

  // No booked day is left out.
  claim if succeeds {
    every date: Date {
      if date >= today and booking_in(db, (date, photographer_id), assignment_id) is some(booking) {
        result.includes(date, booking)
      }
    }
  }

  var coming = ComingDays { days: [], assignment: none, payer: :own_desk(@desk_id) }
  if assignment_id is none { return coming }
  keys = db.days.all().from(keys_on(today)).keys()
  for done, key in keys {
    invariant coming.is_true_of(db, self, photographer_id, assignment_id, today)
    invariant every earlier in keys[..done] {
      if earlier.1 == photographer_id and booking_in(db, earlier, assignment_id) is some(booking) {
        booking.editor_id == @id and coming.includes(earlier.0, booking)
      }
    }

    if key.1 != photographer_id { continue }
    day = opened(db.days.get(key))
    drops = day.cancellations.count(it => it.booking.assignment_id == assignment_id)
    if day.booking is some(booking) and booking.assignment_id == assignment_id {
      if not @owns(booking) {
        fail calls.forbidden("Only the editor who booked an assignment can change it.")
      }

      if coming.assignment is none { coming.assignment = booking.assignment() }
      if @payer_of(booking) is :old_desk { coming.payer = :old_desk }
      coming.days.push(AssignedDay { date: key.0, is_booked: true, drops })
    } else if drops > 0 {
      coming.days.push(AssignedDay { date: key.0, is_booked: false, drops })
    }
  }

  coming
}

// All that it says comes from the assignment's bookings from today on.
spec fn ComingDays.is_true_of(
  self,
  db: State,
  editor: Editor,
  photographer_id: Text,
  id: Text?,
  today: Date,
) -> Bool {
  (every day in @days {
    day.date >= today
      and day.is_booked == (booking_in(db, (day.date, photographer_id), id) is not none)
  })
    and (@assignment is none or any date: Date {
      date >= today and booking_in(db, (date, photographer_id), id)?.assignment() == @assignment
    })
    and match @payer {
      :own_desk(desk_id) => desk_id == editor.desk_id
      :old_desk => any date: Date {
        date >= today
          and booking_in(db, (date, photographer_id), id) is some(booking)
          and booking.desk_id != editor.desk_id
      }
    }
}

spec fn ComingDays.includes(self, date: Date, booking: Booking) -> Bool {
  (any day in @days { day.date == date })
    and @assignment is not none
    and if @payer is :own_desk(desk_id) { booking.desk_id == desk_id }
}

// An editor who has moved desks still sees what they booked, since nobody else can cancel it.
pub fn Editor.entries(self, db: State, period: Period) -> List<Entry> {
  claim every entry in result {
    entry.charge.booking.desk_id == @desk_id or entry.charge.booking.editor_id == @id
  }

  claim identical(result, saved_entries(db, period).filter(entry => {
    entry.charge.booking.desk_id == @desk_id or entry.charge.booking.editor_id == @id
  }))

  ledger.entries(days_in(db, period)).filter(entry => {
    entry.charge.booking.desk_id == @desk_id or @owns(entry.charge.booking)
  })
}

pub fn Editor.desk_entries(self, db: State, period: Period) -> List<Entry> {
  spec saved = saved_entries(db, period)
  claim identical(result, saved.filter(entry => entry.charge.booking.desk_id == @desk_id))
  claim result.sum(entry => entry.charge.amount) == ledger.charged_to(@desk_id, saved)
  claim ledger.charged_to(@desk_id, saved)
    == saved_days(db, period).sum(dated => dated.day.share_of(@desk_id))

  proof filter_twice(saved, @desk_id, @id)
  @entries(db, period).filter(entry => entry.charge.booking.desk_id == @desk_id)
}

// Picking an editor's entries first loses none of their desk's.
proof fn filter_twice(entries: [Entry], desk_id: Text, editor_id: Text) {
  claim identical(
    entries
      .filter(
        entry => entry.charge.booking.desk_id == desk_id
          or entry.charge.booking.editor_id == editor_id
      )
      .filter(entry => entry.charge.booking.desk_id == desk_id),
    entries.filter(entry => entry.charge.booking.desk_id == desk_id),
  )

  if entries.size > 0 {
    filter_twice(entries[..entries.size - 1], desk_id, editor_id)
  }
}

// ## Managers

pub fn every_day(_: Staff, db: State, period: Period) -> List<DatedDay> {
  claim identical(result, saved_days(db, period))

  days_in(db, period)
}

// ## Reading days

// Every saved day of a period, once each. Claims say in terms of these two what a person is shown.
pub spec fn saved_days(db: State, period: Period) -> List<DatedDay> {
  db.days.entries()
    .filter(row => period.has(row.0.0))
    .map(row => DatedDay { date: row.0.0, photographer_id: row.0.1, day: opened(row.1) })
}

pub spec fn saved_entries(db: State, period: Period) -> List<Entry> {
  ledger.itemized(saved_days(db, period))
}

// Everyone's days, by date.
fn days_in(db: State, period: Period) -> List<DatedDay> {
  claim identical(result, saved_days(db, period))

  var walk = db.days.all().from(keys_on(period.first))
  if period.last is some(last) { walk = walk.through(keys_on(last)) }
  rows = walk.to_list()

  // The walk and the claim have the same rows, and both have them in the order of their keys.
  spec wanted = db.days.entries().filter(row => period.has(row.0.0))
  prove every row in wanted {
    any found in rows { identical(found, row) }
  }

  prove every row in rows {
    any found in wanted { identical(found, row) }
  }

  prove identical(rows, wanted) by { same_members_sorted(rows, wanted, (a, b) => a.0 < b.0) }
  rows.map(row => DatedDay { date: row.0.0, photographer_id: row.0.1, day: opened(row.1) })
}
