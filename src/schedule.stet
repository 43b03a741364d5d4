// The assignments that have days still to come.
import time { Date }
import server/backend { Now, User }
import ../share/money { Money }
import ../share/terms { Terms }
import ./access
import ./bookings { Quote }
import ./ledger { Entry, Period }
import ./state { State }

// `quote` has the fee for canceling today.
pub data BookedDay { key date: Date, terms: Terms, quote: Quote }

// `days` and `total` leave out the days that have passed.
pub data Assignment {
  key id: Text,
  story: Text,
  photographer_id: Text,
  photographer: Text,
  desk: Text,
  editor: Text,
  days: List<BookedDay>,
  total: Money,
  may_change: Bool,
}

pub data Schedule { today: Date, assignments: List<Assignment> }

export query for_photographer(user: User, db: State, now: Now) -> Schedule {
  today = db.today(now)
  schedule(db, today, access.photographer(user).entries(db, Period.starting(today)), _ => false)
}

export query for_desk(user: User, db: State, now: Now) -> Schedule {
  (editor, today) = (access.editor(db, user), db.today(now))
  entries = editor.entries(db, Period.starting(today))
  schedule(db, today, entries, entry => editor.may_cancel(entry.charge.booking))
}

// The entries are in date order, so each assignment takes its place from its next day.
fn schedule(db: State, today: Date, entries: [Entry], may_change: fn(Entry) -> Bool) -> Schedule {
  var assignments = Map<Text, Assignment>()
  for entry in entries {
    Entry { date, photographer_id, charge, .. } = entry
    if charge.canceled_on is not none { continue }
    booking = charge.booking
    edit assignment = assignments.get_or_insert(booking.assignment_id, Assignment {
      id: booking.assignment_id,
      story: booking.story,
      photographer_id,
      photographer: db.name_of(photographer_id),
      desk: db.desk_name(booking.desk_id),
      editor: db.name_of(booking.editor_id),
      days: [],
      total: 0,
      may_change: may_change(entry),
    })

    fee = booking.cancellation(date, today).fee
    assignment.days.push(BookedDay {
      date,
      terms: booking.terms,
      quote: Quote { date, photographer_id, booking_id: booking.id, fee },
    })

    assignment.total += charge.amount
  }

  Schedule { today, assignments: assignments.values() }
}
