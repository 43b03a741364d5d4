// The bookings that are still to come.
import time { Date }
import server/backend { Now, User }
import ../share/terms { Terms }
import ./access
import ./bookings { Quote }
import ./ledger { Entry, Period }
import ./state { State }

// `quote` has the fee for canceling today.
pub data Assignment {
  key id: Text,
  assignment_id: Text,
  date: Date,
  story: Text,
  photographer: Text,
  desk: Text,
  editor: Text,
  terms: Terms,
  quote: Quote,
  may_cancel: Bool,
}

pub data Schedule { today: Date, assignments: List<Assignment> }

export query for_photographer(user: User, db: State, now: Now) -> Schedule {
  today = db.today(now)
  schedule(db, today, access.photographer(user).entries(db, Period.starting(today)), _ => false)
}

export query for_desk(user: User, db: State, now: Now) -> Schedule {
  (editor, today) = (access.editor(db, user), db.today(now))
  entries = editor.entries(db, Period.starting(today))
  schedule(db, today, entries, entry => editor.may_cancel(entry.charge.booking))
}

fn schedule(db: State, today: Date, entries: [Entry], may_cancel: fn(Entry) -> Bool) -> Schedule {
  standing = entries.filter(entry => entry.charge.canceled_on is none)
  assignments = standing.map(entry => {
    Entry { date, photographer_id, charge, .. } = entry
    booking = charge.booking
    Assignment {
      id: booking.id,
      assignment_id: booking.assignment_id,
      date,
      story: booking.story,
      photographer: db.name_of(photographer_id),
      desk: db.desk_name(booking.desk_id),
      editor: db.name_of(booking.editor_id),
      terms: booking.terms,
      quote: Quote {
        date,
        photographer_id,
        booking_id: booking.id,
        fee: booking.cancellation(date, today).fee,
      },
      may_cancel: may_cancel(entry),
    }
  })

  Schedule { today, assignments }
}
