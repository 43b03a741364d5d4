// The assignments that have days still to come.
import time { Date }
import server/backend { Now, User }
import ../share/money { Money }
import ../share/terms { Terms }
import ./access { Editor }
import ./day { Story }
import ./ledger { Entry, Period }
import ./state { State }

// `fee` is for canceling today.
pub data BookedDay { key date: Date, terms: Terms, fee: Money }

// `days` and `total` leave out the days that have passed.
pub data Assignment {
  key id: Text,
  story: Story,
  corrections: Int,  // how many the story has had
  photographer_id: Text,
  photographer: Text,
  desk: Text,
  editor: Text,
  days: List<BookedDay>,
  total: Money,
  may_change: Bool,
  may_add: Bool,
}

pub data Schedule { today: Date, assignments: List<Assignment> }

export query for_photographer(user: User, db: State, now: Now) -> Schedule {
  today = db.today(now)
  schedule(db, today, access.photographer(user).entries(db, Period.starting(today)), none)
}

export query for_desk(user: User, db: State, now: Now) -> Schedule {
  (editor, today) = (access.editor(db, user), db.today(now))
  entries = editor.entries(db, Period.starting(today))
  schedule(db, today, entries, editor)
}

// The entries are in date order, so each assignment takes its place from its next day.
fn schedule(db: State, today: Date, entries: [Entry], editor: Editor?) -> Schedule {
  var assignments = Map<Text, Assignment>()
  for entry in entries {
    Entry { date, photographer_id, charge, .. } = entry
    if charge.canceled_on is not none { continue }
    booking = charge.booking
    edit assignment = assignments.get_or_insert(booking.assignment_id, Assignment {
      id: booking.assignment_id,
      story: booking.story,
      corrections: db.corrections_of(booking.assignment_id),
      photographer_id,
      photographer: db.name_of(photographer_id),
      desk: db.desk_name(booking.desk_id),
      editor: db.name_of(booking.editor_id),
      days: [],
      total: 0,
      may_change: editor?.may_cancel(booking) == true,
      may_add: editor?.may_add_to(booking) == true,
    })

    fee = booking.cancellation(date, today).fee
    assignment.days.push(BookedDay { date, terms: booking.terms, fee })
    assignment.total += charge.amount
  }

  Schedule { today, assignments: assignments.values() }
}
