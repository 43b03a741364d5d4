// The assignments that have days still to come.
import time { Date }
import server/backend { Now, User }
import ../share/money { Money }
import ../share/terms { Terms }
import ./access { Editor }
import ./day { Story }
import ./ledger { Entry, Period }
import ./state { opened, State }

// `fee` is for canceling today.
pub data BookedDay { key date: Date, terms: Terms, fee: Money }

// `days` and `total` leave out the days that have passed.
pub data Assignment {
  key id: Text,
  story: Story,
  corrections: Int,  // how many the story has had
  photographer_id: Text,
  photographer: Text,
  desk: Text,
  editor: Text,
  days: List<BookedDay>,
  total: Money,
  may_change: Bool,
  may_add: Bool,
}

pub data Schedule { today: Date, assignments: List<Assignment> }

export query for_photographer(user: User, db: State, now: Now) -> Schedule {
  // Each figure is what the photographer would earn for that day.
  claim if succeeds {
    result.today == db.today(now) and every assignment in result.assignments {
      every listed in assignment.days {
        if opened(db.days.row((listed.date, user.id))).canceled(listed.date, result.today) returns freed {
          listed.fee == freed.earnings()
        }
      }
    }
  }

  today = db.today(now)
  schedule(db, today, access.photographer(user).entries(db, Period.starting(today)), none)
}

export query for_desk(user: User, db: State, now: Now) -> Schedule {
  // Each figure is what the desk would be left paying for that day. An editor who has moved gets
  // only the booking's own fee.
  claim if succeeds and db.editor_desks.row(user.id) is some(desk_id) {
    result.today == db.today(now) and every assignment in result.assignments {
      every listed in assignment.days {
        saved = opened(db.days.row((listed.date, assignment.photographer_id)))
        saved.booking is some(booking) and if booking.desk_id == desk_id {
          if saved.canceled(listed.date, result.today) returns freed { listed.fee == freed.share_of(desk_id) }
        } else {
          booking.editor_id == user.id and listed.fee == booking.terms.fee(time.days_between(result.today, listed.date))
        }
      }
    }
  }

  (editor, today) = (access.editor(db, user), db.today(now))
  entries = editor.entries(db, Period.starting(today))
  schedule(db, today, entries, editor)
}

// The entries are in date order, so each assignment takes its place from its next day.
fn schedule(db: State, today: Date, entries: [Entry], editor: Editor?) -> Schedule {
  var assignments = Map<Text, Assignment>()
  for entry in entries {
    Entry { date, photographer_id, charge, .. } = entry
    if charge.canceled_on is not none { continue }
    booking = charge.booking
    edit assignment = assignments.get_or_insert(booking.assignment_id, Assignment {
      id: booking.assignment_id,
      story: booking.story,
      corrections: db.corrections_of(booking.assignment_id),
      photographer_id,
      photographer: db.name_of(photographer_id),
      desk: db.desk_name(booking.desk_id),
      editor: db.name_of(booking.editor_id),
      days: [],
      total: 0,
      may_change: editor?.may_cancel(booking) == true,
      may_add: editor?.may_add_to(booking) == true,
    })

    fee = booking.cancellation(date, today).fee
    assignment.days.push(BookedDay { date, terms: booking.terms, fee })
    assignment.total += charge.amount
  }

  Schedule { today, assignments: assignments.values() }
}
