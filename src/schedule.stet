// The assignments that have days still to come.
import time { Date }
import server/backend { Now, User }
import ../share/money { Money }
import ../share/terms { Terms }
import ./access { Editor }
import ./day { Story }
import ./ledger { Entry, Period }
import ./state { DayKey, opened, State }

// `fee` is what canceling today comes to for whoever is asking, counting any earlier fee that comes
// back. `rise` is the next time that it goes up.
pub data BookedDay { key date: Date, terms: Terms, fee: Money, rise: Rise? }

pub data Rise { date: Date, fee: Money }

// `days` and `total` leave out the days that have passed.
pub data Assignment {
  key id: Text,
  story: Story,
  corrections: Int,  // how many the story has had
  photographer_id: Text,
  photographer: Text,
  desk: Text,
  editor: Text,
  days: List<BookedDay>,
  total: Money,
  may_change: Bool,
  may_add: Bool,
}

pub data Schedule { today: Date, assignments: List<Assignment> }

export query for_photographer(user: User, db: State, now: Now) -> Schedule {
  // Each figure is what the photographer would earn for that day.
  claim if succeeds {
    result.today == db.today(now) and every assignment in result.assignments {
      every listed in assignment.days {
        if opened(db.days.row((listed.date, user.id)))
            .canceled(listed.date, result.today) returns freed {
          listed.fee == freed.earnings()
        }
      }
    }
  }

  (photographer, today) = (access.photographer(user), db.today(now))
  entries = photographer.entries(db, Period.starting(today))
  schedule(db, today, entries, none, (key, day) => {
    Money(photographer.day(db, key.0).canceled(key.0, day).earnings())
  })
}

export query for_desk(user: User, db: State, now: Now) -> Schedule {
  // Each figure is what the desk would be left paying for that day. An editor who has moved gets
  // only the booking's own fee.
  claim if succeeds and db.editor_desks.row(user.id) is some(desk_id) {
    result.today == db.today(now) and every assignment in result.assignments {
      every listed in assignment.days {
        saved = opened(db.days.row((listed.date, assignment.photographer_id)))
        saved.booking is some(booking)
          and if booking.desk_id == desk_id {
            if saved.canceled(listed.date, result.today) returns freed {
              listed.fee == freed.share_of(desk_id)
            }
          } else {
            booking.editor_id == user.id
              and listed.fee == booking.terms.fee(time.days_between(result.today, listed.date))
          }
      }
    }
  }

  (editor, today) = (access.editor(db, user), db.today(now))
  entries = editor.entries(db, Period.starting(today))
  schedule(db, today, entries, editor, (key, day) => editor.cost_of_canceling(db, key, day))
}

// The entries are in date order, so each assignment takes its place from its next day.
fn schedule(
  db: State,
  today: Date,
  entries: [Entry],
  editor: Editor?,
  fee_on: fn(DayKey, Date) -> Money?,
) -> Schedule {
  claim result.today == today
  claim every listed in result.assignments {
    every day in listed.days { day.fee == fee_on((day.date, listed.photographer_id), today) }
  }

  var assignments = Map<Text, Assignment>()
  for entry in entries {
    invariant every _, listed in assignments {
      every day in listed.days { day.fee == fee_on((day.date, listed.photographer_id), today) }
    }

    Entry { date, photographer_id, charge, .. } = entry
    if charge.canceled_on is not none { continue }
    booking = charge.booking
    edit assignment = assignments.get_or_insert(booking.assignment_id, Assignment {
      id: booking.assignment_id,
      story: booking.story,
      corrections: db.corrections_of(booking.assignment_id),
      photographer_id,
      photographer: db.name_of(photographer_id),
      desk: db.desk_name(booking.desk_id),
      editor: db.name_of(booking.editor_id),
      days: [],
      total: 0,
      may_change: editor?.may_cancel(booking) == true,
      may_add: editor?.may_add_to(booking) == true,
    })

    key = (date, assignment.photographer_id)
    fee = fee_on(key, today) else panic("they can see what's on their own list")
    rise = next_rise(date, booking.terms, today, fee, day => fee_on(key, day))
    assignment.days.push(BookedDay { date, terms: booking.terms, fee, rise })
    assignment.total += charge.amount
  }

  Schedule { today, assignments: assignments.values() }
}

// The figure can only go up on a day when one of the booking's steps is reached.
fn next_rise(
  date: Date,
  terms: Terms,
  today: Date,
  fee: Money,
  fee_on: fn(Date) -> Money?,
) -> Rise? {
  for step in terms.steps_in_order() {
    if date.plus_days(-step.days_before) is some(day)
        and day > today
        and fee_on(day) is some(later)
        and later > fee {
      return Rise { date: day, fee: later }
    }
  }

  none
}
