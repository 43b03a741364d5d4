// The assignments that have days still to come, and what canceling each day would come to. Their
// `days` and `total` leave out the days that have passed.
import time { Date }
import server/backend { Now, User }
import ../share/money { Money }
import ../share/plan { Payer }
import ../share/terms { Terms }
import ./access { Editor }
import ./day { Booking, Story }
import ./ledger { Entry, Period }
import ./state { DayKey, opened, State }

// ## A photographer's list

// If the day were canceled today, it would earn its highest fee, which may be an earlier booking's.
pub data PhotographerDay { key date: Date, day_rate: Money, earnings_if_canceled: Money }

pub data PhotographerAssignment {
  key id: Text,
  story: Story,
  desk: Text,
  editor: Text,
  days: List<PhotographerDay>,
  total: Money,
}

pub data PhotographerSchedule { today: Date, assignments: List<PhotographerAssignment> }

export query for_photographer(user: User, db: State, now: Now) -> PhotographerSchedule {
  // Each figure is what the photographer would earn for that day.
  claim if succeeds {
    result.today == db.today(now) and every assignment in result.assignments {
      every listed in assignment.days {
        if opened(db.days.row((listed.date, user.id)))
            .canceled(listed.date, result.today) returns freed {
          listed.earnings_if_canceled == freed.earnings()
        }
      }
    }
  }

  (photographer, today) = (access.photographer(user), db.today(now))
  groups = by_assignment(photographer.entries(db, Period.starting(today)))
  assignments = groups.map(group => PhotographerAssignment {
    id: group.next.assignment_id,
    story: group.next.story,
    desk: db.desk_name(group.next.desk_id),
    editor: db.name_of(group.next.editor_id),
    days: group.days.map(day => PhotographerDay {
      date: day.date,
      day_rate: day.terms.day_rate,
      earnings_if_canceled: photographer.day(db, day.date).canceled(day.date, today).earnings(),
    }),
    total: group.total(),
  })

  PhotographerSchedule { today, assignments }
}

// ## A desk's list

// `cost` is today's `Editor.cost_of_canceling`, and `rise` is the next time that it goes up.
pub data DeskDay { key date: Date, terms: Terms, cost: Money, rise: Rise? }

pub data Rise { date: Date, cost: Money }

pub data DeskAssignment {
  key id: Text,
  story: Story,
  corrections: Int,  // how many the story has had
  photographer_id: Text,
  photographer: Text,
  desk: Text,
  editor: Text,
  days: List<DeskDay>,
  total: Money,
  may_change: Bool,
  payer: Payer,
}

pub data DeskSchedule { today: Date, assignments: List<DeskAssignment> }

export query for_desk(user: User, db: State, now: Now) -> DeskSchedule {
  // Each cost is what the desk would be left paying for that day. For an editor who has moved, it
  // counts only the booking's own fee.
  claim if succeeds and db.editor_desks.row(user.id) is some(desk_id) {
    result.today == db.today(now) and every assignment in result.assignments {
      every listed in assignment.days {
        saved = opened(db.days.row((listed.date, assignment.photographer_id)))
        saved.booking is some(booking)
          and if booking.desk_id == desk_id {
            if saved.canceled(listed.date, result.today) returns freed {
              listed.cost == freed.share_of(desk_id)
            }
          } else {
            booking.editor_id == user.id
              and listed.cost == booking.terms.fee(time.days_between(result.today, listed.date))
          }
      }
    }
  }

  (editor, today) = (access.editor(db, user), db.today(now))
  groups = by_assignment(editor.entries(db, Period.starting(today)))
  assignments = groups.map(group => DeskAssignment {
    id: group.next.assignment_id,
    story: group.next.story,
    corrections: db.corrections_of(group.next.assignment_id),
    photographer_id: group.photographer_id,
    photographer: db.name_of(group.photographer_id),
    desk: db.desk_name(group.next.desk_id),
    editor: db.name_of(group.next.editor_id),
    days: group.days.map(
      day => desk_day(db, editor, (day.date, group.photographer_id), day.terms, today)
    ),
    total: group.total(),
    may_change: editor.owns(group.next),
    payer: editor.payer_of(group.next),
  })

  DeskSchedule { today, assignments }
}

fn desk_day(db: State, editor: Editor, key: DayKey, terms: Terms, today: Date) -> DeskDay {
  cost = editor.cost_of_canceling(db, key, today) else panic("they can see what's on their list")
  rise = next_rise(key.0, terms, today, cost, day => editor.cost_of_canceling(db, key, day))
  DeskDay { date: key.0, terms, cost, rise }
}

// A cost can only go up on a day when one of the booking's steps is reached.
fn next_rise(
  date: Date,
  terms: Terms,
  today: Date,
  cost: Money,
  cost_on: fn(Date) -> Money?,
) -> Rise? {
  for step in terms.steps_in_order() {
    if date.plus_days(-step.days_before) is some(day)
        and day > today
        and cost_on(day) is some(later)
        and later > cost {
      return Rise { date: day, cost: later }
    }
  }

  none
}

// ## What both lists are made from

data BookedDay { date: Date, terms: read Terms }

// One assignment's booked days. `next` is the booking for the first of them.
data Group { photographer_id: Str, next: read Booking, days: List<BookedDay> }

fn Group.total(self) -> Money { @days.sum(day => Money(day.terms.day_rate)) }

// The entries are in date order, so each assignment takes its place from its next day.
fn by_assignment(entries: [Entry]) -> List<Group> {
  var groups = Map<Str, Group>()
  for Entry { date, photographer_id, charge, .. } in entries {
    if charge.canceled_on is not none { continue }
    booking = charge.booking
    edit group = groups.get_or_insert(booking.assignment_id, Group {
      photographer_id,
      next: booking,
      days: [],
    })

    group.days.push(BookedDay { date, terms: booking.terms })
  }

  groups.values()
}
