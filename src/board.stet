// Where an editor looks for a photographer.
import time { Date }
import unicode
import server/backend { Now, User }
import ../share/money { Money }
import ./access { Editor }
import ./bookings { Offer }
import ./state { DayKey, State }

// A day that can be booked. `owed` is the cancellation fee that the paper pays if nobody does, and
// `owed_by_desk` is the part of that which falls on the desk that's asking.
pub data Opening {
  offer: Offer,
  photographer: Text,
  specialty: Text,
  usual_rate: Money,
  owed: Money,
  owed_by_desk: Money,
}

pub type Slot = not_offered | open(Opening) | ours | taken

// `slots` has one for each of the week's dates.
pub data BoardRow { id: Text, name: Text, specialty: Text, day_rate: Money, slots: List<Slot> }

pub data Week { today: Date, dates: List<Date>, rows: List<BoardRow> }

// The days that the paper owes a fee for and could still use, soonest first.
export query owed_days(user: User, db: State, now: Now) -> List<Opening> {
  editor = access.editor(db, user)
  var owed = List<Opening>()
  for key in db.days.all().from((db.today(now), "")).keys() {
    if slot(db, editor, key) is :open(opening) and opening.owed > 0 { owed.push(opening) }
  }

  owed.sorted_by(opening => (opening.offer.date, -opening.owed.units))
}

// Gives the seven days from `start`, or from today if that's later. The photographers who are owed
// a fee on one of those days come first.
export query week(user: User, db: State, now: Now, start: Date?) -> Week {
  (editor, today) = (access.editor(db, user), db.today(now))
  first = max(start else today, today)
  dates = first.through(first.plus_days(6) else first)
  var rows = db.rate_cards.all().map(row => BoardRow {
    id: row.key(),
    name: db.name_of(row.key()),
    specialty: row.value().specialty,
    day_rate: row.value().terms.day_rate,
    slots: dates.map(date => slot(db, editor, (date, row.key()))),
  })

  rows.retain(row => row.slots.any(it => it is not :not_offered))
  rows.sort_by(row => (not row.is_owed(), unicode.name_key(row.name)))
  Week { today, dates, rows }
}

fn BoardRow.is_owed(self) -> Bool { @slots.any(it => it is :open(opening) and opening.owed > 0) }

fn slot(db: State, editor: Editor, key: DayKey) -> Slot {
  (date, photographer_id) = key
  card = db.rate_cards.get(photographer_id) else return :not_offered
  match editor.day_status(db, key, card.terms) {
    :ours => :ours
    :taken => :taken
    :free(_) if not db.posted.has(key) => :not_offered
    :free(free) => :open(Opening {
      offer: Offer { date, photographer_id, terms: free.terms },
      photographer: db.name_of(photographer_id),
      specialty: card.specialty,
      usual_rate: card.terms.day_rate,
      owed: free.owed,
      owed_by_desk: free.owed_by_desk,
    })
  }
}
