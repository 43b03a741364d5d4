// Where an editor looks for a photographer.
import time { Date }
import unicode
import server/backend { Now, User }
import ../share/money { Money }
import ./access { Editor }
import ./bookings { Offer }
import ./state { DayKey, State }

// A day that can be booked.
pub data Opening { offer: Offer, photographer: Text, specialty: Text }

pub type Slot = not_offered | open(Opening) | ours | taken

// `slots` has one for each of the week's dates.
pub data BoardRow { id: Text, name: Text, specialty: Text, day_rate: Money, slots: List<Slot> }

pub data Week { today: Date, dates: List<Date>, rows: List<BoardRow> }

// Gives the seven days from `start`, or from today if that's later.
export query week(user: User, db: State, now: Now, start: Date?) -> Week {
  (editor, today) = (access.editor(db, user), db.today(now))
  first = max(start else today, today)
  dates = first.through(first.plus_days(6) else first)
  rows = db.rate_cards.all().map(row => BoardRow {
    id: row.key(),
    name: db.name_of(row.key()),
    specialty: row.value().specialty,
    day_rate: row.value().terms.day_rate,
    slots: dates.map(date => slot(db, editor, (date, row.key()))),
  })

  Week { today, dates, rows: rows.sorted_by(row => unicode.name_key(row.name)) }
}

fn slot(db: State, editor: Editor, key: DayKey) -> Slot {
  (date, photographer_id) = key
  card = db.rate_cards.get(photographer_id) else return :not_offered
  match editor.day_status(db, key, card.terms) {
    :ours => :ours
    :taken => :taken
    :free(_) if not db.posted.has(key) => :not_offered
    :free(terms) => :open(Opening {
      offer: Offer { date, photographer_id, terms },
      photographer: db.name_of(photographer_id),
      specialty: card.specialty,
    })
  }
}
