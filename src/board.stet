// Where an editor looks for a photographer.
import time { Date, YearMonth }
import unicode
import server/backend { Now, User }
import ../share/money { Money }
import ../share/plan { FreeDay }
import ./access { DayStatus, Editor }
import ./state { DayKey, keys_on, opened, State }

// A day that can be booked, and whose it is.
pub data Opening {
  date: Date,
  photographer_id: Text,
  photographer: Text,
  specialty: Text,
  day: FreeDay,
}

// `days` has one for each of the week's dates.
pub data BoardRow { id: Text, name: Text, specialty: Text, day_rate: Money, days: List<DayStatus> }

pub data Week { today: Date, dates: List<Date>, rows: List<BoardRow> }

// The day is posted, and nobody has it. Whoever has posted a date has terms.
spec fn is_free_to_book(db: State, key: DayKey) -> Bool {
  db.posted.row(key) is not none
    and db.rate_cards.row(key.1) is not none
    and opened(db.days.row(key)).booking is none
}

spec fn has_fee(db: State, key: DayKey) -> Bool {
  any canceled in opened(db.days.row(key)).cancellations { canceled.fee > 0 }
}

spec fn Opening.day_key(self) -> DayKey { (@date, @photographer_id) }

// It has the day's own terms and fee.
spec fn Opening.is_true_of(self, db: State) -> Bool {
  saved = opened(db.days.row(@day_key()))
  db.rate_cards.row(@photographer_id) is some(card)
    and @day.terms == saved.terms_on_offer(card.terms)
    and @day.owed == saved.earnings()
}

// The days that the paper owes a fee for and could still use, soonest first.
export query owed_days(user: User, db: State, now: Now) -> List<Opening> {
  spec today = db.today(now)
  claim succeeds == access.is_editor(db, user)

  // None is left out, whichever desk canceled it, and however far ahead it is.
  claim if succeeds {
    every key: DayKey {
      if key.0 >= today and is_free_to_book(db, key) and has_fee(db, key) {
        any opening in result { opening.day_key() == key }
      }
    }
  }

  claim if succeeds {
    every opening in result {
      key = opening.day_key()
      key.0 >= today and is_free_to_book(db, key) and has_fee(db, key) and opening.is_true_of(db)
    }
  }

  claim if succeeds { result.all_distinct(opening => opening.day_key()) }
  claim if succeeds {
    every i in 1..result.size { result[i - 1].date <= result[i].date }
  }

  editor = access.editor(db, user)
  var owed = List<Opening>()
  keys = db.days.all().from(keys_on(db.today(now))).keys()
  prove every key: DayKey {
    if key.0 >= today and has_fee(db, key) { keys.has(key) }
  }

  for done, key in keys {
    invariant owed.map(opening => opening.day_key())
      == keys[..done].filter(it => is_free_to_book(db, it) and has_fee(db, it))
    invariant every opening in owed { opening.date >= today and opening.is_true_of(db) }

    if owed_day(db, editor, key) is some(opening) { owed.push(opening) }
  }

  prove owed.all_distinct(opening => opening.day_key())
  prove every opening in owed {
    is_free_to_book(db, opening.day_key()) and has_fee(db, opening.day_key())
  }

  prove every key in keys {
    if is_free_to_book(db, key) and has_fee(db, key) {
      any opening in owed { opening.day_key() == key }
    }
  }

  owed.sorted_by(opening => (opening.date, -opening.day.owed.units))
}

fn owed_day(db: State, editor: Editor, key: DayKey) -> Opening? {
  claim (result is not none) == (is_free_to_book(db, key) and has_fee(db, key))
  claim if result is some(opening) { opening.day_key() == key and opening.is_true_of(db) }

  :free(day) = editor.day_status(db, key) else return none
  if day.owed == 0 { return none }
  (date, photographer_id) = key
  card = db.rate_cards.get(photographer_id) else panic("a day is only free if it has terms")
  Opening {
    date,
    photographer_id,
    photographer: db.name_of(photographer_id),
    specialty: card.specialty,
    day,
  }
}

// Gives the seven days from `start`, or from today if that's later. The photographers who are owed
// a fee on one of those days come first.
export query week(user: User, db: State, now: Now, start: Date?) -> Week {
  (editor, today) = (access.editor(db, user), db.today(now))
  first = max(start else today, today)
  dates = first.through(first.plus_days(6) else first)
  var rows = db.rate_cards.all().map(row => BoardRow {
    id: row.key(),
    name: db.name_of(row.key()),
    specialty: row.value().specialty,
    day_rate: row.value().terms.day_rate,
    days: dates.map(date => editor.day_status(db, (date, row.key()))),
  })

  rows.retain(row => row.days.any(it => it is not :not_offered))
  rows.sort_by(row => (not row.is_owed(), unicode.name_key(row.name)))
  Week { today, dates, rows }
}

// One photographer's status on each date of a month.
export query month(
  user: User,
  db: State,
  now: Now,
  photographer_id: Text,
  shown: YearMonth,
) -> List<DayStatus> {
  (editor, today) = (access.editor(db, user), db.today(now))
  shown.first_day().through(shown.last_day()).map(date => {
    if date < today { :not_offered } else { editor.day_status(db, (date, photographer_id)) }
  })
}

fn BoardRow.is_owed(self) -> Bool { @days.any(it => it is :free(day) and day.owed > 0) }
