// Where an editor looks for a photographer.
import time { Date, YearMonth }
import unicode
import server/backend { Now, User }
import ../share/money { Money }
import ../share/terms { Terms }
import ./access { Editor }
import ./state { DayKey, keys_on, opened, State }

pub data Offer { date: Date, photographer_id: Text, terms: Terms }

// A day that can be booked. `owed` is the cancellation fee that the paper pays if nobody does, and
// `owed_by_desk` is the part of that which falls on the desk that's asking.
pub data Opening {
  offer: Offer,
  photographer: Text,
  specialty: Text,
  usual_rate: Money,
  owed: Money,
  owed_by_desk: Money,
}

pub type Slot = not_offered | open(Opening) | ours | taken

// `slots` has one for each of the week's dates.
pub data BoardRow { id: Text, name: Text, specialty: Text, day_rate: Money, slots: List<Slot> }

pub data Week { today: Date, dates: List<Date>, rows: List<BoardRow> }

// The day is posted, and nobody has it. Whoever has posted a date has terms.
spec fn is_free_to_book(db: State, key: DayKey) -> Bool {
  db.posted.row(key) is not none
    and db.rate_cards.row(key.1) is not none
    and opened(db.days.row(key)).booking is none
}

spec fn has_fee(db: State, key: DayKey) -> Bool {
  any canceled in opened(db.days.row(key)).cancellations { canceled.fee > 0 }
}

spec fn Opening.day_key(self) -> DayKey { (@offer.date, @offer.photographer_id) }

// It has the day's own terms and fee.
spec fn Opening.is_true_of(self, db: State) -> Bool {
  day = opened(db.days.row(@day_key()))
  db.rate_cards.row(@offer.photographer_id) is some(card)
    and @offer.terms == day.terms_on_offer(card.terms)
    and @owed == day.earnings()
}

// The days that the paper owes a fee for and could still use, soonest first.
export query owed_days(user: User, db: State, now: Now) -> List<Opening> {
  spec today = db.today(now)
  claim succeeds == access.is_editor(db, user)

  // None is left out, whichever desk canceled it, and however far ahead it is.
  claim if succeeds {
    every key: DayKey {
      if key.0 >= today and is_free_to_book(db, key) and has_fee(db, key) {
        any opening in result { opening.day_key() == key }
      }
    }
  }

  claim if succeeds {
    every opening in result {
      key = opening.day_key()
      key.0 >= today and is_free_to_book(db, key) and has_fee(db, key) and opening.is_true_of(db)
    }
  }

  claim if succeeds { result.all_distinct(opening => opening.day_key()) }
  claim if succeeds {
    every i in 1..result.size { result[i - 1].offer.date <= result[i].offer.date }
  }

  editor = access.editor(db, user)
  var owed = List<Opening>()
  keys = db.days.all().from(keys_on(db.today(now))).keys()
  prove every key: DayKey {
    if key.0 >= today and has_fee(db, key) { keys.has(key) }
  }

  for done, key in keys {
    invariant owed.map(opening => opening.day_key())
      == keys[..done].filter(it => is_free_to_book(db, it) and has_fee(db, it))
    invariant every opening in owed { opening.offer.date >= today and opening.is_true_of(db) }

    if slot(db, editor, key) is :open(opening) and opening.owed > 0 { owed.push(opening) }
  }

  prove owed.all_distinct(opening => opening.day_key())
  prove every opening in owed {
    is_free_to_book(db, opening.day_key()) and has_fee(db, opening.day_key())
  }

  prove every key in keys {
    if is_free_to_book(db, key) and has_fee(db, key) {
      any opening in owed { opening.day_key() == key }
    }
  }

  owed.sorted_by(opening => (opening.offer.date, -opening.owed.units))
}

// Gives the seven days from `start`, or from today if that's later. The photographers who are owed
// a fee on one of those days come first.
export query week(user: User, db: State, now: Now, start: Date?) -> Week {
  (editor, today) = (access.editor(db, user), db.today(now))
  first = max(start else today, today)
  dates = first.through(first.plus_days(6) else first)
  var rows = db.rate_cards.all().map(row => BoardRow {
    id: row.key(),
    name: db.name_of(row.key()),
    specialty: row.value().specialty,
    day_rate: row.value().terms.day_rate,
    slots: dates.map(date => slot(db, editor, (date, row.key()))),
  })

  rows.retain(row => row.slots.any(it => it is not :not_offered))
  rows.sort_by(row => (not row.is_owed(), unicode.name_key(row.name)))
  Week { today, dates, rows }
}

// One photographer's slot for each date of a month.
export query month(
  user: User,
  db: State,
  now: Now,
  photographer_id: Text,
  shown: YearMonth,
) -> List<Slot> {
  (editor, today) = (access.editor(db, user), db.today(now))
  shown.first_day().through(shown.last_day()).map(date => {
    if date < today { :not_offered } else { slot(db, editor, (date, photographer_id)) }
  })
}

fn BoardRow.is_owed(self) -> Bool { @slots.any(it => it is :open(opening) and opening.owed > 0) }

fn slot(db: State, editor: Editor, key: DayKey) -> Slot {
  claim (result is :open(_)) == is_free_to_book(db, key)
  claim if result is :open(opening) {
    opening.day_key() == key and opening.is_true_of(db) and (opening.owed > 0) == has_fee(db, key)
  }

  (date, photographer_id) = key
  card = db.rate_cards.get(photographer_id) else return :not_offered
  match editor.day_status(db, key, card.terms) {
    :ours => :ours
    :taken => :taken
    :free(_) if not db.posted.has(key) => :not_offered
    :free(free) => :open(Opening {
      offer: Offer { date, photographer_id, terms: free.terms },
      photographer: db.name_of(photographer_id),
      specialty: card.specialty,
      usual_rate: card.terms.day_rate,
      owed: free.owed,
      owed_by_desk: free.owed_by_desk,
    })
  }
}
