// Booking a photographer, and canceling.
import calls { Seen }
import time { Date }
import server/backend { Tx, User }
import server/private_rows { Private }
import ../share/money { Money }
import ../share/terms { Terms }
import ./access
import ./day { Booking, Day, Story }
import ./notices
import ./state { opened, State }

// What an editor agrees to by booking.
pub data Offer { date: Date, photographer_id: Text, terms: Terms }

// What an editor agrees to by canceling. The fee can rise overnight, while their screen is open.
pub data Quote { date: Date, photographer_id: Text, booking_id: Text, fee: Money }

export mutation book(user: User, edit db: State, edit tx: Tx, seen: Seen<Offer>, story: Story) {
  spec offer = seen.value
  spec day_key = (offer.date, offer.photographer_id)
  spec was = opened((old db).days.row(day_key))

  // Any editor can book a day that's on offer, as long as they've seen its terms.
  claim succeeds
    == (access.is_editor(old db, user)
      and offer.date >= (old db).today((old tx).now)
      and (old db).posted.row(day_key) is not none
      and was.booking is none
      and (old db).rate_cards.row(offer.photographer_id) is some(posted)
      and offer.terms == was.terms_on_offer(posted.terms))

  claim if succeeds {
    opened(db.days.row(day_key)).booking is some(made)
      and made.terms == offer.terms
      and made.story == story
  }

  claim db.days.differs_only_at((old db).days, day_key)
  claim if succeeds { notices.booked.calls.size == 1 }
  claim before notices.booked(after, _, mailed_key, mailed) {
    mailed_key == day_key and opened(after.days.row(day_key)).booking == mailed
  }

  editor = access.editor(db, user)
  Offer { date, photographer_id, .. } = seen.value
  key = (date, photographer_id)
  saved = opened(db.days.get(key))
  if date < db.today(tx.now) { fail calls.invalid("That date has passed.") }
  if saved.booking is not none { fail calls.invalid("Someone has just booked that day.") }
  if not db.posted.has(key) {
    fail calls.invalid("The photographer isn't offering that date.")
  }

  card = db.rate_cards.get(photographer_id) else panic("posting a date takes terms")
  terms = saved.terms_on_offer(card.terms)
  seen.check_unchanged(
    Offer { date, photographer_id, terms },
    "The photographer's terms have changed. Check them, and book again.",
  )

  id = tx.new_id()
  booking = Booking {
    id,
    assignment_id: id,
    editor_id: editor.id,
    desk_id: editor.desk_id,
    story,
    terms,
  }

  db.days.put(key, Private(photographer_id, Day { ..saved, booking }))
  notices.booked(edit db, edit tx, key, booking)
}

export mutation cancel(user: User, edit db: State, edit tx: Tx, seen: Seen<Quote>) {
  spec quote = seen.value
  spec day_key = (quote.date, quote.photographer_id)
  spec was = opened((old db).days.row(day_key))
  spec notice = time.days_between((old db).today((old tx).now), quote.date)

  // The booking editor can cancel until the day ends, as long as they've seen today's fee.
  claim succeeds
    == (access.is_editor(old db, user)
      and notice >= 0
      and was.booking is some(standing)
      and standing.id == quote.booking_id
      and standing.editor_id == user.id
      and quote.fee == standing.terms.fee(notice))

  claim if succeeds {
    day = opened(db.days.row(day_key))
    day == was.canceled(quote.date, (old db).today((old tx).now))
      and day.cancellations.last() is some(last)
      and last.booking.id == quote.booking_id
      and last.fee == quote.fee
  }

  // The date stays posted, so it's on offer again at once.
  claim identical(db.posted, (old db).posted)
  claim db.days.differs_only_at((old db).days, day_key)

  // The mail gives what the saved day earns, which may be an earlier desk's fee.
  claim if succeeds { notices.canceled.calls.size == 1 }
  claim before notices.canceled(after, _, mailed_key, mailed, earnings) {
    mailed_key == day_key
      and was.booking == mailed
      and earnings == opened(after.days.row(day_key)).earnings()
  }

  editor = access.editor(db, user)
  Quote { date, photographer_id, booking_id, .. } = seen.value
  key = (date, photographer_id)
  today = db.today(tx.now)
  saved = opened(db.days.get(key))
  booking = saved.booking else fail already_canceled()
  if booking.id != booking_id { fail already_canceled() }
  if not editor.may_cancel(booking) {
    fail calls.forbidden("Only the editor who made a booking can cancel it.")
  }

  if date < today {
    fail calls.invalid("That date has passed, so it can't be canceled.")
  }

  fee = booking.cancellation(date, today).fee
  seen.check_unchanged(
    Quote { date, photographer_id, booking_id, fee },
    "The fee has changed since you saw it. Check it, and cancel again.",
  )

  freed = saved.canceled(date, today)
  db.days.put(key, Private(photographer_id, freed))
  notices.canceled(edit db, edit tx, key, booking, freed.earnings())
}

fn already_canceled() -> calls.CallError {
  calls.invalid("That booking has already been canceled.")
}
