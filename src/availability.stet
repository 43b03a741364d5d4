// A photographer's calendar, where they post the dates on which they can work.
import calls
import time { Date, YearMonth }
import server/backend { Now, Tx, User }
import ../share/money { Money }
import ./access { Photographer }
import ./state { State }

// How far ahead a date can be posted.
const max_days_ahead = 730

// `earnings` is the day rate if a desk has booked the day, and otherwise its cancellation fee.
pub data CalendarDay {
  key date: Date,
  is_posted: Bool,
  booked_by: Text?,
  earnings: Money,
  may_change: Bool,
}

pub data Calendar { month: YearMonth, today: Date, has_terms: Bool, days: List<CalendarDay> }

// With no month, this gives the current one.
export query calendar(user: User, db: State, now: Now, month: YearMonth?) -> Calendar {
  (photographer, today) = (access.photographer(user), db.today(now))
  shown = month else today.year_month()
  days = shown.first_day().through(shown.last_day()).map(date => {
    day = photographer.day(db, date)
    CalendarDay {
      date,
      is_posted: db.posted.has((date, photographer.id)),
      booked_by: day.booking.map(booking => db.desk_name(booking.desk_id)),
      earnings: day.earnings(),
      may_change: refusal(db, photographer, date, today) is none,
    }
  })

  Calendar { month: shown, today, has_terms: photographer.rate_card(db) is not none, days }
}

export mutation set_date(user: User, edit db: State, edit tx: Tx, date: Date, is_posted: Bool) {
  change_date(edit db, access.still_photographer(user, tx), tx.now, date, is_posted)
}

// If any of the dates is refused, none is changed.
export mutation set_dates(
  user: User,
  edit db: State,
  edit tx: Tx,
  dates: List<Date>,
  is_posted: Bool,
) {
  photographer = access.still_photographer(user, tx)
  if dates.size > 31 {
    fail calls.invalid("Change up to a month of dates at a time.")
  }

  for date in dates {
    invariant every key: state.DayKey {
      identical(db.posted.row(key), (old db).posted.row(key))
        or (key.1 == photographer.id
          and db.rate_cards.row(key.1) is not none
          and state.opened(db.days.row(key)).booking is none)
    }

    change_date(edit db, photographer, tx.now, date, is_posted)
  }
}

fn change_date(
  edit db: State,
  photographer: Photographer,
  now: Moment,
  date: Date,
  is_posted: Bool,
) {
  if refusal(db, photographer, date, db.today(now)) is some(reason) { fail calls.invalid(reason) }
  if is_posted {
    db.posted.put((date, photographer.id), now)
  } else {
    db.posted.remove((date, photographer.id))
  }
}

// Says why a date can't be posted or withdrawn. The calendar asks this too, so the page offers only
// what the server would allow.
fn refusal(db: State, photographer: Photographer, date: Date, today: Date) -> Text? {
  if photographer.rate_card(db) is none { return "Set your day rate before you post dates." }
  if date < today { return "That date has passed." }
  if time.days_between(today, date) > max_days_ahead {
    return "You can post dates up to two years ahead."
  }

  if photographer.day(db, date).booking is not none {
    return "You're booked on that date, and only the editor who booked you can cancel."
  }

  none
}
