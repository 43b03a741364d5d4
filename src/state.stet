// What the server saves, and the rules that it follows. Rows are held in memory, and each change is
// synced to a log on disk before the reply is sent.
part rules

import time { Date, YearMonth }
import tzdata
import server/members
import server/private_rows { Private }
import server/saved_state
import server/store
import ../share/terms { Terms }
import ./day { Day }
import ./roles { Role }

// A form shows the message that follows each `where`.
pub type UserName = Text
  where not it.is_blank() and it.char_count() <= 100, "Enter a name of up to 100 characters."

pub type DeskName = Text
  where not it.is_blank() and it.char_count() <= 40, "Enter a name of up to 40 characters."

pub type Specialty = Text where it.char_count() <= 80, "Keep this to 80 characters."

// What a photographer shows to editors.
pub data RateCard { specialty: Specialty, terms: Terms }

// A mail to a photographer. When its turn comes, it leaves the State and becomes a `Notice`.
pub data Letter { subject: Text, text: Text }

// A date, and a photographer's id.
pub type DayKey = (Date, Text)

// Every photographer's key for a date, to start or end a walk at.
pub fn keys_on(date: Date) -> store.Prefix<DayKey> {
  claim every key: DayKey { result.follows(key) == (key.0 < date) }
  claim every key: DayKey { result.covers(key) == (key.0 == date) }

  prefix: store.Prefix<DayKey> = date
  prove every key: DayKey { prefix.follows(key) == (key.0 < date) } by {
    prove prefix.follows(key) == (key.0 < date)
  }

  prefix
}

pub type State {
  pub time_zone: Text = "UTC",
  // By user id. Show these to others, and not email addresses.
  pub names: store.Table<Text, UserName> = store.Table(),
  pub desks: store.Table<Text, DeskName> = store.Table(),       // by id
  pub editor_desks: store.Table<Text, Text> = store.Table(),    // each editor's desk, by their ids
  pub rate_cards: store.Table<Text, RateCard> = store.Table(),  // by photographer
  // When each date was posted. It stays here while it's booked, so a cancellation frees it again.
  pub posted: store.Table<DayKey, Moment> = store.Table(),
  // Every day that has ever been booked. Its owner is the photographer.
  pub days: store.Table<DayKey, Private<Day>> = store.Table(),
  // How many times each assignment's description has been corrected, by its id.
  pub corrections: store.Table<Text, Int> = store.Table(),
  // The mail that's waiting for its turn, by photographer and then oldest first.
  letters: store.Table<(Text, Text), Letter> = store.Table(),
}

pub State is store.Tables

pub fn State.name_of(self, user_id: Str) -> Text { @names.get(user_id) else "" }
pub fn State.desk_name(self, desk_id: Str) -> Text { @desks.get(desk_id) else "" }

pub fn State.corrections_of(self, assignment_id: Str) -> Int {
  @corrections.get(assignment_id) else 0
}

pub fn State.hold_letter(edit self, edit tx: saved_state.Tx, photographer_id: Str, letter: Letter) {
  @letters.insert((photographer_id, tx.new_id()), letter)
}

pub fn State.take_oldest_letter(edit self, photographer_id: Str) -> Letter? {
  [(key, letter)] = @letters.all().under(photographer_id).limit(1).to_list() else return none
  @letters.remove(key)
  letter
}

// Notice is counted in the newsroom's calendar days, wherever the server or the person is.
pub fn State.today(self, now: Moment) -> Date {
  tzdata.load(@time_zone)?.to_local(now).date else panic("a zone is checked before it's saved")
}

// Whether anyone has posted this date or a later one, or has ever been booked for it.
pub fn State.has_dates_from(self, first: Date) -> Bool {
  @posted.all().from(keys_on(first)).count() > 0 or @days.all().from(keys_on(first)).count() > 0
}

pub spec fn State.has_ended(self, month: YearMonth, now: Moment) -> Bool {
  month.last_day() < @today(now)
}

// What a change at `now` does to the months that had ended: they're still over, and have the same
// days. `State.rules` proves this of every change.
pub spec fn keeps_ended_months(before: State, after: State, now: Moment) -> Bool {
  every month: YearMonth {
    if before.has_ended(month, now) {
      after.has_ended(month, now) and every key: DayKey {
        if key.0.year_month() == month { identical(after.days.row(key), before.days.row(key)) }
      }
    }
  }
}

// What a change at `now` does to the dates that are posted or have been booked: none that had
// passed comes back, and none gets cheaper to cancel. `State.rules` proves this of every change
// too.
spec fn gives_no_time_back(before: State, after: State, now: Moment) -> Bool {
  (old_today, new_today) = (before.today(now), after.today(now))
  every key: DayKey {
    is_in_use = before.posted.row(key) is not none or before.days.row(key) is not none
    (if is_in_use and key.0 < old_today { key.0 < new_today })
      and if key.0 >= new_today and opened(before.days.row(key)).booking is some(booking) {
        booking.cancellation(key.0, new_today).fee >= booking.cancellation(key.0, old_today).fee
      }
  }
}

// A day that has no row has never been booked. main.stet lists the functions that may call this.
pub fn opened(row: Private<Day>?) -> Day {
  stored = row else return Day {}
  stored.read(private_rows.read_as(stored.owner)) else panic("its owner can read a row")
}

pub const database = saved_state.Database<State>.new()

// Users sign in with an email address that they've shown is theirs. Their session is in a cookie.
pub const store_options: saved_state.Options = saved_state.Options {
  members: members.Options {
    token_transport: :cookie,
    names: :confirmed_emails,
    top_role: Role.manager.rank(),  // so that a manager who leaves can be removed by another
  },
}

pub State is saved_state.Stored {
  keeps_members = true
  keeps_jobs = true
  staff_role = Role.manager.rank()  // The lowest rank for an export that takes `Staff`.

  // This runs after every change, whichever mutation, job or sign-up made it. If a rule is broken,
  // nothing is saved.
  fn rules(before: State, after: State, edit tx: saved_state.Tx) {
    State {
      time_zone,
      names,
      desks,
      editor_desks,
      rate_cards,
      posted: _,
      days: _,
      corrections: _,
      letters: _,
    } = after

    is_manager = tx.role >= Role.manager.rank()
    today = before.today(tx.now)

    only_own_name = names.all_changes(before.names, (member_id, _, _) => member_id == tx.user_id)
    tx.guard_rule("only a manager can set someone else's name", only_own_name or is_manager)

    is_setup_unchanged = time_zone == before.time_zone
      and desks.all_changes(before.desks, (_, _, _) => false)
      and editor_desks.all_changes(before.editor_desks, (_, _, _) => false)
    kept_setup =
      tx.keeps_rule("only a manager sets up the newsroom", is_setup_unchanged or is_manager)
    proved require kept_setup

    only_own_terms = rate_cards.all_changes(before.rate_cards, (id, _, _) => id == tx.user_id)
    kept_terms = tx.keeps_rule("only a photographer sets their own terms", only_own_terms)
    proved require kept_terms

    kept_dates = tx.keeps_rule(
      "only a photographer posts their dates, and they can't withdraw a booked one",
      posts_only_own_dates(before, after, tx.user_id, is_manager),
    )
    proved require kept_dates

    // `tx.role` is the role that they had when the request arrived.
    kept_role = tx.keeps_rule(
      "someone who has been given another role can't post dates or set terms",
      offers_only_as_photographer(before, after, tx.members.get(tx.user_id)?.role),
    )
    proved require kept_role

    kept_editor = tx.keeps_rule(
      "an editor books in their own name, for their own desk",
      books_as_editor(before, after, tx.user_id),
    )
    proved require kept_editor

    kept_offer = tx.keeps_rule(
      "a booking is for a posted date, at the terms on offer",
      books_what_is_on_offer(before, after),
    )
    proved require kept_offer

    kept_canceling = tx.keeps_rule(
      "only the booking editor can cancel",
      cancels_only_own_bookings(before, after, tx.user_id),
    )
    proved require kept_canceling

    kept_bookings = tx.keeps_rule(
      "a booking keeps its terms, and its cancellation fee comes from those",
      keeps_bookings(before, after, today),
    )
    proved require kept_bookings

    kept_past = tx.keeps_rule(
      "a day that has passed never changes, apart from its descriptions",
      leaves_past_days_alone(before, after, today),
    )
    proved require kept_past

    kept_correcting = tx.keeps_rule(
      "only the booking editor can correct a description",
      corrects_only_own_bookings(before, after, tx.user_id),
    )
    proved require kept_correcting

    kept_final = tx.keeps_rule(
      "a month that has ended keeps its descriptions",
      corrects_no_ended_month(before, after, today),
    )
    proved require kept_final

    kept_ended = tx.keeps_rule(
      "a new time zone doesn't reopen a month, or turn back the date on posted or booked days",
      time_zone == before.time_zone or reopens_nothing(before, after.today(tx.now), today),
    )
    proved require kept_ended

    if not tx.skips_proof {
      proved require keeps_ended_months(before, after, tx.now)
      proved require gives_no_time_back(before, after, tx.now)
    }
  }

  // These are true of all the rows, and are tested when a new build starts on them too.
  fn invariants(before: State, after: State, edit checks: saved_state.Checks) {
    // Without terms, a day that the paper owes a fee for would drop off the board.
    kept_cards =
      checks.keeps_rule("whoever has posted a date has terms", posts_with_terms(before, after))
    proved require kept_cards
  }
}
