// These tests break each rule in `State.rules` on purpose. The mutations never do, so nothing else
// would notice if a rule were weakened or removed.

import ../share/terms { usual_terms }
import ./cast { march }
import ./day { Assignment, Booking }

const past: DayKey = (march(9), "pia")
const booked: DayKey = (march(12), "pia")
const canceled: DayKey = (march(13), "pia")
const free: DayKey = (march(14), "pia")
const unposted: DayKey = (march(15), "pia")

const anns_booking = Booking {
  id: "1",
  assignment_id: "1",
  editor_id: "ann",
  desk_id: "metro",
  story: "Flood",
  terms: usual_terms(400),
}

// It's March 10. Ann and Bo are Metro's editors, and Pia is a photographer.
fn sample_state() -> State {
  var db = State {}
  for editor in ["ann", "bo"] { db.editor_desks.put(editor, "metro") }
  db.rate_cards.put("pia", RateCard { specialty: "", terms: usual_terms(400) })
  for key in [past, booked, canceled, free] { db.posted.put(key, Moment.epoch()) }
  for key in [past, booked, canceled] { force_booking(edit db, key, anns_booking) }
  force_cancellation(edit db, canceled, 10)
  db
}

fn force_booking(edit db: State, key: DayKey, booking: Booking) {
  db.days.put(key, Private("pia", Day { ..opened(db.days.get(key)), booking }))
}

fn force_cancellation(edit db: State, key: DayKey, on_day: Int) {
  db.days.put(key, Private("pia", opened(db.days.get(key)).canceled(key.0, march(on_day))))
}

fn force_correction(edit db: State, key: DayKey) {
  storm = Assignment { ..anns_booking.assignment(), story: "Storm" }
  db.days.put(key, Private("pia", opened(db.days.get(key)).corrected(storm)))
}

fn is_allowed(user_id: Str, make_edit: fn(edit State), on_day: Int = 10) -> Bool {
  role: Role = match user_id {
    "max" => :manager
    "pia" | "quin" => :photographer
    else => :editor
  }

  before = sample_state()
  var after = copy before
  var tx = saved_state.fake_tx(user_id, march(1).start_of_day() + 24h * (on_day - 1), role.rank())
  make_edit(edit after)
  saved_state.run_rules(before, after, edit tx)
  tx.broken_rule is none
}

test "only a manager can set someone else's name" {
  expect is_allowed(each("ann", "max"), db => db.names.put("ann", "Ann"))
  expect not is_allowed("bo", db => db.names.put("ann", "Ann"))
}

test "only a manager sets up the newsroom" {
  user = each("max", "ann")
  expect is_allowed(user, db => db.desks.put("arts", "Arts")) == (user == "max")
  expect is_allowed(user, db => db.editor_desks.put("ann", "arts")) == (user == "max")
  expect is_allowed(user, db => { db.time_zone = "Asia/Tokyo" }) == (user == "max")
}

test "only a photographer sets their own terms, and posts their own dates" {
  (user, card) = (each("pia", "ann", "max"), RateCard { specialty: "", terms: usual_terms(1) })
  expect is_allowed(user, db => db.rate_cards.put("pia", card)) == (user == "pia")
  expect is_allowed(user, db => db.posted.put(unposted, Moment.epoch())) == (user == "pia")
}

test "someone who has been given another role can't post dates or set terms" {
  role = each(Role.all)
  var accounts = saved_state.fake_tx("", Moment.epoch())
  id = members.add_account(edit accounts, "pia", members.no_password(), database).id
  members.set_role(edit accounts, id, role.rank(), members.allowed_by_app(), database)

  // The request arrived while they were a photographer.
  var tx = saved_state.fake_tx(id, march(10).start_of_day(), Role.photographer.rank())
  tx.members = accounts.members
  var before = State {}
  before.rate_cards.put(id, RateCard { specialty: "", terms: usual_terms(400) })
  var after = copy before
  if each(true, false) {
    after.posted.put((march(15), id), tx.now)
  } else {
    after.rate_cards.put(id, RateCard { specialty: "", terms: usual_terms(1) })
  }

  saved_state.run_rules(before, after, edit tx)
  expect (tx.broken_rule is none) == (role is :photographer)
}

test "whoever has posted a date has terms" {
  expect not is_allowed("pia", db => db.rate_cards.remove("pia"))
  expect not is_allowed("quin", db => db.posted.put((march(15), "quin"), Moment.epoch()))
}

test "a photographer can withdraw a free date, but not a booked one" {
  expect is_allowed("pia", db => db.posted.remove(each(free, canceled)))
  expect not is_allowed("pia", db => db.posted.remove(booked))
  expect not is_allowed("ann", db => db.posted.remove(free))
}

test "an editor books in their own name, for their own desk" {
  expect is_allowed("ann", db => force_booking(edit db, each(free, canceled), anns_booking))
  expect not is_allowed("bo", db => force_booking(edit db, free, anns_booking))
  expect not is_allowed("ann", db => force_booking(edit db, free, Booking {
    ..anns_booking,
    desk_id: "arts",
  }))

  expect not is_allowed("max", db => force_booking(edit db, free, Booking {
    ..anns_booking,
    editor_id: "max",
  }))
}

test "a booking is for a posted date, at the terms on offer" {
  cheaper = Booking { ..anns_booking, terms: usual_terms(399) }
  expect not is_allowed("ann", db => force_booking(edit db, unposted, anns_booking))
  expect not is_allowed("ann", db => force_booking(edit db, free, cheaper))
}

test "only the booking editor can cancel" {
  expect is_allowed("ann", db => force_cancellation(edit db, booked, 10))
  expect not is_allowed(each("bo", "pia", "max"), db => force_cancellation(edit db, booked, 10))
}

test "a booking can't be replaced or erased, and a cancellation can't be backdated or erased" {
  expect not is_allowed("ann", db => force_booking(edit db, booked, Booking {
    ..anns_booking,
    id: "2",
  }))

  expect not is_allowed("ann", db => db.days.remove(each(booked, canceled)))
  expect not is_allowed("ann", db => force_cancellation(edit db, booked, 1))
}

test "a day that has passed never changes" {
  expect not is_allowed("ann", db => force_cancellation(edit db, past, 10))
}

test "only the booking editor can correct a description" {
  (user, key) = (each("ann", "bo", "pia", "max"), each(past, booked, canceled))
  expect is_allowed(user, db => force_correction(edit db, key)) == (user == "ann")
}

test "a month that has ended keeps its descriptions" {
  (key, on_day) = (each(past, canceled), each(31, 32))
  expect is_allowed("ann", db => force_correction(edit db, key), on_day) == (on_day == 31)
}

test "nothing else can change along with a description" {
  storm = Booking { ..anns_booking, story: "Storm" }
  altered = each(
    Booking { ..storm, id: "2" },
    Booking { ..storm, assignment_id: "2" },
    Booking { ..storm, editor_id: "bo" },
    Booking { ..storm, desk_id: "arts" },
    Booking { ..storm, terms: usual_terms(399) },
  )
  expect not is_allowed("ann", db => force_booking(edit db, each(past, booked), altered))

  ended = storm.cancellation(canceled.0, march(10))
  cancellations: List<day.Cancellation> = each(
    [day.Cancellation { ..ended, booking: altered }],
    [day.Cancellation { ..ended, fee: 0 }],
    [day.Cancellation { ..ended, canceled_on: march(9) }],
    [ended, ended],
  )
  expect not is_allowed("ann", db => db.days.put(canceled, Private("pia", Day { cancellations })))
}

test "a new time zone doesn't reopen a month, or turn back the date on posted or booked days" {
  // At midnight, moving west reopens the day before. March 9 is booked, March 14 is the last date
  // that's posted, and day 32 is April 1.
  on_day = each(1, 9, 10, 15, 16, 32)
  expect is_allowed("max", db => { db.time_zone = "America/New_York" }, on_day) == (on_day == 16)
  expect is_allowed("max", db => { db.time_zone = "Asia/Tokyo" }, on_day)
}

// The proofs about final statements take today's date from `State.today`.
fn today_in(time_zone: Str, now: Str) -> Text {
  "{State { time_zone }.today(time.parse(now) else panic("that's a time"))}"
}

test today_in {
  "America/New_York", "2027-03-01T04:59:59Z" => "2027-02-28"
  "America/New_York", "2027-03-01T05:00:00Z" => "2027-03-01"
  "America/New_York", "2027-04-01T03:59:59Z" => "2027-03-31"
  "America/New_York", "2027-04-01T04:00:00Z" => "2027-04-01"
  "Asia/Kolkata", "2027-12-31T18:29:59Z"     => "2027-12-31"
  "Asia/Kolkata", "2027-12-31T18:30:00Z"     => "2028-01-01"
}
