import ../share/terms { Rate, usual_terms }
import ./cast { march }

fn booked(day: Day, desk_id: Str, posted_rate: Rate) -> Day {
  terms = day.terms_on_offer(usual_terms(posted_rate))
  Day {
    ..day,
    booking: Booking {
      id: desk_id,
      assignment_id: desk_id,
      editor_id: "ann",
      desk_id,
      story: "Flood",
      terms,
    },
  }
}

fn with_notice(day: Day, notice: Int) -> Day { day.canceled(march(20), march(20 - notice)) }

fn bill(day: Day) -> List<Text> {
  day.charges().map(charge => "{charge.booking.desk_id} {charge.amount}")
}

// Metro has canceled a day of 400, and owes half of that.
fn canceled_by_metro() -> Day { with_notice(booked(Day {}, "metro", 400), 2) }

test "a desk pays the rate for a booking, and the fee for a cancellation" {
  expect bill(Day {}).is_empty()
  expect bill(booked(Day {}, "metro", 400)) == ["metro 400.00"]
  expect bill(canceled_by_metro()) == ["metro 200.00"]
}

test "rebooking wipes out the fee, whichever desk does it" {
  desk = each("arts", "metro")
  expect bill(booked(canceled_by_metro(), desk, 450)) == ["metro 0.00", "{desk} 450.00"]
}

test "a canceled day isn't sold for less than its fee" {
  expect bill(booked(canceled_by_metro(), "arts", 150)) == ["metro 0.00", "arts 200.00"]
}

test "a day that's sold for its fee still costs something to cancel" {
  rebooked = booked(canceled_by_metro(), "arts", 150)
  expect bill(with_notice(rebooked, 2)) == ["metro 100.00", "arts 100.00"]
  expect bill(with_notice(rebooked, 0)) == ["metro 0.00", "arts 200.00"]
}

test "if the second desk cancels too, the first pays what's left of its fee" {
  rebooked = booked(canceled_by_metro(), "arts", 300)
  expect bill(with_notice(rebooked, 2)) == ["metro 50.00", "arts 150.00"]
  expect bill(with_notice(rebooked, 0)) == ["metro 0.00", "arts 300.00"]
  expect bill(with_notice(booked(canceled_by_metro(), "arts", 400), 2))
    == ["metro 0.00", "arts 200.00"]
}

test "a desk can't shed its fee by rebooking and then canceling for free" {
  day = with_notice(booked(canceled_by_metro(), "metro", 400), 10)
  expect bill(day) == ["metro 200.00", "metro 0.00"]
}

test "three desks that cancel share one fee, the highest" {
  twice = with_notice(booked(canceled_by_metro(), "arts", 220), 2)
  thrice = with_notice(booked(twice, "sports", 300), 1)
  expect bill(thrice) == ["metro 50.00", "arts 0.00", "sports 150.00"]
  expect thrice.earnings() == 200
}

test "a correction rewords its own assignment's bookings on a shared day, and no charge" {
  shared = booked(with_notice(booked(canceled_by_metro(), "arts", 300), 2), "metro", 450)
  corrected =
    shared.corrected(Assignment { id: "metro", editor_id: "ann", desk_id: "metro", story: "Storm" })
  expect corrected.charges().map(charge => "{charge.booking.story}") == ["Storm", "Flood", "Storm"]
  expect bill(corrected) == ["metro 0.00", "arts 0.00", "metro 450.00"]
}

test "a booking from before there were assignments is an assignment of its own" (saved: BookingV1) {
  BookingV1 { id, editor_id, desk_id, story, terms } = saved
  expect Booking.upgrade(saved)
    == Booking { id, assignment_id: id, editor_id, desk_id, story, terms }
}
