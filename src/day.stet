// One photographer's day: who has booked it, who has canceled it, and what each of them pays. No
// charge or total is saved, so none can go out of date.
import time { Date }
import server/store
import ../share/money { Money }
import ../share/terms { Amount, Terms }

pub type Story = Text
  where not it.is_blank() and it.char_count() <= 200,
    "Describe the assignment in up to 200 characters."

// A booking has its own copy of the terms, which later changes can't reach. An assignment is all
// the bookings that have its id, and isn't saved anywhere else.
pub data Booking {
  id: Text,
  assignment_id: Text,
  editor_id: Text,
  desk_id: Text,
  story: Story,
  terms: Terms,
}

pub Booking is store.Row {
  version = 2

  // A booking from before there were assignments is an assignment of one day.
  fn upgrade(take old: BookingV1) -> Booking {
    Booking {
      id: old.id,
      assignment_id: old.id,
      editor_id: old.editor_id,
      desk_id: old.desk_id,
      story: old.story,
      terms: old.terms,
    }
  }
}

data BookingV1 { id: Text, editor_id: Text, desk_id: Text, story: Story, terms: Terms }

pub BookingV1 is store.Row

// What an assignment's bookings have in common, apart from their photographer.
pub data Assignment { id: Text, editor_id: Text, desk_id: Text, story: Story }

pub fn Assignment.booking(self, id: Str, terms: Terms) -> Booking {
  Booking { id, assignment_id: @id, editor_id: @editor_id, desk_id: @desk_id, story: @story, terms }
}

pub fn Booking.assignment(self) -> Assignment {
  Assignment { id: @assignment_id, editor_id: @editor_id, desk_id: @desk_id, story: @story }
}

// `fee` is what the booking's terms asked for, before any reduction.
pub data Cancellation { booking: Booking, canceled_on: Date, fee: Amount }

// The cancellations are in the order that they were made.
pub data Day { booking: Booking? = none, cancellations: List<Cancellation> = [] }

// ## What the photographer earns

pub fn Day.earnings(self) -> Amount {
  // It's the day rate if a booking stands, and otherwise one fee, the highest.
  claim if @booking is some(standing) {
    result == standing.terms.day_rate
  } else {
    (every canceled in @cancellations { canceled.fee <= result })
      and (result == 0 or any canceled in @cancellations { canceled.fee == result })
  }

  if @booking is some(booking) { booking.terms.day_rate } else { @highest_fee(from: 0) }
}

fn Day.highest_fee(self, from: Size = 0) -> Amount {
  claim every i in from..@cancellations.size { @cancellations[i].fee <= result }
  claim result == 0 or any i in from..@cancellations.size { @cancellations[i].fee == result }

  var highest: Amount = 0
  for i in from..@cancellations.size {
    if @cancellations[i].fee > highest { highest = @cancellations[i].fee }
  }

  highest
}

// ## What the desks pay

// `agreed` is the booking's day rate, or its fee if it was canceled. `amount` is what its desk
// pays.
pub data Charge { booking: Booking, canceled_on: Date?, agreed: Amount, amount: Amount }

// Has a charge for each cancellation, and then one for the booking that stands, if there is one.
pub fn Day.charges(self) -> List<Charge> {
  // The desks pay what the photographer earns, to the cent.
  claim result.sum(charge => charge.amount) == @earnings()

  // The paper never pays both the day rate and a cancellation fee.
  claim if @booking is not none {
    every charge in result { charge.canceled_on is none or charge.amount == 0 }
  }

  claim every charge in result { charge.amount <= charge.agreed }

  // Each charge goes to the desk whose booking it's for, and starts from what that desk agreed to.
  claim result.size == @cancellations.size + (if @booking is none { 0 } else { 1 })
  claim every i, cancellation in @cancellations {
    result[i].booking == cancellation.booking
      and result[i].canceled_on == cancellation.canceled_on
      and result[i].agreed == cancellation.fee
  }

  claim if @booking is some(standing) {
    result.last() is some(last)
      and last.booking == standing
      and last.canceled_on is none
      and last.agreed == standing.terms.day_rate
      and last.amount == standing.terms.day_rate
  }

  // The last desk to cancel pays its own fee, and each earlier one pays what's left of its fee
  // after what the later ones pay.
  claim if @booking is none {
    every i, charge in result {
      charge.amount == max(0, Money(charge.agreed) - result[i + 1..].sum(later => later.amount))
    }
  }

  claim every id: Text {
    result.sum(charge => if charge.booking.desk_id == id { charge.amount } else { 0 })
      == @share_of(id)
  }

  var charges = List<Charge>()
  for i, Cancellation { booking, canceled_on, fee } in @cancellations {
    invariant charges.sum(charge => charge.amount)
      == if @booking is none { @highest_fee() - @highest_fee(from: i) } else { 0 }
    invariant if @booking is none {
      every j in 0..=i {
        charges[j..].sum(charge => charge.amount) == @highest_fee(from: j) - @highest_fee(from: i)
      }
    }

    charges.push(Charge { booking, canceled_on, agreed: fee, amount: @reduced_fee(i) })
  }

  if @booking is some(booking) {
    rate = booking.terms.day_rate
    charges.push(Charge { booking, canceled_on: none, agreed: rate, amount: rate })
  }

  charges
}

pub fn Day.charged_to(self, desk_id: Str) -> Money {
  claim result == @share_of(desk_id)

  @charges().sum(charge => if charge.booking.desk_id == desk_id { charge.amount } else { 0 })
}

// The same without building a list, so that a claim can add it up over any number of days.
pub spec fn Day.share_of(self, desk_id: Str) -> Money {
  if @booking is some(standing) {
    if standing.desk_id == desk_id { standing.terms.day_rate } else { 0 }
  } else {
    @fees_of(desk_id, @cancellations.size)
  }
}

spec fn Day.fees_of(self, desk_id: Str, count: Int) -> Money {
  range_list(0, count).sum(i => {
    if @cancellations[i].booking.desk_id == desk_id { Money(@reduced_fee(i)) } else { 0 }
  })
}

// What's left of a cancellation's fee after what the desks that took over the day pay for it.
fn Day.reduced_fee(self, index: Size) -> Amount {
  require index < @cancellations.size

  if @booking is not none { return 0 }
  max(0, Money(@cancellations[index].fee) - @highest_fee(from: index + 1))
}

// ## Booking and canceling

// The terms on which this day can be booked. Since a booking wipes out the fee, the day isn't sold
// for less than that, even if the photographer has lowered their rate since.
pub fn Day.terms_on_offer(self, posted: Terms) -> Terms {
  // `State.rules`, the board and the mutation all call this, so they'd share a mistake here.
  claim if posted.day_rate >= @earnings() { result == posted }
  claim if posted.day_rate < @earnings() { result.day_rate == @earnings() }
  claim result.steps == posted.steps

  Terms { day_rate: max(posted.day_rate, @earnings()), steps: posted.steps }
}

pub fn Booking.cancellation(self, date: Date, canceled_on: Date) -> Cancellation {
  Cancellation { booking: self, canceled_on, fee: @terms.fee(time.days_between(canceled_on, date)) }
}

// This day once its booking has been canceled.
pub fn Day.canceled(self, date: Date, canceled_on: Date) -> Day {
  // `State.rules` and the mutation both call this, so only these claims would notice a mistake
  // here.
  claim result.booking is none
  claim every i, earlier in @cancellations { result.cancellations.get(i) == earlier }
  claim if @booking is some(ended) {
    result.cancellations.size == @cancellations.size + 1
      and result.cancellations.last() is some(last)
      and last.booking == ended
      and last.canceled_on == canceled_on
      and last.fee == ended.terms.fee(time.days_between(canceled_on, date))
  }

  booking = @booking else return self
  var cancellations = copy @cancellations
  cancellations.push(booking.cancellation(date, canceled_on))
  Day { booking: none, cancellations }
}

// A photographer never earns less because a day was rebooked, even if it's then canceled again.
pub proof fn rebooking_never_lowers_earnings(
  free: Day,
  posted: Terms,
  booking: Booking,
  date: Date,
  today: Date,
) {
  require free.booking is none and booking.terms == free.terms_on_offer(posted)

  spec booked = Day { ..free, booking }
  claim booked.earnings() >= free.earnings()
  claim booked.canceled(date, today).earnings() >= free.earnings()
}

// Taking over a canceled day is never a way to cancel for less than the photographer asks.
pub proof fn rebooking_never_lowers_a_fee(free: Day, posted: Terms, notice: Int) {
  claim free.terms_on_offer(posted).fee(notice) >= posted.fee(notice)
}

// ## Correcting a description

pub fn Booking.is_in(self, assignment: Assignment) -> Bool {
  @assignment_id == assignment.id and @editor_id == assignment.editor_id
}

fn Booking.corrected(self, assignment: Assignment) -> Booking {
  if @is_in(assignment) { Booking { ..self, story: assignment.story } } else { self }
}

// This day once the assignment's bookings have its description, whether they stand or were
// canceled.
pub fn Day.corrected(self, assignment: Assignment) -> Day {
  claim @is_reworded_as(
    result,
    (was, story) => story == if was.is_in(assignment) { assignment.story } else { was.story },
  )

  Day {
    booking: @booking.map(booking => booking.corrected(assignment)),
    cancellations: @cancellations.map(canceled => Cancellation {
      ..canceled,
      booking: canceled.booking.corrected(assignment),
    }),
  }
}

// Whether `later` is this day in all but its descriptions, and `allows` each booking's later one.
pub fn Day.is_reworded_as(self, later: Day, allows: fn(Booking, Str) -> Bool) -> Bool {
  is_same_booking = match (@booking, later.booking) {
    (some(was), some(now)) => now == Booking { ..was, story: now.story } and allows(was, now.story)
    (none, none) => true
    else => false
  }

  if not is_same_booking or later.cancellations.size != @cancellations.size { return false }
  for i, was in @cancellations {
    now = later.cancellations[i]
    story = now.booking.story
    if now != Cancellation { ..was, booking: Booking { ..was.booking, story } } { return false }
    if not allows(was.booking, story) { return false }
  }

  true
}

// The photographer earns the same for both, and each desk pays the same.
pub spec fn Day.costs_the_same_as(self, other: Day) -> Bool {
  @earnings() == other.earnings()
    and every desk_id: Text { @share_of(desk_id) == other.share_of(desk_id) }
}

pub proof fn rewording_moves_no_money(was: Day, day: Day) {
  require was.is_reworded_as(day, (_, _) => true)
  claim day.costs_the_same_as(was)

  prove every i in 0..was.cancellations.size { day.reduced_fee(i) == was.reduced_fee(i) }
}
