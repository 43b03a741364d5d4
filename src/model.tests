// Compares the server with a plain list of bookings, over the end of a month. The model is written
// from NOTES.md, in whole cents, and must never call the code that it checks.
import calls { Seen }
import time { Date }
import server/scenarios { move_clock, TestClient }
import ../share/money { Money }
import ../share/plan { AssignedDay, Drop, FreeDay, Move, Pick, Plan, PlanLine }
import ../share/terms { Terms, terms_of }
import ./availability
import ./board
import ./bookings
import ./cast {
  book_and_cancel, change_job, correcting, earnings, invited, march, plan_of, set_terms, signed_in,
}
import ./corrections { Description }
import ./day { Story }
import ./main { play }
import ./newsroom
import ./people { Job }
import ./schedule
import ./statements { Statement }

type Editor = ann | bo | cy
type Desk = metro | sports
type Photographer = pia | quin

table Wording | story: Story {
  flood       | "Flood"
  storm       | "Storm"
  gale        | "Gale"
}

// `early` is the percentage from three days before, and `late` from one day before.
table Price | cents: Int | early: Int | late: Int {
  usual     | 40_000     | 50         | 100
  odd       | 33_333     | 25         | 50
  low       | 15_000     | 0          | 90
}

// Days are counted from March 28, when the scene begins, so day 3 is the month's last.
table Shift     | photographer: Photographer | day: Int {
  pia_earlier   | :pia                       | 1
  pia_in_march  | :pia                       | 3
  quin_in_march | :quin                      | 3
  pia_in_april  | :pia                       | 4
}

fn date_of(day: Int) -> Date { march(28).plus_days(day) else panic("that's a date") }

fn Price.terms(self, cents: Int) -> Terms {
  terms_of(Money.units(cents), [(3, @early), (1, @late)])
}

// ## The model

// `notice` is none until it's canceled. The server chooses the `id`.
data Hire {
  id: Text,
  assignment: Size,
  wording: Wording,
  shift: Shift,
  editor: Editor,
  desk: Desk,
  price: Price,
  rate: Int,
  notice: Int? = none,
}

fn Hire.fee(self, notice: Int) -> Int {
  percent = if notice <= 1 { @price.late } else if notice <= 3 { @price.early } else { 0 }
  (@rate * percent + 50) / 100
}

fn Hire.agreed(self) -> Int { @notice.map(days => @fee(days)) else @rate }

data Model {
  today: Int = 0,
  desks: List<Desk> = [:metro, :metro, :sports],     // by editor
  prices: List<Price> = [:usual, :odd],              // by photographer
  is_posted: List<Bool> = [true, true, true, true],  // by shift
  hires: List<Hire> = [],
  assignment_ids: List<Text> = [],
  corrections: List<(Size, Wording)> = [],  // each with its assignment
}

fn Model.wording(self, assignment: Size) -> Wording {
  @corrections.last_where(it => it.0 == assignment)?.1 else :flood
}

fn Model.standing(self, shift: Shift) -> Size? {
  @hires.find_where(hire => hire.shift == shift and hire.notice is none)
}

fn Model.coming(self) -> List<Hire> {
  Shift.all.filter(it => it.day >= @today).filter_map(it => @standing(it).map(i => copy @hires[i]))
}

fn Model.earnings(self, shift: Shift) -> Int {
  if @standing(shift) is some(i) { return @hires[i].rate }
  @hires.filter(hire => hire.shift == shift).map(hire => hire.agreed()).max() else 0
}

fn Model.rate_on_offer(self, shift: Shift) -> Int {
  max(@prices[Int(shift.photographer)].cents, @earnings(shift))
}

// Each of a day's hires pays what's left of its price after what the later ones pay.
fn Model.bill(self, shift: Shift) -> List<(Hire, Int)> {
  var paid_later = 0, bill = List<(Hire, Int)>()
  for hire in reverse @hires {
    if hire.shift != shift { continue }
    paid = max(0, hire.agreed() - paid_later)
    bill.insert(0, (hire, paid))
    paid_later += paid
  }

  bill
}

fn Model.charged(self, desk: Desk, shift: Shift) -> Int {
  @bill(shift).sum(((hire, paid)) => if hire.desk == desk { paid } else { 0 })
}

fn Model.hire(edit self, id: Str, editor: Editor, shift: Shift, assignment: Size) {
  (price, rate) = (@prices[Int(shift.photographer)], @rate_on_offer(shift))
  wording = @wording(assignment)
  @hires.push(Hire {
    id,
    assignment,
    wording,
    shift,
    editor,
    desk: @desks[Int(editor)],
    price,
    rate,
  })
}

fn Model.release(edit self, shift: Shift) {
  @hires[@standing(shift) else panic("it's booked")].notice = shift.day - @today
}

fn Model.if_canceled(self, shift: Shift, on_day: Int) -> Model {
  var after = Model { ..self, today: on_day }
  after.release(shift)
  after
}

// What an editor at `desk` is told that it costs to cancel on a day. Once they've moved, that's
// just the booking's fee.
fn Model.cost(self, desk: Desk, hire: Hire, on_day: Int) -> Int {
  if hire.desk != desk { return hire.fee(hire.shift.day - on_day) }
  @if_canceled(hire.shift, on_day).charged(desk, hire.shift)
}

fn Model.next_rise(self, desk: Desk, hire: Hire) -> (Date, Int)? {
  for day in @today..=hire.shift.day {
    cost = @cost(desk, hire, day)
    if cost > @cost(desk, hire, @today) { return (date_of(day), cost) }
  }

  none
}

// What an editor would be shown for a day, if nothing were in the way.
fn Model.line(self, desk: Desk, shift: Shift, move: Move) -> PlanLine {
  date = date_of(shift.day)
  if move is :drop and @standing(shift) is some(i) {
    var after = copy self
    after.release(shift)
    (hire, fee) = (@hires[i], after.hires[i].agreed())
    return PlanLine {
      date,
      effect: :drops(Drop {
        booking_id: hire.id,
        terms: hire.price.terms(hire.rate),
        fee: Money.units(fee),
        returning: Money.units(
          if hire.desk == desk { after.charged(desk, shift) - fee } else { 0 }
        ),
      }),
    }
  }

  PlanLine {
    date,
    effect: :adds(FreeDay {
      terms: @prices[Int(shift.photographer)].terms(@rate_on_offer(shift)),
      owed: Money.units(@earnings(shift)),
      owed_by_desk: Money.units(@charged(desk, shift)),
    }),
  }
}

// ## Taking a step in both

data Office {
  manager: TestClient,
  desk_ids: List<Text>,
  editors: List<TestClient>,
  photographers: List<(TestClient, Text)>,
}

fn Office.new(model: Model) -> Office {
  manager = signed_in("admin")
  desk_ids = Desk.all.map(desk => manager.send(Server.newsroom.add_desk(desk.name)))
  editors = Editor.all.map(it => invited(it.name, :editor, desk_ids[Int(model.desks[Int(it)])]).0)
  photographers = Photographer.all.map(it => invited(it.name, :photographer))
  for i, price in model.prices { set_terms(photographers[i].0, price.terms(price.cents)) }
  for shift in Shift.all {
    photographers[Int(shift.photographer)].0.send(
      Server.availability.set_date(date_of(shift.day), true)
    )
  }

  Office { manager, desk_ids, editors, photographers }
}

// Which of Pia's three shifts are picked, as bits.
type Picked = Int where 0 <= it <= 7

fn pias_shifts(picked: Picked) -> List<Shift> {
  shifts = Shift.all.filter(shift => shift.photographer is :pia)
  [2, 0, 1].filter(i => (picked >> i) & 1 == 1).map(i => shifts[i])
}

// `change` has an editor, or else its own, drop or add each picked day of Pia's newest assignment.
// `correct` is for the assignment that last booked a shift.
type Step =
  | book_several(Editor, Picked)
  | change(Editor?, Picked)
  | change_again(Picked, Picked)
  | correct(Editor?, Shift, Wording)
  | book(Editor, Shift)
  | cancel(Editor, Shift)
  | book_and_cancel(Editor, Shift)
  | set_price(Photographer, Price)
  | set_date(Shift, is_posted: Bool)
  | move_desk(Editor, Desk)
  | next_day

fn take_step(office: Office, edit model: Model, step: Step) {
  match step {
    :book_several(editor, picked) => {
      confirm(office, edit model, editor, :pia, none, pias_shifts(picked).map(it => (it, Move.add)))
    }
    :change(editor, picked) => change(office, edit model, editor, picked)
    :change_again(first, second) => {
      change(office, edit model, none, first)
      change(office, edit model, none, second)
    }
    :correct(editor, shift, wording) => correct(office, edit model, editor, shift, wording)
    :book(editor, shift) => book(office, edit model, editor, shift)
    :cancel(editor, shift) => cancel(office, edit model, editor, shift)
    :book_and_cancel(editor, shift) => {
      book(office, edit model, editor, shift)
      cancel(office, edit model, editor, shift)
    }
    :set_price(photographer, price) => {
      set_terms(office.photographers[Int(photographer)].0, price.terms(price.cents))
      model.prices[Int(photographer)] = price
    }
    :set_date(shift, is_posted) => {
      call = Server.availability.set_date(date_of(shift.day), is_posted)
      is_allowed = shift.day >= model.today and model.standing(shift) is none
      expect_outcome(office.photographers[Int(shift.photographer)].0, call, is_allowed)
      if is_allowed { model.is_posted[Int(shift)] = is_posted }
    }
    :move_desk(editor, desk) => {
      change_job(office.manager, editor.name, Job {
        role: :editor,
        desk_id: office.desk_ids[Int(desk)],
      })

      model.desks[Int(editor)] = desk
    }
    :next_day => {
      move_clock(24h)
      model.today += 1
    }
  }
}

fn book(office: Office, edit model: Model, editor: Editor, shift: Shift) {
  confirm(office, edit model, editor, shift.photographer, none, [(shift, :add)])
}

fn cancel(office: Office, edit model: Model, editor: Editor, shift: Shift) {
  assignment = model.hires[model.standing(shift) else return].assignment
  confirm(office, edit model, editor, shift.photographer, assignment, [(shift, :drop)])
}

fn change(office: Office, edit model: Model, editor: Editor?, picked: Picked) {
  newest = copy (model.hires.last_where(it => it.shift.photographer is :pia) else return)
  moves = pias_shifts(picked).map(shift => {
    is_held = model.standing(shift) is some(i) and model.hires[i].assignment == newest.assignment
    (shift, if is_held { Move.drop } else { Move.add })
  })

  confirm(office, edit model, editor else newest.editor, :pia, newest.assignment, moves)
}

fn correct(office: Office, edit model: Model, editor: Editor?, shift: Shift, wording: Wording) {
  Hire { assignment, editor: booker, .. } =
    copy (model.hires.last_where(it => it.shift == shift) else return)
  shown = Description {
    photographer_id: office.photographers[Int(shift.photographer)].1,
    assignment_id: model.assignment_ids[assignment],
    story: model.wording(assignment).story,
    corrections: model.corrections.count(it => it.0 == assignment),
  }

  is_allowed = (editor else booker) == booker and model.hires.any(it => {
    it.assignment == assignment and it.notice is none and it.shift.day >= model.today
  })

  expect_outcome(
    office.editors[Int(editor else booker)],
    correcting(shown, wording.story),
    is_allowed,
  )
  if not is_allowed or wording == model.wording(assignment) { return }

  model.corrections.push((assignment, wording))
  has_march_ended = model.today > 3
  for edit hire in model.hires {
    is_final = has_march_ended and hire.shift.day <= 3
    if hire.assignment == assignment and not is_final { hire.wording = wording }
  }
}

// The plan comes from the model, so even an editor who couldn't see it sends the real figures.
fn confirm(
  office: Office,
  edit model: Model,
  editor: Editor,
  photographer: Photographer,
  assignment: Size?,
  moves: [(Shift, Move)],
) {
  (client, desk) = (office.editors[Int(editor)], model.desks[Int(editor)])
  hires = model.hires.filter(it => it.assignment == assignment and it.shift.day >= model.today)
  has_moved = hires.any(it => it.desk != desk)
  step = plan.Step {
    photographer_id: office.photographers[Int(photographer)].1,
    assignment_id: assignment.map(i => copy model.assignment_ids[i]),
    picks: moves.map(((shift, move)) => Pick { date: date_of(shift.day), move }),
  }

  expected = Plan {
    step,
    today: date_of(model.today),
    desk: desk.name,
    payer: if has_moved { :old_desk } else { :own_desk(office.desk_ids[Int(desk)]) },
    usual_rate: Money.units(model.prices[Int(photographer)].cents),
    assigned: Shift.all
      .filter(shift => hires.any(it => it.shift == shift))
      .map(shift => AssignedDay {
        date: date_of(shift.day),
        is_booked: hires.any(it => it.shift == shift and it.notice is none),
        drops: hires.count(it => it.shift == shift and it.notice is not none),
      }),
    lines: moves.map(((shift, move)) => model.line(desk, shift, move)),
  }

  is_allowed = not moves.is_empty()
    and (assignment is none or hires.any(it => it.notice is none and it.editor == editor))
    and moves.all(
      ((shift, move)) => shift.day >= model.today and match move {
        :add => not has_moved and model.is_posted[Int(shift)] and model.standing(shift) is none
        :drop => hires.any(it => it.shift == shift and it.notice is none)
      }
    )
  if is_allowed { expect plan_of(client, step) == expected }

  seen = Seen.of(expected)
  call = if assignment is none {
    Server.bookings.book(seen, "Flood")
  } else {
    Server.bookings.change(seen)
  }

  expect_outcome(client, call, is_allowed)
  if not is_allowed { return }

  // The model takes the days one at a time.
  charged_before = Shift.all.sum(shift => model.charged(desk, shift))
  for (shift, move) in moves {
    match move {
      :add => {
        id = newest_id(office, shift)
        expect not model.hires.any(it => it.id == id)
        model.hire(id, editor, shift, assignment else model.assignment_ids.size)
      }
      :drop => model.release(shift)
    }
  }

  change_in_charges = Shift.all.sum(shift => model.charged(desk, shift)) - charged_before
  expect has_moved or expected.desk_change().units == change_in_charges
  if assignment is none {
    listed = client.send(Server.schedule.for_desk()).assignments
    made = listed.first_where(it => not model.assignment_ids.has(it.id)) else panic("it's listed")
    model.assignment_ids.push(made.id)
  }
}

fn newest_id(office: Office, shift: Shift) -> Text {
  (date, photographer) = (date_of(shift.day), office.photographers[Int(shift.photographer)].0)
  lines = photographer.send(Server.statements.for_photographer(date.year_month())).lines
  lines.last_where(line => line.date == date)?.id else panic("it has a line")
}

fn expect_outcome(client: TestClient, call: calls.ExportCall<()>, is_allowed: Bool) {
  if is_allowed {
    client.send(call)
  } else {
    expect client.send(call) fails e and e.kind is :invalid | :forbidden
  }
}

// ## Reading everything back

fn expect_lines(statement: Statement, model: Model, is_theirs: fn(Hire) -> Bool) {
  shifts = Shift.all.filter(shift => date_of(shift.day).year_month() == statement.month)
  bill = shifts.flat_map(shift => model.bill(shift)).filter(((hire, _)) => is_theirs(hire))
  expect statement.lines.size == bill.size
  for i, (hire, paid) in bill {
    line = statement.lines[i]
    expect line.date == date_of(hire.shift.day) and line.notice == hire.notice
    expect line.story == hire.wording.story
    expect line.photographer == hire.shift.photographer.name
    expect line.desk == hire.desk.name and line.editor == hire.editor.name
    expect line.agreed.units == hire.agreed() and line.amount.units == paid
  }

  expect statement.total.units == bill.sum(((_, paid)) => paid)
  expect statement.is_final == (statement.month.month == 3 and model.today > 3)
}

fn expect_statements(office: Office, model: Model) {
  for month in [date_of(3).year_month(), date_of(4).year_month()] {
    expect_lines(
      office.manager.send(Server.statements.for_paper(month)).statement,
      model,
      _ => true,
    )
    for i, editor in office.editors {
      expect_lines(
        editor.send(Server.statements.for_desk(month)),
        model,
        it => it.desk == model.desks[i],
      )
    }

    for i, (photographer, _) in office.photographers {
      statement = photographer.send(Server.statements.for_photographer(month))
      expect_lines(statement, model, it => Int(it.shift.photographer) == i)
    }
  }
}

fn expect_calendar(office: Office, model: Model, shift: Shift) {
  (date, photographer) = (date_of(shift.day), office.photographers[Int(shift.photographer)].0)
  shown = photographer.send(Server.availability.calendar(date.year_month())).days[date.day - 1]
  expect shown.earnings.units == model.earnings(shift)
  expect shown.is_posted == model.is_posted[Int(shift)]
  expect shown.booked_by == model.standing(shift).map(i => "{model.hires[i].desk.name}")
}

fn expect_board(office: Office, model: Model, editor: Editor) {
  (client, desk) = (office.editors[Int(editor)], model.desks[Int(editor)])
  rows = client.send(Server.board.week(none)).rows
  var owed = List<Shift>()
  for shift in Shift.all.filter(it => it.day >= model.today) {
    row = rows.first_where(it => it.name == shift.photographer.name)
    status = row.map(it => copy it.days[shift.day - model.today]) else :not_offered
    if model.standing(shift) is some(i) {
      expect status == if model.hires[i].desk == desk { :ours } else { :taken }
    } else if model.is_posted[Int(shift)] {
      expect status is :free(day)
        and day.terms == model.prices[Int(shift.photographer)].terms(model.rate_on_offer(shift))
        and day.owed.units == model.earnings(shift)
        and day.owed_by_desk.units == model.charged(desk, shift)
      if model.earnings(shift) > 0 { owed.push(shift) }
    } else {
      expect status is :not_offered
    }
  }

  owed.sort_by(shift => (shift.day, -model.earnings(shift)))
  expect client.send(Server.board.owed_days()).map(it => (it.date, it.day.owed.units))
    == owed.map(shift => (date_of(shift.day), model.earnings(shift)))
  expect owed.is_empty() or owed.any(shift => shift.photographer.name == rows[0].name)
}

fn expect_schedule(office: Office, model: Model, editor: Editor) {
  desk = model.desks[Int(editor)]
  coming = model.coming().filter(it => it.desk == desk or it.editor == editor)
  shown = office.editors[Int(editor)].send(Server.schedule.for_desk()).assignments
  assignments = Set.of(coming.map(it => it.assignment))
  expect shown.size == assignments.size
  for i in 1..shown.size { expect shown[i - 1].days[0].date <= shown[i].days[0].date }
  for assignment in assignments {
    hires = coming.filter(it => it.assignment == assignment)
    listed =
      shown.first_where(it => it.id == model.assignment_ids[assignment]) else panic("it's listed")
    expect listed.days.map(it => (it.date, it.terms.day_rate.units, it.cost.units))
      == hires.map(it => (date_of(it.shift.day), it.rate, model.cost(desk, it, model.today)))
    expect listed.days.map(it => it.rise.map(rise => (rise.date, rise.cost.units)))
      == hires.map(it => model.next_rise(desk, it))
    expect listed.story == model.wording(assignment).story
    expect listed.corrections == model.corrections.count(it => it.0 == assignment)
    expect listed.total.units == hires.sum(it => it.rate)
    expect listed.may_change == (hires[0].editor == editor)
    expect listed.payer
      == if hires[0].desk == desk { :own_desk(office.desk_ids[Int(desk)]) } else { :old_desk }
  }
}

fn expect_coming_days(office: Office, model: Model, photographer: Photographer) {
  shown = office.photographers[Int(photographer)].0.send(Server.schedule.for_photographer())
  hires = model.coming().filter(it => it.shift.photographer == photographer)
  expect shown.assignments
      .flat_map(it => it.days.map(day => (day.date, day.earnings_if_canceled.units)))
      .sorted()
    == hires.map(
      it => (date_of(it.shift.day), model.if_canceled(it.shift, model.today).earnings(it.shift))
    )
}

type Steps = List<Step> where 12 <= it.size <= 24

test "the server agrees with a plain list of bookings" (steps: Steps) with scenarios {
  set_time_limit(10m)
  compare(steps)
}

// Generated steps seldom reach April with an assignment under way.
test "they agree on a correction on each day around the end of a month" with scenarios {
  days_passed = List.filled(each(0..=5), Step.next_day)
  compare(
    [Step.book_several(:ann, 7), :change(none, 2), :book(:cy, :pia_in_march)]
      + days_passed
      + [Step.correct(none, :pia_in_april, :storm)]
  )
}

// Nor do they often book a day again for a lower fee, and then let days pass.
test "they agree on a day whose earlier fees would come back" with scenarios {
  shift = Shift.pia_in_march
  compare([
    Step.book_and_cancel(each(Editor.bo, :cy), shift),
    :set_price(:pia, :odd),
    :book_and_cancel(each(Editor.bo, :cy), shift),
    :set_price(:pia, each(Price.low, :odd)),
    :book(:ann, shift),
    :move_desk(:ann, :sports),
    :next_day,
    :next_day,
    :cancel(:ann, shift),
  ])
}

fn compare(steps: [Step]) {
  play(() => {
    move_clock(24h * 27)
    var model = Model {}
    office = Office(model)
    for step in steps {
      take_step(office, edit model, step)
      expect_statements(office, model)
      for shift in Shift.all { expect_calendar(office, model, shift) }
      for photographer in Photographer.all { expect_coming_days(office, model, photographer) }
      for editor in Editor.all {
        expect_board(office, model, editor)
        expect_schedule(office, model, editor)
      }
    }
  })
}
