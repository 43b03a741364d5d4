// Compares the server with a plain list of bookings, over the end of a month. The model is written
// from NOTES.md, in whole cents, and must never call the code that it checks.
import calls { Seen }
import time { Date }
import server/scenarios { move_clock, TestClient }
import ../share/money { Money }
import ../share/plan { FreeDay, Pick }
import ../share/terms { Terms, terms_of }
import ./account { signed_in }
import ./availability
import ./board
import ./bookings
import ./cast { plan_of }
import ./day { march }
import ./main { play }
import ./newsroom
import ./people { change_job, invited, Job }
import ./rate_cards { set_terms }
import ./schedule
import ./statements { Statement }

type Editor = ann | bo | cy
type Desk = metro | sports
type Photographer = pia | quin

// `early` is the percentage from three days before, and `late` from one day before.
table Price | cents: Int | early: Int | late: Int {
  usual     | 40_000     | 50         | 100
  odd       | 33_333     | 25         | 50
  low       | 15_000     | 0          | 90
}

// Days are counted from March 28, when the scene begins, so day 3 is the month's last.
table Shift     | photographer: Photographer | day: Int {
  pia_in_march  | :pia                       | 3
  quin_in_march | :quin                      | 3
  pia_in_april  | :pia                       | 4
}

fn date_of(day: Int) -> Date { march(28).plus_days(day) else panic("that's a date") }

fn Price.terms(self, cents: Int) -> Terms {
  terms_of(Money.units(cents), [(3, @early), (1, @late)])
}

// ## The model

// `notice` is none until it's canceled.
data Hire { shift: Shift, editor: Editor, desk: Desk, price: Price, rate: Int, notice: Int? = none }

fn Hire.fee(self, notice: Int) -> Int {
  percent = if notice <= 1 { @price.late } else if notice <= 3 { @price.early } else { 0 }
  (@rate * percent + 50) / 100
}

fn Hire.agreed(self) -> Int { @notice.map(days => @fee(days)) else @rate }

data Model {
  today: Int = 0,
  desks: List<Desk> = [:metro, :metro, :sports],  // by editor
  prices: List<Price> = [:usual, :odd],           // by photographer
  is_posted: List<Bool> = [true, true, true],     // by shift
  hires: List<Hire> = [],
}

fn Model.standing(self, shift: Shift) -> Size? {
  @hires.find_where(hire => hire.shift == shift and hire.notice is none)
}

fn Model.earnings(self, shift: Shift) -> Int {
  if @standing(shift) is some(i) { return @hires[i].rate }
  @hires.filter(hire => hire.shift == shift).map(hire => hire.agreed()).max() else 0
}

fn Model.rate_on_offer(self, shift: Shift) -> Int {
  max(@prices[Int(shift.photographer)].cents, @earnings(shift))
}

// Each of a day's hires pays what's left of its price after what the later ones pay.
fn Model.bill(self, shift: Shift) -> List<(Hire, Int)> {
  var paid_later = 0, bill = List<(Hire, Int)>()
  for hire in reverse @hires {
    if hire.shift != shift { continue }
    paid = max(0, hire.agreed() - paid_later)
    bill.insert(0, (hire, paid))
    paid_later += paid
  }

  bill
}

// ## Taking a step in both

data Office {
  manager: TestClient,
  desk_ids: List<Text>,
  editors: List<TestClient>,
  photographers: List<(TestClient, Text)>,
}

fn Office.new(model: Model) -> Office {
  manager = signed_in("admin")
  desk_ids = Desk.all.map(desk => manager.send(Server.newsroom.add_desk(desk.name)))
  editors = Editor.all.map(it => invited(it.name, :editor, desk_ids[Int(model.desks[Int(it)])]).0)
  photographers = Photographer.all.map(it => invited(it.name, :photographer))
  for i, price in model.prices { set_terms(photographers[i].0, price.terms(price.cents)) }
  for shift in Shift.all {
    photographers[Int(shift.photographer)].0.send(
      Server.availability.set_date(date_of(shift.day), true)
    )
  }

  Office { manager, desk_ids, editors, photographers }
}

type Step =
  | book(Editor, Shift)
  | cancel(Editor, Shift)
  | book_and_cancel(Editor, Shift)
  | set_price(Photographer, Price)
  | set_date(Shift, is_posted: Bool)
  | move_desk(Editor, Desk)
  | next_day

fn take_step(office: Office, edit model: Model, step: Step) {
  match step {
    :book(editor, shift) => book(office, edit model, editor, shift)
    :cancel(editor, shift) => cancel(office, edit model, editor, shift)
    :book_and_cancel(editor, shift) => {
      book(office, edit model, editor, shift)
      cancel(office, edit model, editor, shift)
    }
    :set_price(photographer, price) => {
      set_terms(office.photographers[Int(photographer)].0, price.terms(price.cents))
      model.prices[Int(photographer)] = price
    }
    :set_date(shift, is_posted) => {
      call = Server.availability.set_date(date_of(shift.day), is_posted)
      is_allowed = shift.day >= model.today and model.standing(shift) is none
      expect_outcome(office.photographers[Int(shift.photographer)].0, call, is_allowed)
      if is_allowed { model.is_posted[Int(shift)] = is_posted }
    }
    :move_desk(editor, desk) => {
      change_job(office.manager, editor.name, Job {
        role: :editor,
        desk_id: office.desk_ids[Int(desk)],
      })

      model.desks[Int(editor)] = desk
    }
    :next_day => {
      move_clock(24h)
      model.today += 1
    }
  }
}

fn book(office: Office, edit model: Model, editor: Editor, shift: Shift) {
  (price, rate) = (model.prices[Int(shift.photographer)], model.rate_on_offer(shift))
  photographer_id = office.photographers[Int(shift.photographer)].1
  step = plan.Step { photographer_id, picks: [Pick { date: date_of(shift.day), move: :add }] }
  var shown = plan_of(office.editors[Int(editor)], step)
  desk = model.desks[Int(editor)]
  shown.lines[0].effect = :adds(FreeDay {
    terms: price.terms(rate),
    owed: Money.units(model.earnings(shift)),
    owed_by_desk: Money.units(model.bill(shift)
      .sum(((it, paid)) => if it.desk == desk { paid } else { 0 })),
  })

  is_allowed =
    shift.day >= model.today and model.is_posted[Int(shift)] and model.standing(shift) is none
  expect_outcome(
    office.editors[Int(editor)],
    Server.bookings.book(Seen.of(shown), "Flood"),
    is_allowed,
  )
  if is_allowed {
    model.hires.push(Hire { shift, editor, desk: model.desks[Int(editor)], price, rate })
  }
}

// Even an editor who couldn't see the booking sends its real plan.
fn cancel(office: Office, edit model: Model, editor: Editor, shift: Shift) {
  index = model.standing(shift) else return
  (date, notice) = (date_of(shift.day), shift.day - model.today)
  if notice < 0 { return }
  owner = office.editors[Int(model.hires[index].editor)]
  photographer_id = office.photographers[Int(shift.photographer)].1
  assignment_id = owner.send(Server.schedule.for_desk()).assignments
    .first_where(it => it.photographer_id == photographer_id and it.days[0].date == date)?.id
  shown = plan_of(owner, plan.Step {
    photographer_id,
    assignment_id,
    picks: [Pick { date, move: :drop }],
  })

  expect shown.lines[0].effect is :drops(drop) and drop.fee.units == model.hires[index].fee(notice)

  is_allowed = model.hires[index].editor == editor
  expect_outcome(office.editors[Int(editor)], Server.bookings.change(Seen.of(shown)), is_allowed)
  if is_allowed { model.hires[index].notice = notice }
}

fn expect_outcome(client: TestClient, call: calls.ExportCall<()>, is_allowed: Bool) {
  if is_allowed {
    client.send(call)
  } else {
    expect client.send(call) fails e and e.kind is :invalid | :forbidden
  }
}

// ## Reading everything back

fn expect_lines(statement: Statement, model: Model, is_theirs: fn(Hire) -> Bool) {
  shifts = Shift.all.filter(shift => date_of(shift.day).year_month() == statement.month)
  bill = shifts.flat_map(shift => model.bill(shift)).filter(((hire, _)) => is_theirs(hire))
  expect statement.lines.size == bill.size
  for i, (hire, paid) in bill {
    line = statement.lines[i]
    expect line.date == date_of(hire.shift.day) and line.notice == hire.notice
    expect line.photographer == hire.shift.photographer.name
    expect line.desk == hire.desk.name and line.editor == hire.editor.name
    expect line.agreed.units == hire.agreed() and line.amount.units == paid
  }

  expect statement.total.units == bill.sum(((_, paid)) => paid)
  expect statement.is_final == (statement.month.month == 3 and model.today > 3)
}

fn expect_statements(office: Office, model: Model) {
  for month in [date_of(3).year_month(), date_of(4).year_month()] {
    expect_lines(
      office.manager.send(Server.statements.for_paper(month)).statement,
      model,
      _ => true,
    )
    for i, editor in office.editors {
      expect_lines(
        editor.send(Server.statements.for_desk(month)),
        model,
        it => it.desk == model.desks[i],
      )
    }

    for i, (photographer, _) in office.photographers {
      statement = photographer.send(Server.statements.for_photographer(month))
      expect_lines(statement, model, it => Int(it.shift.photographer) == i)
    }
  }
}

fn expect_calendar(office: Office, model: Model, shift: Shift) {
  (date, photographer) = (date_of(shift.day), office.photographers[Int(shift.photographer)].0)
  shown = photographer.send(Server.availability.calendar(date.year_month())).days[date.day - 1]
  expect shown.earnings.units == model.earnings(shift)
  expect shown.is_posted == model.is_posted[Int(shift)]
  expect shown.booked_by == model.standing(shift).map(i => "{model.hires[i].desk.name}")
}

fn expect_board(office: Office, model: Model, editor: Editor) {
  (client, desk) = (office.editors[Int(editor)], model.desks[Int(editor)])
  rows = client.send(Server.board.week(none)).rows
  var owed = List<Shift>()
  for shift in Shift.all.filter(it => it.day >= model.today) {
    row = rows.first_where(it => it.name == shift.photographer.name)
    slot = row.map(it => copy it.slots[shift.day - model.today]) else :not_offered
    if model.standing(shift) is some(i) {
      expect slot == if model.hires[i].desk == desk { :ours } else { :taken }
    } else if model.is_posted[Int(shift)] {
      expect slot is :open(opening)
        and opening.offer.terms
          == model.prices[Int(shift.photographer)].terms(model.rate_on_offer(shift))
        and opening.owed.units == model.earnings(shift)
        and opening.owed_by_desk.units
          == model.bill(shift).sum(((it, paid)) => if it.desk == desk { paid } else { 0 })
      if model.earnings(shift) > 0 { owed.push(shift) }
    } else {
      expect slot is :not_offered
    }
  }

  owed.sort_by(shift => (shift.day, -model.earnings(shift)))
  expect client.send(Server.board.owed_days()).map(it => (it.offer.date, it.owed.units))
    == owed.map(shift => (date_of(shift.day), model.earnings(shift)))
  expect owed.is_empty() or owed.any(shift => shift.photographer.name == rows[0].name)
}

fn expect_schedule(office: Office, model: Model, editor: Editor) {
  coming = Shift.all
    .filter_map(shift => model.standing(shift).map(i => copy model.hires[i]))
    .filter(it => {
      it.shift.day >= model.today and (it.desk == model.desks[Int(editor)] or it.editor == editor)
    })

  shown = office.editors[Int(editor)].send(Server.schedule.for_desk()).assignments
  expect shown.map(it => (it.days[0].date, it.days[0].fee.units, it.may_change)) == coming.map(
    it => (date_of(it.shift.day), it.fee(it.shift.day - model.today), it.editor == editor)
  )
}

type Steps = List<Step> where 12 <= it.size <= 24

test "the server agrees with a plain list of bookings" (steps: Steps) with scenarios {
  set_time_limit(10m)
  play(() => {
    move_clock(24h * 27)
    var model = Model {}
    office = Office(model)
    for step in steps {
      take_step(office, edit model, step)
      expect_statements(office, model)
      for shift in Shift.all { expect_calendar(office, model, shift) }
      for editor in Editor.all {
        expect_board(office, model, editor)
        expect_schedule(office, model, editor)
      }
    }
  })
}
