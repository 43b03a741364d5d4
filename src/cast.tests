// The newsroom that most scenes are played in.
import calls { ExportCall, Seen }
import time { Date }
import server/scenarios { TestClient }
import ../share/money { Money }
import ../share/plan { Pick, Plan, Step }
import ../share/terms { usual_terms }
import ./account { signed_in }
import ./availability
import ./board
import ./bookings
import ./corrections { Description }
import ./day { march, Story }
import ./newsroom
import ./people { invited }
import ./plans
import ./rate_cards { set_terms }
import ./schedule

// Ann and Bo are Metro's editors, and Cy is Sports'. Pia charges 400 a day, and Quin 333.33. Each
// asks for a quarter of that from a week before, half from three days before, and all on the day.
pub data Cast {
  manager: TestClient,
  ann: TestClient,
  bo: TestClient,
  cy: TestClient,
  pia: TestClient,
  quin: TestClient,
  pia_id: Text,
}

pub fn Cast.new() -> Cast {
  manager = signed_in("admin")
  metro = manager.send(Server.newsroom.add_desk("Metro"))
  sports = manager.send(Server.newsroom.add_desk("Sports"))
  ((pia, pia_id), quin) = (invited("pia", :photographer), invited("quin", :photographer).0)
  set_terms(pia, usual_terms(400))
  set_terms(quin, usual_terms(333.33))
  Cast {
    manager,
    ann: invited("ann", :editor, metro).0,
    bo: invited("bo", :editor, metro).0,
    cy: invited("cy", :editor, sports).0,
    pia,
    quin,
    pia_id,
  }
}

pub fn post(photographer: TestClient, days_of_march: [Int]) {
  photographer.send(Server.availability.set_dates(days_of_march.map(march), true))
}

// Both have posted every date in March and April.
pub fn Cast.all_posted() -> Cast {
  cast = Cast()
  for photographer in [cast.pia, cast.quin] {
    for dates in march(1).through(spring(61)).chunks(31) {
      photographer.send(Server.availability.set_dates(dates, true))
    }
  }

  cast
}

// Days are counted on from March, so day 32 is April 1.
pub fn spring(day: Int) -> Date { march(1).plus_days(day - 1) else panic("that's a date") }

pub fn adding(days: [Int]) -> List<Pick> { days.map(day => Pick { date: spring(day), move: :add }) }

pub fn dropping(days: [Int]) -> List<Pick> {
  days.map(day => Pick { date: spring(day), move: :drop })
}

// What it would cost to cancel the next booking of this editor's desk.
pub fn first_fee(editor: TestClient) -> Money {
  editor.send(Server.schedule.for_desk()).assignments[0].days[0].fee
}

// What an editor is shown before they cancel that booking.
pub fn first_quote(editor: TestClient) -> Plan {
  next = editor.send(Server.schedule.for_desk()).assignments[0].days[0]
  change_plan(editor, [Pick { date: next.date, move: :drop }])
}

pub fn book(editor: TestClient, photographer: Str, day_of_march: Int, story: Str = "Flood") {
  editor.send(booking(editor, photographer, march(day_of_march), story))
}

// The call that books a day at the terms that are on the board now.
pub fn booking(editor: TestClient, photographer: Str, date: Date, story: Str) -> ExportCall<()> {
  shown = new_plan(editor, photographer, [Pick { date, move: :add }])
  Server.bookings.book(Seen.of(shown), story)
}

pub fn plan_of(editor: TestClient, step: Step) -> Plan {
  match editor.send(Server.plans.preview(step)) {
    :planned(shown) => shown
    :refused(reason) => panic("{reason}")
  }
}

// What an editor is shown before they book a new assignment.
pub fn new_plan(editor: TestClient, photographer: Str, picks: [Pick]) -> Plan {
  rows = editor.send(Server.board.week(picks[0].date)).rows
  row = rows.first_where(it => it.name == photographer) else panic("they aren't on the board")
  plan_of(editor, Step { photographer_id: row.id, picks })
}

pub fn book_days(editor: TestClient, photographer: Str, days: [Int], story: Str = "Flood") {
  shown = new_plan(editor, photographer, adding(days))
  editor.send(Server.bookings.book(Seen.of(shown), story))
}

// A step for the first assignment on this editor's list.
pub fn step_for(editor: TestClient, picks: [Pick]) -> Step {
  first = editor.send(Server.schedule.for_desk()).assignments[0]
  Step { photographer_id: first.photographer_id, assignment_id: first.id, picks }
}

// What an editor is shown before they change that assignment.
pub fn change_plan(editor: TestClient, picks: [Pick]) -> Plan {
  plan_of(editor, step_for(editor, picks))
}

pub fn changing(shown: Plan) -> ExportCall<()> { Server.bookings.change(Seen.of(shown)) }

// What an editor is shown before they correct the first assignment on their list.
pub fn first_description(editor: TestClient) -> Description {
  first = editor.send(Server.schedule.for_desk()).assignments[0]
  Description {
    photographer_id: first.photographer_id,
    assignment_id: first.id,
    story: first.story,
    corrections: first.corrections,
  }
}

pub fn correcting(shown: Description, story: Story) -> ExportCall<()> {
  Server.corrections.correct(Seen.of(shown), story)
}

pub fn correct(editor: TestClient, story: Story) {
  editor.send(correcting(first_description(editor), story))
}

pub fn cancel(editor: TestClient, photographer: Str, day_of_march: Int) {
  coming = editor.send(Server.schedule.for_desk()).assignments
  booked = coming.first_where(it => {
    it.photographer == photographer and it.days.any(day => day.date == march(day_of_march))
  }) else panic("there's no such booking")

  step = Step {
    photographer_id: booked.photographer_id,
    assignment_id: booked.id,
    picks: dropping([day_of_march]),
  }

  editor.send(changing(plan_of(editor, step)))
}

pub fn book_and_cancel(
  editor: TestClient,
  photographer: Str,
  day_of_march: Int,
  story: Str = "Flood",
) {
  book(editor, photographer, day_of_march, story)
  cancel(editor, photographer, day_of_march)
}
