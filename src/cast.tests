// The helpers that scenes share. Only two are elsewhere: main.tests has `play`, which starts the
// server, and share/terms.tests makes terms.
//
// `Server.FILE.NAME(…)` makes the call that the page would. A client's `send` sends it and returns
// the result, or fails as it would on the page. `post_call` returns the whole reply.
import calls { Edit, ExportCall, Seen }
import test_tabs { BrowserTab }
import time { Date, YearMonth }
import server/scenarios {
  anonymous, as_user, becomes_true, Checkpoint, checkpoint, Reply, TestClient, wait,
}
import ../share/joining { anyone_may_join }
import ../share/money { Money }
import ../share/plan { Pick, Plan, Step }
import ../share/terms { Terms, usual_terms }
import ./account
import ./availability
import ./board
import ./bookings
import ./corrections { Description }
import ./day { Story }
import ./newsroom
import ./people { Job, Person }
import ./plans
import ./rate_cards { RateCardForm }
import ./reset
import ./roles { Role }
import ./schedule
import ./statements { Statement }

// ## Dates

// Scenes begin on Monday, March 1, 2027. Every helper counts its days on from there, so day 32 is
// April 1.
pub fn march(day: Int) -> Date {
  Date.of(2027, 3, 1)?.plus_days(day - 1) else panic("that's a date")
}

pub const in_march = march(1).year_month()
pub const in_april = march(32).year_month()

// ## Newsrooms to start from

// Ann and Bo are Metro's editors, and Cy is Sports'. Pia charges 400 a day, and Quin 333.33. Each
// asks for a quarter of that from a week before, half from three days before, and all on the day.
pub data Cast {
  manager: TestClient,
  ann: TestClient,
  bo: TestClient,
  cy: TestClient,
  pia: TestClient,
  quin: TestClient,
  pia_id: Text,
}

pub fn Cast.new() -> Cast {
  manager = signed_in("admin")
  metro = manager.send(Server.newsroom.add_desk("Metro"))
  sports = manager.send(Server.newsroom.add_desk("Sports"))
  ((pia, pia_id), quin) = (invited("pia", :photographer), invited("quin", :photographer).0)
  set_terms(pia, usual_terms(400))
  set_terms(quin, usual_terms(333.33))
  Cast {
    manager,
    ann: invited("ann", :editor, metro).0,
    bo: invited("bo", :editor, metro).0,
    cy: invited("cy", :editor, sports).0,
    pia,
    quin,
    pia_id,
  }
}

// Both have posted every date in March and April.
pub fn Cast.all_posted() -> Cast {
  cast = Cast()
  for photographer in [cast.pia, cast.quin] {
    for dates in in_march.first_day().through(in_april.last_day()).chunks(31) {
      photographer.send(Server.availability.set_dates(dates, true))
    }
  }

  cast
}

// Ann has booked Pia for March 3, 4 and 5, and the mail about that has gone.
pub fn after_the_flood() -> Cast {
  cast = Cast.all_posted()
  book(cast.ann, "pia", [3, 4, 5])
  wait(1m)
  cast
}

// March has a line of every kind, and April has one booking.
pub fn eventful_month() -> Cast {
  cast = Cast()
  Cast { ann, bo, cy, pia, quin, .. } = cast
  post(pia, [1, 3, 5, 20])
  post(quin, [4, 31])
  book(ann, "pia", [1], "Strike")             // 400 to Metro
  book_and_cancel(ann, "pia", [3], "Vote")    // 200 to Metro, for now
  book_and_cancel(bo, "pia", [5], "Trial")    // 100 to Metro, for now
  book_and_cancel(cy, "pia", [20], "Final")   // free
  book_and_cancel(ann, "quin", [4], "Flood")  // 166.67 to Metro
  book(cy, "quin", [31], "Relay")             // 333.33 to Sports

  set_terms(pia, usual_terms(300))
  book_and_cancel(cy, "pia", [3], "Regatta")  // 150 to Sports, which leaves 50 of Metro's 200
  book(cy, "pia", [5], "Derby")               // 300 to Sports, which waives Metro's 100

  post(pia, [32])
  book(ann, "pia", [32], "Parade")
  cast
}

// ## Accounts

// The settings in `play` add an admin, who is `signed_in("admin")`.
pub fn signed_in(name: Str) -> TestClient {
  signing_in = Server.account.sign_in("{name}@example.com", "a-password")
  as_user(name).with_login(anonymous().post_call(signing_in))
}

pub fn joined(name: Str) -> TestClient {
  if not anyone_may_join { return invited(name).0 }
  since = checkpoint()
  _ = post_join(name, none)
  as_user(name).with_login(post_join(name, mailed_code(name, since)))
}

pub fn post_join(name: Str, code: Text?) -> Reply {
  anonymous().post_call(Server.account.join(name, "{name}@example.com", "a-password", code))
}

pub fn sign_in_by_form(tab: BrowserTab, name: Str, password: Str) {
  tab.type("Email", "{name}@example.com")
  tab.type("Password", password)
  tab.click("Sign in")
}

// Returns someone whom the admin has invited, and their account's id.
pub fn invited(name: Str, role: Role = :newcomer, desk_id: Text? = none) -> (TestClient, Text) {
  (admin, since) = (signed_in("admin"), checkpoint())
  admin.send(Server.people.invite(name, "{name}@example.com", Job { role, desk_id }))
  anonymous().send(Server.reset.set_password(mailed_code(name, since), "a-password"))
  (signed_in(name), listed(admin, name).id)
}

pub fn listed(manager: TestClient, name: Str) -> Person {
  everyone = manager.send(Server.people.list())
  everyone.first_where(it => it.email == "{name}@example.com") else panic("not listed")
}

pub fn change_job(manager: TestClient, name: Str, job: Job) {
  person = listed(manager, name)
  _ = manager.send(Server.people.set_job(person.id, Edit.of(person.job, job)))
}

pub fn move_to_sports(manager: TestClient, name: Str) {
  change_job(manager, name, listed(manager, "cy").job)
}

// ## A photographer's offer

pub fn set_terms(photographer: TestClient, terms: Terms, specialty: Str = "News") {
  saved = photographer.send(Server.rate_cards.mine())
  _ = photographer.send(Server.rate_cards.save(Edit.of(saved, some(RateCardForm {
    specialty,
    terms,
  }))))
}

pub fn post(photographer: TestClient, days: [Int]) {
  photographer.send(Server.availability.set_dates(days.map(march), true))
}

// ## Booking, changing and correcting
// `book`, `change` and `correct` each do the whole job. To act between an editor's seeing and
// confirming, get what they're shown, and pass that to `booking`, `changing` or `correcting`, which
// makes the call without sending it. A change or a correction is for their newest assignment.

pub fn adding(days: [Int]) -> List<Pick> { days.map(day => Pick { date: march(day), move: :add }) }

pub fn dropping(days: [Int]) -> List<Pick> {
  days.map(day => Pick { date: march(day), move: :drop })
}

pub fn book(editor: TestClient, photographer: Str, days: [Int], story: Story = "Flood") {
  editor.send(booking(new_plan(editor, photographer, adding(days)), story))
}

pub fn change(editor: TestClient, picks: [Pick]) {
  editor.send(changing(change_plan(editor, picks)))
}

pub fn correct(editor: TestClient, story: Story) {
  editor.send(correcting(description(editor), story))
}

pub fn book_and_cancel(editor: TestClient, photographer: Str, days: [Int], story: Story = "Flood") {
  book(editor, photographer, days, story)
  change(editor, dropping(days))
}

pub fn booking(shown: Plan, story: Story = "Flood") -> ExportCall<()> {
  Server.bookings.book(Seen.of(shown), story)
}

pub fn changing(shown: Plan) -> ExportCall<()> { Server.bookings.change(Seen.of(shown)) }

pub fn correcting(shown: Description, story: Story) -> ExportCall<()> {
  Server.corrections.correct(Seen.of(shown), story)
}

pub fn new_plan(editor: TestClient, photographer: Str, picks: [Pick]) -> Plan {
  rows = editor.send(Server.board.week(picks[0].date)).rows
  row = rows.first_where(it => it.name == photographer) else panic("they aren't on the board")
  plan_of(editor, Step { photographer_id: row.id, picks })
}

pub fn change_plan(editor: TestClient, picks: [Pick]) -> Plan {
  plan_of(editor, step_for(editor, picks))
}

pub fn description(editor: TestClient) -> Description {
  newest = newest_assignment(editor)
  Description {
    photographer_id: newest.photographer_id,
    assignment_id: newest.id,
    story: newest.story,
    corrections: newest.corrections,
  }
}

pub fn step_for(editor: TestClient, picks: [Pick]) -> Step {
  newest = newest_assignment(editor)
  Step { photographer_id: newest.photographer_id, assignment_id: newest.id, picks }
}

pub fn plan_of(editor: TestClient, step: Step) -> Plan {
  match editor.send(Server.plans.preview(step)) {
    :planned(shown) => shown
    :refused(reason) => panic("{reason}")
  }
}

// A new id sorts after the earlier ones.
fn newest_assignment(editor: TestClient) -> schedule.DeskAssignment {
  own = editor.send(Server.schedule.for_desk()).assignments.filter(it => it.may_change)
  own.max_by(it => it.id[..]) else panic("they have nothing booked")
}

// ## Reading back

// With no month, these two give the current one.
pub fn charges(editor: TestClient, month: YearMonth? = none) -> Statement {
  editor.send(Server.statements.for_desk(month))
}

pub fn earnings(photographer: TestClient, month: YearMonth? = none) -> Statement {
  photographer.send(Server.statements.for_photographer(month))
}

// What it would cost to cancel the next booking of this editor's desk.
pub fn first_cost(editor: TestClient) -> Money {
  editor.send(Server.schedule.for_desk()).assignments[0].days[0].cost
}

// ## Mail

// `lines` leaves out the blank ones, and the link to the calendar.
pub data Mail { subject: Text, lines: List<Text> }

pub fn Mail.says(self, words: Str) -> Bool { @lines.any(line => line.contains(words)) }

// What the relay has been given for someone, oldest first.
pub fn mail_to(name: Str, since: Checkpoint) -> List<Mail> {
  since.outgoing_calls("MAIL {name.lower_ascii()}@example.com").map(sent => {
    body = sent.body.utf8_lossy()
    lines = body.lines().filter(it => not it.is_blank() and not it.starts_with("Your calendar"))
    Mail { subject: sent.header("subject"), lines: lines.map(line => "{line}") }
  })
}

// How many it has been given for anyone.
pub fn mail_count(since: Checkpoint) -> Int { since.outgoing_calls("MAIL").size }

// Waits a minute for just one mail, and gives its subject and then its lines.
pub fn only_mail_to(name: Str, since: Checkpoint) -> List<Text> {
  wait(1m)
  [sent] = mail_to(name, since) else panic("they get one mail")
  [copy sent.subject] + sent.lines
}

// The code in their newest mail, which starts with that or with a link that ends in it.
pub fn mailed_code(name: Str, since: Checkpoint) -> Text {
  expect becomes_true(20s, () => not mail_to(name, since).is_empty())
  newest = mail_to(name, since).last() else panic("it has come")
  Text(newest.lines[0].cut('#').1 else newest.lines[0])
}
