// The mail that tells a photographer which days were booked or canceled, or that a description was
// corrected. Each is saved in the change that it reports, so a crash can't lose it.
//
// A photographer goes by their newest mail, and jobs run in any order. So each photographer has
// just one job at a time, and their later mail waits in the State.
import json { Json }
import logging
import smtp
import time { Date }
import zone
import server/backend { Tx }
import server/jobs
import server/mail
import ../share/money { currency, Money }
import ./account_mail
import ./day { Assignment, Story }
import ./mail_settings { Mailer }
import ./state { database, Letter, State }

// A Letter whose turn has come, as a job. A waiting Letter has its photographer in its key, but a
// job has to carry theirs, to address the mail and to start their next. Both types are saved, so
// merging them would mean converting the mail that's waiting.
data Notice { photographer_id: Text, subject: Text, text: Text }

Notice is Json { is_saved = true }

data Notices {}

Notices is jobs.Queue {
  name = "notices"
  Value = Notice
}

// `earnings` is a booked day's rate, or what a canceled one earns unless it's rebooked.
pub data ChangedDay { date: Date, is_booked: Bool, earnings: Money }

// What one step did to an assignment. `kept` is its other days from today on.
pub data News {
  photographer_id: Text,
  assignment: Assignment,
  changed: List<ChangedDay>,
  kept: List<Date>,
}

// `assignment` has the new description, and `coming` is its booked days from today on.
pub data Correction {
  photographer_id: Text,
  assignment: Assignment,
  old_story: Story,
  coming: List<Date>,
}

pub fn tell(edit db: State, edit tx: Tx, news: News) {
  queue(edit db, edit tx, news.photographer_id, step_letter(db, news))
}

pub fn tell_of_correction(edit db: State, edit tx: Tx, correction: Correction) {
  queue(edit db, edit tx, correction.photographer_id, correction_letter(db, correction))
}

fn queue(edit db: State, edit tx: Tx, photographer_id: Str, letter: Letter) {
  db.hold_letter(edit tx, photographer_id, letter)
  if Notices {}.count_for(tx, photographer_id) == 0 {
    start_next(edit db, edit tx, photographer_id)
  }
}

fn step_letter(db: State, news: News) -> Letter {
  (who, story) = (booker(db, news.assignment), news.assignment.story)
  days = news.changed.sorted_by(day => day.date)
  first = days.first() else panic("a step has at least one day")
  (booked, canceled) = (days.filter(day => day.is_booked), days.filter(day => not day.is_booked))
  (event, deed) = match (news.kept.size, booked.size, canceled.size) {
    (0, _, 0) => ("Booked", "has booked you")
    (0, 0, _) => ("Canceled", "has canceled")
    else => ("Changed", "has changed your days")
  }

  text = if days.size > 1 or not news.kept.is_empty() {
    "{who} {deed}: {story}"
      + section("Booked", booked.map(with_earnings))
      + section(
        "Canceled, with what you earn unless the day is rebooked",
        canceled.map(with_earnings),
      )
      + section("Kept", news.kept.sorted().map(long_date))
  } else if first.is_booked {
    "{who} {deed} for {first.earnings} {currency}: {story}"
  } else {
    "{who} {deed}: {story}\n\nUnless the day is rebooked, you earn {first.earnings} {currency} for it."
  }

  Letter { subject: subject_for(event, first.date, days.size), text }
}

fn correction_letter(db: State, correction: Correction) -> Letter {
  Correction { assignment, old_story, coming, .. } = correction
  first = coming.min() else panic("an assignment that's over isn't corrected")
  Letter {
    subject: subject_for("Corrected", first, coming.size),
    text: "{booker(db, assignment)} has corrected your assignment's description."
      + "\n\nIt was: {old_story}\nIt's now: {assignment.story}"
      + section("Coming days", coming.sorted().map(long_date)),
  }
}

fn booker(db: State, assignment: Assignment) -> Text {
  "{db.name_of(assignment.editor_id)} ({db.desk_name(assignment.desk_id)})"
}

fn subject_for(event: Str, first: Date, day_count: Int) -> Text {
  others = (day_count - 1).with_noun("more day", "more days")
  "{event}: {long_date(first)}{if day_count == 1 { "" } else { " and {others}" }}"
}

fn section(heading: Str, lines: [Text]) -> Text {
  if lines.is_empty() { "" } else { "\n\n{heading}:\n- {lines.join("\n- ")}" }
}

fn with_earnings(day: ChangedDay) -> Text { "{long_date(day.date)}: {day.earnings} {currency}" }
fn long_date(date: Date) -> Text { zone.format("%A, %B %-d, %Y", date.start_of_day()) }

fn start_next(edit db: State, edit tx: Tx, photographer_id: Str) {
  Letter { subject, text } = db.take_oldest_letter(photographer_id) else return
  Notices {}.add(edit tx, photographer_id, Notice { photographer_id, subject, text })
}

// Runs until the server stops. If mail isn't set up, `account_mail.send_links` logs why.
pub fn send_queued() {
  (mailer, site_url) = account_mail.read_settings() catch _ { return }
  Notices {}.run(
    database,
    :peer_per_owner,  // so that a pause for one photographer's mail holds up no other's
    job => send(mailer, site_url, job),
    (db, tx, sent, _) => start_next(edit db, edit tx, sent.photographer_id),
    jobs.Options { give_up: :not_ever },
  )
}

// A job that the queue gave up on wouldn't start the next. So to give up, this logs and returns.
fn send(mailer: Mailer, site_url: Href, job: jobs.Job<Notice>) {
  member = database.members().get(job.value.photographer_id) else return
  address = smtp.Address.parse_international(member.name) else return log_unsent("bad address")
  calendar: Href = "{site_url}/calendar"
  message = smtp.Mail {
    sender: smtp.Mailbox { name: "Daybook", address: mailer.sender },
    to: [smtp.Mailbox { name: "", address }],
    subject: job.value.subject,
    text: "{job.value.text}\n\nYour calendar always has the latest: {calendar}\n",
  }

  match mail.try_send_smtp(mailer.relay, job.idempotency_key, message) {
    :done(_) => {}
    // Even a refusal that's worded as final may pass, as when a mailbox is full.
    :give_up(reason, _) | :retry(reason) | :busy(reason) | :outcome_unknown(reason) => {
      if deserves_another_try(job) { fail reason }
      log_unsent("it has failed for three days: {reason}")
    }
  }
}

// README.md and the log line above give this as three days.
const time_to_keep_trying = 72h

fn deserves_another_try(job: jobs.Job<Notice>) -> Bool {
  // A mail's time can run out before it's ever tried, if the server is stopped or has no relay set.
  // One failure then isn't enough to give it up.
  is_first_try = job.earlier_tries == 0
  is_first_try or Clock.now() <= job.added_at + time_to_keep_trying
}

fn log_unsent(reason: LogLine) {
  logging.error("gave up on a mail to a photographer: {reason}")
}
