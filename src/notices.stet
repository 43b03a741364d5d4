// The mail that tells a photographer of a booking or a cancellation. Each is saved in the change
// that it reports, so a crash can't lose it.
//
// A photographer goes by their newest mail, and jobs run in any order. So each photographer has
// just one job at a time, and their later mail waits in the State.
import json { Json }
import logging
import smtp
import zone
import server/backend { Tx }
import server/jobs
import server/mail
import ../share/money { currency, Money }
import ./account_mail
import ./day { Booking }
import ./mail_settings { Mailer }
import ./state { database, DayKey, Letter, State }

data Notice { photographer_id: Text, subject: Text, text: Text }

Notice is Json { is_saved = true }

data Notices {}

Notices is jobs.Queue {
  name = "notices"
  Value = Notice
}

pub fn booked(edit db: State, edit tx: Tx, key: DayKey, booking: Booking) {
  price = "{booking.terms.day_rate} {currency}"
  news = "{who(db, booking)} has booked you for {price}: {booking.story}"
  queue(edit db, edit tx, key, "Booked", news)
}

pub fn canceled(edit db: State, edit tx: Tx, key: DayKey, booking: Booking, earnings: Money) {
  outcome = "Unless the day is rebooked, you earn {earnings} {currency} for it."
  news = "{who(db, booking)} has canceled: {booking.story}\n\n{outcome}"
  queue(edit db, edit tx, key, "Canceled", news)
}

fn who(db: State, booking: Booking) -> Text {
  "{db.name_of(booking.editor_id)} ({db.desk_name(booking.desk_id)})"
}

fn queue(edit db: State, edit tx: Tx, key: DayKey, event: Str, text: Str) {
  (date, photographer_id) = key
  subject = "{event}: {zone.format("%A, %B %-d, %Y", date.start_of_day())}"
  db.hold_letter(edit tx, photographer_id, Letter { subject, text })
  if Notices {}.count_for(tx, photographer_id) == 0 {
    start_next(edit db, edit tx, photographer_id)
  }
}

fn start_next(edit db: State, edit tx: Tx, photographer_id: Str) {
  Letter { subject, text } = db.take_oldest_letter(photographer_id) else return
  Notices {}.add(edit tx, photographer_id, Notice { photographer_id, subject, text })
}

// Runs until the server stops. If mail isn't set up, `account_mail.send_links` logs why.
pub fn send_queued() {
  (mailer, site_url) = account_mail.read_settings() catch _ { return }
  Notices {}.run(
    database,
    :one_peer,
    job => send(mailer, site_url, job),
    (db, tx, sent, _) => start_next(edit db, edit tx, sent.photographer_id),
    jobs.Options { give_up: :not_ever },
  )
}

// A job that the queue gave up on wouldn't start the next. So to give up, this logs and returns.
fn send(mailer: Mailer, site_url: Href, job: jobs.Job<Notice>) {
  if job.earlier_tries > 0 and Clock.now() > job.added_at + 72h {
    return log_unsent("it has failed for three days")
  }

  member = database.members().get(job.value.photographer_id) else return
  address = smtp.Address.parse_international(member.name) else return log_unsent("bad address")
  calendar: Href = "{site_url}/calendar"
  message = smtp.Mail {
    sender: smtp.Mailbox { name: "Daybook", address: mailer.sender },
    to: [smtp.Mailbox { name: "", address }],
    subject: job.value.subject,
    text: "{job.value.text}\n\nYour calendar always has the latest: {calendar}\n",
  }

  match mail.try_send_smtp(mailer.relay, job.idempotency_key, message) {
    :give_up(reason, _) => log_unsent("{reason}")
    verdict => jobs.require_sent(verdict)
  }
}

fn log_unsent(reason: LogLine) {
  logging.error("gave up on a mail to a photographer: {reason}")
}
