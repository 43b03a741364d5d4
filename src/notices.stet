// The mail that tells a photographer of a booking or a cancellation. Each is queued in the change
// that it reports, so a crash can't lose it.
import error
import json { Json }
import smtp
import zone
import server/backend { Tx }
import server/jobs
import server/mail
import ../share/money { currency, Money }
import ./account_mail
import ./day { Booking }
import ./mail_settings { Mailer }
import ./state { database, DayKey, State }

data Notice { photographer_id: Text, subject: Text, text: Text }

Notice is Json { is_saved = true }

data Notices {}

Notices is jobs.Queue {
  name = "notices"
  Value = Notice
}

pub fn booked(db: State, edit tx: Tx, key: DayKey, booking: Booking) {
  price = "{booking.terms.day_rate} {currency}"
  queue(edit tx, key, "Booked", "{who(db, booking)} has booked you for {price}: {booking.story}")
}

pub fn canceled(db: State, edit tx: Tx, key: DayKey, booking: Booking, earnings: Money) {
  outcome = "Unless the day is rebooked, you earn {earnings} {currency} for it."
  queue(edit tx, key, "Canceled", "{who(db, booking)} has canceled: {booking.story}\n\n{outcome}")
}

fn who(db: State, booking: Booking) -> Text {
  "{db.name_of(booking.editor_id)} ({db.desk_name(booking.desk_id)})"
}

fn queue(edit tx: Tx, key: DayKey, event: Str, text: Str) {
  (date, photographer_id) = key
  subject = "{event}: {zone.format("%A, %B %-d, %Y", date.start_of_day())}"
  Notices {}.add(edit tx, photographer_id, Notice { photographer_id, subject, text })
}

// Runs until the server stops. If mail isn't set up, `account_mail.send_links` logs why.
pub fn send_queued() {
  (mailer, site_url) = account_mail.read_settings() catch _ { return }
  Notices {}.run_calls(database, :one_peer, job => send(mailer, site_url, job))
}

fn send(mailer: Mailer, site_url: Href, job: jobs.Job<Notice>) {
  member = database.members().get(job.value.photographer_id) else return
  address =
    smtp.Address.parse_international(member.name) else fail jobs.give_up(error.other("bad address"))
  calendar: Href = "{site_url}/calendar"
  message = smtp.Mail {
    sender: smtp.Mailbox { name: "Daybook", address: mailer.sender },
    to: [smtp.Mailbox { name: "", address }],
    subject: job.value.subject,
    text: "{job.value.text}\n\nYour calendar always has the latest: {calendar}\n",
  }

  jobs.require_sent(mail.try_send_smtp(mailer.relay, job.idempotency_key, message))
}
