// A month of a photographer's earnings, a desk's charges or the paper's bill. A line belongs to the
// month of the booked date, so a fee and the rebooking that waives it are never on different
// statements.
import time { Date, YearMonth }
import server/backend { Now, Staff, User }
import ../share/money { Money }
import ./access
import ./ledger { Entry, Period }
import ./state { State }

pub type LineKind = day_rate | fee | reduced_fee | waived_fee | no_fee

// `notice` is how many days ahead it was canceled, and `agreed` is the amount before any reduction.
pub data Line {
  key id: Text,
  date: Date,
  story: Text,
  photographer: Text,
  desk: Text,
  editor: Text,
  kind: LineKind,
  notice: Int?,
  agreed: Money,
  amount: Money,
}

// A statement is final once its month is over.
pub data Statement { month: YearMonth, is_final: Bool, lines: List<Line>, total: Money }

// With no month, these give the current one.
export query for_photographer(user: User, db: State, now: Now, month: YearMonth?) -> Statement {
  photographer = access.photographer(user)
  statement(db, now, month, period => photographer.entries(db, period))
}

export query for_desk(user: User, db: State, now: Now, month: YearMonth?) -> Statement {
  editor = access.editor(db, user)
  statement(db, now, month, period => editor.desk_entries(db, period))
}

pub data Subtotal { key id: Text, name: Text, amount: Money }

pub data PaperStatement {
  statement: Statement,
  desks: List<Subtotal>,
  photographers: List<Subtotal>,
}

export query for_paper(manager: Staff, db: State, now: Now, month: YearMonth?) -> PaperStatement {
  whole = statement(db, now, month, period => ledger.entries(access.every_day(manager, db, period)))
  balance = ledger.balance(access.every_day(manager, db, Period.of(whole.month)))
  PaperStatement {
    statement: whole,
    desks: largest_first(balance.charged, id => db.desk_name(id)),
    photographers: largest_first(balance.earned, id => db.name_of(id)),
  }
}

fn largest_first(totals: Map<Text, Money>, name_of: fn(Str) -> Text) -> List<Subtotal> {
  subtotals = totals.map((id, amount) => Subtotal { id, name: name_of(id), amount })
  subtotals.sorted_by(it => -it.amount.units)
}

fn statement(
  db: State,
  now: Moment,
  month: YearMonth?,
  entries_in: fn(Period) -> List<Entry>,
) -> Statement {
  this_month = db.today(now).year_month()
  shown = month else this_month
  lines = entries_in(Period.of(shown)).map(entry => line(db, entry))
  Statement { month: shown, is_final: shown < this_month, lines, total: lines.sum(it => it.amount) }
}

fn line(db: State, entry: Entry) -> Line {
  booking = entry.charge.booking
  Line {
    id: booking.id,
    date: entry.date,
    story: booking.story,
    photographer: db.name_of(entry.photographer_id),
    desk: db.desk_name(booking.desk_id),
    editor: db.name_of(booking.editor_id),
    kind: kind_of(entry),
    notice: entry.charge.canceled_on.map(day => time.days_between(day, entry.date)),
    agreed: entry.charge.agreed,
    amount: entry.charge.amount,
  }
}

fn kind_of(entry: Entry) -> LineKind {
  charge = entry.charge
  if charge.canceled_on is none { return :day_rate }
  if charge.agreed == 0 { return :no_fee }
  if entry.is_day_booked { return :waived_fee }
  if charge.amount < charge.agreed { :reduced_fee } else { :fee }
}
