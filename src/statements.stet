// A month of a photographer's earnings, a desk's charges or the paper's bill. A line belongs to the
// month of the booked date, so a fee and the rebooking that waives it are never on different
// statements.
part statement_laws

import time { Date, YearMonth }
import server/backend { Now, Staff, User }
import ../share/money { Money }
import ./access { saved_days, saved_entries }
import ./ledger { Entry, Period }
import ./roles { Role }
import ./state { State }

pub type LineKind = day_rate | fee | reduced_fee | waived_fee | no_fee

// `notice` is how many days ahead it was canceled, and `agreed` is the amount before any reduction.
pub data StatementLine {
  key id: Text,
  date: Date,
  story: Text,
  photographer: Text,
  desk: Text,
  editor: Text,
  kind: LineKind,
  notice: Int?,
  agreed: Money,
  amount: Money,
}

// A change that's made just before midnight doesn't show until it's on the disk.
const time_to_save = 5m

// A statement is final once its month is over, and its last changes have had time to be saved.
pub data Statement { month: YearMonth, is_final: Bool, lines: List<StatementLine>, total: Money }

spec fn Statement.is_for(self, asked: YearMonth?, db: State, now: Moment) -> Bool {
  @month == (asked else db.today(now).year_month()) and @is_final == db.has_ended(@month, now - 5m)
}

// It has one line for each entry, in order, and its total is theirs.
spec fn Statement.lists(self, entries: [Entry], db: State) -> Bool {
  @lines.size == entries.size
    and (every i, entry in entries { @lines[i].shows(entry, db) })
    and @total == @lines.sum(it => it.amount)
}

spec fn StatementLine.shows(self, entry: Entry, db: State) -> Bool {
  booking = entry.charge.booking
  @id == booking.id
    and @date == entry.date
    and @story == booking.story
    and @photographer == (db.names.row(entry.photographer_id) else "")
    and @desk == (db.desks.row(booking.desk_id) else "")
    and @editor == (db.names.row(booking.editor_id) else "")
    and @kind == kind_of(entry)
    and (@kind is :day_rate) == (entry.charge.canceled_on is none)
    and @notice == entry.charge.canceled_on.map(day => time.days_between(day, entry.date))
    and @agreed == entry.charge.agreed
    and @amount == entry.charge.amount
}

// With no month, these give the current one.
export query for_photographer(user: User, db: State, now: Now, month: YearMonth?) -> Statement {
  claim succeeds == (user.role == Role.photographer.rank())
  claim if succeeds {
    period = Period.of(result.month)
    own = saved_entries(db, period).filter(entry => entry.photographer_id == user.id)
    result.is_for(month, db, now)
      and result.lists(own, db)
      and result.total == ledger.paid_to(user.id, saved_entries(db, period))
      and result.total == ledger.earned_by(user.id, saved_days(db, period))
  }

  photographer = access.photographer(user)
  statement(db, now, month, period => photographer.entries(db, period))
}

export query for_desk(user: User, db: State, now: Now, month: YearMonth?) -> Statement {
  claim succeeds == access.is_editor(db, user)
  claim if succeeds and db.editor_desks.row(user.id) is some(desk_id) {
    saved = saved_entries(db, Period.of(result.month))
    result.is_for(month, db, now)
      and result.lists(saved.filter(entry => entry.charge.booking.desk_id == desk_id), db)
      and result.total == ledger.charged_to(desk_id, saved)
  }

  // The figure that an editor is shown before a step is in terms of these shares.
  claim if succeeds and db.editor_desks.row(user.id) is some(desk_id) {
    result.total
      == saved_days(db, Period.of(result.month)).sum(dated => dated.day.share_of(desk_id))
  }

  editor = access.editor(db, user)
  statement(db, now, month, period => editor.desk_entries(db, period))
}

pub data Subtotal { key id: Text, name: Text, amount: Money }

pub data PaperStatement {
  statement: Statement,
  desks: List<Subtotal>,
  photographers: List<Subtotal>,
}

export query for_paper(manager: Staff, db: State, now: Now, month: YearMonth?) -> PaperStatement {
  claim succeeds and result.statement.is_for(month, db, now)
  claim if succeeds {
    saved = saved_entries(db, Period.of(result.statement.month))
    result.statement.lists(saved, db)
      and result.desks.sum(it => it.amount) == result.statement.total
      and every desk in result.desks {
        desk.amount == ledger.charged_to(desk.id, saved)
          and desk.name == (db.desks.row(desk.id) else "")
      }
  }

  claim if succeeds {
    days = saved_days(db, Period.of(result.statement.month))
    result.photographers.sum(it => it.amount) == result.statement.total
      and every photographer in result.photographers {
        photographer.amount == ledger.earned_by(photographer.id, days)
          and photographer.name == (db.names.row(photographer.id) else "")
      }
  }

  whole = statement(db, now, month, period => ledger.entries(access.every_day(manager, db, period)))
  balance = ledger.balance(access.every_day(manager, db, Period.of(whole.month)))
  PaperStatement {
    statement: whole,
    desks: largest_first(balance.charged, id => db.desk_name(id)),
    photographers: largest_first(balance.earned, id => db.name_of(id)),
  }
}

fn largest_first(totals: Map<Text, Money>, name_of: fn(Str) -> Text) -> List<Subtotal> {
  claim result.sum(it => it.amount) == totals.values().sum()
  claim every subtotal in result {
    totals.get(subtotal.id) == subtotal.amount and subtotal.name == name_of(subtotal.id)
  }

  subtotals = totals.map((id, amount) => Subtotal { id, name: name_of(id), amount })
  subtotals.sorted_by(it => -it.amount.units)
}

fn statement(
  db: State,
  now: Moment,
  month: YearMonth?,
  entries_in: fn(Period) -> List<Entry>,
) -> Statement {
  spec entries = entries_in(Period.of(result.month))
  claim result.is_for(month, db, now) and result.lists(entries, db)
  claim result.total == entries.sum(entry => entry.charge.amount)

  shown = month else db.today(now).year_month()
  is_final = shown < db.today(now - time_to_save).year_month()
  lines = entries_in(Period.of(shown)).map(entry => line(db, entry))
  Statement { month: shown, is_final, lines, total: lines.sum(it => it.amount) }
}

fn line(db: State, entry: Entry) -> StatementLine {
  claim result.shows(entry, db)

  booking = entry.charge.booking
  StatementLine {
    id: booking.id,
    date: entry.date,
    story: booking.story,
    photographer: db.name_of(entry.photographer_id),
    desk: db.desk_name(booking.desk_id),
    editor: db.name_of(booking.editor_id),
    kind: kind_of(entry),
    notice: entry.charge.canceled_on.map(day => time.days_between(day, entry.date)),
    agreed: entry.charge.agreed,
    amount: entry.charge.amount,
  }
}

fn kind_of(entry: Entry) -> LineKind {
  charge = entry.charge
  if charge.canceled_on is none { return :day_rate }
  if charge.agreed == 0 { return :no_fee }
  if entry.is_day_booked { return :waived_fee }
  if charge.amount < charge.agreed { :reduced_fee } else { :fee }
}
