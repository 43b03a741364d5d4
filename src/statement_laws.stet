// What's true of several statements together. These call the queries themselves, and never run.
part of statements

// The totals that the desks read for a month add up to those that the photographers read. One
// editor asks for each desk that has a line, and each photographer who has a line asks once.
pub proof fn statements_add_up(
  db: State,
  now: Now,
  month: YearMonth,
  editors: [User],
  photographers: [User],
) {
  spec saved = saved_entries(db, Period.of(month))

  require every user in editors { for_desk(user, db, now, month) returns _ }
  require every user in photographers { for_photographer(user, db, now, month) returns _ }
  require every entry in saved {
    editors.count(user => db.editor_desks.row(user.id) == entry.charge.booking.desk_id) == 1
      and photographers.count(user => user.id == entry.photographer_id) == 1
  }

  claim editors.sum(user => for_desk(user, db, now, month).total)
    == photographers.sum(user => for_photographer(user, db, now, month).total)

  prove editors.sum(user => for_desk(user, db, now, month).total)
    == editors.sum(user => ledger.charged_to(db.editor_desks.row(user.id) else "", saved))
  parts_add_up(
    saved,
    editors,
    (user, entry) => entry.charge.booking.desk_id == (db.editor_desks.row(user.id) else ""),
    user => ledger.charged_to(db.editor_desks.row(user.id) else "", saved),
  )

  prove photographers.sum(user => for_photographer(user, db, now, month).total)
    == photographers.sum(user => ledger.paid_to(user.id, saved))
  parts_add_up(
    saved,
    photographers,
    (user, entry) => user.id == entry.photographer_id,
    user => ledger.paid_to(user.id, saved),
  )
}

// If each entry is in just one reader's total, then those totals add up to the whole.
proof fn parts_add_up(
  entries: [Entry],
  readers: [User],
  is_theirs: fn(User, Entry) -> Bool,
  total: fn(User) -> Money,
) {
  require every entry in entries { readers.count(user => is_theirs(user, entry)) == 1 }
  require every user in readers {
    total(user)
      == entries.sum(entry => if is_theirs(user, entry) { entry.charge.amount } else { 0 })
  }

  claim readers.sum(total) == entries.sum(entry => entry.charge.amount)

  sum_by_rows_or_columns(
    readers,
    entries,
    (user, entry) => if is_theirs(user, entry) { entry.charge.amount.units } else { 0 },
    user => total(user).units,
    entry => entry.charge.amount.units,
  )
}

// Once a month has ended, no change makes any difference to its statements, apart from the names on
// them. The month has still ended afterward, so the same goes for each later change.
pub proof fn final_statements_never_change(
  before: State,
  after: State,
  changed_at: Now,
  month: YearMonth,
  user: User,
  manager: Staff,
  first_read: Now,
  next_read: Now,
) {
  require before.has_ended(month, changed_at)
  require state.keeps_ended_months(before, after, changed_at)

  claim after.has_ended(month, changed_at)
  claim if for_photographer(user, before, first_read, month) returns first
      and for_photographer(user, after, next_read, month) returns next {
    next.has_same_figures(first)
  }

  // An editor who has moved reads another desk's statement.
  claim if after.editor_desks.row(user.id) == before.editor_desks.row(user.id)
      and for_desk(user, before, first_read, month) returns first
      and for_desk(user, after, next_read, month) returns next {
    next.has_same_figures(first)
  }

  claim if for_paper(manager, before, first_read, month) returns first
      and for_paper(manager, after, next_read, month) returns next {
    next.statement.has_same_figures(first.statement)
  }

  same_rows_give_same_days(before, after, Period.of(month))
}

spec fn Statement.has_same_figures(self, other: Statement) -> Bool {
  @total == other.total and @lines.size == other.lines.size and every i, it in @lines {
    it == StatementLine {
      ..other.lines[i],
      photographer: it.photographer,
      desk: it.desk,
      editor: it.editor,
    }
  }
}

proof fn same_rows_give_same_days(before: State, after: State, period: Period) {
  require every key: state.DayKey {
    if period.has(key.0) { identical(after.days.row(key), before.days.row(key)) }
  }

  claim identical(saved_days(after, period), saved_days(before, period))

  same_members_sorted(
    after.days.entries().filter(row => period.has(row.0.0)),
    before.days.entries().filter(row => period.has(row.0.0)),
    (a, b) => a.0 < b.0,
  )
}
