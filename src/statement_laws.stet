// What's true of several statements together. These call the queries themselves, and never run.
part of statements

// The totals that the desks read for a month add up to those that the photographers read. One
// editor asks for each desk that has a line, and each photographer who has a line asks once.
pub proof fn statements_add_up(
  db: State,
  now: Now,
  month: YearMonth,
  editors: [User],
  photographers: [User],
) {
  spec saved = saved_entries(db, Period.of(month))

  require every user in editors { for_desk(user, db, now, month) returns _ }
  require every user in photographers { for_photographer(user, db, now, month) returns _ }
  require every entry in saved {
    editors.count(user => db.editor_desks.row(user.id) == entry.charge.booking.desk_id) == 1
      and photographers.count(user => user.id == entry.photographer_id) == 1
  }

  claim editors.sum(user => for_desk(user, db, now, month).total)
    == photographers.sum(user => for_photographer(user, db, now, month).total)

  prove editors.sum(user => for_desk(user, db, now, month).total)
    == editors.sum(user => ledger.charged_to(db.editor_desks.row(user.id) else "", saved))
  parts_add_up(
    saved,
    editors,
    (user, entry) => entry.charge.booking.desk_id == (db.editor_desks.row(user.id) else ""),
    user => ledger.charged_to(db.editor_desks.row(user.id) else "", saved),
  )

  prove photographers.sum(user => for_photographer(user, db, now, month).total)
    == photographers.sum(user => ledger.paid_to(user.id, saved))
  parts_add_up(
    saved,
    photographers,
    (user, entry) => user.id == entry.photographer_id,
    user => ledger.paid_to(user.id, saved),
  )
}

// If each entry is in just one reader's total, then those totals add up to the whole.
proof fn parts_add_up(
  entries: [Entry],
  readers: [User],
  is_theirs: fn(User, Entry) -> Bool,
  total: fn(User) -> Money,
) {
  require every entry in entries { readers.count(user => is_theirs(user, entry)) == 1 }
  require every user in readers {
    total(user)
      == entries.sum(entry => if is_theirs(user, entry) { entry.charge.amount } else { 0 })
  }

  claim readers.sum(total) == entries.sum(entry => entry.charge.amount)

  prove every entry in entries {
    readers.sum(user => if is_theirs(user, entry) { entry.charge.amount.units } else { 0 })
      == entry.charge.amount.units
  } by {
    each_pays(readers, user => is_theirs(user, entry), entry.charge.amount.units)
  }

  sum_by_rows_or_columns(
    readers,
    entries,
    (user, entry) => if is_theirs(user, entry) { entry.charge.amount.units } else { 0 },
    user => total(user).units,
    entry => entry.charge.amount.units,
  )
}

proof fn each_pays(readers: [User], pays: fn(User) -> Bool, cents: Int) {
  claim readers.sum(user => if pays(user) { cents } else { 0 }) == readers.count(pays) * cents
}
