// What a manager sets up: the newsroom's desks and its time zone.
import calls { Edit }
import tzdata
import unicode
import server/backend { Now, Staff, Tx }
import ./state { State }

pub type DeskName = state.DeskName
pub data Desk { key id: Text, name: DeskName }

export query desks(_: Staff, db: State) -> List<Desk> {
  listed = db.desks.all().map(row => Desk { id: row.key(), name: row.value() })
  listed.sorted_by(desk => unicode.name_key(desk.name))
}

export mutation add_desk(_: Staff, edit db: State, edit tx: Tx, name: DeskName) -> Text {
  id = tx.new_id()
  save_desk(edit db, id, name)
  id
}

export mutation rename_desk(_: Staff, edit db: State, id: Text, name: Edit<DeskName>) -> DeskName {
  saved = db.desks.get(id) else fail calls.not_found("There's no such desk.")
  new_name = name.over(saved)
  save_desk(edit db, id, new_name)
  new_name
}

fn save_desk(edit db: State, id: Str, name: DeskName) {
  for row in db.desks.all() {
    if row.key() != id and unicode.name_key(row.value()) == unicode.name_key(name) {
      fail calls.invalid("There's already a desk with that name.", field: "name")
    }
  }

  db.desks.put(id, name)
}

export query time_zone(_: Staff, db: State) -> Text { db.time_zone }
export query time_zones(_: Staff) -> List<Text> { tzdata.names() }

// The zone is optional because the form's field can be left empty.
export mutation set_time_zone(_: Staff, edit db: State, now: Now, change: Edit<Text?>) -> Text? {
  zone = change.over(db.time_zone) else fail calls.invalid("Choose a time zone.")
  if tzdata.load(zone) is none { fail calls.invalid("There's no such time zone.") }
  old_today = db.today(now)
  db.time_zone = zone

  // Moving west can make it yesterday again.
  new_today = db.today(now)
  if new_today.year_month() < old_today.year_month() {
    fail calls.invalid("That would reopen a month that has ended. Try again after midnight there.")
  }

  // Every booking to come would gain a day's notice, and its fee could fall.
  if new_today < old_today and db.has_dates_from(new_today) {
    fail calls.invalid("That would reopen a day that has ended. Try again after midnight there.")
  }

  zone
}
