// What managers do to other people's accounts. They can demote or disable each other, but nobody
// can change their own account, so a manager is always left.
//
// Nothing here sets a password or an address, since whoever can do that can sign in as anyone, and
// read what's private to them. People choose their own passwords, by a link that's mailed to them.
import calls { Edit }
import server/backend { After, Staff, Tx }
import server/members
import server/password_reset
import ./access
import ./account { UserName }
import ./account_mail
import ./ledger { Period }
import ./roles { Role }
import ./state { database, State }

// If the role went to whoever joined first, a stranger could take over a new server. If no admin
// can sign in, a new ADMIN_EMAIL adds another, who can then disable the old ones.
pub fn add_first_admin() {
  members.add_admin_from_env_with(
    "ADMIN_EMAIL",
    "ADMIN_PASSWORD",
    database,
    Role.manager.rank(),
    (draft, admin) => { draft.state.names.insert(admin.id, "Manager") },
  )
}

// What someone does at the paper. Only an editor has a desk.
pub data Job { role: Role = :photographer, desk_id: Text? = none }

pub data Person {
  key id: Text,
  name: Text,
  email: Text,
  job: Job,
  is_invited: Bool,
  is_disabled: Bool,
  may_change: Bool,
}

export query list(staff: Staff) -> List<Person> {
  db = database.state()
  database.members().list().items.map(member => Person {
    id: member.id,
    name: db.name_of(member.id),
    email: member.name,
    job: Job { role: roles.with_rank(member.role), desk_id: db.editor_desks.get(member.id) },
    is_invited: member.invited,
    is_disabled: member.disabled,
    may_change: member.id != staff.id,
  })
}

// Adds a member, and mails them a link. Until they've used it, inviting them again sends a new one.
// Checking the mail settings needs a port, which a transaction can't use. So this returns `After`,
// and Invitation's `save` is the transaction.
export mutation invite(_: Staff, name: UserName, email: Text, job: Job) -> After<Invitation, ()> {
  account_mail.check_can_send()
  After(Invitation { name, email, job })
}

data Invitation { name: UserName, email: Text, job: Job }

Invitation is backend.Change {
  fn save(self, staff: Staff, edit db: State, edit tx: Tx) {
    member = password_reset.invite(edit tx, @email, members.as_staff(staff), database)
    db.names.put(member.id, @name)
    _ = give_job(staff, edit db, edit tx, member.id, @job)
  }
}

// Removes someone who hasn't accepted, which ends their link and frees their address.
export mutation withdraw(staff: Staff, edit db: State, edit tx: Tx, id: Text) {
  members.withdraw_invitation(edit tx, id, members.as_staff(staff), database)
  db.names.remove(id)
  db.editor_desks.remove(id)
}

export mutation set_job(
  staff: Staff,
  edit db: State,
  edit tx: Tx,
  id: Text,
  job: Edit<Job>,
) -> Job {
  member = tx.members.get(id) else fail calls.not_found("That account has been removed.")
  saved = Job { role: roles.with_rank(member.role), desk_id: db.editor_desks.get(id) }
  new_job = job.over(saved)
  if new_job.role != saved.role and has_bookings_to_come(staff, db, id, tx.now) {
    fail calls.invalid(
      "They still have bookings to come. Change their role once those are over or canceled."
    )
  }

  if new_job.role is not :photographer { withdraw_dates(edit db, id) }
  give_job(staff, edit db, edit tx, id, new_job)
}

// Returns the job as it was saved.
fn give_job(staff: Staff, edit db: State, edit tx: Tx, id: Str, job: Job) -> Job {
  members.set_role(edit tx, id, job.role.rank(), members.as_staff(staff), database)
  if job.role is not :editor {
    db.editor_desks.remove(id)
  } else if job.desk_id is some(desk_id) and db.desks.has(desk_id) {
    db.editor_desks.put(id, desk_id)
  } else {
    fail calls.invalid("Choose the desk that this editor books for.")
  }

  Job { role: job.role, desk_id: db.editor_desks.get(id) }
}

// For someone who has left. They're signed out and can't sign in, and their bookings stay.
export mutation set_disabled(
  staff: Staff,
  edit db: State,
  edit tx: Tx,
  id: Text,
  is_disabled: Bool,
) {
  if is_disabled {
    members.disable(edit tx, id, members.as_staff(staff), database)
    withdraw_dates(edit db, id)
  } else {
    members.enable(edit tx, id, members.as_staff(staff), database)
  }
}

fn has_bookings_to_come(staff: Staff, db: State, id: Str, now: Moment) -> Bool {
  access.every_day(staff, db, Period.starting(db.today(now))).any(dated => {
    dated.day.booking is some(booking) and (booking.editor_id == id or dated.photographer_id == id)
  })
}

fn withdraw_dates(edit db: State, photographer_id: Str) {
  for key in db.posted.all().keys() {
    invariant every other: state.DayKey {
      db.posted.row(other) is none or identical(db.posted.row(other), (old db).posted.row(other))
    }

    if key.1 == photographer_id { db.posted.remove(key) }
  }
}
