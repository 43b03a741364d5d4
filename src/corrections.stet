// Correcting an assignment's description. Each of its bookings has a copy, so this rewords them all
// in one change to the store.
import calls { Seen }
import time { Date }
import server/backend { Tx, User }
import server/private_rows { Private }
import ../share/plan { Step }
import ./access
import ./day { Assignment, Story }
import ./notices { Correction }
import ./state { keys_on, opened, State }

// What an editor replaces. `corrections` is how many it has had, so that a description that was
// changed and then changed back isn't taken for the one that they saw.
pub data Description { photographer_id: Text, assignment_id: Text, story: Story, corrections: Int }

export mutation correct(
  user: User,
  edit db: State,
  edit tx: Tx,
  seen: Seen<Description>,
  story: Story,
) {
  Description { photographer_id, assignment_id, .. } = seen.value
  (editor, today) = (access.editor(db, user), db.today(tx.now))
  days = editor.assignment_days(db, Step { photographer_id, assignment_id, picks: [] }, today)
  next = days.first_where(day => day.booking is not none)?.booking
    else fail calls.invalid("This assignment is over, so it can't be corrected.")

  corrections = db.corrections_of(assignment_id)
  seen.check_unchanged(Description { ..seen.value, story: next.story, corrections })
  if story == next.story { return }

  // A month that has ended is left alone, since its statements are final.
  assignment = Assignment { ..next.assignment(), story }
  reword_from(edit db, today.year_month().first_day(), photographer_id, assignment)
  db.corrections.put(assignment_id, corrections + 1)
  coming = days.filter(day => day.booking is not none).map(day => day.date)
  notices.tell_of_correction(edit db, edit tx, Correction {
    photographer_id,
    assignment,
    old_story: next.story,
    coming,
  })
}

fn reword_from(edit db: State, first: Date, photographer_id: Str, assignment: Assignment) {
  for key in db.days.all().from(keys_on(first)).keys() {
    if key.1 != photographer_id { continue }
    saved = opened(db.days.get(key))
    day = saved.corrected(assignment)
    if day != saved { db.days.put(key, Private(photographer_id, day)) }
  }
}
