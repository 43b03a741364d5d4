// Correcting an assignment's description. Each of its bookings has a copy, so this rewords them all
// in one change to the store.
import calls { Edit }
import time { Date }
import server/backend { Tx, User }
import server/private_rows { Private }
import ../share/plan { Step }
import ./access
import ./day { Assignment, Story }
import ./notices { Correction }
import ./state { keys_on, opened, State }

export mutation correct(
  user: User,
  edit db: State,
  edit tx: Tx,
  photographer_id: Text,
  assignment_id: Text,
  change: Edit<Story>,
) -> Story {
  (editor, today) = (access.editor(db, user), db.today(tx.now))
  days = editor.assignment_days(db, Step { photographer_id, assignment_id, picks: [] }, today)
  next = days.first_where(day => day.booking is not none)?.booking
    else fail calls.invalid("This assignment is over, so it can't be corrected.")

  story = change.over(next.story)
  if story == next.story { return story }

  // A month that has ended is left alone, since its statements are final.
  assignment = Assignment { ..next.assignment(), story }
  reword_from(edit db, today.year_month().first_day(), photographer_id, assignment)
  coming = days.filter(day => day.booking is not none).map(day => day.date)
  notices.tell_of_correction(edit db, edit tx, Correction {
    photographer_id,
    assignment,
    old_story: next.story,
    coming,
  })

  story
}

fn reword_from(edit db: State, first: Date, photographer_id: Str, assignment: Assignment) {
  for key in db.days.all().from(keys_on(first)).keys() {
    if key.1 != photographer_id { continue }
    saved = opened(db.days.get(key))
    day = saved.corrected(assignment)
    if day != saved { db.days.put(key, Private(photographer_id, day)) }
  }
}
