// Correcting an assignment's description. Each of its bookings has a copy, so this rewords them all
// in one change to the store.
part correction_rules

import calls { Seen }
import time { Date }
import server/backend { Tx, User }
import server/private_rows { Private }
import ./access
import ./day { Assignment, Booking, Day, Story }
import ./notices { Correction }
import ./state { DayKey, keys_on, opened, State }

// What an editor replaces. `corrections` is how many it has had, so that a description that was
// changed and then changed back isn't taken for the one that they saw.
pub data Description { photographer_id: Text, assignment_id: Text, story: Story, corrections: Int }

export mutation correct(
  user: User,
  edit db: State,
  edit tx: Tx,
  seen: Seen<Description>,
  story: Story,
) {
  spec shown = seen.value
  spec today = (old db).today((old tx).now)
  spec is_new = succeeds and story != shown.story

  // The booking editor can correct it until it's over, at any desk and whatever its days are now.
  claim if succeeds {
    may_correct(shown, old db, user, today)
      and any date: Date { coming(shown, old db, today, date)?.story == shown.story }
  }

  claim if fails and may_correct(shown, old db, user, today) {
    any date: Date {
      coming(shown, old db, today, date) is some(booking) and booking.story != shown.story
    }
  }

  claim if is_new { is_corrected(shown, story, old db, db, user, (old tx).now) }
  claim if is_new {
    db.corrections.row(shown.assignment_id) == shown.corrections + 1
  }

  claim db.corrections.differs_only_at((old db).corrections, shown.assignment_id)

  // It changes no rate, fee or total.
  claim every key: DayKey {
    opened(db.days.row(key)).costs_the_same_as(opened((old db).days.row(key)))
  }

  claim identical(db.posted, (old db).posted) and identical(db.rate_cards, (old db).rate_cards)

  // A day is only saved again if a description changes, and never once its month has ended.
  claim every key: DayKey {
    (old_row, row) = ((old db).days.row(key), db.days.row(key))
    identical(row, old_row)
      or (opened(row) != opened(old_row)
        and not (old db).has_ended(key.0.year_month(), (old tx).now))
  }

  claim if not is_new {
    identical(db, old db) and notices.tell_of_correction never called
  }

  claim if is_new { notices.tell_of_correction.calls.size == 1 }
  claim before notices.tell_of_correction(_, _, told) {
    told.photographer_id == shown.photographer_id
      and told.old_story == shown.story
      and told.assignment.story == story
      and every date: Date {
        told.coming.has(date) == (coming(shown, old db, today, date) is not none)
      }
  }

  Description { photographer_id, assignment_id, .. } = seen.value
  (editor, today) = (access.editor(db, user), db.today(tx.now))
  found = editor.coming_days(db, photographer_id, assignment_id, today)
  present =
    found.assignment else fail calls.invalid("This assignment is over, so it can't be corrected.")

  corrections = db.corrections_of(assignment_id)
  seen.check_unchanged(Description { ..seen.value, story: present.story, corrections })
  if story == present.story { return }

  // A month that has ended is left alone, since its statements are final.
  assignment = Assignment { ..present, story }
  reword_from(edit db, today.year_month().first_day(), photographer_id, assignment)
  prove every key: DayKey {
    opened(db.days.row(key)).costs_the_same_as(opened((old db).days.row(key)))
  } by {
    day.rewording_moves_no_money(opened((old db).days.row(key)), opened(db.days.row(key)))
  }

  db.corrections.put(assignment_id, corrections + 1)
  notices.tell_of_correction(edit db, edit tx, Correction {
    photographer_id,
    assignment,
    old_story: present.story,
    coming: found.days.filter(day => day.is_booked).map(day => day.date),
  })
}

fn reword_from(edit db: State, first: Date, photographer_id: Str, assignment: Assignment) {
  claim every key: DayKey {
    is_reworded_if(
      key.0 >= first and key.1 == photographer_id,
      (old db).days.row(key),
      db.days.row(key),
      assignment,
    )
  }

  keys = db.days.all().from(keys_on(first)).keys()
  for done, key in keys {
    invariant every other: DayKey {
      is_reworded_if(
        keys[..done].has(other) and other.1 == photographer_id,
        (old db).days.row(other),
        db.days.row(other),
        assignment,
      )
    }

    if key.1 != photographer_id { continue }
    saved = opened(db.days.get(key))
    day = saved.corrected(assignment)
    if day != saved { db.days.put(key, Private(photographer_id, day)) }
  }
}
