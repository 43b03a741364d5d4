import server/access_test { Customer }
import server/scenarios { anonymous, Reply, TestClient }
import server/two_worlds
import ../share/plan { Step }
import ../share/terms { Rate, usual_terms }
import ./cast {
  adding, book, book_and_cancel, booking, Cast, change, change_job, change_plan, changing, correct,
  dropping, in_march, invited, joined, new_plan, post, set_terms, signed_in,
}
import ./main { play }
import ./people { Job }
import ./newsroom
import ./statements
import ./availability
import ./board
import ./plans
import ./rate_cards

// This fails if a user can see or change what's another's, or use what isn't for their role. It
// finds each export by itself.
test "each route keeps users apart" with scenarios {
  set_time_limit(10m)
  access_test.run(play, set_up_users, [
    :shared("/_calls/account/join"),
    :shared("/_calls/reset/*"),
    // A new password can be any text, even one that's another user's id.
    :shared_input("/_calls/account/change_password", "new_password"),
    // Every desk hires from the same photographers.
    :shared("/_calls/board/* /_calls/bookings/book"),
    :shared_input("/_calls/plans/preview", "photographer_id"),
  ])
}

// Each role is refused all but these, so a route that's added later has to be listed.
const for_everyone = """
  /_calls/* except /_calls/account/* /_calls/reset/* /_calls/session /_calls/sign_out /_calls/live
  """

const for_photographers = """
  /_calls/rate_cards/* /_calls/availability/*
  /_calls/schedule/for_photographer /_calls/statements/for_photographer
  """
const for_editors = """
  /_calls/board/* /_calls/plans/* /_calls/bookings/* /_calls/corrections/*
  /_calls/schedule/for_desk /_calls/statements/for_desk
  """

// This is called twice, on one server. Each time it sets up a desk, and a photographer who only
// works for that desk.
fn set_up_users(name: Str) -> Customer {
  (newcomer, signed_out, admin) = (joined(name), joined("old-{name}"), signed_in("admin"))
  expect signed_out.post("/_calls/sign_out", "").status() == 204
  (leaver, leaver_id) = invited("left-{name}", :manager)
  desk = admin.send(Server.newsroom.add_desk("Desk {name}"))
  editor = invited("ed-{name}", :editor, desk).0

  // A request that only works once is only tried by those who have no later part in the set-up.
  idle_editor = invited("idle-{name}", :editor, desk).0
  (photographer, photographer_id) = invited("pia-{name}", :photographer)
  change_job(admin, "pia-{name}", Job { role: :photographer })
  set_terms(photographer, usual_terms(400), specialty: "Birds {name}")
  post(photographer, [3, 4, 7])
  post(photographer, [5, 6])
  _ = editor.send(Server.board.month(photographer_id, in_march))
  book(editor, "pia-{name}", [3, 7], "Story {name}")
  correct(editor, "Story {name}")  // With the same text, it works more than once.
  book_and_cancel(editor, "pia-{name}", [4], "Spiked {name}")
  Customer {
    people: [copy photographer, copy editor, copy idle_editor, copy newcomer],
    staff: [copy admin],  // They may see every user's data.
    staff_only: ["/_calls/people/* /_calls/newsroom/* /_calls/statements/for_paper"],
    refused: [
      (signed_out, "/_calls/account/me"),
      (newcomer, for_everyone),
      (photographer, "{for_everyone} {for_photographers}"),
      (idle_editor, "{for_everyone} {for_editors}"),
    ],
    leavers: [(leaver, admin.new_call(Server.people.set_disabled(leaver_id, true)))],
  }
}

// The test above can't repeat a first saving of terms for a newcomer.
test "a newcomer can't save terms" with scenarios {
  play(() => {
    card = rate_cards.RateCardForm { specialty: "Birds", terms: usual_terms(400) }
    saving = Server.rate_cards.save(calls.Edit.of(none, some(card)))
    expect joined("mal").send(saving) fails e and e.kind is :forbidden
  })
}

// ## Secrets
// Each of these plays a scene twice, changing only a secret, and fails if any route then sends an
// outsider something different.

test "only a manager can tell what a member's email address is" with scenarios {
  set_time_limit(5m)
  two_worlds.run(play, worlds => {
    (admin, (bo, _)) = (signed_in("admin"), invited("bo"))
    _ = worlds.secretly_either(
      owner: admin,
      outsiders: [bo, anonymous()],
      () => admin.post_call(Server.people.invite("Ann", "ann@example.com", Job {})),
      () => admin.post_call(Server.people.invite("Ann", "amy@example.com", Job {})),
    )

    changing_zone = Server.newsroom.set_time_zone(calls.Edit<Text?>.of("UTC", "Asia/Tokyo"))
    for outsider in [bo, anonymous()] { _ = outsider.post_call(changing_zone) }
  })
}

test "an editor can't tell who else booked a day, or for what story" with scenarios {
  set_time_limit(10m)
  two_worlds.run(play, worlds => {
    Cast { manager, ann, cy, pia, quin, pia_id, .. } = Cast()
    di = invited("di", :editor, manager.send(Server.newsroom.add_desk("Arts"))).0
    post(pia, [3, 4])
    book(cy, "pia", [4])
    extending = change_plan(cy, adding([3]))
    (scoop, review) = (
      booking(new_plan(ann, "pia", adding([3])), "Scoop"),
      booking(new_plan(di, "pia", adding([3])), "Review"),
    )
    _ = worlds.secretly_either(
      owner: pia,
      outsiders: [cy, quin],
      () => ann.post_call(scoop),
      () => di.post_call(review),
    )
    _ = cy.send(Server.board.month(pia_id, in_march))
    _ = cy.send(Server.plans.preview(Step { photographer_id: pia_id, picks: adding([3, 4]) }))
    correct(cy, "Derby")
    expect cy.post_call(changing(extending)).contains("Already booked: Wed, Mar 3.")
    change(cy, dropping([4]))
    _ = cy.send(Server.statements.for_desk(in_march))
  })
}

test "an editor can't tell who else canceled a day, even one whose fee they share" with scenarios {
  set_time_limit(10m)
  two_worlds.run(play, worlds => {
    Cast { manager, ann, cy, pia, quin, pia_id, .. } = Cast()
    di = invited("di", :editor, manager.send(Server.newsroom.add_desk("Arts"))).0
    post(pia, [3, 4])
    book(cy, "pia", [3, 4])
    change(cy, dropping([3]))
    set_terms(pia, usual_terms(300))
    _ = worlds.secretly_either(
      owner: pia,
      outsiders: [cy, quin],
      () => take_over_and_cancel(ann, "Scoop"),
      () => take_over_and_cancel(di, "Review"),
    )

    [opening] = cy.send(Server.board.owed_days()) else panic("one day is owed for")
    expect (opening.day.owed, opening.day.owed_by_desk) == (200, 50)
    correct(cy, "Derby")  // which rewords the day that they share
    _ = cy.send(Server.board.month(pia_id, in_march))
    _ = cy.send(Server.plans.preview(Step { photographer_id: pia_id, picks: adding([3]) }))
    _ = cy.send(Server.statements.for_desk(in_march))
  })
}

fn take_over_and_cancel(editor: TestClient, story: Str) -> Reply {
  book(editor, "pia", [3], story)
  editor.post_call(changing(change_plan(editor, dropping([3]))))
}

test "a photographer can't tell another's rate, dates or earnings" with scenarios {
  set_time_limit(10m)
  two_worlds.run(play, worlds => {
    cast = Cast()
    post(cast.quin, [3, 4])
    _ = worlds.secretly_either(
      owner: cast.pia,
      outsiders: [cast.quin, joined("mal"), anonymous()],
      () => hire_pia(cast, 500, 3),
      () => hire_pia(cast, 600, 4),
    )
    _ = cast.quin.send(Server.availability.calendar(in_march))
    _ = cast.quin.send(Server.statements.for_photographer(in_march))
  })
}

fn hire_pia(cast: Cast, rate: Rate, day_of_march: Int) -> Reply {
  set_terms(cast.pia, usual_terms(rate))
  post(cast.pia, [day_of_march])
  cast.ann.post_call(booking(new_plan(cast.ann, "pia", adding([day_of_march]))))
}
