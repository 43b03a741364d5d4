import tasks
import server/scenarios { TestClient, checkpoint, move_clock, wait }
import ../share/plan { FreeDay, Step }
import ../share/terms { terms_of, usual_terms }
import ./cast {
  adding, after_the_flood, book, book_and_cancel, booking, Cast, change, change_plan, changing,
  charges, dropping, earnings, in_april, in_march, mail_count, mail_to, march, move_to_sports,
  new_plan, only_mail_to, plan_of, post, set_terms, signed_in, step_for,
}
import ./main { play }
import ./availability
import ./board
import ./schedule
import ../share/money { Money }

// Books a day at 400, whatever is on offer now, as if the editor had been shown that.
fn booking_pia(
  cast: Cast,
  editor: TestClient,
  day_of_march: Int,
  owed: Money = 0,
) -> calls.ExportCall<()> {
  step = Step { photographer_id: cast.pia_id, picks: adding([day_of_march]) }
  var shown = plan_of(editor, step)
  shown.lines[0].effect = :adds(FreeDay { terms: usual_terms(400), owed, owed_by_desk: 0 })
  booking(shown)
}

// Pia has posted March 3 and 5, and Ann has booked the 5th.
fn after_anns_booking() -> Cast {
  cast = Cast()
  post(cast.pia, [3, 5])
  cast.ann.send(booking_pia(cast, cast.ann, 5))
  cast
}

test "only an editor can book, and only a date that's posted and free" with scenarios {
  play(() => {
    cast = after_anns_booking()
    expect cast.cy.send(booking_pia(cast, cast.cy, 5)) fails e
      and e.message.contains("Already booked: Fri, Mar 5.")
    expect cast.cy.send(booking_pia(cast, cast.cy, 4)) fails e
      and e.message.contains("Not on offer: Thu, Mar 4.")
    for other in [cast.pia, cast.manager] {
      expect other.send(booking_pia(cast, cast.ann, 3)) fails e
        and e.message == "That's only for editors."
    }
  })
}

test "only the booking editor can cancel, and only once" with scenarios {
  play(() => {
    cast = after_anns_booking()
    canceling = changing(change_plan(cast.ann, dropping([5])))
    for other in [cast.bo, cast.cy, cast.pia, cast.manager] {
      expect other.send(canceling) fails e and e.kind is :forbidden
    }

    expect cast.pia.send(Server.availability.set_date(march(5), false)) fails e
      and e.message.contains("You're booked on that date")
    cast.ann.send(canceling)

    // A screen that still shows the first booking mustn't cancel the second.
    book(cast.ann, "pia", [5])
    expect cast.ann.send(canceling) fails e
      and e.message.contains("No longer in this assignment: Fri, Mar 5.")
  })
}

test "new terms don't reach a booking, and old ones can't be booked" with scenarios {
  play(() => {
    cast = after_anns_booking()
    set_terms(cast.pia, terms_of(900, [(30, 100)]))
    expect cast.ann.send(Server.schedule.for_desk()).assignments[0].days[0].terms
      == usual_terms(400)
    expect figures(change_plan(cast.ann, dropping([5]))) == "fee 100.00 => -300.00"
    expect cast.ann.send(booking_pia(cast, cast.ann, 3)) fails e
      and e.message.contains("The terms or the fee have changed: Wed, Mar 3.")
    change(cast.ann, dropping([5]))
  })
}

test "nobody is charged a fee that rose overnight without seeing it" with scenarios {
  play(() => {
    ann = after_anns_booking().ann
    yesterdays = change_plan(ann, dropping([5]))
    wait(15h)
    expect ann.send(changing(yesterdays)) fails e
      and e.message.contains("The terms or the fee have changed: Fri, Mar 5.")
    expect figures(yesterdays) == "fee 100.00 => -300.00"
    expect figures(change_plan(ann, dropping([5]))) == "fee 200.00 => -200.00"
  })
}

test "a day can be booked until it ends, and can't be booked or canceled after" with scenarios {
  play(() => {
    cast = Cast()
    post(cast.pia, [1, 2])
    cast.ann.send(booking_pia(cast, cast.ann, 1))
    quote = change_plan(cast.ann, dropping([1]))
    expect figures(quote) == "fee 400.00 => 0.00"
    wait(15h)
    expect cast.ann.send(changing(quote)) fails e
      and e.message.contains("Now in the past: Mon, Mar 1.")
    expect cast.ann.send(Server.schedule.for_desk()).assignments.is_empty()
    wait(24h)
    expect cast.ann.send(booking_pia(cast, cast.ann, 2)) fails e
      and e.message.contains("Now in the past: Tue, Mar 2.")
  })
}

test "of three editors who book a day at once, one gets it" with scenarios {
  play(() => {
    cast = Cast()
    post(cast.pia, [5])
    editors = [cast.ann, cast.bo, cast.cy]
    racing = editors.map(editor => editor.new_call(booking_pia(cast, editor, 5)))
    replies = simulate(only: [], () => tasks.map_index(3, i => racing[i].send()))
    expect replies.count(reply => reply.status() == 200) == 1
    expect replies.count(reply => reply.contains("Already booked: Fri, Mar 5.")) == 2
  })
}

test "a day that's booked as it's withdrawn is one or the other" with scenarios {
  play(() => {
    cast = Cast()
    post(cast.pia, [5])
    racing = [
      cast.ann.new_call(booking_pia(cast, cast.ann, 5)),
      cast.pia.new_call(Server.availability.set_date(march(5), false)),
    ]
    replies = simulate(only: [], () => tasks.map_index(2, i => racing[i].send()))
    expect replies.count(reply => reply.status() == 200) == 1
  })
}

test "a booking that's canceled twice as another desk books it is never paid for twice"
    with scenarios {
  play(() => {
    cast = after_anns_booking()
    canceling = changing(change_plan(cast.ann, dropping([5])))
    racing = [
      cast.ann.new_call(canceling),
      cast.ann.new_call(canceling),
      cast.cy.new_call(booking_pia(cast, cast.cy, 5, owed: 100)),
    ]
    replies = simulate(only: [], () => tasks.map_index(3, i => racing[i].send()))
    expect replies[..2].count(reply => reply.status() == 200) == 1

    metro = charges(cast.ann).total
    sports = charges(cast.cy).total
    earned = earnings(cast.pia).total
    if replies[2].status() == 200 {
      expect (metro, sports, earned) == (0, 400, 400)
    } else {
      expect replies[2].contains("Already booked: Fri, Mar 5.")
      expect (metro, sports, earned) == (100, 0, 100)
    }
  })
}

test "a booking is saved once, even if the server crashes or its disk fails" with scenarios {
  set_time_limit(5m)
  play(() => {
    cast = Cast()
    post(cast.pia, [5])
    same_call = cast.ann.with_header("idempotency-key", "one-booking")
    hiring = booking_pia(cast, cast.ann, 5)
    _ = simulate(() => same_call.post_call(hiring))
    same_call.send(hiring)
    expect cast.pia.send(Server.schedule.for_photographer()).assignments.size == 1
  })
}

test "a cancellation is charged once and mailed, even if the server crashes or its disk fails"
    with scenarios {
  set_time_limit(5m)
  play(() => {
    cast = after_anns_booking()
    canceling = changing(change_plan(cast.ann, dropping([5])))
    (same_call, since) = (cast.ann.with_header("idempotency-key", "one-cancellation"), checkpoint())
    _ = simulate(() => same_call.post_call(canceling))
    same_call.send(canceling)
    expect earnings(cast.pia).lines.map(line => line.amount) == [100]
    wait(1h)
    expect mail_to("pia", since).any(mail => mail.says("you earn 100.00"))
  })
}

// ## Assignments of several days

// Each line's rate or fee, and then how much the desk's charges move.
fn figures(shown: Plan) -> Text {
  amounts = shown.lines.map(line => match line.effect {
    :adds(day) if day.owed > 0 => "{day.terms.day_rate} waives {day.owed}"
    :adds(day) => "{day.terms.day_rate}"
    :drops(drop) => "fee {drop.fee}"
    :blocked(obstacle) => "{obstacle.name}"
  })

  "{amounts.join(", ")} => {shown.desk_change()}"
}

// The days and the rates of the first assignment on an editor's list.
fn days_held(editor: TestClient) -> List<(Int, Money)> {
  first = editor.send(Server.schedule.for_desk()).assignments[0]
  first.days.map(day => (day.date.day, Money(day.terms.day_rate)))
}

test "an assignment is postponed in one step, and another desk takes over a dropped day"
    with scenarios {
  play(() => {
    Cast { ann, cy, pia, .. } = after_the_flood()
    set_terms(pia, usual_terms(450))
    (postponing, since) = (change_plan(ann, adding([9, 8]) + dropping([4, 3])), checkpoint())
    expect figures(postponing) == "450.00, 450.00, fee 200.00, fee 200.00 => 500.00"
    ann.send(changing(postponing))
    expect days_held(ann) == [(5, 400), (8, 450), (9, 450)] and charges(ann).total == 1700
    expect ann.send(Server.board.owed_days()).map(it => (it.date.day, it.day.owed))
      == [(3, 200), (4, 200)]
    expect only_mail_to("pia", since) == [
      "Changed: Wednesday, March 3, 2027 and 3 more days",
      "ann (Metro) has changed your days: Flood",
      "Booked:",
      "- Monday, March 8, 2027: 450.00 USD",
      "- Tuesday, March 9, 2027: 450.00 USD",
      "Canceled, with what you earn unless the day is rebooked:",
      "- Wednesday, March 3, 2027: 200.00 USD",
      "- Thursday, March 4, 2027: 200.00 USD",
      "Kept:",
      "- Friday, March 5, 2027",
    ]

    taking_over = new_plan(cy, "pia", adding([2, 3]))
    expect figures(taking_over) == "450.00, 450.00 waives 200.00 => 900.00"
    cy.send(booking(taking_over, "Derby"))
    expect (charges(ann).total, charges(cy).total) == (1500, 900)
    expect earnings(pia).total == 2400
  })
}

test "if one day has been taken, nothing is saved or mailed" with scenarios {
  play(() => {
    Cast { ann, cy, .. } = after_the_flood()
    postponing = change_plan(ann, dropping([3, 4, 5]) + adding([8, 9, 10]))
    book(cy, "pia", [9], "Derby")
    wait(1m)
    since = checkpoint()
    expect ann.send(changing(postponing)) fails e
      and e.message
        == "Nothing was saved. Already booked: Tue, Mar 9. Check the new figures, and confirm again."
    expect days_held(ann) == [(3, 400), (4, 400), (5, 400)] and charges(ann).total == 1200

    again = change_plan(ann, dropping([3, 4, 5]) + adding([8, 10, 11]))
    expect figures(again) == "fee 200.00, fee 200.00, fee 100.00, 400.00, 400.00, 400.00 => 500.00"
    ann.send(changing(again))
    expect charges(ann).total == 1700
    expect only_mail_to("pia", since).has("- Thursday, March 11, 2027: 400.00 USD")
  })
}

test "the figure counts the desk's own fee as it's waived, and as it comes back" with scenarios {
  play(() => {
    Cast { ann, bo, pia, .. } = Cast.all_posted()
    book_and_cancel(bo, "pia", [4])
    set_terms(pia, usual_terms(150))
    shown = new_plan(ann, "pia", adding([4, 5]))
    expect figures(shown) == "200.00 waives 200.00, 150.00 => 150.00"
    ann.send(booking(shown))
    expect charges(ann).total == 350
    wait(1m)

    (canceling, since) = (change_plan(ann, dropping([4, 5])), checkpoint())
    expect figures(canceling) == "fee 100.00, fee 37.50 => -112.50"
    ann.send(changing(canceling))
    expect charges(ann).total == 237.50
    expect only_mail_to("pia", since) == [
      "Canceled: Thursday, March 4, 2027 and 1 more day",
      "ann (Metro) has canceled: Flood",
      "Canceled, with what you earn unless the day is rebooked:",
      "- Thursday, March 4, 2027: 200.00 USD",
      "- Friday, March 5, 2027: 37.50 USD",
    ]
  })
}

test "an assignment that's under way is dropped across two months, and is then over"
    with scenarios {
  play(() => {
    booker = Cast.all_posted().ann
    shown = new_plan(booker, "quin", adding([30, 31, 32, 33, 36]))
    expect shown.desk_change() == 1666.65
    booker.send(booking(shown, "Trial"))
    move_clock(24h * 29)
    (ann, quin) = (signed_in("ann"), signed_in("quin"))
    before_midnight = change_plan(ann, dropping([30, 31, 32, 33, 36]))
    move_clock(15h)
    expect ann.send(changing(before_midnight)) fails e
      and e.message.contains(
        "Now in the past: Tue, Mar 30. The terms or the fee have changed: Wed, Mar 31."
      )

    (canceling, extending) =
      (change_plan(ann, dropping([31, 32, 33, 36])), change_plan(ann, adding([40])))
    expect figures(canceling) == "fee 333.33, fee 166.67, fee 166.67, fee 83.33 => -583.32"
    ann.send(changing(canceling))
    expect (earnings(quin, in_march).total, earnings(quin, in_april).total) == (666.66, 416.67)
    expect ann.send(Server.schedule.for_desk()).assignments.is_empty()
    expect quin.send(Server.schedule.for_photographer()).assignments.is_empty()
    expect ann.send(changing(extending)) fails e and e.message.contains("This assignment is over")
  })
}

test "only its own editor changes an assignment, and after a move they can only drop days"
    with scenarios {
  play(() => {
    Cast { manager, ann, bo, cy, pia, .. } = after_the_flood()
    for picks in [dropping([5]), adding([8])] {
      shown = change_plan(ann, picks)
      for other in [bo, cy, pia, manager] {
        expect other.send(changing(shown)) fails e and e.kind is :forbidden
      }
    }

    both = change_plan(ann, dropping([5]) + adding([8]))
    move_to_sports(manager, "ann")
    expect ann.send(changing(both)) fails e and e.message.contains("You've moved desks")
    expect charges(bo).total == 1200

    (shortening, since) = (change_plan(ann, dropping([5])), checkpoint())
    expect shortening.payer is :old_desk
      and shortening.lines[0].effect is :drops(drop)
      and drop.fee == 100
    ann.send(changing(shortening))
    expect (charges(bo).total, charges(ann).total) == (900, 0)
    expect only_mail_to("pia", since) == [
      "Changed: Friday, March 5, 2027",
      "ann (Metro) has changed your days: Flood",
      "Canceled, with what you earn unless the day is rebooked:",
      "- Friday, March 5, 2027: 100.00 USD",
      "Kept:",
      "- Wednesday, March 3, 2027",
      "- Thursday, March 4, 2027",
    ]
  })
}

test "an assignment has up to 31 days from today on, and a step has each date once" with scenarios {
  play(() => {
    ann = Cast.all_posted().ann
    book(ann, "pia", List.filled_by(31, i => i + 1))
    expect charges(ann).total == 12_400

    moving = change_plan(ann, dropping([31]) + adding([32]))
    for (picks, reason) in [
      (adding([32]), "up to 31 days"),
      (adding([]), "at least one day"),
      (dropping([20]) + adding([20]), "only be picked once"),
      (dropping([20, 20]), "only be picked once"),
    ] {
      forged = Plan { ..moving, step: step_for(ann, picks) }
      expect ann.send(changing(forged)) fails e and e.message.contains(reason)
    }

    expect figures(moving) == "fee 0.00, 400.00 => 0.00"
    ann.send(changing(moving))
    move_clock(24h)
    next_day = signed_in("ann")
    change(next_day, adding([33]))
    expect days_held(next_day).size == 31
  })
}

type Meanwhile = withdrawn | new_rate | new_fee_owed | dropped_and_added | added_and_dropped | moved

test "a step is refused, with its dates, if anything that it rests on has changed" with scenarios {
  play(() => {
    Cast { manager, ann, cy, pia, .. } = after_the_flood()
    change(ann, adding([20]))
    meanwhile = each(Meanwhile.all)
    call = if meanwhile is :moved {
      booking(new_plan(ann, "pia", adding([6, 7])), "Trial")
    } else {
      changing(change_plan(ann, dropping([5]) + adding([6, 7])))
    }

    reason = match meanwhile {
      :withdrawn => {
        pia.send(Server.availability.set_date(march(7), false))
        "Not on offer: Sun, Mar 7."
      }
      :new_rate => {
        set_terms(pia, usual_terms(399.99))
        "The terms or the fee have changed: Sat, Mar 6; Sun, Mar 7."
      }
      :new_fee_owed => {
        book_and_cancel(cy, "pia", [6], "Derby")
        "The terms or the fee have changed: Sat, Mar 6."
      }
      :dropped_and_added => {
        for picks in [dropping([20]), adding([20])] { change(ann, picks) }
        "The assignment was changed elsewhere: Sat, Mar 20."
      }
      :added_and_dropped => {
        for picks in [adding([21]), dropping([21])] { change(ann, picks) }
        "The assignment was changed elsewhere: Sun, Mar 21."
      }
      :moved => {
        move_to_sports(manager, "ann")
        "You've moved desks."
      }
    }

    wait(1m)
    (since, before) = (checkpoint(), earnings(pia))
    expect ann.send(call) fails e
      and e.message == "Nothing was saved. {reason} Check the new figures, and confirm again."
    wait(1m)
    expect earnings(pia) == before and mail_count(since) == 0
  })
}

test "a cancellation doesn't end a later booking of the same day, in the same assignment"
    with scenarios {
  play(() => {
    ann = after_the_flood().ann
    first = change_plan(ann, dropping([5]))
    for picks in [dropping([5]), adding([5])] { change(ann, picks) }
    expect ann.send(changing(first)) fails e
      and e.message
        == "Nothing was saved. The assignment was changed elsewhere: Fri, Mar 5. Check the new figures, and confirm again."

    // With the rest of the plan brought up to date, only the booking's id tells them apart.
    second = change_plan(ann, dropping([5]))
    expect ann.send(changing(Plan { ..second, lines: first.lines })) fails e
      and e.code == plan.stale
    expect charges(ann).total == 1200
    ann.send(changing(second))
    expect charges(ann).total == 900
  })
}

test "a kept day that passes doesn't make a step stale, unless it was the last" with scenarios {
  play(() => {
    ann = Cast.all_posted().ann
    has_more = each(true, false)
    book(ann, "pia", if has_more { [1, 2] } else { [1] })
    extending = changing(change_plan(ann, adding([20])))
    wait(15h)
    if has_more {
      ann.send(extending)
      expect days_held(ann) == [(2, 400), (20, 400)]
    } else {
      expect ann.send(extending) fails e and e.message.contains("This assignment is over")
    }
  })
}

test "a plan for a change can't be booked as new, nor a new one sent as a change" with scenarios {
  play(() => {
    ann = after_the_flood().ann
    renaming = booking(change_plan(ann, adding([8])), "Trial")
    for call in [renaming, changing(new_plan(ann, "pia", adding([8])))] {
      expect ann.send(call) fails e and e.kind is :invalid
    }
  })
}

test "of editors whose steps overlap, each gets all of their days or none" with scenarios {
  play(() => {
    Cast { ann, bo, cy, pia, .. } = after_the_flood()
    racing = [
      ann.new_call(changing(change_plan(ann, dropping([3]) + adding([8, 9])))),
      ann.new_call(changing(change_plan(ann, dropping([5]) + adding([12])))),
      bo.new_call(booking(new_plan(bo, "pia", adding([11, 10])), "Trial")),
      cy.new_call(booking(new_plan(cy, "pia", adding([9, 10])), "Derby")),
    ]
    replies = simulate(only: [], () => tasks.map_index(4, i => racing[i].send()))
    won = replies.map(reply => reply.status() == 200)
    expect won[0] != won[1] and won[2] != won[3] and not (won[0] and won[3])

    held = pia.send(Server.schedule.for_photographer()).assignments
      .map(it => it.days.map(day => Int(day.date.day)))
    expect held
      == [if won[0] { [4, 5, 8, 9] } else { [3, 4, 12] }, if won[2] { [10, 11] } else { [9, 10] }]
  })
}

test "a change is saved whole or not at all, and mailed, even if the server crashes or its disk fails"
    with scenarios {
  set_time_limit(5m)
  play(() => {
    cast = Cast()
    post(cast.pia, [3, 4, 5, 8, 9])
    book(cast.ann, "pia", [3, 4, 5])
    postponing = changing(change_plan(cast.ann, dropping([3, 4]) + adding([8, 9])))
    (same_call, since) = (cast.ann.with_header("idempotency-key", "one-change"), checkpoint())
    _ = simulate(() => same_call.post_call(postponing))
    expect (days_held(cast.ann).map(it => it.0), charges(cast.ann).total) is ([3, 4, 5], 1200)
      | ([5, 8, 9], 1600)

    same_call.send(postponing)
    expect days_held(cast.ann).map(it => it.0) == [5, 8, 9] and charges(cast.ann).total == 1600
    wait(1h)
    expect mail_to("pia", since).any(mail => mail.says("Kept:"))
  })
}
