import tasks
import server/scenarios { TestClient, checkpoint, wait }
import ../share/plan { FreeDay, Step }
import ../share/terms { terms_of, usual_terms }
import ./cast { adding, book_days, Cast, first_quote, post }
import ./day { march }
import ./main { play }
import ./rate_cards { set_terms }
import ./availability
import ./schedule
import ./statements

// Books a day at 400, whatever is on offer now, as if the editor had been shown that.
fn booking_pia(
  cast: Cast,
  editor: TestClient,
  day_of_march: Int,
  owed: Money = 0,
) -> calls.ExportCall<()> {
  step = Step { photographer_id: cast.pia_id, picks: adding([day_of_march]) }
  var shown = editor.send(Server.plans.preview(step))
  shown.lines[0].effect = :adds(FreeDay { terms: usual_terms(400), owed, owed_by_desk: 0 })
  Server.bookings.book(Seen.of(shown), "Flood")
}

// Pia has posted March 3 and 5, and Ann has booked the 5th.
fn after_anns_booking() -> Cast {
  cast = Cast()
  post(cast.pia, [3, 5])
  cast.ann.send(booking_pia(cast, cast.ann, 5))
  cast
}

test "only an editor can book, and only a date that's posted and free" with scenarios {
  play(() => {
    cast = after_anns_booking()
    expect cast.cy.send(booking_pia(cast, cast.cy, 5)) fails e
      and e.message.contains("Already booked: Fri, Mar 5.")
    expect cast.cy.send(booking_pia(cast, cast.cy, 4)) fails e
      and e.message.contains("Not on offer: Thu, Mar 4.")
    for other in [cast.pia, cast.manager] {
      expect other.send(booking_pia(cast, cast.ann, 3)) fails e
        and e.message == "That's only for editors."
    }
  })
}

test "only the booking editor can cancel, and only once" with scenarios {
  play(() => {
    cast = after_anns_booking()
    canceling = Server.bookings.cancel(Seen.of(first_quote(cast.ann)))
    for other in [cast.bo, cast.cy, cast.pia, cast.manager] {
      expect other.send(canceling) fails e and e.kind is :forbidden
    }

    expect cast.pia.send(Server.availability.set_date(march(5), false)) fails e
      and e.message.contains("You're booked on that date")
    cast.ann.send(canceling)

    // A screen that still shows the first booking mustn't cancel the second.
    book_days(cast.ann, "pia", [5])
    expect cast.ann.send(canceling) fails e and e.message.contains("already been canceled")
  })
}

test "new terms don't reach a booking, and old ones can't be booked" with scenarios {
  play(() => {
    cast = after_anns_booking()
    set_terms(cast.pia, terms_of(900, [(30, 100)]))
    expect cast.ann.send(Server.schedule.for_desk()).assignments[0].days[0].terms
      == usual_terms(400)
    expect first_quote(cast.ann).fee == 100
    expect cast.ann.send(booking_pia(cast, cast.ann, 3)) fails e
      and e.message.contains("The terms or the fee have changed: Wed, Mar 3.")
    cast.ann.send(Server.bookings.cancel(Seen.of(first_quote(cast.ann))))
  })
}

test "nobody is charged a fee that rose overnight without seeing it" with scenarios {
  play(() => {
    ann = after_anns_booking().ann
    yesterdays = first_quote(ann)
    wait(15h)
    expect ann.send(Server.bookings.cancel(Seen.of(yesterdays))) fails e
      and e.message.contains("The fee has changed")
    expect (yesterdays.fee, first_quote(ann).fee) == (100, 200)
  })
}

test "a day can be booked until it ends, and can't be booked or canceled after" with scenarios {
  play(() => {
    cast = Cast()
    post(cast.pia, [1, 2])
    cast.ann.send(booking_pia(cast, cast.ann, 1))
    quote = first_quote(cast.ann)
    expect quote.fee == 400
    wait(15h)
    expect cast.ann.send(Server.bookings.cancel(Seen.of(quote))) fails e
      and e.message.contains("That date has passed")
    expect cast.ann.send(Server.schedule.for_desk()).assignments.is_empty()
    wait(24h)
    expect cast.ann.send(booking_pia(cast, cast.ann, 2)) fails e
      and e.message.contains("Now in the past: Tue, Mar 2.")
  })
}

test "of three editors who book a day at once, one gets it" with scenarios {
  play(() => {
    cast = Cast()
    post(cast.pia, [5])
    editors = [cast.ann, cast.bo, cast.cy]
    racing = editors.map(editor => editor.new_call(booking_pia(cast, editor, 5)))
    replies = simulate(only: [], () => tasks.map_index(3, i => racing[i].send()))
    expect replies.count(reply => reply.status() == 200) == 1
    expect replies.count(reply => reply.contains("Already booked: Fri, Mar 5.")) == 2
  })
}

test "a day that's booked as it's withdrawn is one or the other" with scenarios {
  play(() => {
    cast = Cast()
    post(cast.pia, [5])
    racing = [
      cast.ann.new_call(booking_pia(cast, cast.ann, 5)),
      cast.pia.new_call(Server.availability.set_date(march(5), false)),
    ]
    replies = simulate(only: [], () => tasks.map_index(2, i => racing[i].send()))
    expect replies.count(reply => reply.status() == 200) == 1
  })
}

test "a booking that's canceled twice as another desk books it is never paid for twice"
    with scenarios {
  play(() => {
    cast = after_anns_booking()
    canceling = Server.bookings.cancel(Seen.of(first_quote(cast.ann)))
    racing = [
      cast.ann.new_call(canceling),
      cast.ann.new_call(canceling),
      cast.cy.new_call(booking_pia(cast, cast.cy, 5, owed: 100)),
    ]
    replies = simulate(only: [], () => tasks.map_index(3, i => racing[i].send()))
    expect replies[..2].count(reply => reply.status() == 200) == 1

    metro = cast.ann.send(Server.statements.for_desk(none)).total
    sports = cast.cy.send(Server.statements.for_desk(none)).total
    earned = cast.pia.send(Server.statements.for_photographer(none)).total
    if replies[2].status() == 200 {
      expect (metro, sports, earned) == (0, 400, 400)
    } else {
      expect replies[2].contains("Already booked: Fri, Mar 5.")
      expect (metro, sports, earned) == (100, 0, 100)
    }
  })
}

test "a booking is saved once, even if the server crashes or its disk fails" with scenarios {
  set_time_limit(5m)
  play(() => {
    cast = Cast()
    post(cast.pia, [5])
    same_call = cast.ann.with_header("idempotency-key", "one-booking")
    booking = booking_pia(cast, cast.ann, 5)
    _ = simulate(() => same_call.post_call(booking))
    same_call.send(booking)
    expect cast.pia.send(Server.schedule.for_photographer()).assignments.size == 1
  })
}

test "a cancellation is charged once and mailed, even if the server crashes or its disk fails"
    with scenarios {
  set_time_limit(5m)
  play(() => {
    cast = after_anns_booking()
    canceling = Server.bookings.cancel(Seen.of(first_quote(cast.ann)))
    (same_call, since) = (cast.ann.with_header("idempotency-key", "one-cancellation"), checkpoint())
    _ = simulate(() => same_call.post_call(canceling))
    same_call.send(canceling)
    expect cast.pia.send(Server.statements.for_photographer(none)).lines.map(line => line.amount)
      == [100]
    wait(1h)
    expect since.outgoing_calls("MAIL pia@example.com")
      .any(mail => mail.contains("you earn 100.00"))
  })
}
