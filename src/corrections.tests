import server/scenarios { checkpoint, move_clock, TestClient, wait }
import ../share/terms { usual_terms }
import ./account { signed_in }
import ./bookings { march_charges }
import ./cast {
  adding, book_days, Cast, change_plan, changing, correct, correcting, dropping, first_description,
  spring,
}
import ./main { play }
import ./notices { mail_to_pia }
import ./people { move_to_sports }
import ./rate_cards { set_terms }
import ./schedule
import ./statements { Statement }

const mill_lane = "Flood, Mill Lane, 8 am"

// Ann has booked Pia for March 3, 4 and 5 and corrected a slip, and the mail about that has gone.
fn after_the_slip() -> Cast {
  cast = Cast.all_posted()
  book_days(cast.ann, "pia", [3, 4, 5], "Flod")
  correct(cast.ann, mill_lane)
  wait(1m)
  cast
}

fn outline(statement: Statement) -> List<Text> {
  statement.lines.map(line => "{line.date.day} {line.story} {line.amount}")
}

fn charges(editor: TestClient) -> List<Text> {
  outline(editor.send(Server.statements.for_desk(none)))
}

fn earnings(photographer: TestClient) -> List<Text> {
  outline(photographer.send(Server.statements.for_photographer(none)))
}

test "a correction reaches the days that were worked, dropped and added later" with scenarios {
  play(() => {
    cast = Cast.all_posted()
    book_days(cast.ann, "pia", [2, 3, 4, 5])
    cast.ann.send(changing(change_plan(cast.ann, dropping([5]))))
    set_terms(cast.pia, usual_terms(450))
    wait(1m)
    move_clock(48h)
    (ann, since) = (signed_in("ann"), checkpoint())
    correct(ann, "Flood cleanup")
    expect mail_to_pia(since) == [
      "Corrected: Wednesday, March 3, 2027 and 1 more day",
      "ann (Metro) has corrected your assignment's description.",
      "It was: Flood",
      "It's now: Flood cleanup",
      "Coming days:",
      "- Wednesday, March 3, 2027",
      "- Thursday, March 4, 2027",
    ]

    ann.send(changing(change_plan(ann, adding([8]))))
    expect charges(ann) == [
      "2 Flood cleanup 400.00",
      "3 Flood cleanup 400.00",
      "4 Flood cleanup 400.00",
      "5 Flood cleanup 100.00",
      "8 Flood cleanup 450.00",
    ]
    expect march_charges(ann) == 1750
  })
}

test "a correction leaves other assignments alone, even on its days or with its description"
    with scenarios {
  play(() => {
    Cast { ann, cy, pia, quin, .. } = Cast.all_posted()
    book_days(ann, "pia", [3, 4])
    flood = first_description(ann)
    ann.send(changing(change_plan(ann, dropping([3]))))
    book_days(cy, "pia", [3], "Derby")
    book_days(ann, "quin", [3])
    book_days(ann, "pia", [32])
    wait(1m)
    since = checkpoint()
    ann.send(correcting(flood, "Storm"))
    wait(1m)

    expect earnings(pia) == ["3 Storm 0.00", "3 Derby 400.00", "4 Storm 400.00"]
    expect pia.send(Server.statements.for_photographer(none)).lines[0].kind is :waived_fee
    expect earnings(quin) == ["3 Flood 333.33"]
    expect outline(ann.send(Server.statements.for_desk(spring(32).year_month())))
      == ["1 Flood 400.00"]
    expect since.outgoing_calls("MAIL quin@example.com").is_empty()
    expect (march_charges(ann), march_charges(cy)) == (733.33, 400)
  })
}

test "only its own editor corrects an assignment, even after a move, until it's over"
    with scenarios {
  play(() => {
    Cast { manager, ann, bo, cy, pia, .. } = after_the_slip()
    to_storm = correcting(first_description(ann), "Storm")
    for other in [bo, cy, pia, manager] {
      expect other.send(to_storm) fails e and e.kind is :forbidden
    }

    move_to_sports(manager, "ann")
    move_clock(24h * 4)
    signed_in("ann").send(to_storm)
    expect (march_charges(signed_in("bo")), march_charges(signed_in("ann"))) == (1200, 0)

    too_late = correcting(first_description(signed_in("ann")), "Gale")
    move_clock(24h)
    expect signed_in("ann").send(too_late) fails e and e.message.contains("This assignment is over")
    expect charges(signed_in("bo")) == ["3 Storm 400.00", "4 Storm 400.00", "5 Storm 400.00"]
  })
}

test "an assignment whose days have all been dropped can't be corrected" with scenarios {
  play(() => {
    ann = after_the_slip().ann
    to_storm = correcting(first_description(ann), "Storm")
    ann.send(changing(change_plan(ann, dropping([3, 4, 5]))))
    expect ann.send(to_storm) fails e and e.message.contains("This assignment is over")
  })
}

test "a correction doesn't make a change of days stale, nor the reverse" with scenarios {
  play(() => {
    ann = after_the_slip().ann
    (moving, to_storm) = (
      changing(change_plan(ann, dropping([3]) + adding([8]))),
      correcting(first_description(ann), "Storm"),
    )
    is_corrected_first = each(true, false)
    if is_corrected_first { ann.send(to_storm) }
    ann.send(moving)
    if not is_corrected_first { ann.send(to_storm) }
    expect charges(ann) == ["3 Storm 200.00", "4 Storm 400.00", "5 Storm 400.00", "8 Storm 400.00"]
  })
}

test "a description that was corrected elsewhere isn't overwritten, even if it was changed back"
    with scenarios {
  play(() => {
    ann = after_the_slip().ann
    to_gale = correcting(first_description(ann), "Gale")
    correct(ann, "Storm")
    present: Story = each("Storm", mill_lane)
    correct(ann, present)
    wait(1m)
    since = checkpoint()
    expect ann.send(to_gale) fails e and e.code == "changed_elsewhere"
    wait(1m)
    expect charges(ann)[0] == "3 {present} 400.00" and since.outgoing_calls("MAIL").is_empty()
  })
}

test "a month keeps the description that it had as it ended" with scenarios {
  play(() => {
    booker = Cast.all_posted().ann
    book_days(booker, "pia", [30, 31, 32, 33])
    booker.send(changing(change_plan(booker, dropping([31]))))
    move_clock(24h * 30)
    (ann, pia) = (signed_in("ann"), signed_in("pia"))
    move_clock(spring(32).start_of_day() - 1m - Clock.now())
    correct(ann, "Storm")
    move_clock(each(2m, 1h))  // before March is shown as final, and after
    reading = Server.statements.for_photographer(spring(31).year_month())
    ended = pia.send(reading)
    correct(ann, "Gale")

    expect pia.send(reading) == ended and outline(ended) == ["30 Storm 400.00", "31 Storm 0.00"]
    expect earnings(pia) == ["1 Gale 400.00", "2 Gale 400.00"]
  })
}
