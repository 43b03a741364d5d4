import tasks
import test_tabs { css }
import server/scenarios { checkpoint, move_clock, set_peer, TestClient, wait }
import ../share/terms { usual_terms }
import ./cast {
  adding, book, Cast, change, change_plan, changing, charges, correct, correcting, description,
  dropping, earnings, in_april, in_march, mail_count, mail_to, move_to_sports, only_mail_to, post,
  set_terms, signed_in,
}
import ./main { play }
import ./statements { Statement }

const mill_lane = "Flood, Mill Lane, 8 am"

// Ann has booked Pia for March 3, 4 and 5 and corrected a slip, and the mail about that has gone.
fn after_the_slip() -> Cast {
  cast = Cast.all_posted()
  book(cast.ann, "pia", [3, 4, 5], "Flod")
  correct(cast.ann, mill_lane)
  wait(1m)
  cast
}

fn outline(statement: Statement) -> List<Text> {
  statement.lines.map(line => "{line.date.day} {line.story} {line.amount}")
}

test "a correction reaches the days that were worked, dropped and added later" with scenarios {
  play(() => {
    cast = Cast.all_posted()
    book(cast.ann, "pia", [2, 3, 4, 5])
    change(cast.ann, dropping([5]))
    set_terms(cast.pia, usual_terms(450))
    wait(1m)
    move_clock(48h)
    (ann, since) = (signed_in("ann"), checkpoint())
    correct(ann, "Flood cleanup")
    expect only_mail_to("pia", since) == [
      "Corrected: Wednesday, March 3, 2027 and 1 more day",
      "ann (Metro) has corrected your assignment's description.",
      "It was: Flood",
      "It's now: Flood cleanup",
      "Coming days:",
      "- Wednesday, March 3, 2027",
      "- Thursday, March 4, 2027",
    ]

    change(ann, adding([8]))
    expect outline(charges(ann)) == [
      "2 Flood cleanup 400.00",
      "3 Flood cleanup 400.00",
      "4 Flood cleanup 400.00",
      "5 Flood cleanup 100.00",
      "8 Flood cleanup 450.00",
    ]
    expect charges(ann).total == 1750
  })
}

test "a correction leaves other assignments alone, even on its days or with its description"
    with scenarios {
  play(() => {
    Cast { ann, cy, pia, quin, .. } = Cast.all_posted()
    book(ann, "pia", [3, 4])
    flood = description(ann)
    change(ann, dropping([3]))
    book(cy, "pia", [3], "Derby")
    book(ann, "quin", [3])
    book(ann, "pia", [32])
    wait(1m)
    since = checkpoint()
    ann.send(correcting(flood, "Storm"))
    wait(1m)

    expect outline(earnings(pia)) == ["3 Storm 0.00", "3 Derby 400.00", "4 Storm 400.00"]
    expect earnings(pia).lines[0].kind is :waived_fee
    expect outline(earnings(quin)) == ["3 Flood 333.33"]
    expect outline(charges(ann, in_april)) == ["1 Flood 400.00"]
    expect mail_to("quin", since).is_empty()
    expect (charges(ann).total, charges(cy).total) == (733.33, 400)
  })
}

test "only its own editor corrects an assignment, even after a move, until it's over"
    with scenarios {
  play(() => {
    Cast { manager, ann, bo, cy, pia, .. } = after_the_slip()
    to_storm = correcting(description(ann), "Storm")
    for other in [bo, cy, pia, manager] {
      expect other.send(to_storm) fails e and e.kind is :forbidden
    }

    move_to_sports(manager, "ann")
    move_clock(24h * 4)
    signed_in("ann").send(to_storm)
    expect (charges(signed_in("bo")).total, charges(signed_in("ann")).total) == (1200, 0)

    too_late = correcting(description(signed_in("ann")), "Gale")
    move_clock(24h)
    expect signed_in("ann").send(too_late) fails e and e.message.contains("This assignment is over")
    expect outline(charges(signed_in("bo")))
      == ["3 Storm 400.00", "4 Storm 400.00", "5 Storm 400.00"]
  })
}

test "an assignment whose days have all been dropped can't be corrected" with scenarios {
  play(() => {
    ann = after_the_slip().ann
    to_storm = correcting(description(ann), "Storm")
    change(ann, dropping([3, 4, 5]))
    expect ann.send(to_storm) fails e and e.message.contains("This assignment is over")
  })
}

test "a correction doesn't make a change of days stale, nor the reverse" with scenarios {
  play(() => {
    ann = after_the_slip().ann
    (moving, to_storm) = (
      changing(change_plan(ann, dropping([3]) + adding([8]))),
      correcting(description(ann), "Storm"),
    )
    is_corrected_first = each(true, false)
    if is_corrected_first { ann.send(to_storm) }
    ann.send(moving)
    if not is_corrected_first { ann.send(to_storm) }
    expect outline(charges(ann))
      == ["3 Storm 200.00", "4 Storm 400.00", "5 Storm 400.00", "8 Storm 400.00"]
  })
}

test "a description that was corrected elsewhere isn't overwritten, even if it was changed back"
    with scenarios {
  play(() => {
    ann = after_the_slip().ann
    to_gale = correcting(description(ann), "Gale")
    correct(ann, "Storm")
    present: Story = each("Storm", mill_lane)
    correct(ann, present)
    wait(1m)
    since = checkpoint()
    expect ann.send(to_gale) fails e and e.code == "changed_elsewhere"
    wait(1m)
    expect outline(charges(ann))[0] == "3 {present} 400.00" and mail_count(since) == 0
  })
}

test "a month keeps the description that it had as it ended" with scenarios {
  play(() => {
    booker = Cast.all_posted().ann
    book(booker, "pia", [30, 31, 32, 33])
    change(booker, dropping([31]))
    move_clock(24h * 30)
    (ann, pia) = (signed_in("ann"), signed_in("pia"))
    move_clock(in_april.first_day().start_of_day() - 1m - Clock.now())
    correct(ann, "Storm")
    move_clock(each(2m, 1h))  // before March is shown as final, and after
    ended = earnings(pia, in_march)
    correct(ann, "Gale")

    expect earnings(pia, in_march) == ended
      and outline(ended) == ["30 Storm 400.00", "31 Storm 0.00"]
    expect outline(earnings(pia)) == ["1 Gale 400.00", "2 Gale 400.00"]
  })
}

test "a day that's added after a month has ended gets the corrected description" with scenarios {
  play(() => {
    book(Cast.all_posted().ann, "pia", [31, 32, 33], "Flod")
    wait(1m)
    move_clock(24h * 31)
    ann = signed_in("ann")
    correct(ann, "Flood")
    wait(1m)
    since = checkpoint()
    change(ann, adding([36]))

    expect outline(charges(ann, in_march)) == ["31 Flod 400.00"]
    expect outline(charges(ann, in_april)) == ["1 Flood 400.00", "2 Flood 400.00", "5 Flood 400.00"]
    expect (charges(ann, in_march).total, charges(ann, in_april).total) == (400, 1200)
    expect only_mail_to("pia", since)[..2]
      == ["Changed: Monday, April 5, 2027", "ann (Metro) has changed your days: Flood"]
  })
}

test "a correction's mail keeps its place while the mail is down" with scenarios {
  play(() => {
    (ann, since) = (after_the_slip().ann, checkpoint())
    set_peer("smtp", :down)
    change(ann, dropping([5]))
    wait(20m)
    correct(ann, "Storm")
    wait(3m)
    change(ann, adding([8]))
    set_peer("smtp", :ok)
    wait(1h)
    expect mail_count(since) == 3
      and mail_to("pia", since).map(mail => copy mail.subject) == [
        "Changed: Friday, March 5, 2027",
        "Corrected: Wednesday, March 3, 2027 and 1 more day",
        "Changed: Monday, March 8, 2027",
      ]
  })
}

test "of two corrections at once, one is saved, and it reaches the days that are changed meanwhile"
    with scenarios {
  play(() => {
    ann = after_the_slip().ann
    (shown, since) = (description(ann), checkpoint())
    racing = [
      ann.new_call(correcting(shown, "Storm")),
      ann.new_call(correcting(shown, "Gale")),
      ann.new_call(changing(change_plan(ann, dropping([3]) + adding([8])))),
    ]
    replies = simulate(only: [], () => tasks.map_index(3, i => racing[i].send()))
    won = replies.map(reply => reply.status() == 200)
    expect won[0] != won[1] and won[2]

    story = if won[0] { "Storm" } else { "Gale" }
    expect outline(charges(ann))
      == ["3 {story} 200.00", "4 {story} 400.00", "5 {story} 400.00", "8 {story} 400.00"]
    wait(1m)
    expect mail_count(since) == 2
  })
}

test "a correction is saved whole or not at all, and mailed, even if the server crashes or its disk fails"
    with scenarios {
  set_time_limit(5m)
  play(() => {
    Cast { ann, pia, .. } = Cast()
    post(pia, [3, 4])
    book(ann, "pia", [3, 4])
    to_storm = correcting(description(ann), "Storm")
    (same_call, since) = (ann.with_header("idempotency-key", "one-correction"), checkpoint())
    _ = simulate(() => same_call.post_call(to_storm))
    expect outline(charges(ann)).count(line => line.contains("Storm")) is 0 | 2

    same_call.send(to_storm)
    expect outline(charges(ann)) == ["3 Storm 400.00", "4 Storm 400.00"]
    expect description(ann).corrections == 1
    wait(1h)
    expect mail_to("pia", since).any(mail => mail.says("now: Storm"))
  })
}

// ## On the page

test "an editor corrects a slip, and every list, statement and file has the new description"
    with scenarios, test_tabs {
  play(() => {
    Cast { manager, ann, bo, pia, .. } = Cast.all_posted()
    since_booking = checkpoint()
    book(ann, "pia", [3, 4, 5], "Flod")
    expect only_mail_to("pia", since_booking)[1] == "ann (Metro) has booked you: Flod"
    expect not bo.open_tab("/bookings").is_visible("Correct Flod")

    (tab, since) = (ann.open_tab("/bookings"), checkpoint())
    tab.click("Correct Flod")
    expect tab.value("Description") == "Flod" and tab.is_focused("Description")
    tab.type("Description", mill_lane)
    tab.press("enter")
    expect tab.count(css("dialog")) == 0 and tab.is_visible("The description is saved.")
    for list in [tab, bo.open_tab("/bookings")] {
      expect list.texts(css(".story strong, .story small"))
        == [mill_lane, "pia · 3 days, $1,200.00 · booked by ann"]
    }

    calendar = pia.open_tab("/calendar")
    expect calendar.texts(css("aside strong")) == [mill_lane]
    expect calendar.texts(css("aside small"))[0] == "ann, Metro · 3 days, $1,200.00"
    for statement in [
      bo.open_tab("/charges"), pia.open_tab("/statement"), manager.open_tab("/ledger"),
    ] {
      expect statement.texts(css("td.wrap span")) == [mill_lane, mill_lane, mill_lane]
      expect statement.texts(css(".stats dt + dd"))[0] == "$1,200.00"
      statement.click("CSV")
      expect statement.downloads()[0].text().lines()[1..] == [
        `2027-03-03,Metro,ann,pia,"Flood, Mill Lane, 8 am",Day rate,400.00`,
        `2027-03-04,Metro,ann,pia,"Flood, Mill Lane, 8 am",Day rate,400.00`,
        `2027-03-05,Metro,ann,pia,"Flood, Mill Lane, 8 am",Day rate,400.00`,
      ]
    }

    expect only_mail_to("pia", since) == [
      "Corrected: Wednesday, March 3, 2027 and 2 more days",
      "ann (Metro) has corrected your assignment's description.",
      "It was: Flod",
      "It's now: Flood, Mill Lane, 8 am",
      "Coming days:",
      "- Wednesday, March 3, 2027",
      "- Thursday, March 4, 2027",
      "- Friday, March 5, 2027",
    ]
  })
}

test "a description has up to 200 characters, and saving the same one sends no mail"
    with scenarios, test_tabs {
  play(() => {
    ann = after_the_slip().ann
    (tab, since, before) = (ann.open_tab("/bookings"), checkpoint(), description(ann))
    tab.click("Correct {mill_lane}")
    for text in ["", "  ", "é".repeat(201)] {
      tab.type("Description", text)
      tab.click("Save description")
      expect tab.count(css(".field-error")) == 1 and tab.value("Description") == text
    }

    expect tab.is_visible("Describe the assignment in up to 200 characters.")
    tab.click("Keep it as it is")
    tab.click("Correct {mill_lane}")
    expect tab.value("Description") == mill_lane
    tab.click("Save description")
    wait(1m)
    expect tab.count(css("dialog")) == 0 and description(ann) == before
    expect mail_count(since) == 0

    tab.click("Correct {mill_lane}")
    tab.type("Description", "é".repeat(200))
    tab.click("Save description")
    expect tab.texts(css(".story strong")) == ["é".repeat(200)]
  })
}

test "a second window is shown the first's correction, and a third still drops its day"
    with scenarios, test_tabs {
  play(() => {
    ann = after_the_slip().ann
    (first, second, third) =
      (ann.open_tab("/bookings"), ann.open_tab("/bookings"), ann.open_tab("/bookings"))
    for tab in [first, second] { tab.click("Correct {mill_lane}") }
    third.click("Cancel pia on Fri, Mar 5")
    is_typed_early = each(true, false)
    if is_typed_early { second.type("Description", "Gale") }
    first.type("Description", "Storm")
    first.click("Save description")
    wait(each(0s, 3s))  // before the second window has heard of it, and after
    if not is_typed_early { second.type("Description", "Gale") }
    if each(true, false) {
      second.click("Save description")
    } else {
      second.double_click("Save description")
    }

    wait(1m)
    expect second.texts(css("dialog strong")) == ["Storm"] and second.value("Description") == "Gale"
    expect second.has_text(css("[role=alert]"), "has changed")
    expect description(ann).story == "Storm"

    since_refusal = checkpoint()
    second.click("Save description")
    expect only_mail_to("pia", since_refusal)[2..4] == ["It was: Storm", "It's now: Gale"]
    since = checkpoint()
    third.click("Cancel for $100.00")
    expect third.count(css("dialog")) == 0 and charges(ann).total == 900
    expect only_mail_to("pia", since)[1] == "ann (Metro) has changed your days: Gale"
  })
}

test "an editor who has moved can correct on the last day, and is told when it's over"
    with scenarios, test_tabs {
  play(() => {
    Cast { manager, ann, .. } = Cast.all_posted()
    book(ann, "pia", [1])
    move_to_sports(manager, "ann")
    wait(14h + 50m)
    tab = ann.open_tab("/bookings")
    tab.click("Correct Flood")
    tab.type("Description", "Storm")
    tab.click("Save description")
    tab.click("Correct Storm")
    tab.type("Description", "Gale")
    wait(15m)
    tab.click("Save description")
    expect tab.has_text(css("[role=alert]"), "This assignment is over")
    expect tab.value("Description") == "Gale"
  })
}
