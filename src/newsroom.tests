import test_tabs { css }
import server/scenarios { move_clock, wait }
import ./board
import ./cast { book, Cast, first_cost, march, post, signed_in }
import ./main { play }

test "a manager adds and renames desks, and no two share a name" with scenarios, test_tabs {
  play(() => {
    tab = signed_in("admin").open_tab("/newsroom")
    expect tab.has_text(css("main"), "There are no desks yet.")
    for name in ["Sports", "Metro", " sports"] {
      tab.type("New desk", name)
      tab.click("Add desk")
    }

    expect tab.is_visible("There's already a desk with that name.")
    tab.click("Rename Sports")
    tab.type("Desk name", "Arts")
    tab.click("Save name")
    expect tab.texts(css(".list strong")) == ["Arts", "Metro"]
  })
}

test "a desk can't be renamed to another's name, but can respell its own" with scenarios {
  play(() => {
    manager = signed_in("admin")
    _ = manager.send(Server.newsroom.add_desk("Metro"))
    id = manager.send(Server.newsroom.add_desk("Sports"))
    expect manager.send(
      Server.newsroom.rename_desk(id, Edit<DeskName>.of("Sports", "METRO"))
    ) fails e and e.message == "There's already a desk with that name."
    expect manager.send(Server.newsroom.rename_desk(id, Edit<DeskName>.of("Sports", "SPORTS")))
      == "SPORTS"
  })
}

test "fees rise at midnight in the newsroom's time zone" with scenarios, test_tabs {
  play(() => {
    Cast { manager, ann, pia, .. } = Cast()
    tab = manager.open_tab("/newsroom")
    tab.type("Time zone", "new york")
    tab.click("America/New York")
    tab.click("Save time zone")
    tab.close()
    post(pia, [5])
    book(ann, "pia", [5])

    wait(19h)  // It's just after 11 at night in New York.
    expect first_cost(ann) == 100
    wait(1h)
    expect first_cost(ann) == 200
  })
}

test "a time zone has to exist, and can't reopen a booked day that has ended" with scenarios {
  play(() => {
    Cast { manager, ann, pia, .. } = Cast()
    expect manager.send(
      Server.newsroom.set_time_zone(Edit<Text?>.of("UTC", "Mars/Olympus"))
    ) fails e and e.message == "There's no such time zone."
    post(pia, [1])
    book(ann, "pia", [1])
    wait(15h)
    moving_west = Server.newsroom.set_time_zone(Edit<Text?>.of("UTC", "America/New_York"))
    expect manager.send(moving_west) fails e and e.message.contains("would reopen")
    wait(5h)
    expect manager.send(moving_west) == "America/New_York"
  })
}

test "a time zone can't reopen a month that has ended, even if its last day is free"
    with scenarios {
  play(() => {
    post(Cast().pia, [31])
    move_clock(24h * 30 + 17h)  // It's 2 in the morning on April 1, and still March in New York.
    manager = signed_in("admin")
    moving_west = Server.newsroom.set_time_zone(Edit<Text?>.of("UTC", "America/New_York"))
    expect manager.send(moving_west) fails e and e.message.contains("would reopen a month")
    move_clock(each(2h, 24h))  // A day later it only reopens April 1, and no date since is posted.
    expect manager.send(moving_west) == "America/New_York"
  })
}

test "a time zone can't lower a fee that has risen, or put a date that has passed back on offer"
    with scenarios {
  play(() => {
    Cast { manager, ann, pia, .. } = Cast()
    is_booked = each(true, false)
    post(pia, [if is_booked { 2 } else { 1 }])
    if is_booked { book(ann, "pia", [2]) }
    wait(15h + 30m)  // It's half past midnight on March 2, and still March 1 in New York.
    moving_west = Server.newsroom.set_time_zone(Edit<Text?>.of("UTC", "America/New_York"))
    expect manager.send(moving_west) fails e and e.message.contains("would reopen a day")
    if is_booked { expect first_cost(ann) == 400 }
    expect is_booked or ann.send(Server.board.week(none)).rows.is_empty()

    wait(5h)
    expect manager.send(moving_west) == "America/New_York"
  })
}

test "a time zone where it's already tomorrow raises a fee at once, and for good" with scenarios {
  play(() => {
    Cast { manager, ann, .. } = Cast.all_posted()
    book(ann, "pia", [5])
    expect first_cost(ann) == 100
    wait(2h)
    _ = manager.send(Server.newsroom.set_time_zone(Edit<Text?>.of("UTC", "Pacific/Kiritimati")))
    expect first_cost(ann) == 200

    moving_back = Server.newsroom.set_time_zone(Edit<Text?>.of("Pacific/Kiritimati", "UTC"))
    expect manager.send(moving_back) fails e and e.message.contains("would reopen a day")
    wait(march(2).start_of_day() - 1m - Clock.now())
    expect manager.send(moving_back) fails e and e.message.contains("would reopen a day")
    wait(2m)
    expect manager.send(moving_back) == "UTC" and first_cost(ann) == 200
  })
}
