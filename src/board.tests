import test_tabs { css }
import server/scenarios { becomes_true, wait }
import ../share/terms { terms_of, usual_terms }
import ./availability
import ./cast {
  book, book_and_cancel, Cast, charges, earnings, in_april, march, post, set_terms, signed_in,
}
import ./main { play }
import ./plans
import ./schedule

test "the board shows who is free, and an editor books from it" with scenarios, test_tabs {
  play(() => {
    Cast { ann, bo, cy, pia, quin, .. } = Cast()
    post(pia, [1, 3, 4, 7, 12])
    post(quin, [2])
    book(bo, "pia", [3])
    book(cy, "pia", [4])
    tab = ann.open_tab("/")
    expect tab.texts(css("tbody strong")) == ["pia", "quin"]
    expect tab.texts(css("tbody tr:first-child td"))[1..]
      == ["$400.00", "Book", "–", "Your desk", "Taken", "–", "–", "Book"]
    expect tab.texts(css("tbody tr:last-child td"))[1..4] == ["$333.33", "–", "Book"]

    tab.click("Next week")
    headers = tab.texts(css("th"))
    expect headers.size == 9 and headers[2] == "Mon, Mar 8" and headers[8] == "Sun, Mar 14"
    tab.click("Book pia on Fri, Mar 12")
    expect tab.texts(css(".ladder dt"))
      == ["Through Thu, Mar 4", "From Fri, Mar 5", "From Tue, Mar 9", "On the day"]
    expect tab.texts(css(".ladder dd")) == ["Free", "$100.00", "$200.00", "$400.00"]
    tab.type("Assignment", "Harbor fire")
    tab.set_network(each(:ok, :lost_request(1), :lost_reply(1)))
    tab.click("Book for $400.00")
    wait(45s)
    expect tab.is_visible("Your desk") and tab.count(css("dialog")) == 0
    expect pia.send(Server.schedule.for_photographer()).assignments[2].story == "Harbor fire"
  })
}

test "an editor who books at short notice isn't shown fees that have passed"
    with scenarios, test_tabs {
  play(() => {
    Cast { ann, pia, .. } = Cast()
    post(pia, [4])
    tab = ann.open_tab("/board?start=2027-02-01")
    tab.click("Book pia on Thu, Mar 4")
    expect tab.texts(css(".ladder dt")) == ["Through Wed, Mar 3", "On the day"]
    expect tab.texts(css(".ladder dd")) == ["$200.00", "$400.00"]
  })
}

test "an editor is told if the day is taken while they're typing" with scenarios, test_tabs {
  play(() => {
    Cast { ann, cy, pia, .. } = Cast()
    post(pia, [4])
    tab = ann.open_tab("/board")
    tab.click("Book pia on Thu, Mar 4")
    tab.type("Assignment", "Harbor fire")
    book(cy, "pia", [4])
    tab.click("Book for $400.00")
    wait(1s)
    expect tab.has_text(css("[role=alert]"), "Nothing was saved. Already booked: Thu, Mar 4.")
  })
}

test "a rate that rises while an editor is typing takes a second press" with scenarios, test_tabs {
  play(() => {
    Cast { ann, pia, .. } = Cast()
    post(pia, [4])
    tab = ann.open_tab("/board")
    tab.click("Book pia on Thu, Mar 4")
    tab.type("Assignment", "Harbor fire")
    set_terms(pia, usual_terms(900))
    expect becomes_true(15s, () => tab.is_visible("Book for $900.00"))
    tab.double_click("Book for $900.00")
    wait(1s)
    expect tab.has_text(css("[role=alert]"), "The terms or the fee have changed: Thu, Mar 4.")
    expect ann.send(Server.schedule.for_desk()).assignments.is_empty()
    tab.click("Book for $900.00")
    expect ann.send(Server.schedule.for_desk()).assignments[0].days[0].terms.day_rate == 900
  })
}

// ## Several days

test "an editor picks days in two months, sees those with a fee, and confirms once"
    with scenarios, test_tabs {
  play(() => {
    Cast { ann, bo, cy, pia, .. } = Cast.all_posted()
    book_and_cancel(cy, "pia", [3])
    book_and_cancel(bo, "pia", [5])
    book(cy, "pia", [6])
    tab = ann.open_tab("/board")
    tab.click("Book pia on Thu, Mar 4")
    expect tab.texts(css(".picker .owed")) == ["3 Fee", "5 Fee"]
    expect tab.is_disabled("Add Sat, Mar 6")
    for day in [
      "Fri, Mar 5, fee of $100.00 owed",
      "Wed, Mar 3, fee of $200.00 owed",
      "Thu, Mar 4",
    ] {
      tab.click("Add {day}")
    }

    tab.click("Next month")
    tab.click("Add Fri, Apr 2")
    expect tab.texts(css(".plan div > *")) == [
      "Book Wed, Mar 3 Waives another desk's fee of $200.00",
      "$400.00",
      "Book Fri, Mar 5 Waives your desk's fee of $100.00",
      "$400.00",
      "Book Fri, Apr 2",
      "$400.00",
      "Metro's charges",
      "Up $1,100.00",
    ]
    expect tab.texts(css(".ladder dd")) == ["Free", "$100.00", "$200.00", "$400.00"]
    tab.type("Assignment", "Trial")
    tab.click("Book for $1,200.00")
    expect tab.is_visible("pia is booked for 3 days.")
    expect charges(ann).total == 800
    expect earnings(pia, in_april).total == 400
  })
}

test "an editor who loses a day keeps their description and their other picks"
    with scenarios, test_tabs {
  play(() => {
    Cast { ann, cy, .. } = Cast.all_posted()
    tab = ann.open_tab("/board")
    tab.click("Book pia on Tue, Mar 2")
    for day in ["Wed, Mar 3", "Thu, Mar 4"] { tab.click("Add {day}") }
    tab.type("Assignment", "Trial")

    // The page may or may not have heard of it by the time that they press.
    has_heard = each(true, false)
    if not has_heard { tab.set_network(:offline) }
    book(cy, "pia", [3], "Derby")
    wait(3s)
    expect tab.is_visible("Already booked") == has_heard
    tab.set_network(:ok)
    tab.click(css("dialog button.primary"))
    wait(1s)
    expect tab.texts(css("[role=alert]")) == [
      "Nothing was saved. Already booked: Wed, Mar 3. Check the new figures, and confirm again.",
    ]
    expect charges(ann).lines.is_empty()
    expect tab.texts(css(".plan dd")) == ["$400.00", "$400.00", "Up $800.00"]
    tab.click("Book for $800.00")
    expect charges(ann).lines.map(it => (it.date.day, copy it.story))
      == [(2, "Trial"), (4, "Trial")]
  })
}

test "an editor is told when they've picked no days, or too many" with scenarios, test_tabs {
  play(() => {
    tab = Cast.all_posted().ann.open_tab("/board")
    tab.click("Book pia on Mon, Mar 1")
    tab.click("Add Mon, Mar 1")
    expect tab.is_visible("Pick at least one day.") and tab.is_disabled("Book")
    for day in 1..=31 { tab.click("Add {plans.short_date(march(day), march(1))}") }
    expect tab.is_visible("Up $12,400.00")
    tab.click("Next month")
    tab.click("Add Thu, Apr 1")
    expect tab.is_visible("An assignment can have up to 31 days from today on.")
    expect tab.is_disabled("Book")
    tab.click("Add Thu, Apr 1")
    expect not tab.is_disabled("Book for $12,400.00")
  })
}

// ## Days that the paper owes money for

test "the board leads with canceled days that carry a fee and are still on offer"
    with scenarios, test_tabs {
  play(() => {
    Cast { ann, cy, pia, quin, .. } = Cast()
    post(pia, [2, 6, 8, 20])
    post(quin, [3])
    for day in [6, 8, 20] { book_and_cancel(ann, "pia", [day]) }  // The 20th is free to cancel.
    book_and_cancel(cy, "quin", [3])
    pia.send(Server.availability.set_date(march(6), false))

    tab = ann.open_tab("/board")
    expect tab.texts(css("h2"))[0] == "The paper already owes $266.67 for 2 canceled days"
    expect tab.texts(css(".owed-days li:first-child dl div > *"))
      == ["Day rate", "$333.33", "Another desk's fee", "−$166.67", "Extra for the paper", "$166.66"]
    expect tab.texts(css(".owed-days li:last-child dl div > *"))
      == ["Day rate", "$400.00", "Your desk's fee", "−$100.00", "Extra for the paper", "$300.00"]
    expect tab.texts(css("tbody strong")) == ["quin", "pia"]

    tab.click("Take over quin on Wed, Mar 3")
    tab.type("Assignment", "Harbor fire")
    tab.click("Book for $333.33")
    expect tab.texts(css("h2"))[0] == "The paper already owes $100.00 for 1 canceled day"
    wait(24h * 8)
    expect signed_in("ann").send(Server.board.owed_days()).is_empty()
  })
}

test "owed days run from today to months ahead, with the larger fee first on each date"
    with scenarios, test_tabs {
  play(() => {
    Cast { ann, cy, pia, quin, .. } = Cast()
    set_terms(pia, terms_of(300, [(90, 1), (0, 100)]))
    post(pia, [1, 91])
    post(quin, [1])
    for name in ["pia", "quin"] { book_and_cancel(cy, name, [1]) }
    book_and_cancel(cy, "pia", [91], "Regatta")

    tab = ann.open_tab("/board")
    expect tab.texts(css("h2"))[0] == "The paper already owes $636.33 for 3 canceled days"
    expect tab.texts(css(".owed-days .who strong")) == ["quin", "pia", "pia"]
    expect tab.is_visible("Take over pia on Sun, May 30")
  })
}

test "an editor who picks someone else is pointed to whoever is owed for that date"
    with scenarios, test_tabs {
  play(() => {
    Cast { ann, cy, pia, quin, .. } = Cast()
    post(pia, [5])
    post(quin, [4, 5])
    book_and_cancel(cy, "pia", [5])
    tab = ann.open_tab("/board")
    tab.click("Book quin on Thu, Mar 4")
    expect not tab.is_visible("Book pia instead")
    tab.click("Close")

    tab.click("Book quin on Fri, Mar 5")
    tab.type("Assignment", "Harbor fire")
    expect tab.has_text(
      css("dialog"),
      "already owes pia $100.00 for this date, so booking them adds $300.00.",
    )
    tab.click("Book pia instead")
    expect tab.value("Assignment") == "Harbor fire"
    tab.click("Book for $400.00")
    expect ann.send(Server.schedule.for_desk()).assignments[0].photographer == "pia"
  })
}

test "a day isn't sold for less than its fee, and the editor is told why"
    with scenarios, test_tabs {
  play(() => {
    Cast { ann, cy, pia, .. } = Cast()
    post(pia, [3])
    book_and_cancel(cy, "pia", [3])
    set_terms(pia, usual_terms(150))
    tab = ann.open_tab("/board")
    tab.click("Take over pia on Wed, Mar 3")
    expect tab.has_text(css("dialog"), "pia now charges $150.00")
      and tab.is_visible("Book for $200.00")
  })
}

test "days at two rates are booked together, and each rate has its table of fees"
    with scenarios, test_tabs {
  play(() => {
    Cast { ann, cy, pia, .. } = Cast.all_posted()
    book_and_cancel(cy, "pia", [4])
    expect charges(cy).total == 200
    set_terms(pia, usual_terms(150))
    tab = ann.open_tab("/board")
    tab.click("Take over pia on Thu, Mar 4")
    tab.click("Add Fri, Mar 5")
    expect tab.texts(css(".plan dd")) == ["$200.00", "$150.00", "Up $350.00"]
    expect tab.texts(css("dialog h3, .ladder dd")) == [
      "If you cancel a day of $200.00", "Free", "$50.00", "$100.00", "$200.00",
      "If you cancel a day of $150.00", "Free", "$37.50", "$75.00", "$150.00",
    ]
  })
}

test "an editor is shown their desk's part of a fee that two desks share"
    with scenarios, test_tabs {
  play(() => {
    Cast { ann, bo, cy, pia, .. } = Cast.all_posted()
    book_and_cancel(ann, "pia", [3])
    expect charges(ann).total == 200
    set_terms(pia, usual_terms(300))
    book_and_cancel(cy, "pia", [3])
    expect charges(cy).total == 150

    tab = bo.open_tab("/board")
    expect tab.texts(css(".owed-days dl div > *")) == [
      "Day rate", "$300.00",
      "Your desk's fee", "−$50.00",
      "Another desk's fee", "−$150.00",
      "Extra for the paper", "$100.00",
    ]
    tab.click("Take over pia on Wed, Mar 3")
    expect tab.is_visible("Waives a fee of $200.00, of which your desk owes $50.00")
    expect tab.texts(css(".plan .sum > *")) == ["Metro's charges", "Up $250.00"]
    tab.type("Assignment", "Trial")
    tab.click("Book for $300.00")
    expect (charges(bo).total, charges(cy).total, earnings(pia).total) == (300, 0, 300)
  })
}
