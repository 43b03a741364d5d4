import test_tabs { css }
import server/scenarios { becomes_true, move_clock, TestClient, wait }
import ./cast {
  adding, after_the_flood, book, book_and_cancel, Cast, change, charges, dropping, move_to_sports,
  post, set_terms, signed_in,
}
import ./main { play }
import ../share/terms { usual_terms }

fn busy_newsroom() -> Cast {
  cast = Cast()
  post(cast.pia, [3, 5, 20])
  post(cast.quin, [1])
  book(cast.bo, "pia", [20], "Election")
  book(cast.ann, "pia", [5], "Flood")
  book(cast.cy, "pia", [3], "Derby")
  book(cast.ann, "quin", [1], "Trial")
  cast
}

test "a desk's bookings show what canceling costs now, and when that rises"
    with scenarios, test_tabs {
  play(() => {
    tab = busy_newsroom().ann.open_tab("/bookings")
    expect tab.texts(css(".story strong")) == ["Trial", "Flood", "Election"]
    expect tab.texts(css(".leaf b")) == ["1", "5", "20"]
    expect tab.texts(css(".story small"))[2] == "pia · $400.00 · booked by bo"
    expect tab.texts(css(".cost > *")) == [
      "$333.33 to cancel today",
      "$100.00 to cancel today",
      "Rises to $200.00 tomorrow",
      "Free to cancel today",
      "Rises to $100.00 on Sat, Mar 13",
    ]
    expect not tab.is_visible("Cancel pia on Sat, Mar 20")
  })
}

test "each list shows an assignment once, with its days and their total" with scenarios, test_tabs {
  play(() => {
    Cast { ann, bo, pia, .. } = Cast.all_posted()
    book(ann, "pia", [3, 4, 5])
    for editor in [ann, bo] {
      tab = editor.open_tab("/bookings")
      expect tab.texts(css(".story strong, .story small"))
        == ["Flood", "pia · 3 days, $1,200.00 · booked by ann"]
      expect tab.texts(css(".leaf b")) == ["3", "4", "5"]
      expect tab.texts(css(".rate")) == ["$400.00", "$400.00", "$400.00"]
      expect tab.texts(css(".cost span"))
        == ["$200.00 to cancel today", "$200.00 to cancel today", "$100.00 to cancel today"]
    }

    calendar = pia.open_tab("/calendar")
    expect calendar.texts(css("aside strong")) == ["Flood"]
    expect calendar.texts(css("aside .leaf b")) == ["3", "4", "5"]
    expect calendar.texts(css("aside small")) == [
      "ann, Metro · 3 days, $1,200.00",
      "If canceled today, the fee is $200.00",
      "If canceled today, the fee is $200.00",
      "If canceled today, the fee is $100.00",
    ]
    expect charges(bo).total == 1200
  })
}

fn outline(story: Str, dates: [Date], total: Money) -> Text {
  "{story} {dates.map(date => "{date.day}").join(",")} {total}"
}

fn desks_list(editor: TestClient) -> List<Text> {
  coming = editor.send(Server.schedule.for_desk()).assignments
  coming.map(it => outline(it.story, it.days.map(day => day.date), it.total))
}

fn photographers_list(photographer: TestClient) -> List<Text> {
  coming = photographer.send(Server.schedule.for_photographer()).assignments
  coming.map(it => outline(it.story, it.days.map(day => day.date), it.total))
}

test "an assignment is listed by its next day, without the days that have passed" with scenarios {
  play(() => {
    ann = Cast.all_posted().ann
    book(ann, "pia", [2, 9], "Trial")
    book(ann, "pia", [33, 1, 10], "Flood")
    book(ann, "pia", [5], "Trial")
    expect desks_list(ann) == ["Flood 1,10,2 1200.00", "Trial 2,9 800.00", "Trial 5 400.00"]

    move_clock(48h)
    later: List<Text> = ["Trial 5 400.00", "Trial 9 400.00", "Flood 10,2 800.00"]
    expect desks_list(signed_in("ann")) == later
    expect photographers_list(signed_in("pia")) == later
  })
}

test "an editor cancels, and the photographer's calendar follows" with scenarios, test_tabs {
  play(() => {
    cast = busy_newsroom()
    (desk, calendar) = (cast.ann.open_tab("/bookings"), cast.pia.open_tab("/calendar"))
    expect calendar.texts(css("aside strong")) == ["Derby", "Flood", "Election"]
    expect calendar.texts(css("aside small"))[..2]
      == ["cy, Sports · $400.00", "If canceled today, the fee is $200.00"]
    expect calendar.texts(css(".booked > *"))[..6]
      == ["3", "Sports", "$400.00", "5", "Metro", "$400.00"]
    expect calendar.is_disabled("Fri, Mar 5, booked by Metro")

    desk.click("Cancel pia on Fri, Mar 5")
    expect desk.has_text(css("dialog"), "Metro will be charged $100.00.")
    desk.click("Cancel for $100.00")
    expect desk.texts(css(".story strong")) == ["Trial", "Election"]
    expect desk.is_visible("The booking is canceled.")
    expect becomes_true(15s, () => calendar.is_visible("Fri, Mar 5, canceled for a fee of $100.00"))
    expect calendar.texts(css(".owed strong")) == ["Fee $100.00"]
    expect calendar.texts(css("aside strong")) == ["Derby", "Election"]
  })
}

test "a dialog that's left open past midnight doesn't cancel at the higher fee"
    with scenarios, test_tabs {
  play(() => {
    ann = busy_newsroom().ann
    wait(14h + 50m)
    tab = ann.open_tab("/bookings")
    tab.click("Cancel pia on Fri, Mar 5")
    wait(15m)
    tab.click(css("button.danger"))
    wait(1s)
    expect tab.has_text(css("[role=alert]"), "The terms or the fee have changed: Fri, Mar 5.")
    expect ann.send(Server.schedule.for_desk()).assignments[0].story == "Flood"
    tab.click("Cancel for $200.00")
    expect tab.texts(css(".story strong")) == ["Election"]
  })
}

// ## Changing an assignment

test "an editor postpones an assignment, and picks again when one day is taken"
    with scenarios, test_tabs {
  play(() => {
    Cast { ann, bo, cy, .. } = after_the_flood()
    expect not bo.open_tab("/bookings").is_visible("Change Flood")
    tab = ann.open_tab("/bookings")
    tab.click("Change Flood")
    expect tab.is_disabled("Confirm the change")
    tab.click("Select all remaining days")
    expect tab.is_visible("Cancel for $500.00") and tab.is_visible("Down $700.00")
    for day in ["Mon, Mar 8", "Tue, Mar 9", "Wed, Mar 10"] { tab.click("Add {day}") }
    book(cy, "pia", [9], "Derby")
    wait(each(0s, 3s))
    tab.click("Confirm the change")
    wait(1s)
    expect tab.has_text(css("[role=alert]"), "Already booked: Tue, Mar 9.")
    expect not tab.screen().contains("Sports") and not tab.screen().contains("Derby")
    expect charges(ann).total == 1200

    tab.click("Add Thu, Mar 11")
    expect tab.texts(css(".plan div > *")) == [
      "Drop Wed, Mar 3", "$200.00 fee",
      "Drop Thu, Mar 4", "$200.00 fee",
      "Drop Fri, Mar 5", "$100.00 fee",
      "Book Mon, Mar 8", "$400.00",
      "Book Wed, Mar 10", "$400.00",
      "Book Thu, Mar 11", "$400.00",
      "Metro's charges", "Up $500.00",
    ]
    tab.click("Confirm the change")
    expect tab.count(css("dialog")) == 0 and tab.texts(css(".leaf b")) == ["8", "10", "11"]
    expect tab.is_visible("The days are changed.")
    expect charges(ann).total == 1700
  })
}

test "an editor is told that their desk's earlier fee comes back" with scenarios, test_tabs {
  play(() => {
    Cast { ann, bo, pia, .. } = Cast.all_posted()
    book_and_cancel(bo, "pia", [4])
    set_terms(pia, usual_terms(150))
    book(ann, "pia", [4, 5])
    tab = ann.open_tab("/bookings")
    tab.click("Change Flood")
    for day in ["Thu, Mar 4", "Fri, Mar 5"] { tab.click("Drop {day}") }
    expect tab.texts(css(".plan dd")) == ["$100.00 fee", "$37.50 fee", "Down $112.50"]
    expect tab.texts(css(".plan small")) == ["$100.00 of your desk's earlier fee comes back"]
    tab.click("Cancel for $237.50")
    expect tab.is_visible("2 days are canceled.") and tab.is_visible("Your desk has nobody booked.")
  })
}

test "an editor who has moved desks sees only the fees, and no days to add"
    with scenarios, test_tabs {
  play(() => {
    Cast { manager, ann, bo, .. } = after_the_flood()
    move_to_sports(manager, "ann")
    tab = ann.open_tab("/bookings")
    tab.click("Cancel pia on Fri, Mar 5")
    expect tab.texts(css(".plan div > *")) == ["Drop Fri, Mar 5", "$100.00 fee"]
    expect tab.count(css(".picker")) == 0
    tab.click("Cancel for $100.00")
    expect charges(bo).total == 900
  })
}

test "an editor is told which dates were changed in another window" with scenarios, test_tabs {
  play(() => {
    ann = after_the_flood().ann
    tab = ann.open_tab("/bookings")
    tab.click("Cancel pia on Fri, Mar 5")
    change(ann, dropping([3]) + adding([9]))
    wait(each(0s, 3s))
    tab.click("Cancel for $100.00")
    wait(1s)
    expect tab.has_text(css("[role=alert]"), "changed elsewhere: Wed, Mar 3; Tue, Mar 9.")
    expect tab.is_checked("Drop Fri, Mar 5") and charges(ann).total == 1400

    change(ann, dropping([4, 5, 9]))
    expect becomes_true(15s, () => tab.has_text(css("dialog"), "This assignment is over"))
    expect tab.is_disabled("Confirm the change")
  })
}

test "an editor who selects every day before midnight keeps those that haven't passed"
    with scenarios, test_tabs {
  play(() => {
    ann = Cast.all_posted().ann
    book(ann, "quin", [1, 2, 3, 4, 7])
    wait(14h + 50m)
    tab = ann.open_tab("/bookings")
    tab.click("Change Flood")
    tab.click("Select all remaining days")
    wait(15m)
    tab.click(css("button.danger"))
    wait(1s)
    expect tab.has_text(css("[role=alert]"), "Now in the past: Mon, Mar 1.")
    expect charges(ann).total == 1666.65
    expect tab.texts(css(".plan dd"))
      == ["$333.33 fee", "$166.67 fee", "$166.67 fee", "$83.33 fee", "Down $583.32"]
    tab.click("Cancel for $750.00")
    expect charges(ann).total == 1083.33
  })
}
