import test_tabs { css }
import server/scenarios { becomes_true, wait }
import ./cast { book, Cast, post }
import ./main { play }

fn busy_newsroom() -> Cast {
  cast = Cast()
  post(cast.pia, [3, 5, 20])
  post(cast.quin, [1])
  book(cast.bo, "pia", 20, "Election")
  book(cast.ann, "pia", 5, "Flood")
  book(cast.cy, "pia", 3, "Derby")
  book(cast.ann, "quin", 1, "Trial")
  cast
}

test "a desk's bookings show what canceling costs now, and when that rises"
    with scenarios, test_tabs {
  play(() => {
    tab = busy_newsroom().ann.open_tab("/bookings")
    expect tab.texts(css(".story strong")) == ["Trial", "Flood", "Election"]
    expect tab.texts(css(".leaf b")) == ["1", "5", "20"]
    expect tab.texts(css(".story small"))[2] == "pia · $400.00 · booked by bo"
    expect tab.texts(css(".cost > *")) == [
      "$333.33 to cancel today",
      "$100.00 to cancel today",
      "Rises to $200.00 tomorrow",
      "Free to cancel today",
      "Rises to $100.00 on Sat, Mar 13",
    ]
    expect not tab.is_visible("Cancel pia on Sat, Mar 20")
  })
}

test "an editor cancels, and the photographer's calendar follows" with scenarios, test_tabs {
  play(() => {
    cast = busy_newsroom()
    (desk, calendar) = (cast.ann.open_tab("/bookings"), cast.pia.open_tab("/calendar"))
    expect calendar.texts(css("aside strong")) == ["Derby", "Flood", "Election"]
    expect calendar.texts(css("aside small"))[..2]
      == ["cy, Sports · $400.00", "If canceled today, the fee is $200.00"]
    expect calendar.texts(css(".booked > *"))[..6]
      == ["3", "Sports", "$400.00", "5", "Metro", "$400.00"]
    expect calendar.is_disabled("Fri, Mar 5, booked by Metro")

    desk.click("Cancel pia on Fri, Mar 5")
    expect desk.has_text(css("dialog"), "Metro will be charged $100.00.")
    desk.click("Cancel for $100.00")
    expect desk.texts(css(".story strong")) == ["Trial", "Election"]
    expect desk.is_visible("The booking is canceled.")
    expect becomes_true(15s, () => calendar.is_visible("Fri, Mar 5, canceled for a fee of $100.00"))
    expect calendar.texts(css(".owed strong")) == ["Fee $100.00"]
    expect calendar.texts(css("aside strong")) == ["Derby", "Election"]
  })
}

test "a dialog that's left open past midnight doesn't cancel at the higher fee"
    with scenarios, test_tabs {
  play(() => {
    ann = busy_newsroom().ann
    wait(14h + 50m)
    tab = ann.open_tab("/bookings")
    tab.click("Cancel pia on Fri, Mar 5")
    wait(15m)
    tab.click(css("button.danger"))
    expect ann.send(Server.schedule.for_desk()).assignments[0].story == "Flood"
    tab.click("Cancel for $200.00")
    expect tab.texts(css(".story strong")) == ["Election"]
  })
}
