import test_tabs { css }
import server/scenarios { becomes_true, move_clock, wait }
import ./account { signed_in }
import ./cast { book, book_days, Cast, post }
import ./main { play }
import ./statements

fn busy_newsroom() -> Cast {
  cast = Cast()
  post(cast.pia, [3, 5, 20])
  post(cast.quin, [1])
  book(cast.bo, "pia", 20, "Election")
  book(cast.ann, "pia", 5, "Flood")
  book(cast.cy, "pia", 3, "Derby")
  book(cast.ann, "quin", 1, "Trial")
  cast
}

test "a desk's bookings show what canceling costs now, and when that rises"
    with scenarios, test_tabs {
  play(() => {
    tab = busy_newsroom().ann.open_tab("/bookings")
    expect tab.texts(css(".story strong")) == ["Trial", "Flood", "Election"]
    expect tab.texts(css(".leaf b")) == ["1", "5", "20"]
    expect tab.texts(css(".story small"))[2] == "pia · $400.00 · booked by bo"
    expect tab.texts(css(".cost > *")) == [
      "$333.33 to cancel today",
      "$100.00 to cancel today",
      "Rises to $200.00 tomorrow",
      "Free to cancel today",
      "Rises to $100.00 on Sat, Mar 13",
    ]
    expect not tab.is_visible("Cancel pia on Sat, Mar 20")
  })
}

test "each list shows an assignment once, with its days and their total" with scenarios, test_tabs {
  play(() => {
    Cast { ann, bo, pia, .. } = Cast.all_posted()
    book_days(ann, "pia", [3, 4, 5])
    for editor in [ann, bo] {
      tab = editor.open_tab("/bookings")
      expect tab.texts(css(".story > *")) == ["Flood", "pia · 3 days, $1,200.00 · booked by ann"]
      expect tab.texts(css(".leaf b")) == ["3", "4", "5"]
      expect tab.texts(css(".rate")) == ["$400.00", "$400.00", "$400.00"]
      expect tab.texts(css(".cost span"))
        == ["$200.00 to cancel today", "$200.00 to cancel today", "$100.00 to cancel today"]
    }

    calendar = pia.open_tab("/calendar")
    expect calendar.texts(css("aside strong")) == ["Flood"]
    expect calendar.texts(css("aside .leaf b")) == ["3", "4", "5"]
    expect calendar.texts(css("aside small")) == [
      "ann, Metro · 3 days, $1,200.00",
      "If canceled today, the fee is $200.00",
      "If canceled today, the fee is $200.00",
      "If canceled today, the fee is $100.00",
    ]
    expect ann.send(Server.statements.for_desk(none)).lines.size == 3
  })
}

fn outline(coming: Schedule) -> List<Text> {
  coming.assignments.map(
    it => "{it.story} {it.days.map(day => "{day.date.day}").join(",")} {it.total}"
  )
}

test "an assignment is listed by its next day, without the days that have passed" with scenarios {
  play(() => {
    ann = Cast.all_posted().ann
    book_days(ann, "pia", [2, 9], "Trial")
    book_days(ann, "pia", [33, 1, 10], "Flood")
    book_days(ann, "pia", [5], "Trial")
    expect outline(ann.send(Server.schedule.for_desk()))
      == ["Flood 1,10,2 1200.00", "Trial 2,9 800.00", "Trial 5 400.00"]

    move_clock(48h)
    later: List<Text> = ["Trial 5 400.00", "Trial 9 400.00", "Flood 10,2 800.00"]
    expect outline(signed_in("ann").send(Server.schedule.for_desk())) == later
    expect outline(signed_in("pia").send(Server.schedule.for_photographer())) == later
  })
}

test "an editor cancels, and the photographer's calendar follows" with scenarios, test_tabs {
  play(() => {
    cast = busy_newsroom()
    (desk, calendar) = (cast.ann.open_tab("/bookings"), cast.pia.open_tab("/calendar"))
    expect calendar.texts(css("aside strong")) == ["Derby", "Flood", "Election"]
    expect calendar.texts(css("aside small"))[..2]
      == ["cy, Sports · $400.00", "If canceled today, the fee is $200.00"]
    expect calendar.texts(css(".booked > *"))[..6]
      == ["3", "Sports", "$400.00", "5", "Metro", "$400.00"]
    expect calendar.is_disabled("Fri, Mar 5, booked by Metro")

    desk.click("Cancel pia on Fri, Mar 5")
    expect desk.has_text(css("dialog"), "Metro will be charged $100.00.")
    desk.click("Cancel for $100.00")
    expect desk.texts(css(".story strong")) == ["Trial", "Election"]
    expect desk.is_visible("The booking is canceled.")
    expect becomes_true(15s, () => calendar.is_visible("Fri, Mar 5, canceled for a fee of $100.00"))
    expect calendar.texts(css(".owed strong")) == ["Fee $100.00"]
    expect calendar.texts(css("aside strong")) == ["Derby", "Election"]
  })
}

test "a dialog that's left open past midnight doesn't cancel at the higher fee"
    with scenarios, test_tabs {
  play(() => {
    ann = busy_newsroom().ann
    wait(14h + 50m)
    tab = ann.open_tab("/bookings")
    tab.click("Cancel pia on Fri, Mar 5")
    wait(15m)
    tab.click(css("button.danger"))
    expect ann.send(Server.schedule.for_desk()).assignments[0].story == "Flood"
    tab.click("Cancel for $200.00")
    expect tab.texts(css(".story strong")) == ["Election"]
  })
}
