// Which dates the screens show with their year.
import calls { Edit, Seen }
import test_tabs { css }
import time { Date }
import server/scenarios { move_clock, wait }
import ../share/terms { terms_of }
import ./cast {
  adding, book, book_and_cancel, booking, Cast, change, dropping, march, new_plan, post, set_terms,
  signed_in,
}
import ./main { play }
import ./newsroom

// The number by which cast.tests counts a day of 2028.
fn in_2028(month: Int, day: Int) -> Int {
  time.days_between(march(0), Date.of(2028, month, day) else panic("that's a date"))
}

test "next year's booking shows its year, and this year's doesn't" with scenarios, test_tabs {
  play(() => {
    Cast { ann, pia, .. } = Cast()
    post(pia, [3, in_2028(3, 3)])
    book(ann, "pia", [3], "Flood")
    book(ann, "pia", [in_2028(3, 3)], "Election")
    (desk, calendar) = (ann.open_tab("/bookings"), pia.open_tab("/calendar"))
    for tab in [desk, calendar] {
      expect tab.texts(css(".leaf > *")) == ["Mar", "3", "Wed", "Mar", "3", "Fri", "2028"]
    }

    expect desk.texts(css(".cost small"))
      == ["Rises to $400.00 on Wed, Mar 3", "Rises to $100.00 on Fri, Feb 25, 2028"]
    desk.click("Cancel pia on Wed, Mar 3")
    expect desk.texts(css(".drops label, .plan dt, .ladder dt"))
      == ["Wed, Mar 3", "Drop Wed, Mar 3", "Metro's charges", "Through Tue, Mar 2", "On the day"]
    desk.click("Keep it as it is")
    desk.click("Cancel pia on Fri, Mar 3, 2028")
    expect desk.texts(css(".drops label, .plan dt, .ladder dt")) == [
      "Fri, Mar 3, 2028",
      "Drop Fri, Mar 3, 2028",
      "Metro's charges",
      "Through Thu, Feb 24, 2028",
      "From Fri, Feb 25, 2028",
      "From Tue, Feb 29, 2028",
      "On the day",
    ]
  })
}

test "the board shows the year of a canceled day that's in the next one" with scenarios, test_tabs {
  play(() => {
    _ = Cast()
    move_clock(24h * 304)  // to December 30
    ann = signed_in("ann")
    post(signed_in("pia"), [in_2028(1, 3)])
    book_and_cancel(ann, "pia", [in_2028(1, 3)], "Flood")
    tab = signed_in("cy").open_tab("/board")
    expect tab.texts(css("h2"))[0] == "The paper already owes $100.00 for 1 canceled day"
    expect tab.texts(css(".owed-days .leaf > *")) == ["Jan", "3", "Mon", "2028"]
    expect tab.is_visible("Take over pia on Mon, Jan 3, 2028")
  })
}

// Whether each date in January that these texts have is followed by 2028.
fn years_shown(texts: [Text]) -> List<Bool> {
  words = texts.join(" ").split(' ').list().map(word => "{word}")
  var shown = List<Bool>()
  for i, word in words {
    if word == "Jan" {
      shown.push(words[i + 2..min(i + 4, words.size)].any(it => it.starts_with("2028")))
    }
  }

  shown
}

test "every date in the lists, the dialogs and their messages has its year, unless it's the newsroom's"
    with scenarios, test_tabs {
  set_time_limit(2m)
  play(() => {
    // It's noon on December 31 in UTC, and already 2028 in Auckland.
    (zone, needs_year) = each(("Europe/London", true), ("Pacific/Auckland", false))
    manager = Cast().manager
    _ = manager.send(Server.newsroom.set_time_zone(Edit<Text?>.of("UTC", zone)))
    move_clock(24h * 305 + 3h)
    (ann, cy, pia, quin) = (signed_in("ann"), signed_in("cy"), signed_in("pia"), signed_in("quin"))
    for photographer in [pia, quin] {
      set_terms(photographer, terms_of(400, [(30, 10), (7, 50)]))
      post(photographer, [20, 21, 22, 23].map(day => in_2028(1, day)))
    }

    book_and_cancel(cy, "quin", [in_2028(1, 20)], "Derby")

    var places = List<(Text, List<Text>)>()
    board = ann.open_tab("/board?start=2028-01-20")
    places.push(("canceled days", board.texts(css(".owed-days .leaf > *"))))
    board.click("Book pia on Thu, Jan 20")
    board.type("Assignment", "Flood")
    places.push(("booking a day", board.texts(css("dialog dt"))))
    board.click("Add Fri, Jan 21")
    places.push(("booking two", board.texts(css("dialog"))))

    stale = booking(new_plan(ann, "pia", adding([in_2028(1, 21)])))
    book(cy, "pia", [in_2028(1, 21)], "Derby")
    ann.send(stale) catch e { places.push(("the server's refusal", ["{e.message}"])) }

    wait(3s)
    board.click(css("dialog button.primary"))
    wait(1s)
    places.push(("the page's refusal", board.texts(css("[role=alert]"))))
    board.click("Book for $400.00")
    places.push(("the toast", [board.screen().cut_text("is booked for").1 else ""]))

    desk = ann.open_tab("/bookings")
    places.push(("the desk's list", desk.texts(css("main"))))
    places.push(("Pia's list", pia.open_tab("/calendar").texts(css("aside"))))
    desk.click("Change Flood")
    desk.click("Select all remaining days")
    places.push(("canceling", desk.texts(css("dialog"))))
    desk.click("Add Sat, Jan 22")
    places.push(("postponing", desk.texts(css("dialog"))))
    change(ann, dropping([in_2028(1, 20)]))
    wait(3s)
    places.push(("an assignment that's over", desk.texts(css("dialog .alert"))))

    expect places.size == 11
    for (place, texts) in places {
      expect (copy place, Set.of(years_shown(texts)).keys()) == (copy place, [needs_year])
    }
  })
}
