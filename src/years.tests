// Which dates the screens show with their year.
import test_tabs { css }
import time { Date }
import server/scenarios { move_clock }
import ./account { signed_in }
import ./availability
import ./cast { booking, Cast, changing, first_quote }
import ./day { march }
import ./main { play }

fn in_2028(month: Int, day: Int) -> Date { Date.of(2028, month, day) else panic("that's a date") }

test "next year's booking shows its year, and this year's doesn't" with scenarios, test_tabs {
  play(() => {
    Cast { ann, pia, .. } = Cast()
    pia.send(Server.availability.set_dates([march(3), in_2028(3, 3)], true))
    ann.send(booking(ann, "pia", march(3), "Flood"))
    ann.send(booking(ann, "pia", in_2028(3, 3), "Election"))
    (desk, calendar) = (ann.open_tab("/bookings"), pia.open_tab("/calendar"))
    for tab in [desk, calendar] {
      expect tab.texts(css(".leaf > *")) == ["Mar", "3", "Wed", "Mar", "3", "Fri", "2028"]
    }

    expect desk.texts(css(".cost small"))
      == ["Rises to $400.00 on Wed, Mar 3", "Rises to $100.00 on Fri, Feb 25, 2028"]
    desk.click("Cancel pia on Wed, Mar 3")
    expect desk.texts(css(".drops label, .plan dt, .ladder dt"))
      == ["Wed, Mar 3", "Drop Wed, Mar 3", "Metro's charges", "Through Tue, Mar 2", "On the day"]
    desk.click("Keep it as it is")
    desk.click("Cancel pia on Fri, Mar 3, 2028")
    expect desk.texts(css(".drops label, .plan dt, .ladder dt")) == [
      "Fri, Mar 3, 2028",
      "Drop Fri, Mar 3, 2028",
      "Metro's charges",
      "Through Thu, Feb 24, 2028",
      "From Fri, Feb 25, 2028",
      "From Tue, Feb 29, 2028",
      "On the day",
    ]
  })
}

test "the board shows the year of a canceled day that's in the next one" with scenarios, test_tabs {
  play(() => {
    _ = Cast()
    move_clock(24h * 304)  // to December 30
    ann = signed_in("ann")
    signed_in("pia").send(Server.availability.set_date(in_2028(1, 3), true))
    ann.send(booking(ann, "pia", in_2028(1, 3), "Flood"))
    ann.send(changing(first_quote(ann)))
    tab = signed_in("cy").open_tab("/board")
    expect tab.texts(css("h2"))[0] == "The paper already owes $100.00 for 1 canceled day"
    expect tab.texts(css(".owed-days .leaf > *")) == ["Jan", "3", "Mon", "2028"]
    expect tab.is_visible("Take over pia on Mon, Jan 3, 2028")
  })
}
