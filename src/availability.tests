import test_tabs { css }
import server/scenarios
import ./cast { Cast, invited, march }
import ./main { play }

test "a photographer posts and withdraws dates, singly or for a month" with scenarios, test_tabs {
  play(() => {
    tab = Cast().pia.open_tab("/")
    posted = css("[aria-pressed=true] time")
    for date in ["Sat, Mar 6", "Tue, Mar 9", "Wed, Mar 10", "Tue, Mar 9"] { tab.click(date) }
    tab.reload()
    expect tab.texts(posted) == ["6", "10"]

    tab.click("Next month")

    // It begins on a Thursday.
    expect tab.is_visible("April 2027") and tab.count(css(".before-month")) == 3
    tab.click("Post all weekdays")
    expect tab.count(posted) == 22 and tab.texts(posted)[..3] == ["1", "2", "5"]
    tab.click("Withdraw all")
    expect tab.count(posted) == 0
    tab.click("Previous month")
    expect tab.texts(posted) == ["6", "10"]
  })
}

test "a date can be posted from today to two years ahead" with scenarios {
  play(() => {
    pia = Cast().pia
    days_ahead = each(-1, 0, 730, 731)
    date = march(1).plus_days(days_ahead) else panic("that's a date")
    is_refused = pia.send(Server.availability.set_date(date, true)) fails _
    expect is_refused == (days_ahead is -1 | 731)
  })
}

test "a photographer needs a day rate before they post dates" with scenarios, test_tabs {
  play(() => {
    pia = invited("pia", :photographer).0
    tab = pia.open_tab("/")
    expect tab.is_visible("Set your terms") and tab.is_disabled("Tue, Mar 9")
    expect pia.send(Server.availability.set_date(march(9), true)) fails e
      and e.message == "Set your day rate before you post dates."
  })
}
