// The example in README.md, press by press, from an empty server.
import test_tabs { BrowserTab, css, open_tab }
import time { Date }
import server/scenarios { checkpoint, move_clock }
import ./cast { mailed_code, march, sign_in_by_form, signed_in }
import ./main { play }
import ./plans { short_date }

// Opens one of someone's screens, in the month of `day`.
fn open_month(name: Str, screen: Str, day: Date, today: Date) -> BrowserTab {
  tab = signed_in(name).open_tab("/")
  tab.click(screen)
  if day.month != today.month { tab.click("Next month") }
  tab
}

fn totals(day: Date, today: Date) -> List<Text> {
  [("ann", "Charges"), ("cy", "Charges"), ("pia", "Statement"), ("admin", "Ledger")].map(
    ((name, screen)) => open_month(name, screen, day, today).texts(css(".stats dt + dd"))[0]
  )
}

test "the README's example runs as shown, even at the end of a month or a year"
    with scenarios, test_tabs {
  set_time_limit(5m)
  play(() => {
    // These are March 1, March 31, December 30 and February 27 of a leap year.
    days_later = each(0, 30, 304, 363)
    move_clock(24h * days_later)
    (today, day) = (march(1 + days_later), march(3 + days_later))
    (office, since) = (open_tab("/"), checkpoint())
    sign_in_by_form(office, "admin", "a-password")
    for desk in ["Metro", "Sports"] {
      office.type("New desk", desk)
      office.click("Add desk")
    }

    office.click("People")
    for (name, desk) in [("Pia", ""), ("Ann", "Metro"), ("Cy", "Sports")] {
      office.click("Invite someone")
      office.type("Their name", name)
      office.type("Their email", "{name.lower_ascii()}@example.com")
      office.type("Their role", if desk == "" { "Photographer" } else { "Editor" })
      if desk != "" { office.type("Their desk", desk) }
      office.click("Invite")
    }

    for name in ["pia", "ann", "cy"] {
      office.visit("/reset#{mailed_code(name, since)}")
      office.type("Password", "a-password")
      office.click("Set password")
      office.click("Sign in with it")
    }

    terms = signed_in("pia").open_tab("/terms")
    terms.type("Day rate", "400")
    terms.click("Save terms")
    date = short_date(day, day)
    open_month("pia", "Dates", day, today).click(date)

    ann = signed_in("ann").open_tab("/")
    ann.click("Book Pia on {date}")
    ann.type("Assignment", "Flood")
    ann.click("Book for $400.00")
    expect totals(day, today) == ["$400.00", "$0.00", "$400.00", "$400.00"]

    ann.click("Bookings")
    expect ann.is_visible("$200.00 to cancel today")
    ann.click(css("button", text: "Cancel…"))
    ann.click("Cancel for $200.00")
    expect totals(day, today) == ["$200.00", "$0.00", "$200.00", "$200.00"]

    cy = signed_in("cy").open_tab("/")
    expect cy.texts(css("h2"))[0] == "The paper already owes $200.00 for 1 canceled day"
    cy.click(css("button", text: "Take over this day"))
    cy.type("Assignment", "Derby")
    cy.click("Book for $400.00")
    expect totals(day, today) == ["$0.00", "$400.00", "$400.00", "$400.00"]
    expect open_month("ann", "Charges", day, today).is_visible("Fee waived, day rebooked")
  })
}
