// Scenes run the real main on a simulated network, disk and clock. cast.tests has their helpers.
import test_tabs { css }
import server/scenarios
import ./cast { eventful_month }

// Starts the server and runs a scene.
pub fn play(scene: fn()) {
  settings: [Str] = [
    "ADMIN_EMAIL=admin@example.com",
    "ADMIN_PASSWORD=a-password",
    "SMTP={scenarios.mail_relay_address("smtp")}",
    "MAIL_FROM=app@example.com",
    "SITE_URL=https://app.example",
  ]

  scenarios.run(main, settings: settings, scene)
}

test "no screen breaks under random use" with scenarios, test_tabs {
  set_time_limit(5m)
  play(() => {
    cast = eventful_month()
    [cast.ann, cast.pia, cast.manager][each(0..3)].open_tab("/").run_random_steps(100)
  })
}

test "the screens cope with the last month that there is" with scenarios, test_tabs {
  play(() => {
    cast = eventful_month()
    expect cast.pia.open_tab("/calendar?month=9999-12").count(css(".day:disabled")) == 31
    expect cast.pia.open_tab("/statement?month=9999-12")
      .is_visible("Nothing is booked in this month.")
    expect cast.ann.open_tab("/board?start=9999-12-31")
      .is_visible("Nobody has posted any of these dates.")
  })
}
