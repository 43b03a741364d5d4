import test_tabs { css }
import server/scenarios { TestClient, wait }
import ../share/terms { Terms, terms_of, usual_terms }
import ./cast { book, Cast, first_cost, invited, post, set_terms }
import ./main { play }

test "a photographer sets their terms, and sees what each cancellation would earn"
    with scenarios, test_tabs {
  play(() => {
    pia = invited("pia", :photographer).0
    tab = pia.open_tab("/terms")
    tab.type("Day rate", "450.50")
    expect tab.texts(css(".ladder dt"))
      == ["8 or more days before", "4 to 7 days before", "1 to 3 days before", "On the day"]
    expect tab.texts(css(".ladder dd")) == ["Free", "$112.63", "$225.25", "$450.50"]

    tab.click("Remove step 1")
    tab.click("Add a step")
    tab.type("Days before, step 3", "14")
    tab.type("Percent, step 3", "60")
    tab.click("Save terms")
    expect tab.has_text(css("form"), "The fee has to rise as the date approaches.")
    tab.type("Percent, step 3", "10")
    tab.click("Save terms")
    expect pia.send(Server.rate_cards.mine())?.terms
      == terms_of(450.50, [(3, 50), (0, 100), (14, 10)])
  })
}

test "a double click removes one step, and two presses remove two" with scenarios, test_tabs {
  play(() => {
    Cast { ann, pia, .. } = Cast()
    post(pia, [3])
    tab = pia.open_tab("/terms")
    is_double_click = each(true, false)
    if is_double_click {
      tab.double_click("Remove step 1")
    } else {
      tab.click("Remove step 1")
      wait(2s)
      tab.click("Remove step 1")
    }

    tab.click("Save terms")
    expect pia.send(Server.rate_cards.mine())?.terms
      == if is_double_click {
        terms_of(400, [(3, 50), (0, 100)])
      } else {
        terms_of(400, [(0, 100)])
      }

    book(ann, "pia", [3])
    expect first_cost(ann) == if is_double_click { 200 } else { 0 }
  })
}

test "a double click removes just the step that was pressed, whichever it is and however many there are"
    with scenarios, test_tabs {
  set_time_limit(2m)
  play(() => {
    pia = invited("pia", :photographer).0
    var steps = List.filled_by(each(1..=max_steps), i => (9 - i, 10 * (i + 1)))

    // The last one is typed but not saved.
    set_terms(pia, terms_of(400, steps[..steps.size - 1]))
    (tab, (days_before, percent)) = (pia.open_tab("/terms"), steps[steps.size - 1])
    tab.click("Add a step")
    tab.type("Days before, step {steps.size}", "{days_before}")
    tab.type("Percent, step {steps.size}", "{percent}")

    pressed = each(0..steps.size)
    tab.double_click("Remove step {pressed + 1}")
    tab.click("Save terms")
    _ = steps.remove(pressed)
    expect pia.send(Server.rate_cards.mine())?.terms == terms_of(400, steps)
  })
}

test "terms aren't saved over a change from another device, or with too many steps" with scenarios {
  play(() => {
    pia = invited("pia", :photographer).0
    set_terms(pia, usual_terms(400))
    stale = Edit<RateCardForm?>.of(none, RateCardForm { specialty: "", terms: usual_terms(300) })
    expect pia.send(Server.rate_cards.save(stale)) fails e and e.code == "changed_elsewhere"
    six_steps = terms_of(400, [(6, 1), (5, 2), (4, 3), (3, 4), (2, 5), (1, 6)])
    expect set_terms(pia, six_steps) fails e and e.message == "A fee can have up to 5 steps."
    expect set_terms(pia, terms_of(400, [(5, 2), (4, 3), (3, 4), (2, 5), (1, 6)])) succeeds
  })
}

test "only a photographer has terms" with scenarios {
  play(() => {
    cast = Cast()
    change = Edit<RateCardForm?>.of(none, RateCardForm { specialty: "", terms: usual_terms(300) })
    for other in [cast.ann, cast.manager, invited("newcomer").0] {
      expect other.send(Server.rate_cards.save(change)) fails e and e.kind is :forbidden
    }
  })
}
