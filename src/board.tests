import test_tabs { css }
import server/scenarios { becomes_true, wait }
import ../share/terms { usual_terms }
import ./cast { book, Cast, post }
import ./main { play }
import ./rate_cards { set_terms }
import ./schedule

test "the board shows who is free, and an editor books from it" with scenarios, test_tabs {
  play(() => {
    Cast { ann, bo, cy, pia, quin, .. } = Cast()
    post(pia, [1, 3, 4, 7, 12])
    post(quin, [2])
    book(bo, "pia", 3)
    book(cy, "pia", 4)
    tab = ann.open_tab("/")
    expect tab.texts(css("tbody strong")) == ["pia", "quin"]
    expect tab.texts(css("tbody tr:first-child td"))[1..]
      == ["$400.00", "Book", "–", "Your desk", "Taken", "–", "–", "Book"]
    expect tab.texts(css("tbody tr:last-child td"))[1..4] == ["$333.33", "–", "Book"]

    tab.click("Next week")
    tab.click("Book pia on Fri, Mar 12")
    expect tab.texts(css(".ladder dt"))
      == ["Through Thu, Mar 4", "From Fri, Mar 5", "From Tue, Mar 9", "On the day"]
    expect tab.texts(css(".ladder dd")) == ["Free", "$100.00", "$200.00", "$400.00"]
    tab.type("Assignment", "Harbor fire")
    tab.set_network(each(:ok, :lost_request(1), :lost_reply(1)))
    tab.click("Book for $400.00")
    wait(45s)
    expect tab.is_visible("Your desk") and tab.count(css("dialog")) == 0
    expect pia.send(Server.schedule.for_photographer()).assignments[2].story == "Harbor fire"
  })
}

test "an editor who books at short notice isn't shown fees that have passed"
    with scenarios, test_tabs {
  play(() => {
    Cast { ann, pia, .. } = Cast()
    post(pia, [4])
    tab = ann.open_tab("/board?start=2027-02-01")
    tab.click("Book pia on Thu, Mar 4")
    expect tab.texts(css(".ladder dt")) == ["Through Wed, Mar 3", "On the day"]
    expect tab.texts(css(".ladder dd")) == ["$200.00", "$400.00"]
  })
}

test "an editor is told if the day is taken while they're typing" with scenarios, test_tabs {
  play(() => {
    Cast { ann, cy, pia, .. } = Cast()
    post(pia, [4])
    tab = ann.open_tab("/board")
    tab.click("Book pia on Thu, Mar 4")
    tab.type("Assignment", "Harbor fire")
    book(cy, "pia", 4)
    tab.click("Book for $400.00")
    expect tab.is_visible("Someone has just booked that day.")
  })
}

test "a rate that rises while an editor is typing takes a second press" with scenarios, test_tabs {
  play(() => {
    Cast { ann, pia, .. } = Cast()
    post(pia, [4])
    tab = ann.open_tab("/board")
    tab.click("Book pia on Thu, Mar 4")
    tab.type("Assignment", "Harbor fire")
    set_terms(pia, usual_terms(900))
    expect becomes_true(15s, () => tab.is_visible("Book for $900.00"))
    tab.click("Book for $900.00")
    expect ann.send(Server.schedule.for_desk()).assignments.is_empty()
    tab.click("Book for $900.00")
    expect ann.send(Server.schedule.for_desk()).assignments[0].terms.day_rate == 900
  })
}
