import calls { Edit }
import tasks
import test_tabs { css }
import server/scenarios { kill, move_clock, set_disk_fault, start, wait }
import ../share/terms { usual_terms }
import ./cast {
  adding, book, book_and_cancel, booking, Cast, change, dropping, earnings, eventful_month,
  in_april, in_march, new_plan, post, set_terms, signed_in,
}
import ./main { play }
import ./newsroom { DeskName }

test "a photographer's statement has each line and total, after a restart too"
    with scenarios, test_tabs {
  play(() => {
    pia = eventful_month().pia
    kill()
    start([])
    tab = pia.open_tab("/statement")
    expect tab.texts(css(".stats dt + dd")) == ["$900.00", "$700.00", "$200.00", "$250.00"]
    expect tab.is_visible("May change until the month ends")
    expect tab.is_visible("2 booked days") and tab.is_visible("4 cancellations")
    expect tab.texts(css("td:nth-child(2)"))
      == ["Metro", "Metro", "Sports", "Metro", "Sports", "Sports"]
    expect tab.texts(css(".amount strong"))
      == ["$400.00", "$50.00", "$150.00", "$0.00", "$300.00", "$0.00"]
    expect tab.texts(css(".amount small")) == ["was $200.00", "was $100.00"]
    expect tab.texts(css("td .status")) == [
      "Day rate",
      "Fee reduced by a later one",
      "Cancellation fee",
      "Fee waived, day rebooked",
      "Day rate",
      "No fee",
    ]
    expect tab.texts(css(".notice"))[0] == "Canceled 2 days before"

    tab.click("Next month")
    expect tab.texts(css(".amount strong")) == ["$300.00"]
    tab.click("Next month")
    expect tab.is_visible("Nothing is booked in this month.")
  })
}

test "an editor sees what their own desk is charged" with scenarios, test_tabs {
  play(() => {
    cast = eventful_month()
    (metro, sports) = (cast.bo.open_tab("/charges"), cast.cy.open_tab("/charges"))
    expect metro.texts(css(".stats dt + dd")) == ["$616.67", "$400.00", "$216.67", "$250.00"]
    expect metro.texts(css("td.wrap span")) == ["Strike", "Vote", "Flood", "Trial"]
    expect metro.texts(css("td:nth-child(2)")) == ["pia", "pia", "quin", "pia"]
    expect sports.texts(css(".stats dt + dd")) == ["$783.33", "$633.33", "$150.00", "$0.00"]
    expect sports.texts(css("td.wrap span")) == ["Regatta", "Derby", "Final", "Relay"]
  })
}

test "a fee that a later one wipes out isn't called waived, since the day is still free"
    with scenarios {
  play(() => {
    Cast { ann, cy, pia, .. } = Cast()
    post(pia, [3])
    for editor in [ann, cy] { book_and_cancel(editor, "pia", [3]) }
    [first, second] = earnings(pia).lines else panic("there are two lines")
    expect first.kind is :reduced_fee and first.amount == 0
    expect second.kind is :fee and second.amount == 200
  })
}

test "a statement is final once its month is over, and new terms leave it alone" with scenarios {
  play(() => {
    _ = eventful_month()
    move_clock(24h * 30)
    on_last_day = earnings(signed_in("pia"))
    expect not on_last_day.is_final and on_last_day.total == 900

    move_clock(24h)
    pia = signed_in("pia")
    set_terms(pia, usual_terms(999))
    expect earnings(pia, on_last_day.month) == Statement { ..on_last_day, is_final: true }
  })
}

test "a final statement has a desk's new name, and the same amounts" with scenarios, test_tabs {
  play(() => {
    book(Cast.all_posted().ann, "pia", [31])
    move_clock(24h * 31)
    manager = signed_in("admin")
    metro = manager.send(Server.newsroom.desks())[0]
    _ = manager.send(Server.newsroom.rename_desk(metro.id, Edit<DeskName>.of("Metro", "City")))

    tab = signed_in("pia").open_tab("/statement?month=2027-03")
    expect tab.texts(css(".stats dd"))[..2] == ["$400.00", "Final"]
    expect tab.texts(css("td:nth-child(2)")) == ["City"]
    tab.click("CSV")
    expect tab.downloads()[0].text().lines()[1..]
      == ["2027-03-31,City,ann,pia,Flood,Day rate,400.00"]
    expect manager.open_tab("/ledger?month=2027-03").texts(css("section:first-child .sums div > *"))
      == ["City", "$400.00", "Total", "$400.00"]
  })
}

test "a statement isn't final while a booking from just before midnight is being saved"
    with scenarios {
  play(() => {
    post(Cast().pia, [31])
    midnight = in_april.first_day().start_of_day()
    move_clock(24h * 30)
    (ann, pia) = (signed_in("ann"), signed_in("pia"))
    last_minute = booking(new_plan(ann, "pia", adding([31])), "Fire")
    move_clock(midnight - 1s - Clock.now())
    set_disk_fault(:slow(3s))
    [after_saving, meanwhile] = tasks.map_index(2, i => {
      if i == 0 { ann.send(last_minute) } else { wait(2s) }
      earnings(pia, in_march)
    }) else panic("there are two tasks")

    expect (meanwhile.total, after_saving.total) == (0, 400)
    expect not meanwhile.is_final
    set_disk_fault(:ok)
    wait(5m)
    expect earnings(pia, in_march) == Statement { ..after_saving, is_final: true }
  })
}

test "the manager's ledger sets the desks' charges beside the photographers' earnings"
    with scenarios, test_tabs {
  play(() => {
    tab = eventful_month().manager.open_tab("/")
    expect tab.texts(css(".stats dt + dd")) == ["$1,400.00", "$1,033.33", "$366.67", "$250.00"]
    expect tab.texts(css("section:first-child .sums div > *"))
      == ["Sports", "$783.33", "Metro", "$616.67", "Total", "$1,400.00"]
    expect tab.texts(css("section:last-child .sums div > *"))
      == ["pia", "$900.00", "quin", "$500.00", "Total", "$1,400.00"]
    expect tab.count(css(".amount")) == 8
  })
}

test "the ledger's search finds lines by their kind, editor, description, amount and weekday"
    with scenarios, test_tabs {
  play(() => {
    Cast { manager, ann, cy, .. } = Cast.all_posted()
    book(cy, "pia", [2, 3, 4, 5], "Derby")
    change(cy, dropping([2, 3, 4, 5]))
    book(ann, "quin", [10])
    tab = manager.open_tab("/ledger")
    cys: List<Text> = ["Tue, Mar 2", "Wed, Mar 3", "Thu, Mar 4", "Fri, Mar 5"]
    searches: List<(Text, List<Text>)> = [
      ("Cancellation fee", cys),
      ("cancellation", cys),
      ("cy", cys),
      ("Derby", cys),
      ("$200.00", ["Tue, Mar 2", "Wed, Mar 3", "Thu, Mar 4"]),
      ("Wed", ["Wed, Mar 3", "Wed, Mar 10"]),
      ("Day rate", ["Wed, Mar 10"]),
      ("zebra", []),
    ]
    for (typed, dates) in searches {
      tab.type("Search", typed)
      wait(1s)
      expect tab.texts(css("tr:has(.amount) td:first-child")) == dates
      expect tab.texts(css(".stats dt + dd"))[0] == "$1,033.33"
    }

    expect not tab.is_visible("Nothing is booked in this month.")
  })
}

// The words are read from the screen, so this covers whatever is added to a line later.
test "every line of the ledger is found by all that it shows, in capitals or not"
    with scenarios, test_tabs {
  set_time_limit(2m)
  play(() => {
    cast = eventful_month()
    set_terms(cast.quin, usual_terms(1234.50))
    post(cast.quin, [1, 2])
    for day in [1, 2] {
      book_and_cancel(cast.bo, "quin", [day], "Café \"Zoë\", 2nd floor")
    }

    tab = cast.manager.open_tab("/ledger")
    lines = tab.texts(css("tbody tr"))
    expect lines.size == 10
    for line in lines {
      for typed in [copy line, line.upper_ascii(), line.lower_ascii()] {
        tab.type("Search", typed)
        wait(1s)
        expect tab.texts(css("tbody tr")) == [copy line]
      }
    }
  })
}

test "a statement downloads as a spreadsheet" with scenarios, test_tabs {
  play(() => {
    tab = eventful_month().ann.open_tab("/charges")
    tab.click("CSV")
    [file] = tab.downloads() else panic("one file was downloaded")
    expect file.name == "charges-2027-03.csv"
    expect file.text().lines()[1..] == [
      "2027-03-01,Metro,ann,pia,Strike,Day rate,400.00",
      "2027-03-03,Metro,ann,pia,Vote,Fee reduced by a later one,50.00",
      "2027-03-04,Metro,ann,quin,Flood,Cancellation fee,166.67",
      `2027-03-05,Metro,bo,pia,Trial,"Fee waived, day rebooked",0.00`,
    ]
  })
}

test "a long statement shows 100 lines, but its totals and its file have them all"
    with scenarios, test_tabs {
  set_time_limit(2m)
  play(() => {
    Cast { ann, pia, .. } = Cast()
    post(pia, List.filled_by(31, i => i + 1))
    for _ in 0..70 { book_and_cancel(ann, "pia", [20]) }  // free
    for day in 1..=31 { book(ann, "pia", [day]) }

    tab = pia.open_tab("/statement")
    expect tab.count(css(".amount")) == 100
    expect tab.texts(css(".stats dt + dd")) == ["$12,400.00", "$12,400.00", "$0.00", "$0.00"]
    tab.click("CSV")
    rows = tab.downloads()[0].text().lines().map(row => "{row}")
    expect rows.size == 102 and rows[101] == "2027-03-31,Metro,ann,pia,Flood,Day rate,400.00"
  })
}
