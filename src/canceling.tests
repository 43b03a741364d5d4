// What the screens say that canceling costs, on a day that has been canceled before.
import test_tabs { css }
import server/scenarios { move_clock }
import ../share/money { Money }
import ../share/terms { Terms, terms_of, usual_terms }
import ./cast { book, book_and_cancel, Cast, charges, earnings, move_to_sports, post, set_terms }
import ./main { play }
import ./statements

const own_fees_only = "These are the booking's own fees. Your desk's earlier fee can come back too."
const may_pay_more = "Metro may pay more, if an earlier fee comes back."

// Ann has dropped March 3 for 200, and Pia now only asks for a fee on the day.
fn after_anns_drop() -> Cast {
  cast = Cast.all_posted()
  book_and_cancel(cast.ann, "pia", [3])
  set_terms(cast.pia, terms_of(400, [(0, 100)]))
  cast
}

fn pias_list(cast: Cast) -> List<Text> {
  cast.pia.open_tab("/calendar").texts(css(".coming-day small"))
}

test "canceling isn't free if the desk's own earlier fee comes back" with scenarios, test_tabs {
  play(() => {
    cast = after_anns_drop()
    book(cast.ann, "pia", [3])
    for editor in [cast.ann, cast.bo] {
      expect editor.open_tab("/bookings").texts(css(".cost > *"))
        == ["$200.00 to cancel today", "Rises to $400.00 on Wed, Mar 3"]
    }

    expect pias_list(cast) == ["If canceled today, the fee is $200.00"]
    tab = cast.ann.open_tab("/bookings")
    tab.click("Cancel pia on Wed, Mar 3")
    expect tab.has_text(css("dialog"), "Metro will be charged $200.00.")
    expect tab.texts(css(".plan dd")) == ["$0.00 fee", "Down $200.00"]
    expect tab.texts(css(".ladder dd")) == ["$0.00", "$400.00"] and tab.is_visible(own_fees_only)
    tab.click("Cancel for $200.00")
    expect (charges(cast.ann).total, earnings(cast.pia).total) == (200, 200)
  })
}

test "another desk's fee doesn't count for the editor, but does for the photographer"
    with scenarios, test_tabs {
  play(() => {
    cast = after_anns_drop()
    book(cast.cy, "pia", [3])
    expect pias_list(cast) == ["If canceled today, the fee is $200.00"]
    tab = cast.cy.open_tab("/bookings")
    expect tab.texts(css(".cost > *")) == ["Free to cancel today", "Rises to $400.00 on Wed, Mar 3"]
    tab.click("Cancel pia on Wed, Mar 3")
    expect tab.is_visible("There's no fee for canceling today.")
    expect tab.texts(css(".plan dd")) == ["No fee", "Down $400.00"]
    expect tab.texts(css(".ladder dd")) == ["Free", "$400.00"] and not tab.is_visible(own_fees_only)
    tab.click("Cancel for free")
    expect (charges(cast.cy).total, charges(cast.ann).total) == (0, 200)
  })
}

test "a cost doesn't rise until the booking's fee passes the one that comes back"
    with scenarios, test_tabs {
  play(() => {
    Cast { ann, pia, .. } = Cast.all_posted()
    set_terms(pia, terms_of(400, [(7, 50), (0, 100)]))
    book_and_cancel(ann, "pia", [6])
    set_terms(pia, usual_terms(400))
    book(ann, "pia", [6, 7])
    tab = ann.open_tab("/bookings")
    expect tab.texts(css(".cost > *")) == [
      "$200.00 to cancel today",
      "Rises to $400.00 on Sat, Mar 6",
      "$100.00 to cancel today",
      "Rises to $200.00 on Thu, Mar 4",
    ]
    tab.click("Change Flood")
    tab.click("Select all remaining days")
    expect tab.has_text(css("dialog"), "Metro will be charged $300.00.")
    expect tab.is_visible("Down $500.00")
    tab.click("Cancel for $300.00")
    expect charges(ann).total == 300
  })
}

test "an editor who has moved is told the same, whether or not an earlier fee comes back"
    with scenarios, test_tabs {
  play(() => {
    Cast { manager, ann, bo, pia, .. } = Cast.all_posted()
    has_earlier_fee = each(true, false)
    if has_earlier_fee { book_and_cancel(bo, "pia", [3]) }
    set_terms(pia, terms_of(400, [(7, 10)]))
    book(ann, "pia", [3])
    move_to_sports(manager, "ann")
    tab = ann.open_tab("/bookings")
    expect tab.texts(css(".cost > *")) == ["The booking's fee is $40.00 today", may_pay_more]
    tab.click("Cancel pia on Wed, Mar 3")
    expect tab.has_text(css("dialog"), "The booking's fee is $40.00 today. {may_pay_more}")
    expect not tab.screen().contains("$200.00") and not tab.screen().contains("$160.00")
    tab.click("Cancel for $40.00")
    expect charges(bo).total == if has_earlier_fee { 200 } else { 40 }
  })
}

test "an editor who has moved sees their own fee rise, while their old desk's cost doesn't"
    with scenarios, test_tabs {
  play(() => {
    Cast { manager, ann, bo, cy, pia, .. } = Cast.all_posted()
    book_and_cancel(bo, "pia", [3])
    set_terms(pia, terms_of(400, [(1, 25)]))
    book(ann, "pia", [3])
    move_to_sports(manager, "ann")
    tab = ann.open_tab("/bookings")
    expect tab.texts(css(".cost > *"))
      == ["The booking's fee is $0.00 today", "Rises to $100.00 tomorrow", may_pay_more]
    expect bo.open_tab("/bookings").texts(css(".cost > *")) == ["$200.00 to cancel today"]
    tab.click("Cancel pia on Wed, Mar 3")
    tab.click("Confirm the cancellation")
    expect tab.is_visible("The booking is canceled.")
    expect (charges(bo).total, charges(cy).total) == (200, 0)
  })
}

test "the fee steps for a new booking say when the desk's earlier fee would come back too"
    with scenarios, test_tabs {
  play(() => {
    cast = after_anns_drop()
    is_own_fee = each(true, false)
    tab = (if is_own_fee { cast.bo } else { cast.cy }).open_tab("/board")
    tab.click("Take over pia on Wed, Mar 3")
    if each(true, false) { tab.click("Add Thu, Mar 4") }
    expect tab.texts(css(".ladder dd")) == [if is_own_fee { "$0.00" } else { "Free" }, "$400.00"]
    expect tab.is_visible(own_fees_only) == is_own_fee
  })
}

// ## Any history

type Offer = usual | cheap | only_on_the_day | steep | slight

fn Offer.terms(self) -> Terms {
  match self {
    :usual => usual_terms(400)
    :cheap => usual_terms(133.33)
    :only_on_the_day => terms_of(400, [(0, 100)])
    :steep => terms_of(450, [(7, 60), (2, 90)])
    :slight => terms_of(400, [(7, 10)])
  }
}

data EarlierDrop { is_metros: Bool, offer: Offer }
type History = List<EarlierDrop> where 1 <= it.size <= 3
type DaysLater = Int where 0 <= it <= 4

// Every figure comes from the screens, and is compared with the statements afterward.
test "whatever a day's history, everyone is shown what canceling it then comes to" (
  history: History,
  offer: Offer,
  days_later: DaysLater,
  has_moved: Bool,
) with scenarios, test_tabs {
  set_time_limit(10m)
  play(() => {
    cast = Cast()
    post(cast.pia, [5, 6])
    for earlier in history {
      set_terms(cast.pia, earlier.offer.terms())
      book_and_cancel(if earlier.is_metros { cast.bo } else { cast.cy }, "pia", [5])
    }

    set_terms(cast.pia, offer.terms())
    book(cast.ann, "pia", [5, 6])
    if has_moved { move_to_sports(cast.manager, "ann") }
    move_clock(24h * days_later)

    for_metro = cast.bo.open_tab("/bookings").texts(css(".cost span"))
    for_pia = pias_list(cast)
    tab = cast.ann.open_tab("/bookings")
    for_ann = tab.texts(css(".cost span"))
    tab.click("Change Flood")
    tab.click("Select all remaining days")
    (screen, button) = (tab.screen(), tab.texts(css("button.danger"))[0])
    tab.click(button)

    charged = charges(cast.bo).lines
    earned = earnings(cast.pia).lines
    paid = day_totals(charged)
    expect for_metro == paid.map(it => "{if it == 0 { "Free" } else { "${it}" }} to cancel today")
    expect for_pia == day_totals(earned).map(it => "If canceled today, the fee is ${it}")
    if has_moved {
      own_fees = charged.filter(line => line.editor == "ann").map(line => line.agreed)
      expect for_ann == own_fees.map(it => "The booking's fee is ${it} today")
      expect screen.contains("The booking's fee is ${own_fees.sum()} today. {may_pay_more}")
    } else if paid.sum() == 0 {
      expect for_ann == for_metro and button == "Cancel for free"
    } else {
      expect for_ann == for_metro and button == "Cancel for ${paid.sum()}"
      expect screen.contains("Metro will be charged ${paid.sum()}.")
    }
  })
}

fn day_totals(lines: [statements.StatementLine]) -> List<Money> {
  [5, 6].map(day => lines.filter(line => line.date.day == day).sum(line => line.amount))
}

test "an editor who has moved is never told that canceling is free" with scenarios, test_tabs {
  play(() => {
    cast = after_anns_drop()
    day = each(3, 4)  // An earlier fee only comes back on the first.
    book(cast.ann, "pia", [day])
    move_to_sports(cast.manager, "ann")
    tab = cast.ann.open_tab("/bookings")
    expect tab.is_visible(may_pay_more)
    tab.click("Change Flood")
    tab.click("Select all remaining days")
    expect tab.has_text(css("dialog"), "The booking's fee is $0.00 today. {may_pay_more}")
    screen = tab.screen().lower_ascii()
    expect not ["free", "no fee", "for $0.00"].any(it => screen.contains(it))
  })
}
