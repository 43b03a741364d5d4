import server/scenarios { checkpoint, set_peer, wait }
import ../share/terms { usual_terms }
import ./cast { book, book_and_cancel, cancel, Cast, post }
import ./main { play }
import ./rate_cards { set_terms }

test "a photographer is mailed when they're booked, and when that's canceled" with scenarios {
  play(() => {
    Cast { ann, pia, .. } = Cast()
    post(pia, [5])
    since = checkpoint()
    book(ann, "pia", 5, "Harbor fire")
    wait(1m)
    cancel(ann, "pia", 5)
    wait(1m)

    expect since.outgoing_calls("MAIL").size == 2
    [first, second] = since.outgoing_calls("MAIL pia@example.com") else panic("both are to Pia")
    expect first.contains("Booked: Friday, March 5, 2027")
    expect first.contains("ann (Metro) has booked you for 400.00 USD: Harbor fire")
    expect second.contains("Canceled: Friday, March 5, 2027")
    expect second.contains("Unless the day is rebooked, you earn 100.00 USD for it.")
  })
}

test "the mail after a second cancellation gives the higher of the two fees" with scenarios {
  play(() => {
    Cast { ann, cy, pia, .. } = Cast()
    post(pia, [3])
    book_and_cancel(ann, "pia", 3)  // for 200
    (new_rate, earnings) = each((Money(300), "200.00"), (Money(500), "250.00"))
    set_terms(pia, usual_terms(new_rate))
    book(cy, "pia", 3, "Regatta")
    wait(1m)
    since = checkpoint()
    cancel(cy, "pia", 3)  // for half of the new rate
    wait(1m)

    [sent] = since.outgoing_calls("MAIL pia@example.com") else panic("Pia gets one mail")
    expect sent.contains("cy (Sports) has canceled: Regatta")
    expect sent.contains("you earn {earnings} USD for it.")
  })
}

test "a photographer who is rebooked while the mail is down isn't told last that they're canceled"
    with scenarios {
  play(() => {
    Cast { ann, cy, pia, .. } = Cast()
    post(pia, [5])
    book(ann, "pia", 5)
    wait(1m)
    since = checkpoint()
    set_peer("smtp", :down)
    cancel(ann, "pia", 5)
    wait(20m)
    book(cy, "pia", 5, "Derby")
    wait(3m)
    set_peer("smtp", :ok)
    wait(1h)

    [first, last] = since.outgoing_calls("MAIL pia@example.com") else panic("Pia gets two mails")
    expect first.contains("has canceled") and last.contains("has booked you")
  })
}
