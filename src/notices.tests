import server/scenarios { checkpoint, wait }
import ./cast { book, cancel, Cast, post }
import ./main { play }

test "a photographer is mailed when they're booked, and when that's canceled" with scenarios {
  play(() => {
    Cast { ann, pia, .. } = Cast()
    post(pia, [5])
    since = checkpoint()
    book(ann, "pia", 5, "Harbor fire")
    wait(1m)
    cancel(ann, "pia", 5)
    wait(1m)

    expect since.outgoing_calls("MAIL").size == 2
    [first, second] = since.outgoing_calls("MAIL pia@example.com") else panic("both are to Pia")
    expect first.contains("Booked: Friday, March 5, 2027")
    expect first.contains("ann (Metro) has booked you for 400.00 USD: Harbor fire")
    expect second.contains("Canceled: Friday, March 5, 2027")
    expect second.contains("Unless the day is rebooked, you earn 100.00 USD for it.")
  })
}
