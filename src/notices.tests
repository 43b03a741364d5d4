import server/scenarios {
  Checkpoint, checkpoint, kill, move_clock, PeerResponse, set_peer, start, wait,
}
import ../share/terms { usual_terms }
import ./cast {
  adding, book, book_and_cancel, Cast, change, charges, correct, dropping, mail_count, mail_to,
  only_mail_to, post, set_terms, signed_in,
}
import ./main { play }

test "a photographer is mailed when they're booked, and when that's canceled" with scenarios {
  play(() => {
    Cast { ann, pia, .. } = Cast()
    post(pia, [5])
    since = checkpoint()
    book(ann, "pia", [5], "Harbor fire")
    wait(1m)
    change(ann, dropping([5]))
    wait(1m)

    expect mail_count(since) == 2
    [first, second] = mail_to("pia", since) else panic("both are to Pia")
    expect first.subject == "Booked: Friday, March 5, 2027"
    expect first.says("ann (Metro) has booked you for 400.00 USD: Harbor fire")
    expect second.subject == "Canceled: Friday, March 5, 2027"
    expect second.says("Unless the day is rebooked, you earn 100.00 USD for it.")
  })
}

test "several days that are booked at once get one mail, which lists them by date" with scenarios {
  play(() => {
    Cast { ann, pia, .. } = Cast()
    post(pia, [3, 4, 5])
    since = checkpoint()
    book(ann, "pia", [5, 3, 4])
    expect only_mail_to("pia", since) == [
      "Booked: Wednesday, March 3, 2027 and 2 more days",
      "ann (Metro) has booked you: Flood",
      "Booked:",
      "- Wednesday, March 3, 2027: 400.00 USD",
      "- Thursday, March 4, 2027: 400.00 USD",
      "- Friday, March 5, 2027: 400.00 USD",
    ]
    expect charges(ann).lines.map(line => line.amount) == [400, 400, 400]
  })
}

test "the mail after a second cancellation gives the higher of the two fees" with scenarios {
  play(() => {
    Cast { ann, cy, pia, .. } = Cast()
    post(pia, [3])
    book_and_cancel(ann, "pia", [3])  // for 200
    (new_rate, earned) = each((Money(300), "200.00"), (Money(500), "250.00"))
    set_terms(pia, usual_terms(new_rate))
    book(cy, "pia", [3], "Regatta")
    wait(1m)
    since = checkpoint()
    change(cy, dropping([3]))  // for half of the new rate
    wait(1m)

    [sent] = mail_to("pia", since) else panic("Pia gets one mail")
    expect sent.says("cy (Sports) has canceled: Regatta")
    expect sent.says("you earn {earned} USD for it.")
  })
}

test "a photographer who is rebooked while the mail is down isn't told last that they're canceled"
    with scenarios {
  play(() => {
    Cast { ann, cy, pia, .. } = Cast()
    post(pia, [5])
    book(ann, "pia", [5])
    wait(1m)
    since = checkpoint()
    set_peer("smtp", :down)
    change(ann, dropping([5]))
    wait(20m)
    book(cy, "pia", [5], "Derby")
    wait(3m)
    set_peer("smtp", :ok)
    wait(1h)

    [first, last] = mail_to("pia", since) else panic("Pia gets two mails")
    expect first.says("has canceled") and last.says("has booked you")
  })
}

type Relay = working | slow | refusing | down
type Pause = at_once | seconds | minutes | restart

// The relay is set, Pia's day is booked or canceled, and then there's a pause.
type Events = List<(Relay, Pause)> where 2 <= it.size <= 6

test "a photographer gets every mail, in the order that things happened" (events: Events)
    with scenarios {
  set_time_limit(5m)
  play(() => {
    Cast { ann, pia, .. } = Cast()
    post(pia, [20])
    since = checkpoint()
    var happened = List<Text>()
    for i, (relay, pause) in events {
      set_peer(
        "smtp",
        response: match relay {
          :working => :ok
          :slow => :slow(5s)
          :refusing => :status(451)
          :down => :down
        },
        optional: true,
      )

      story = "Story {i / 2}"
      if i % 2 == 0 {
        book(ann, "pia", [20], story)
        happened.push("ann (Metro) has booked you for 400.00 USD: {story}")
      } else {
        change(ann, dropping([20]))
        happened.push("ann (Metro) has canceled: {story}")
      }

      match pause {
        :at_once => {}
        :seconds => wait(10s)
        :minutes => wait(7m)
        :restart => {
          kill()
          start([])
        }
      }
    }

    set_peer("smtp", :ok, optional: true)
    wait(30m)

    // A mail is sent again if the relay didn't confirm it.
    var told = List<Text>()
    for sent in mail_to("pia", since) {
      news = happened.first_where(it => sent.says(it)) else panic("that never happened")
      if told.last() != news { told.push(news) }
    }

    expect told == happened
  })
}

// The first word of each mail's subject.
fn events_mailed(name: Str, since: Checkpoint) -> List<Text> {
  mail_to(name, since).map(sent => "{sent.subject.cut(':').0}")
}

fn given_up(since: Checkpoint) -> Int {
  since.log_lines().count(line => line.contains("gave up on a mail to a photographer"))
}

test "mail that's refused for two hours then arrives, in order" with scenarios {
  play(() => {
    Cast { ann, pia, .. } = Cast()
    post(pia, [20])
    set_peer("smtp", :status(each(552, 550)))
    since = checkpoint()
    book_and_cancel(ann, "pia", [20])
    wait(2h)
    set_peer("smtp", :ok)
    wait(15m)
    expect events_mailed("pia", since) == ["Booked", "Canceled"]
    expect given_up(since) == 0
  })
}

// Every reply that SMTP has for turning a mail down, and every way of giving none.
fn failures() -> List<PeerResponse> {
  deferrals: List<Int> = [421, 450, 451, 452, 454, 455]
  refusals: List<Int> = [500, 501, 502, 503, 504, 521, 530, 535, 550, 551, 552, 553, 554, 555, 556]
  (deferrals + refusals).map(code => PeerResponse.status(code)) + [:down, :drop, :stall]
}

// A mail is sent again if the relay didn't confirm it.
fn without_repeats(subjects: [Text]) -> List<Text> { Set.of(subjects).keys() }

test "whatever the relay does, mail of every kind is kept for three days, and holds up nobody else's"
    with scenarios {
  set_time_limit(5m)
  play(() => {
    Cast { ann, pia, quin, .. } = Cast()
    for photographer in [pia, quin] { post(photographer, [20, 21]) }
    set_peer("smtp", each(failures()))
    since = checkpoint()
    book(ann, "pia", [20])
    change(ann, adding([21]))
    correct(ann, "Storm")
    change(ann, dropping([20, 21]))
    wait(5m)
    move_clock(71h)
    wait(5m)

    set_peer("smtp", :ok)
    book(signed_in("cy"), "quin", [20])
    wait(2m)
    expect events_mailed("quin", since) == ["Booked"]
    wait(20m)
    expect without_repeats(events_mailed("pia", since))
      == ["Booked", "Changed", "Corrected", "Canceled"]
    expect given_up(since) == 0
  })
}

test "a mail isn't given up for the time that the server was stopped" with scenarios {
  play(() => {
    Cast { ann, pia, .. } = Cast()
    post(pia, [20])
    set_peer("smtp", :status(451))
    since = checkpoint()
    book(ann, "pia", [20])
    wait(1m)
    kill()
    set_peer("smtp", :ok)
    move_clock(80h)
    start([])
    wait(15m)
    expect events_mailed("pia", since) == ["Booked"]
  })
}

test "a mail whose first try fails after its three days gets another" with scenarios {
  play(() => {
    Cast { ann, pia, .. } = Cast()
    post(pia, [20])
    set_peer("smtp", :stall)
    since = checkpoint()
    book(ann, "pia", [20])
    kill()  // A try that's cut short doesn't count.
    set_peer("smtp", :status(451))
    move_clock(80h)
    start([])
    wait(1s)
    set_peer("smtp", :ok)
    later = checkpoint()
    wait(15m)
    expect events_mailed("pia", later) == ["Booked"] and given_up(since) == 0
  })
}

test "whatever the relay does, a mail is given up once, after three days, and the next is tried"
    with scenarios {
  set_time_limit(5m)
  play(() => {
    Cast { ann, pia, .. } = Cast()
    post(pia, [20])

    // Sitting through three days of tries is slow, so only four of the failures do that too.
    is_waited_out = each(true, false)
    few: List<PeerResponse> = [:status(550), :status(552), :down, :stall]
    failure = each(if is_waited_out { few } else { failures() })
    set_peer("smtp", failure)
    since = checkpoint()
    book_and_cancel(ann, "pia", [20])
    wait(5m)
    if is_waited_out { wait(72h - 6m) } else { move_clock(72h - 6m) }
    expect given_up(since) == 0
    for _ in 0..2 { wait(10m) }
    expect given_up(since) == 1

    set_peer("smtp", :ok)
    later = checkpoint()
    wait(15m)
    expect events_mailed("pia", later) == ["Canceled"] and given_up(since) == 1
    if failure is :status(_) { expect events_mailed("pia", since) == ["Canceled"] }
  })
}

test "whatever the relay did with one photographer's mail, another's goes at once" with scenarios {
  set_time_limit(5m)
  play(() => {
    Cast { ann, pia, quin, .. } = Cast()
    for photographer in [pia, quin] { post(photographer, [20]) }
    set_peer("smtp", each(failures()))
    since = checkpoint()
    book(ann, "pia", [20])
    wait(each(5s, 70s))
    set_peer("smtp", :ok)
    book(ann, "quin", [20])
    wait(1s)
    expect events_mailed("quin", since) == ["Booked"]
  })
}
