import tasks
import test_tabs { css }
import server/scenarios { TestClient, anonymous, becomes_true, checkpoint, wait }
import ./account { Me }
import ./availability
import ./cast {
  book, book_and_cancel, Cast, change, change_job, change_plan, changing, charges, dropping,
  invited, listed, mailed_code, march, move_to_sports, post, signed_in,
}
import ./main { play }
import ./people
import ./reset
import ./newsroom
import ./board

test "a manager invites an editor, changes their role, and disables them"
    with scenarios, test_tabs {
  play(() => {
    (admin, since) = (signed_in("admin"), checkpoint())
    _ = admin.send(Server.newsroom.add_desk("Metro"))
    office = admin.open_tab("/people")
    office.click("Invite someone")
    office.type("Their name", "ann")
    office.type("Their email", "ann@example.com")
    office.type("Their role", "Editor")
    office.click("Invite")
    expect office.is_visible("Choose the desk that this editor books for.")
    office.type("Their desk", "Metro")
    office.click("Invite")
    expect office.texts(css("tbody tr:first-child td"))[1..4] == ["Editor", "Metro", "Invited"]
    anonymous().send(Server.reset.set_password(mailed_code("ann", since), "a-password"))

    ann = signed_in("ann")
    expect ann.send(Server.account.me()) == Me { name: "ann", role: :editor, desk: "Metro" }
    office.click("Manage ann@example.com")
    office.click("Change role or desk")
    office.type("Their role", "Photographer")
    office.click("Save")
    expect ann.send(Server.account.me()) == Me { name: "ann", role: :photographer, desk: none }
    office.click("Manage ann@example.com")
    office.click("Disable")
    office.click("Disable account")
    expect ann.send(Server.account.me()) fails e and e.kind is :signed_out
  })
}

test "a manager can disable another, even the first, but not themselves" with scenarios {
  play(() => {
    ((ann, ann_id), first) = (invited("ann", :manager), signed_in("admin"))
    ann.send(Server.people.set_disabled(listed(ann, "admin").id, true))
    expect first.send(Server.people.list()) fails e and e.kind is :signed_out
    expect ann.send(Server.people.set_disabled(ann_id, true)) fails e and e.kind is :forbidden
  })
}

test "a newcomer's screen moves on by itself once they have a role" with scenarios, test_tabs {
  play(() => {
    tab = invited("pia").0.open_tab("/")
    change_job(signed_in("admin"), "pia", Job { role: :photographer })
    expect becomes_true(1m, () => tab.address() == "/calendar")
  })
}

test "a manager withdraws an invitation" with scenarios, test_tabs {
  play(() => {
    admin = signed_in("admin")
    admin.send(Server.people.invite("ann", "ann@example.com", Job {}))
    office = admin.open_tab("/people")
    office.click("Manage ann@example.com")
    office.click("Withdraw invitation")
    expect office.texts(css("tbody strong")) == ["Manager"]
  })
}

// ## People who move on

test "an editor who moves desks can still cancel, and the old desk pays" with scenarios {
  play(() => {
    Cast { manager, ann, bo, pia, .. } = Cast()
    post(pia, [5])
    book(ann, "pia", [5])
    move_to_sports(manager, "ann")
    change(ann, dropping([5]))
    expect charges(ann).lines.is_empty()
    expect charges(bo).total == 100
  })
}

test "nobody's role is changed while they have a booking to come" with scenarios {
  play(() => {
    Cast { manager, ann, pia, .. } = Cast()
    post(pia, [5])
    book(ann, "pia", [5])
    name = each("ann", "pia")
    expect change_job(manager, name, Job { role: :newcomer }) fails e
      and e.message.contains("bookings to come")
    change(ann, dropping([5]))
    change_job(manager, name, Job { role: :newcomer })
  })
}

test "a photographer who leaves can't be booked, and keeps what they've earned" with scenarios {
  play(() => {
    Cast { manager, ann, pia, pia_id, .. } = Cast()
    post(pia, [4, 5])
    book_and_cancel(ann, "pia", [5])
    if each(true, false) {
      manager.send(Server.people.set_disabled(pia_id, true))
    } else {
      change_job(manager, "pia", Job { role: :newcomer })
    }

    expect ann.send(Server.board.week(none)).rows.is_empty()
    expect ann.send(Server.board.owed_days()).is_empty()
    expect charges(ann).total == 100
  })
}

test "a disabled photographer's canceled day is only on offer once they post it again"
    with scenarios, test_tabs {
  play(() => {
    Cast { manager, ann, cy, pia_id, .. } = Cast.all_posted()
    book(cy, "pia", [3])
    manager.send(Server.people.set_disabled(pia_id, true))
    change(cy, dropping([3]))
    expect charges(cy).total == 200
    expect ann.open_tab("/board").count(css(".owed-days")) == 0
    manager.send(Server.people.set_disabled(pia_id, false))
    expect ann.open_tab("/board").count(css(".owed-days")) == 0

    post(signed_in("pia"), [3])
    tab = ann.open_tab("/board")
    expect tab.texts(css(".owed-days h2")) == ["The paper already owes $200.00 for 1 canceled day"]
    expect tab.is_visible("Take over pia on Wed, Mar 3")
  })
}

test "nobody cancels a disabled editor's days, until they're enabled again"
    with scenarios, test_tabs {
  play(() => {
    Cast { manager, ann, bo, .. } = Cast.all_posted()
    book(ann, "pia", [20, 21])
    (canceling, ann_id) =
      (changing(change_plan(ann, dropping([20, 21]))), listed(manager, "ann").id)
    manager.send(Server.people.set_disabled(ann_id, true))
    list = bo.open_tab("/bookings")
    expect list.texts(css(".leaf b")) == ["20", "21"] and list.count(css("main button")) == 0
    for other in [bo, manager] {
      expect other.send(canceling) fails e and e.kind is :forbidden
    }

    expect charges(bo).total == 800

    manager.send(Server.people.set_disabled(ann_id, false))
    tab = signed_in("ann").open_tab("/bookings")
    tab.click("Change Flood")
    tab.click("Select all remaining days")
    tab.click("Cancel for free")
    expect charges(bo).total == 0
  })
}

test "when someone leaves, other people's dates and bookings don't come into it" with scenarios {
  play(() => {
    Cast { manager, ann, pia, quin, pia_id, .. } = Cast()
    for photographer in [pia, quin] { post(photographer, [4, 5]) }
    book(ann, "quin", [4])
    book_and_cancel(ann, "quin", [5])
    if each(true, false) {
      manager.send(Server.people.set_disabled(pia_id, true))
    } else {
      for name in ["pia", "bo"] { change_job(manager, name, Job { role: :newcomer }) }
    }

    expect ann.send(Server.board.owed_days()).map(it => copy it.photographer) == ["quin"]
  })
}

test "a date that's on its way as a photographer is given another role isn't put on offer"
    with scenarios {
  play(() => {
    Cast { manager, ann, pia, .. } = Cast()
    job = each(listed(manager, "ann").job, Job { role: :manager })
    _ = tasks.map_index(2, i => {
      if i == 0 {
        expect pia.with_slow_body(4s).send(Server.availability.set_date(march(5), true)) fails e
          and e.message == "That's only for photographers."
      } else {
        wait(1s)
        change_job(manager, "pia", job)
      }
    })

    expect ann.send(Server.board.week(none)).rows.is_empty()
  })
}
