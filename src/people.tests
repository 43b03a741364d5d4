import test_tabs { css }
import server/scenarios { TestClient, anonymous, checkpoint }
import ./account { mailed_code, Me, signed_in }
import ./main { play }
import ./people
import ./reset
import ./roles { Role }
import ./newsroom

// Returns someone whom the admin has invited, and their account's id.
pub fn invited(name: Str, role: Role = :newcomer, desk_id: Text? = none) -> (TestClient, Text) {
  (admin, since) = (signed_in("admin"), checkpoint())
  admin.send(Server.people.invite(name, "{name}@example.com", Job { role, desk_id }))
  anonymous().send(Server.reset.set_password(mailed_code(name, since), "a-password"))
  (signed_in(name), id_of(admin, name))
}

fn id_of(staff: TestClient, name: Str) -> Text {
  everyone = staff.send(Server.people.list())
  copy (everyone.first_where(it => it.email == "{name}@example.com") else panic("not listed")).id
}

test "a manager invites an editor, changes their role, and disables them"
    with scenarios, test_tabs {
  play(() => {
    (admin, since) = (signed_in("admin"), checkpoint())
    _ = admin.send(Server.newsroom.add_desk("Metro"))
    office = admin.open_tab("/people")
    office.click("Invite someone")
    office.type("Their name", "ann")
    office.type("Their email", "ann@example.com")
    office.type("Their role", "Editor")
    office.click("Invite")
    expect office.is_visible("Choose the desk that this editor books for.")
    office.type("Their desk", "Metro")
    office.click("Invite")
    expect office.texts(css("tbody tr:first-child td"))[1..4] == ["Editor", "Metro", "Invited"]
    anonymous().send(Server.reset.set_password(mailed_code("ann", since), "a-password"))

    ann = signed_in("ann")
    expect ann.send(Server.account.me()) == Me { name: "ann", role: :editor, desk: "Metro" }
    office.click("Manage ann@example.com")
    office.click("Change role or desk")
    office.type("Their role", "Photographer")
    office.click("Save")
    expect ann.send(Server.account.me()) == Me { name: "ann", role: :photographer, desk: none }
    office.click("Manage ann@example.com")
    office.click("Disable")
    office.click("Disable account")
    expect ann.send(Server.account.me()) fails e and e.kind is :signed_out
  })
}

test "a manager can disable another, even the first, but not themselves" with scenarios {
  play(() => {
    ((ann, ann_id), first) = (invited("ann", :manager), signed_in("admin"))
    ann.send(Server.people.set_disabled(id_of(ann, "admin"), true))
    expect first.send(Server.people.list()) fails e and e.kind is :signed_out
    expect ann.send(Server.people.set_disabled(ann_id, true)) fails e and e.kind is :forbidden
  })
}
