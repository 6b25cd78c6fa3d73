import test_tabs
import server/scenarios { TestClient, anonymous, checkpoint }
import ./account { joined, mailed_code, signed_in }
import ./main { play }
import ./reset
import ./results
import ./helpers/screens { column }
import ./helpers/team { draft_by, inviting, picking, replying }

// Returns someone whom the admin has invited, and their account's id.
pub fn invited(name: Str, role: Role = :member) -> (TestClient, Text) {
  (admin, since) = (signed_in("admin"), checkpoint())
  admin.send(Server.people.invite(name, "{name}@example.com", role))
  anonymous().send(Server.reset.set_password(mailed_code(name, since), "a-password"))
  (signed_in(name), id_of(admin, name))
}

fn id_of(staff: TestClient, name: Str) -> Text {
  everyone = staff.send(Server.people.list())
  copy (everyone.first_where(it => it.email == "{name}@example.com") else panic("not listed")).id
}

test "an admin invites someone as a coach, demotes them, and disables them"
    with scenarios, test_tabs {
  play(() => {
    (office, since) = (signed_in("admin").open_tab("/account"), checkpoint())
    office.click("People")
    office.type("Their name", "ann")
    office.type("Their email", "ann@example.com")
    office.type("Their role", "coach")
    office.click("Invite")
    anonymous().send(Server.reset.set_password(mailed_code("ann", since), "a-password"))

    ann = signed_in("ann")
    expect ann.send(Server.account.me()).may_coach
    office.reload()
    expect column(office, "Role") == ["admin", "coach"]
    office.click("Make ann@example.com member")
    expect not ann.send(Server.account.me()).may_coach
    office.click("Disable ann@example.com")
    expect ann.send(Server.people.list()) fails e and e.kind is :signed_out
  })
}

test "a coach can't list or change accounts" with scenarios {
  play(() => {
    ann = invited("ann", :coach).0
    inviting = Server.people.invite("cy", "cy@example.com", :coach)
    expect ann.send(inviting) fails e and e.kind is :forbidden
    expect ann.send(Server.people.list()) fails e and e.kind is :forbidden
    for person in signed_in("admin").send(Server.people.list()) {
      expect ann.send(Server.people.set_disabled(person.id, true)) fails e and e.kind is :forbidden
      expect ann.send(Server.people.set_role(person.id, :admin)) fails e and e.kind is :forbidden
    }
  })
}

test "an admin can disable another, even the first, but not themselves" with scenarios {
  play(() => {
    ((ann, ann_id), first) = (invited("ann", :admin), signed_in("admin"))
    ann.send(Server.people.set_disabled(id_of(ann, "admin"), true))
    expect first.send(Server.people.list()) fails e and e.kind is :signed_out
    expect ann.send(Server.people.set_disabled(ann_id, true)) fails e and e.kind is :forbidden
  })
}

test "an address keeps one profile when it's invited again, and is free once that's withdrawn"
    with scenarios {
  play(() => {
    admin = signed_in("admin")
    admin.send(Server.people.invite("Anne", "ann@example.com", :member))
    admin.send(Server.people.invite("Annie", "ANN@example.com", :member))
    expect admin.send(Server.people.list()).map(person => person.name).sorted()
      == ["Admin", "Annie"]
    expect scenarios.stored_rows("profiles").size == 2

    admin.send(Server.people.withdraw(id_of(admin, "ann")))
    expect scenarios.stored_rows("profiles").size == 1
    scenarios.wait(1m)
    ann = joined("ann")
    expect admin.send(Server.people.invite("Mal", "Ann@example.com", :member)) fails e
      and e.code == "taken"
    expect admin.send(Server.people.withdraw(id_of(admin, "ann"))) fails e and e.code == "in_use"
    expect ann.send(Server.account.me()).name == "ann"
  })
}

test "an admin can disable their own colleague, whose reply still counts" with scenarios {
  play(() => {
    admin = signed_in("admin")
    spring = draft_by(admin, "Spring", "admin")
    spring.open()
    id = spring.id_of("admin")
    _ = admin.send(picking(id))
    admin.send(inviting(id, "bo cy di"))
    colleagues = ["bo", "cy", "di"].map(joined)
    for colleague in colleagues { _ = colleague.send(replying(id)) }
    admin.send(Server.people.set_disabled(id_of(admin, "bo"), true))
    expect colleagues[0].send(Server.account.me()) fails e and e.kind is :signed_out
    spring.close()
    expect admin.send(Server.results.one(id))?.reply_count == 3
  })
}
