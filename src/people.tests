import test_tabs { open_tab }
import server/scenarios { TestClient, anonymous, checkpoint, start }
import ./home
import ./main { play }
import ./people
import ./reset
import ./school { is_refused }
import ./users { account_id, invited, joined, mailed_code, signed_in }

test "an admin invites someone as a teacher, demotes them, and disables them"
    with scenarios, test_tabs {
  play(() => {
    (office, since) = (signed_in("admin").open_tab("/account"), checkpoint())
    office.click("People")
    office.click("Invite someone")
    office.type("Their name", "ann")
    office.type("Their email", "ann@example.com")
    office.type("Their role", "teacher")
    office.click("Invite")
    anonymous().send(Server.reset.set_password(mailed_code("ann", since), "a-password"))

    ann = signed_in("ann")
    expect ann.send(Server.home.show()).may_teach
    office.click("Change ann@example.com")
    office.click("Make student")
    expect not ann.send(Server.home.show()).may_teach
    office.click("Change ann@example.com")
    office.click("Disable")
    expect ann.send(Server.home.show()) fails e and e.kind is :signed_out
  })
}

test "a teacher can't list, invite, promote or disable anyone" with scenarios {
  play(() => {
    ((ann, _), _) = (invited("ann", :teacher), invited("bo"))
    expect ann.send(Server.people.list()) fails e and e.kind is :forbidden
    inviting = Server.people.invite("cy", "cy@example.com", :student)
    expect ann.send(inviting) fails e and e.kind is :forbidden
    for person in signed_in("admin").send(Server.people.list()) {
      expect ann.send(Server.people.set_role(person.id, :teacher)) fails e and e.kind is :forbidden
      expect ann.send(Server.people.set_disabled(person.id, true)) fails e and e.kind is :forbidden
    }
  })
}

test "an admin can disable another, even the first, but not themselves" with scenarios {
  play(() => {
    ((ann, ann_id), first) = (invited("ann", :admin), signed_in("admin"))
    ann.send(Server.people.set_disabled(account_id(ann, "admin"), true))
    expect first.send(Server.people.list()) fails e and e.kind is :signed_out
    expect ann.send(Server.people.set_disabled(ann_id, true)) fails e and e.kind is :forbidden
  })
}

test "a withdrawn invitation ends its link, and frees its address for a student's account"
    with scenarios, test_tabs {
  play(() => {
    (admin, since) = (signed_in("admin"), checkpoint())
    admin.send(Server.people.invite("di", "di@example.com", :teacher))
    (code, office) = (mailed_code("di", since), admin.open_tab("/people"))
    office.click("Change di@example.com")
    office.click("Withdraw invitation")
    expect not office.screen().contains("di@example.com")

    using_link = Server.reset.set_password(code, "a-password")
    expect is_refused(anonymous(), using_link, "This link has been used or has expired.")
    _ = joined("di")
    expect roles_of(admin) == ["admin@example.com admin", "di@example.com student"]
  })
}

test "a new ADMIN_EMAIL adds an admin, even while the first can sign in" with scenarios {
  play(() => {
    start(["ADMIN_EMAIL=other@example.com"])
    for name in ["admin", "other"] {
      expect roles_of(signed_in(name)) == ["admin@example.com admin", "other@example.com admin"]
    }
  })
}

fn roles_of(admin: TestClient) -> List<Text> {
  admin.send(Server.people.list()).map(it => "{it.email} {it.role.name}").sorted()
}
