import test_tabs { css, open_tab }
import server/scenarios { TestClient, anonymous, checkpoint, kill, start }
import ./account { joined, mailed_code, rename_self, signed_in }
import ./main { play }
import ./people
import ./reset
import ./rodeos
import ./roles { Role }
import ./yard { drawn }

// Returns someone whom the supervisor has invited, and their account's id.
pub fn invited(name: Str, role: Role = :driver) -> (TestClient, Text) {
  (admin, since) = (signed_in("admin"), checkpoint())
  admin.send(Server.people.invite(name, "{name}@example.com", role))
  anonymous().send(Server.reset.set_password(mailed_code(name, since), "a-password"))
  (signed_in(name), id_of(admin, name))
}

pub fn id_of(staff: TestClient, name: Str) -> Text {
  everyone = staff.send(Server.people.list())
  copy (everyone.first_where(it => it.email == "{name}@example.com") else panic("not listed")).id
}

test "a supervisor invites another, demotes them, and disables them" with scenarios, test_tabs {
  play(() => {
    (office, since) = (signed_in("admin").open_tab("/account"), checkpoint())
    office.click("People")
    office.type("Their name", "ann")
    office.type("Their email", "ann@example.com")
    office.type("Their role", "Supervisor")
    office.click("Invite")
    anonymous().send(Server.reset.set_password(mailed_code("ann", since), "a-password"))

    ann = signed_in("ann")
    expect ann.send(Server.people.list()).size == 2
    office.click("Change ann@example.com")
    office.click("Make marshal")
    expect office.texts(css("tbody .badge")) == ["Marshal", "Supervisor"]
    expect ann.send(Server.people.list()) fails e and e.kind is :forbidden
    office.click("Change ann@example.com")
    office.click("Disable")
    expect ann.send(Server.people.list()) fails e and e.kind is :signed_out
  })
}

test "a marshal can't invite anyone, rename them, give a role or disable someone" with scenarios {
  play(() => {
    ((ann, _), _) = (invited("ann", :marshal), invited("bo"))
    inviting = Server.people.invite("cy", "cy@example.com", :driver)
    expect ann.send(inviting) fails e and e.kind is :forbidden
    for person in signed_in("admin").send(Server.people.list()) {
      expect ann.send(Server.people.set_disabled(person.id, true)) fails e and e.kind is :forbidden
      renaming = Server.people.rename(person.id, Edit.of(person.name, "Robin"))
      expect ann.send(renaming) fails e and e.kind is :forbidden
      expect ann.send(Server.people.set_role(person.id, :marshal)) fails e and e.kind is :forbidden
    }
  })
}

test "a supervisor can disable another, even the first, but not themselves" with scenarios {
  play(() => {
    ((ann, ann_id), first) = (invited("ann", :supervisor), signed_in("admin"))
    ann.send(Server.people.set_disabled(id_of(ann, "admin"), true))
    expect first.send(Server.people.list()) fails e and e.kind is :signed_out
    expect ann.send(Server.people.set_disabled(ann_id, true)) fails e and e.kind is :forbidden
  })
}

test "nobody is invited under another's name, though they can be again under their own"
    with scenarios, test_tabs {
  play(() => {
    admin = signed_in("admin")
    for _ in 0..2 {
      admin.send(Server.people.invite("Ann", "ann@example.com", :driver))
    }

    office = admin.open_tab("/people")
    office.type("Their name", "a nn")
    office.type("Their email", "other@example.com")
    office.click("Invite")
    expect office.is_visible("Someone else has that name. Try adding an initial.")
    expect admin.send(Server.people.list()).size == 2

    admin.send(Server.people.withdraw(id_of(admin, "ann")))
    office.click("Invite")
    expect admin.send(Server.people.list()).any(it => it.name == "a nn")
  })
}

test "a supervisor who is added at startup gets a name that's free" with scenarios {
  play(() => {
    _ = joined("supervisor2")
    kill()
    start(["ADMIN_EMAIL=second@example.com"])
    expect signed_in("second").send(Server.account.me()).name == "Supervisor 3"
  })
}

test "only a supervisor renames a champion, and a newcomer can then have the old name"
    with scenarios, test_tabs {
  play(() => {
    yard = drawn(["ann", "bo"])
    yard.drive([(1, "50"), (0, "50"), (0, "50"), (0, "50")])
    expect rename_self(yard.driver("bo"), "Robert") fails e and e.kind is :forbidden

    office = yard.boss.open_tab("/people")
    office.click("Change bo@example.com")
    office.click("Rename")
    office.type("New name", "ANN")
    office.click("Save name")
    expect office.is_visible("Someone else has that name. Try adding an initial.")
    office.type("New name", "Bo K")
    office.click("Save name")
    expect not office.is_visible("Save name")

    since = checkpoint()
    _ = anonymous().post_call(Server.account.join("bo  k", "new@example.com", "a-password", none))
    code = mailed_code("new", since)
    expect anonymous()
        .send(Server.account.join("bo  k", "new@example.com", "a-password", code)) fails e
      and e.message.contains("adding an initial")
    anonymous().send(Server.account.join("Bo", "new@example.com", "a-password", code))
    rename_self(signed_in("new"), "Bo T")
    expect yard.boss.send(Server.rodeos.overview(yard.id)).summary.stage == :won("Bo K")
  })
}

test "a supervisor's own row offers only a new name" with scenarios, test_tabs {
  play(() => {
    office = signed_in("admin").open_tab("/people")
    office.click("Change admin@example.com")
    expect office.texts(css("[role=menuitem]")) == ["Rename"]
    office.click("Rename")
    office.type("New name", "Dana")
    office.click("Save name")
    expect office.texts(css(".who")) == ["Dana Supervisor"]
  })
}
