// Scenes get their users from `joined`, `signed_in` and `join_by_form`, and from people.tests.
import tasks
import test_tabs { BrowserTab, css, open_tab }
import server/scenarios {
  Checkpoint, Reply, TestClient, anonymous, as_user, becomes_true, checkpoint, last_as_reply,
}
import ./lineup
import ./main { play }
import ./people { invited }
import ./rodeos
import ./yard { drawn }

// `Server.FILE.NAME(…)` makes the call that the page would. A client's `send` sends it and returns
// the result, or fails as it would on the page. `post_call` returns the whole reply.
pub fn joined(name: Str) -> TestClient {
  if not anyone_may_join { return invited(name).0 }
  since = checkpoint()
  _ = post_join(name, none)
  as_user(name).with_login(post_join(name, mailed_code(name, since)))
}

fn post_join(name: Str, code: Text?) -> Reply {
  anonymous().post_call(Server.account.join(name, "{name}@example.com", "a-password", code))
}

// Returns the code in the newest mail to them, which starts with that or with a link that ends in
// it.
pub fn mailed_code(name: Str, since: Checkpoint) -> Text {
  to_them: Text = "MAIL {name.lower_ascii()}@example.com"
  expect becomes_true(20s, () => not since.outgoing_calls(to_them).is_empty())
  line = copy last_as_reply(since.outgoing_calls(to_them)).body.lines()[0]
  Text(line.cut('#').1 else line)
}

// The settings in `play` add a supervisor, who is `signed_in("admin")`.
pub fn signed_in(name: Str) -> TestClient {
  signing_in = Server.account.sign_in("{name}@example.com", "a-password")
  as_user(name).with_login(anonymous().post_call(signing_in))
}

pub fn join_by_form(tab: BrowserTab, name: Str) {
  if not anyone_may_join {
    _ = invited(name)
    return sign_in_by_form(tab, name, "a-password")
  }

  tab.click("Create an account")
  tab.type("Email", "{name}@example.com")
  tab.type("Name", name)
  tab.type("Password", "a-password")
  since = checkpoint()
  tab.click("Join")
  tab.type("Code", mailed_code(name, since))
  tab.click("Join")
}

pub fn sign_in_by_form(tab: BrowserTab, name: Str, password: Str) {
  tab.type("Email", "{name}@example.com")
  tab.type("Password", password)
  tab.click("Sign in")
}

test "signing in takes the right password, which its owner can change" with scenarios, test_tabs {
  play(() => {
    (_, tab) = (joined("ann"), open_tab("/"))
    sign_in_by_form(tab, "ann", "a-wrong-one")
    expect tab.is_visible("Those details don't match an account.")
    sign_in_by_form(tab, "ann", "a-password")
    tab.visit("/account")
    tab.type("Current password", "a-password")
    tab.type("New password", "another-password")
    tab.click("Change password")
    expect tab.is_visible("Your password has been changed.")
  })
}

test "nobody joins without the code that was mailed to their address" with scenarios {
  play(() => {
    since = checkpoint()
    _ = post_join("ann", none)
    code = if anyone_may_join { mailed_code("ann", since) } else { "" }
    refusal = if anyone_may_join { "That code is wrong" } else { "You need an invitation" }
    expect post_join("bo", code).contains(refusal)
    expect anonymous().send(Server.account.sign_in("bo@example.com", "a-password")) fails _
  })
}

test "someone changes the name that others see" with scenarios, test_tabs {
  play(() => {
    tab = signed_in("admin").open_tab("/account")
    tab.type("Your name", "Dana Whitlock")
    tab.click("Save name")
    expect tab.texts(css(".who")) == ["Dana Whitlock Supervisor"]
  })
}

// ## Names

pub fn rename_self(person: TestClient, to: Text) {
  _ = person.send(Server.account.rename(Edit.of(person.send(Server.account.me()).name, to)))
}

test "two finalists can't change who won by swapping names" with scenarios {
  play(() => {
    yard = drawn(["ann", "bo"])
    yard.drive([(1, "50"), (0, "50"), (0, "50"), (0, "50")])
    for (person, name) in [("ann", "someone"), ("bo", "ann"), ("ann", "bo")] {
      rename_self(yard.driver(person), name) catch _ {}
    }

    expect yard.boss.send(Server.rodeos.overview(yard.id)).summary.stage == :won("bo")
  })
}

const taken = "Someone else has that name. Try adding an initial."

const ask_a_supervisor =
  "You're in a draw or a duel's log, so ask a supervisor to change your name."

test "a newcomer whose name is taken is told so, and joins with the same code"
    with scenarios, test_tabs {
  play(() => {
    (_, tab, since) = (joined("bo"), open_tab("/"), checkpoint())
    tab.click("Create an account")
    tab.type("Email", "new@example.com")
    tab.type("Name", "Bo")
    tab.type("Password", "a-password")
    tab.click("Join")
    tab.type("Code", mailed_code("new", since))
    for name in ["Bo", "B O", "bo\u{AD}"] {
      tab.type("Name", name)
      tab.click("Join")
      expect tab.is_visible(taken)
    }

    expect signed_in("admin").send(Server.people.list()).size == 2
    tab.type("Name", "Bo T")
    tab.click("Join")
    expect tab.texts(css(".who")) == ["Bo T Driver"]
  })
}

test "someone can respell their name, but can't take another's" with scenarios, test_tabs {
  play(() => {
    (_, tab) = (joined("ann"), joined("bo").open_tab("/account"))
    tab.type("Your name", "ANN")
    tab.click("Save name")
    expect tab.is_visible(taken) and tab.texts(css(".who")) == ["bo Driver"]
    tab.type("Your name", "Bo")
    tab.click("Save name")
    expect tab.texts(css(".who")) == ["Bo Driver"]
  })
}

type Naming = joining | being_invited | renaming_self | being_renamed

// Gives Cy this name.
fn name_cy(how: Naming, name: Text) {
  admin = signed_in("admin")
  match how {
    :joining => {
      since = checkpoint()
      anonymous().send(Server.account.join(name, "cy@example.com", "a-password", none))
      code = mailed_code("cy", since)
      anonymous().send(Server.account.join(name, "cy@example.com", "a-password", code))
    }
    :being_invited => admin.send(Server.people.invite(name, "cy@example.com", :driver))
    :renaming_self => rename_self(joined("cy"), name)
    :being_renamed => _ = admin.send(Server.people.rename(invited("cy").1, Edit.of("cy", name)))
  }
}

const unseen = "Enter a name with something in it that shows."
const has_control = "A name can't have a control character. Type it again, without pasting."
const turns_text = "A name can't have a character that changes the direction of text. Type it again, without pasting."

test "nobody takes a name by way of a character that doesn't show, however they're named"
    with scenarios {
  how = each(Naming.all)
  (name, why) = each(
    ("bo\u{2800}", taken),
    ("bo\u{1}", has_control),
    ("bo\u{7F}", has_control),
    ("bo\u{FFF9}", taken),
    ("bo\u{1D159}", taken),
    ("\u{2800}", unseen),
    ("\u{202E}nna", turns_text),
    ("\u{202E}Ed", turns_text),
  )

  play(() => {
    _ = (joined("ann"), joined("bo"))
    expect name_cy(how, name) fails e and e.message == why
    expect signed_in("admin").send(Server.people.list()).all(it => it.name != name)
  })
}

test "a name in any script is taken as it's spelled" with scenarios {
  how = each(Naming.all)
  name = each("José", "李明", "محمد", "O’Neil-Ng", "علی\u{200C}رضا")
  play(() => {
    name_cy(how, name)
    expect signed_in("admin").send(Server.people.list()).any(it => it.name == name)
  })
}

// That character is the one that grows the most when names are compared.
test "the longest name can be taken once" with scenarios {
  play(() => {
    longest = "\u{FDFA}".repeat(100)
    rename_self(joined("ann"), longest)
    expect rename_self(joined("bo"), longest) fails e and e.message == taken
  })
}

test "of several people who take a name at once, just one gets it" with scenarios {
  play(() => {
    (names, admin) = (["ann", "bo"], signed_in("admin"))
    people = names.map(name => joined(name))
    simulate(only: [], () => {
      _ = tasks.map_index(3, i => if i < 2 {
        people[i].post_call(Server.account.rename(Edit.of(names[i], "Robin")))
      } else {
        admin.post_call(Server.people.invite("Robin", "robin@example.com", :driver))
      })

      expect admin.send(Server.people.list()).count(it => it.name == "Robin") == 1
    })
  })
}

test "a name is fixed by the draw or by a log, and its owner is told whom to ask"
    with scenarios, test_tabs {
  play(() => {
    yard = drawn(["ann", "bo"])
    tab = yard.driver("bo").open_tab("/account")
    expect tab.is_visible(ask_a_supervisor) and not tab.is_visible("Save name")
    expect rename_self(yard.driver("bo"), "Robert") fails e and e.message == ask_a_supervisor

    yard.boss.send(Server.lineup.undo_draw(lineup.seen_seeding(yard.id)))
    rename_self(yard.driver("bo"), "Robert")
    lineup.draw(yard.id)
    rename_self(yard.marshal, "Mo")
    yard.enter(:first, 0, "50")
    expect rename_self(yard.marshal, "Maurice") fails e and e.message == ask_a_supervisor

    yard.give_role("mo", :supervisor)
    rename_self(yard.marshal, "Maurice")
  })
}
