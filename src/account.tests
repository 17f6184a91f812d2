// Scenes get their users from `joined`, `signed_in` and `join_by_form`, and from people.tests.
import test_tabs { BrowserTab, open_tab }
import server/scenarios {
  Checkpoint, Reply, TestClient, anonymous, as_user, becomes_true, checkpoint, last_as_reply,
}
import ./main { play }
import ./people { invited }
import ./reset
import ./runs
import ./streets { add_mill_lane }

// `Server.FILE.NAME(…)` makes the call that the page would. A client's `send` sends it and returns
// the result, or fails as it would on the page. `post_call` returns the whole reply.
pub fn joined(name: Str) -> TestClient {
  if not anyone_may_join { return invited(name).0 }
  since = checkpoint()
  _ = post_join(name, none)
  as_user(name).with_login(post_join(name, mailed_code(name, since)))
}

fn post_join(name: Str, code: Text?) -> Reply {
  anonymous().post_call(Server.account.join(name, "{name}@example.com", "a-password", code))
}

// Returns the code in the newest mail to them, which starts with that or with a link that ends in
// it.
pub fn mailed_code(name: Str, since: Checkpoint) -> Text {
  to_them: Text = "MAIL {name.lower_ascii()}@example.com"
  expect becomes_true(20s, () => not since.outgoing_calls(to_them).is_empty())
  line = copy last_as_reply(since.outgoing_calls(to_them)).body.lines()[0]
  Text(line.cut('#').1 else line)
}

// The settings in `play` add an admin, who is `signed_in("admin")`.
pub fn signed_in(name: Str) -> TestClient {
  signing_in = Server.account.sign_in("{name}@example.com", "a-password")
  as_user(name).with_login(anonymous().post_call(signing_in))
}

pub fn join_by_form(tab: BrowserTab, name: Str) {
  if not anyone_may_join {
    _ = invited(name)
    return sign_in_by_form(tab, name, "a-password")
  }

  tab.click("Create an account")
  tab.type("Email", "{name}@example.com")
  tab.type("Crew name", name)
  tab.type("Password", "a-password")
  since = checkpoint()
  tab.click("Join")
  tab.type("Code", mailed_code(name, since))
  tab.click("Join")
}

pub fn sign_in_by_form(tab: BrowserTab, name: Str, password: Str) {
  tab.type("Email", "{name}@example.com")
  tab.type("Password", password)
  tab.click("Sign in")
}

test "signing in takes the right password, which its owner can change" with scenarios, test_tabs {
  play(() => {
    (_, tab) = (joined("ann"), open_tab("/"))
    sign_in_by_form(tab, "ann", "a-wrong-one")
    expect tab.is_visible("Those details don't match an account.")
    sign_in_by_form(tab, "ann", "a-password")
    tab.visit("/account")
    tab.type("Current password", "a-password")
    tab.type("New password", "another-password")
    tab.click("Change password")
    expect tab.is_visible("Your password has been changed.")
  })
}

test "a stranger can't join, with the page or without it" with scenarios, test_tabs {
  play(() => {
    (tab, since) = (open_tab(each("/", "/streets")), checkpoint())
    expect tab.is_visible("You need an invitation to join. Ask your supervisor for one.")
    expect not tab.is_visible("Create an account")

    for code in [none, some(Text("123456"))] {
      joining = Server.account.join("bo", "bo@example.com", "a-password", code)
      expect anonymous().send(joining) fails e and e.message == "You need an invitation to join."
    }

    anonymous().send(Server.reset.send_link("bo@example.com"))
    scenarios.wait(1m)
    expect since.outgoing_calls("MAIL bo@example.com").is_empty()
    expect anonymous().send(Server.account.sign_in("bo@example.com", "a-password")) fails _
    expect signed_in("admin").send(Server.people.list()).map(it => copy it.name) == ["Admin"]
  })
}

test "an invited crew chooses a password by its link, and logs a run" with scenarios, test_tabs {
  play(() => {
    (street, (sue, _), since) = (add_mill_lane(), invited("sue", :supervisor), checkpoint())
    sue.send(Server.people.invite("Ann", "ann@example.com", :crew))
    tab = open_tab("/reset#{mailed_code("ann", since)}")
    tab.type("Password", "her-own-password")
    tab.click("Set password")
    tab.click("Sign in with it")
    sign_in_by_form(tab, "ann", "her-own-password")

    tab.visit("/streets/{street}/new-run?pipe=A&from=A")
    tab.click("Reached far manhole")
    tab.click("Add to the log")
    expect sue.send(Server.runs.list(street)).map(it => copy it.crew) == ["Ann"]
  })
}

test "nobody is invited under a name that another crew has" with scenarios {
  play(() => {
    _ = joined("ann")
    name = each("ANN", "Ann ", "ann\u{200b}")
    expect signed_in("admin").send(Server.people.invite(name, "bo@example.com", :crew)) fails e
      and e.message == if name.contains("\u{200b}") { naming.has_invisible } else { name_is_taken }
  })
}

test "someone can be invited again under a name that an older release allowed" {
  var db = State {}
  db.names.insert("first", "Ann")
  db.names.insert("second", "Ann\u{fffc}")
  expect objection_to(db, "Ann", "first") is none
  expect objection_to(db, "Ann\u{fffc}", "second") is none
  expect objection_to(db, "Ann\u{fffc}", "first") is not none
}
