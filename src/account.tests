import test_tabs { open_tab }
import server/scenarios { anonymous, checkpoint }
import ./helpers {
  add_mill_lane, invited, mailed_code, run_form_address, sign_in_by_form, signed_in,
}
import ./main { play }
import ./people
import ./reset
import ./runs

test "signing in takes the right password, which its owner can change" with scenarios, test_tabs {
  play(() => {
    (_, tab) = (invited("ann"), open_tab("/"))
    sign_in_by_form(tab, "ann", "a-wrong-one")
    expect tab.is_visible("Those details don't match an account.")
    sign_in_by_form(tab, "ann", "a-password")
    tab.visit("/account")
    tab.type("Current password", "a-password")
    tab.type("New password", "another-password")
    tab.click("Change password")
    expect tab.is_visible("Your password has been changed.")
  })
}

test "a stranger can't join, with the page or without it" with scenarios, test_tabs {
  play(() => {
    (tab, since) = (open_tab(each("/", "/streets")), checkpoint())
    expect tab.is_visible("You need an invitation to join. Ask your supervisor for one.")
    expect not tab.is_visible("Create an account")

    for code in [none, some(Text("123456"))] {
      joining = Server.account.join("bo", "bo@example.com", "a-password", code)
      expect anonymous().send(joining) fails e and e.message == "You need an invitation to join."
    }

    anonymous().send(Server.reset.send_link("bo@example.com"))
    scenarios.wait(1m)
    expect since.outgoing_calls("MAIL bo@example.com").is_empty()
    expect anonymous().send(Server.account.sign_in("bo@example.com", "a-password")) fails _
    expect signed_in("admin").send(Server.people.list()).map(it => copy it.name) == ["Admin"]
  })
}

test "an invited crew chooses a password by its link, and logs a run" with scenarios, test_tabs {
  play(() => {
    (street, sue, since) = (add_mill_lane(), invited("sue", :supervisor), checkpoint())
    sue.send(Server.people.invite("Ann", "ann@example.com", :crew))
    tab = open_tab("/reset#{mailed_code("ann", since)}")
    tab.type("Password", "her-own-password")
    tab.click("Set password")
    tab.click("Sign in with it")
    sign_in_by_form(tab, "ann", "her-own-password")

    tab.visit(run_form_address(street, "A>B", from: "A"))
    tab.click("Reached far manhole")
    tab.click("Add to the log")
    expect sue.send(Server.runs.list(street)).map(it => copy it.crew) == ["Ann"]
  })
}

test "nobody is invited under a name that another crew has" with scenarios {
  play(() => {
    _ = invited("ann")
    name = each("ANN", "Ann ", "ann\u{200b}")
    expect signed_in("admin").send(Server.people.invite(name, "bo@example.com", :crew)) fails e
      and e.message == if name.contains("\u{200b}") { naming.has_invisible } else { name_is_taken }
  })
}

test "someone can be invited again under a name that an older release allowed" {
  var db = State {}
  db.names.insert("first", "Ann")
  db.names.insert("second", "Ann\u{fffc}")
  expect objection_to(db, "Ann", "first") is none
  expect objection_to(db, "Ann\u{fffc}", "second") is none
  expect objection_to(db, "Ann\u{fffc}", "first") is not none
}
