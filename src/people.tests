import test_tabs { BrowserTab, css, open_tab }
import server/scenarios { anonymous, checkpoint, start }
import ../share/run { report }
import ./helpers { account_id, invited, logged, mailed_code, sample_street, signed_in }
import ./main { play }
import ./people
import ./reset
import ./runs
import ./surveys

test "an admin invites someone as a supervisor, demotes them, and disables them"
    with scenarios, test_tabs {
  play(() => {
    (office, since) = (signed_in("admin").open_tab("/account"), checkpoint())
    office.click("People")
    office.type("Their name", "ann")
    office.type("Their email", "ann@example.com")
    office.type("Their role", "supervisor")
    office.click("Invite")
    anonymous().send(Server.reset.set_password(mailed_code("ann", since), "a-password"))

    ann = signed_in("ann")
    expect ann.send(Server.people.list()).size == 2
    office.click("Make ann@example.com crew")
    expect ann.send(Server.people.list()) fails e and e.kind is :forbidden
    office.click("Disable ann@example.com")
    expect ann.send(Server.people.list()) fails e and e.kind is :signed_out
  })
}

test "a supervisor can't give a role, or change their equals or an admin" with scenarios {
  play(() => {
    (ann, _) = (invited("ann", :supervisor), invited("bo", :supervisor))
    inviting = Server.people.invite("cy", "cy@example.com", :supervisor)
    expect ann.send(inviting) fails e and e.kind is :forbidden
    for person in ann.send(Server.people.list()) {
      expect ann.send(Server.people.set_disabled(person.id, true)) fails e and e.kind is :forbidden
    }
  })
}

test "an admin can disable another, even the first, but not themselves" with scenarios {
  play(() => {
    (ann, first, ann_id) = (invited("ann", :admin), signed_in("admin"), account_id("ann"))
    ann.send(Server.people.set_disabled(account_id("admin"), true))
    expect first.send(Server.people.list()) fails e and e.kind is :signed_out
    expect ann.send(Server.people.set_disabled(ann_id, true)) fails e and e.kind is :forbidden
  })
}

test "an admin who is added at a later start gets a name of their own" with scenarios {
  play(() => {
    for name in ["ann", "bo"] { start(["ADMIN_EMAIL={name}@example.com"]) }
    everyone = signed_in("bo").send(Server.people.list())
    expect everyone.map(it => copy it.name) == ["Admin", "Admin 2", "Admin 3"]
  })
}

fn invite_by_form(office: BrowserTab, name: Str, email: Str) {
  office.type("Their name", name)
  office.type("Their email", email)
  office.click("Invite")
}

fn listed_people(office: BrowserTab) -> List<Text> { office.texts(css(".list li > div")) }

test "deleting an invitation ends its link, and frees its name" with scenarios, test_tabs {
  play(() => {
    ((sue, _), since) = (sample_street(), checkpoint())
    office = sue.open_tab("/people")
    before = listed_people(office)
    invite_by_form(office, "Cy", "cy@example.com")
    expect listed_people(office) == before + ["Cy (cy@example.com) crew, invited"]
    code = mailed_code("cy", since)

    office.click("Delete cy@example.com")
    expect listed_people(office) == before
    tab = open_tab("/reset#{code}", browser: "phone")
    tab.type("Password", "a-password")
    tab.click("Set password")
    expect tab.is_visible("This link has been used or has expired.")

    invite_by_form(office, "Cy", "cyril@example.com")
    expect listed_people(office) == before + ["Cy (cyril@example.com) crew, invited"]
  })
}

test "an invitation still works after its sender is disabled" with scenarios {
  play(() => {
    ((sue, _), since) = (sample_street(), checkpoint())
    sue.send(Server.people.invite("Di", "di@example.com", :crew))
    signed_in("admin").send(Server.people.set_disabled(account_id("sue"), true))
    anonymous().send(Server.reset.set_password(mailed_code("di", since), "a-password"))
    expect signed_in("di").send(Server.surveys.list()).map(it => copy it.survey.street)
      == ["Tanners Row"]
  })
}

test "with no mail settings, nobody can be invited, but a crew signs in and logs a run"
    with scenarios, test_tabs {
  play(() => {
    ((_, id), _) = (sample_street(), invited("ann"))

    // A test's build would print the mail instead, if no other machine could reach the server.
    online: List<Text> = ["HOST=0.0.0.0", "HOSTS=127.0.0.1", "STET_BEHIND_PROXY=none"]
    start(online + ["SMTP=", "MAIL_FROM=", "SITE_URL="])
    office = signed_in("sue").open_tab("/people")
    before = listed_people(office)
    invite_by_form(office, "Cy", "cy@example.com")
    expect office.is_visible("This site can't send email yet.")
    office.reload()
    expect before.size == 3 and listed_people(office) == before

    ann = signed_in("ann")
    _ = logged(ann, id, report("MH6>MH7", 5))
    expect ann.send(Server.runs.list(id)).size == 10
  })
}
