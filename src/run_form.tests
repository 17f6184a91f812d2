// What the run form keeps of a crew's typing when they leave it and come back.
import test_tabs { BrowserTab, css }
import server/scenarios
import ../share/run { Report, report }
import ./account { joined, sign_in_by_form }
import ./main { play }
import ./manholes { pipe, sample_street }
import ./runs { distance_field, fill_in }
import ./streets { add_mill_lane }

with scenarios, test_tabs

const note_field = "Note, if any"

// Leaves the tab at the sample street's summary.
fn type_and_leave(tab: BrowserTab) {
  tab.click("Log a run")
  fill_in(tab, "MH3 to MH4 (64.0 m)", "MH3, going downstream", "25.0", "Roots")
  tab.type(note_field, "Tap root")
  tab.click("Summary")
}

fn expect_as_typed(tab: BrowserTab) {
  expect tab.texts(css(".preview h2")) == ["MH3 to MH4"] and tab.value("Pipe") != ""
  expect tab.is_checked("MH3, going downstream") and tab.is_checked("Roots")
  expect tab.value(distance_field) == "25.0" and tab.value(note_field) == "Tap root"
  expect tab.is_visible("This run adds 6.8 m that nobody has seen, and leaves 29.5 m.")
}

fn expect_only_quoted(tab: BrowserTab) {
  expect tab.screen().contains("You had typed: “25.0 Tap root”")
  expect tab.value(distance_field) == "" and tab.value(note_field) == ""
}

fn expect_blank(tab: BrowserTab) {
  expect ["Pipe", distance_field, note_field].all(field => tab.value(field) == "")
  expect not tab.is_checked("Roots")
  expect ["typed", "25.0", "Tap root"].all(words => not tab.screen().contains(words))
}

test "a half-typed run outlasts a look at the summary, and is gone once it's logged" {
  play(() => {
    ((_, id), ann) = (sample_street(), joined("ann"))
    tab = ann.open_tab("/")
    type_and_leave(tab)
    tab.click(each("Log a run", "Log a run in MH3 to MH4"))
    expect_as_typed(tab)

    tab.click("Add to the log")
    expect tab.has_text(css("h1"), "78.2 m of Tanners Row remains unseen")
    expect ann.send(Server.runs.list(id))[9..].map(it => copy it.report)
      == [Report { ..report("MH3>MH4", 25), note: "Tap root" }]
    tab.click("Log a run")
    expect_blank(tab)
  })
}

test "if its pipe has been split meanwhile, the distance and note are only quoted" {
  play(() => {
    (sue, id) = sample_street()
    tab = joined("ann").open_tab("/")
    type_and_leave(tab)
    sue.send(Server.manholes.put_in(id, pipe("MH3>MH4", 64), 0, "MH3A", 30, "MH3"))
    tab.click("Log a run")
    expect_only_quoted(tab)
    expect tab.value("Pipe") == ""
  })
}

test "so they are after a link for another pipe" {
  play(() => {
    _ = sample_street()
    tab = joined("ann").open_tab("/")
    type_and_leave(tab)
    tab.click("Log a run from MH5")
    expect_only_quoted(tab)
    expect tab.is_checked("MH5, going downstream") and not tab.is_checked("Roots")
  })
}

test "typing belongs to one account and one street, on one device" {
  play(() => {
    ((_, id), ann, _) = (sample_street(), joined("ann"), joined("bo"))
    tab = ann.open_tab("/")
    type_and_leave(tab)
    expect_blank(ann.open_tab("/streets/{id}/new-run", browser: "phone"))
    tab.visit("/streets/{add_mill_lane()}/new-run")
    expect_blank(tab)

    for name in ["bo", "ann"] {
      tab.click("Sign out")
      sign_in_by_form(tab, name, "a-password")
      tab.visit("/streets/{id}")
      tab.click("Log a run")
      if name == "ann" { expect_as_typed(tab) } else { expect_blank(tab) }
    }
  })
}

type Mishap = reply_lost | request_lost | left_while_sending

test "a run that's sent on a bad connection comes back just if it wasn't logged" {
  mishap = Mishap.all[each(0..Mishap.all.size)]
  play(() => {
    ((_, id), ann) = (sample_street(), joined("ann"))
    tab = ann.open_tab("/")
    type_and_leave(tab)
    tab.click("Log a run")
    tab.set_network(match mishap {
      :reply_lost => :lost_reply(100)
      :request_lost => :lost_request(100)
      :left_while_sending => :late_request(5s)
    })

    tab.click("Add to the log")
    tab.set_network(:ok)
    if mishap is :left_while_sending { tab.back() } else { tab.visit("/streets/{id}") }
    scenarios.wait(1m)
    tab.click("Log a run")
    scenarios.wait(1m)
    expect ann.send(Server.runs.list(id)).size == if mishap is :request_lost { 9 } else { 10 }
    if mishap is :request_lost { expect_as_typed(tab) } else { expect_blank(tab) }
  })
}
