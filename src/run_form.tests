// What the run form keeps of a crew's typing when they leave it and come back.
import test_tabs { BrowserTab, css }
import server/scenarios { TestClient }
import ../share/run { Report, report }
import ./helpers {
  add_mill_lane, distance_field, fill_in, invited, logged, pipe, sample_street, sign_in_by_form,
  signed_in,
}
import ./main { play }
import ./manholes
import ./runs

with scenarios, test_tabs

const note_field = "Note, if any"

// Leaves the tab at the sample street's summary.
fn type_and_leave(tab: BrowserTab) {
  tab.click("Log a run")
  fill_in(tab, "MH3 to MH4 (64.0 m)", "MH3, going downstream", "25.0", "Roots")
  tab.type(note_field, "Tap root")
  tab.click("Summary")
}

fn expect_as_typed(tab: BrowserTab) {
  expect tab.texts(css(".preview h2")) == ["MH3 to MH4"] and tab.value("Pipe") != ""
  expect tab.is_checked("MH3, going downstream") and tab.is_checked("Roots")
  expect tab.value(distance_field) == "25.0" and tab.value(note_field) == "Tap root"
  expect tab.is_visible("This run adds 6.8 m that nobody has seen, and leaves 29.5 m.")
}

fn expect_only_quoted(tab: BrowserTab) {
  expect tab.screen().contains("You had typed: “25.0 Tap root”")
  expect tab.value(distance_field) == "" and tab.value(note_field) == ""
}

fn expect_blank(tab: BrowserTab) {
  expect ["Pipe", distance_field, note_field].all(field => tab.value(field) == "")
  expect not tab.is_checked("Roots")
  expect ["typed", "25.0", "Tap root"].all(words => not tab.screen().contains(words))
}

test "a half-typed run outlasts a look at the summary, and is gone once it's logged" {
  play(() => {
    ((_, id), ann) = (sample_street(), invited("ann"))
    tab = ann.open_tab("/")
    type_and_leave(tab)
    tab.click(each("Log a run", "Log a run in MH3 to MH4"))
    expect_as_typed(tab)

    tab.click("Add to the log")
    expect tab.has_text(css("h1"), "78.2 m of Tanners Row remains unseen")
    expect ann.send(Server.runs.list(id))[9..].map(it => copy it.report)
      == [Report { ..report("MH3>MH4", 25), note: "Tap root" }]
    tab.click("Log a run")
    expect_blank(tab)
  })
}

test "if its pipe has been split meanwhile, the distance and note are only quoted" {
  play(() => {
    (sue, id) = sample_street()
    tab = invited("ann").open_tab("/")
    type_and_leave(tab)
    sue.send(Server.manholes.put_in(id, pipe("MH3>MH4", 64), 0, "MH3A", 30, "MH3"))
    tab.click("Log a run")
    expect_only_quoted(tab)
    expect tab.value("Pipe") == ""
  })
}

test "so they are after a link for another pipe" {
  play(() => {
    _ = sample_street()
    tab = invited("ann").open_tab("/")
    type_and_leave(tab)
    tab.click("Log a run from MH5")
    expect_only_quoted(tab)
    expect tab.is_checked("MH5, going downstream") and not tab.is_checked("Roots")
  })
}

test "typing belongs to one account and one street, on one device" {
  play(() => {
    ((_, id), ann, _) = (sample_street(), invited("ann"), invited("bo"))
    tab = ann.open_tab("/")
    type_and_leave(tab)
    expect_blank(ann.open_tab("/streets/{id}/new-run", browser: "phone"))
    tab.visit("/streets/{add_mill_lane()}/new-run")
    expect_blank(tab)

    for name in ["bo", "ann"] {
      tab.click("Sign out")
      sign_in_by_form(tab, name, "a-password")
      tab.visit("/streets/{id}")
      tab.click("Log a run")
      if name == "ann" { expect_as_typed(tab) } else { expect_blank(tab) }
    }
  })
}

type Mishap = reply_lost | request_lost | left_while_sending

test "a run that's sent on a bad connection comes back just if it wasn't logged" {
  mishap = Mishap.all[each(0..Mishap.all.size)]
  play(() => {
    ((_, id), ann) = (sample_street(), invited("ann"))
    tab = ann.open_tab("/")
    type_and_leave(tab)
    tab.click("Log a run")
    tab.set_network(match mishap {
      :reply_lost => :lost_reply(100)
      :request_lost => :lost_request(100)
      :left_while_sending => :late_request(5s)
    })

    tab.click("Add to the log")
    tab.set_network(:ok)
    if mishap is :left_while_sending { tab.back() } else { tab.visit("/streets/{id}") }
    scenarios.wait(1m)
    tab.click("Log a run")
    scenarios.wait(1m)
    expect ann.send(Server.runs.list(id)).size == if mishap is :request_lost { 9 } else { 10 }
    if mishap is :request_lost { expect_as_typed(tab) } else { expect_blank(tab) }
  })
}

// ## Any comings and goings

// A summary of Mill Lane has these links once its first and last pipes each have a run.
table Way   | link: Str             | pipe: Str | start: Str {
  plain     | "Log a run"           | ""        | ""
  from_b    | "Log a run from B"    | "A to B"  | "B"
  in_second | "Log a run in B to C" | "B to C"  | ""
  from_c    | "Log a run from C"    | "C to D"  | "C"
  back      | ""                    | ""        | ""
}

table Entrance | pipe: Str | length: Str | start: Str | heading: Str {
  a_down       | "A to B"  | "40.0"      | "A"        | "downstream"
  b_up         | "A to B"  | "40.0"      | "B"        | "upstream"
  b_down       | "B to C"  | "25.5"      | "B"        | "downstream"
  c_down       | "C to D"  | "60.0"      | "C"        | "downstream"
}

// A change is to manhole C, which is renamed and then gets its name back.
type Step = choose(Entrance) | enter | watch_change | reload | come_back(Way, is_changed: Bool)
type Steps = List<Step> where it.size <= 8

// What the crew should see. `pipe` is "" while they're being asked for it again.
data Seen { pipe: Text = "", start: Text = "", typed: Text = "", quoted: Text = "" }

fn Seen.lose_pipe(edit self) {
  if @pipe.contains("C") { (@pipe, @start) = ("", "") }
}

fn Seen.come_back(edit self, way: Way, is_changed: Bool) {
  left = copy self
  if is_changed { @lose_pipe() }
  is_same = match way {
    :back => @pipe == left.pipe
    :plain => @pipe != ""
    else => @pipe == way.pipe and (way.start == "" or way.start == @start)
  }

  if is_same { return }
  (@pipe, @start) = (way.pipe, way.start)
  if @typed != "" { (@typed, @quoted) = ("", copy @typed) }
}

fn Seen.is_on(self, tab: BrowserTab) -> Bool {
  starts = ["A", "B", "C", "D"].filter(it => tab.count(css(`[value="` + it + `"]:checked`)) == 1)
  quotation = if @quoted == "" { "You had typed" } else { "You had typed: “{@quoted}”" }
  tab.texts(css(".preview h2")).join("") == @pipe
    and starts.join("") == @start
    and "{tab.value(distance_field)} {tab.value(note_field)}".trim() == @typed
    and tab.screen().contains(quotation) == (@quoted != "")
}

fn change_c(admin: TestClient, id: Str) {
  for name in ["X", "C"] {
    chosen = copy admin.send(Server.manholes.choices(id)).manholes[2]
    expect admin.send(Server.manholes.rename(id, chosen.name, chosen.version, name))
  }

  scenarios.wait(2s)
}

fn play_steps(steps: [Step]) {
  play(() => {
    (id, admin) = (add_mill_lane(), signed_in("admin"))
    for route in ["A>B", "D>C"] { _ = logged(admin, id, report(route, 1)) }
    tab = admin.open_tab("/streets/{id}/new-run")
    var seen = Seen {}
    for number, step in steps {
      match step {
        :choose(entrance) => {
          tab.type("Pipe", "{entrance.pipe} ({entrance.length} m)")
          tab.click("{entrance.start}, going {entrance.heading}")
          (seen.pipe, seen.start) = (entrance.pipe, entrance.start)
        }
        :enter => {
          tab.type(distance_field, "{number}.5")
          tab.type(note_field, "Note {number}")
          seen.typed = "{number}.5 Note {number}"
        }
        :watch_change => {
          change_c(admin, id)
          seen.lose_pipe()
        }
        :reload => tab.reload()
        :come_back(way, is_changed) => {
          tab.click("Summary")
          if is_changed { change_c(admin, id) }
          if way is :back { tab.back() } else { tab.click(way.link) }
          seen.come_back(way, is_changed)
        }
      }

      expect seen.is_on(tab)
    }
  })
}

test "typing comes back in its fields for just the pipe and manhole that it was for" (
  first: Entrance,
  steps: Steps,
) {
  set_time_limit(2m)
  play_steps([Step.choose(first), :enter] + steps)
}

test "that holds for every way back, and through a reload after it" {
  set_time_limit(2m)
  (first, way) = (Entrance.all[each(0..Entrance.all.size)], Way.all[each(0..Way.all.size)])
  play_steps([:choose(first), :enter, :come_back(way, each(false, true)), :reload])
}
