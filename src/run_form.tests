// The run form: what it logs, what it shows meanwhile, and what it keeps of a crew's typing.
import calls { Edit }
import test_tabs { BrowserTab, css }
import server/scenarios { TestClient, becomes_true }
import ../share/plan { mill_lane }
import ../share/run { Distance, Report, report }
import ./helpers {
  Meanwhile, account_id, add_mill_lane, choose_again, distance_field, edit_to, fill_in, invited,
  last_pipe, logged, pipe, run_form_address, sample_street, sign_in_by_form, signed_in, style_of,
  without_last_pipe,
}
import ./main { play }
import ./manholes
import ./people
import ./runs
import ./streets
import ./surveys

with scenarios, test_tabs

const note_field = "Note, if any"

// ## Logging a run

test "one crew is stopped by roots, and another finishes from the other end" {
  play(() => {
    street = add_mill_lane()
    ann = invited("ann").open_tab("/")
    ann.click("Log a run")
    fill_in(ann, "A to B (40.0 m)", "A, going downstream", "12.5", "Roots")
    expect ann.is_visible("This run adds 12.5 m that nobody has seen, and leaves 27.5 m.")
    ann.click("Add to the log")
    expect ann.address() == "/streets/{street}" and ann.is_visible("Your run is in the log.")

    bo = invited("bo").open_tab("/")
    bo.click("Log a run from B")
    expect bo.is_checked("B, going upstream")
    bo.type(distance_field, "30")
    expect bo.is_visible("This run adds 27.5 m that nobody has seen, and finishes the pipe.")
    expect style_of(bo, ".this-run") == "left:25%;width:75%;"
    expect style_of(bo, ".preview .ink") == "left:0%;width:100%;"  // with Ann's run
    bo.click("Grease")
    bo.type(note_field, "Below the cafe")
    bo.click("Add to the log")
    expect scenarios.becomes_true(2s, () => ann.is_visible("The runs met, and overlap by 2.5 m."))
    expect ann.texts(css(".annotation"))[0] == "Grease 30.0 m from B Below the cafe"
  })
}

test "the form explains a distance that can't be right, and keeps what was typed" {
  play(() => {
    (street, ann) = (add_mill_lane(), invited("ann"))
    tab = ann.open_tab("/streets/{street}/new-run")
    fill_in(tab, "B to C (25.5 m)", "C, going upstream", "25.6", "Roots")
    expect tab.is_visible("25.6 m won't fit in a pipe of 25.5 m.")
    tab.click("Add to the log")
    expect tab.is_visible("That's longer than the pipe, which is 25.5 m. Nothing was logged.")
    expect tab.value(distance_field) == "25.6" and tab.is_focused(distance_field)

    tab.type(distance_field, "-1")
    tab.click("Add to the log")
    expect tab.is_visible("Enter a distance of 0 m or more.")
    expect ann.send(Server.runs.list(street)).is_empty()
  })
}

test "choosing another pipe asks for the starting manhole again" {
  play(() => {
    (street, ann) = (add_mill_lane(), invited("ann"))
    tab = ann.open_tab("/streets/{street}/new-run")
    fill_in(tab, "A to B (40.0 m)", "B, going upstream", "5", "Roots")
    tab.type("Pipe", "B to C (25.5 m)")
    tab.click("Add to the log")
    expect not tab.is_checked("B, going downstream")
    expect tab.texts(css(".field-error")) == ["Choose the manhole where the camera went in."]
    expect ann.send(Server.runs.list(street)).is_empty()
  })
}

test "a run that got right through is logged once, whatever the network does" {
  play(() => {
    (street, ann) = (add_mill_lane(), invited("ann"))
    tab = ann.open_tab("/streets/{street}/new-run")
    fill_in(tab, "C to D (60.0 m)", "D, going upstream", "", "Reached far manhole")
    expect tab.attribute(distance_field, "placeholder") == "60.0"
    expect tab.is_visible("This run adds 60.0 m that nobody has seen, and finishes the pipe.")
    tab.set_network(each(:lost_request(1), :lost_reply(1), :repeat(5s)))
    tab.click("Add to the log")
    scenarios.wait(45s)
    listed = ann.send(Server.runs.list(street))
    expect listed.map(it => copy it.report) == [report("D>C", 60, :far_manhole)]
  })
}

test "a slip onto the far manhole doesn't leave the whole pipe as the distance" {
  play(() => {
    (street, ann) = (add_mill_lane(), invited("ann"))
    tab = ann.open_tab(run_form_address(street, "A>B", from: "A"))
    tab.click("Reached far manhole")
    tab.click("Roots")
    tab.click("Add to the log")
    expect ann.send(Server.runs.list(street)).is_empty() and tab.is_focused(distance_field)
  })
}

// Mill Lane's first two pipes are 40 m and 25.5 m long.
table Entry  | field: Str     | text: Str {
  long_pipe  | "Pipe"         | "A to B (40.0 m)"
  short_pipe | "Pipe"         | "B to C (25.5 m)"
  distance   | distance_field | "25.5"
  erase      | distance_field | ""
  roots      | ""             | "Roots"
  through    | ""             | "Reached far manhole"
}

// The run that a crew means by these entries, if it's a whole one that fits. It goes in at B.
fn meant_by(entries: [Entry]) -> Report? {
  pipe = try entries.last_where(it => it is :long_pipe | :short_pipe)
  stop = try entries.last_where(it => it is :roots | :through)
  has_distance = entries.last_where(it => it is :distance | :erase) is some(:distance)
  match (pipe, stop, has_distance) {
    (:long_pipe, :roots, true) => report("B>A", 25.5)
    (:long_pipe, :through, false) => report("B>A", 40, :far_manhole)
    (:short_pipe, :roots, true) => report("B>C", 25.5)
    (:short_pipe, :through, _) => report("B>C", 25.5, :far_manhole)
    else => none
  }
}

fn each_entry() -> Entry { Entry.all[each(0..Entry.all.size)] }

test "the form logs what the crew last entered, after any three entries" {
  set_time_limit(3m)
  entries = [each_entry(), each_entry(), each_entry()]
  play(() => {
    (street, crew) = (add_mill_lane(), signed_in("admin"))
    tab = crew.open_tab(run_form_address(street, "A>B"))
    for entry in entries {
      if entry.field.is_empty() { tab.click(entry.text) } else { tab.type(entry.field, entry.text) }
    }

    tab.click(css(`input[value="B"]`))
    tab.click("Add to the log")
    expect crew.send(Server.runs.list(street)).first()?.report == meant_by([:long_pipe] + entries)
  })
}

// ## A run that got right through, and the preview

test "a through run may be 1.0 m short and no more, and a blank is the pipe's length" {
  (typed, kept) = each(("26.5", Distance(26.5)), ("", Distance(27.5)))
  play(() => {
    ((_, street), ann) = (sample_street(), invited("ann"))
    tab = ann.open_tab("/streets/{street}/new-run")
    fill_in(tab, last_pipe, "MH7, going upstream", "26.4", "Reached far manhole")
    expect tab.is_visible("26.4 m is too short to reach MH6, which is 27.5 m away.")
    expect tab.count(css(".this-run")) == 0
    tab.click("Add to the log")
    expect tab.has_text(css(".field-error"), "27.5 m") and tab.is_focused(distance_field)
    expect ann.send(Server.runs.list(street)).size == 9

    tab.type(distance_field, typed)
    tab.click("Add to the log")
    expect tab.texts(css("h1")) == [without_last_pipe]
    expect ann.send(Server.runs.list(street))[9..].map(it => copy it.report)
      == [report("MH7>MH6", kept, :far_manhole)]
  })
}

test "the form shows what a run would add with the stop that's chosen now" {
  play(() => {
    (_, street) = sample_street()
    tab = invited("ann").open_tab("/streets/{street}/new-run")
    stopped = "This run adds 27.2 m that nobody has seen, and leaves 0.3 m."
    fill_in(tab, last_pipe, "MH6, going downstream", "27.2", "Roots")
    expect tab.is_visible(stopped) and tab.texts(css(".preview .gap")) == ["0.3 m"]

    tab.click("Reached far manhole")
    match each("stay", "reload", "leave") {
      "reload" => tab.reload()
      "leave" => {
        tab.click("Summary")
        tab.back()
      }
      else => {}
    }

    expect tab.is_checked("Reached far manhole") and tab.value(distance_field) == "27.2"
    expect tab.is_visible("This run adds 27.5 m that nobody has seen, and finishes the pipe.")
    expect tab.count(css(".preview .gap")) == 0
    expect style_of(tab, ".this-run") == "left:0%;width:100%;"

    tab.click("Roots")
    expect tab.is_visible(stopped) and tab.texts(css(".preview .gap")) == ["0.3 m"]
    expect style_of(tab, ".this-run") == "left:0%;width:98.91%;"
    tab.click("Add to the log")
    expect tab.has_text(css("h1"), "57.8 m of Tanners Row remains unseen")
  })
}

test "a distance that can't be read adds nothing, and only a blank is the pipe's length" {
  play(() => {
    (_, street) = sample_street()
    tab = invited("ann").open_tab("/streets/{street}/new-run")
    for unreadable in ["12.25", "27,2", "abc", "\u{200b}"] {
      fill_in(tab, last_pipe, "MH6, going downstream", unreadable, "Reached far manhole")
      expect tab.texts(css(".preview > p")) == ["27.5 m unseen. No camera has been in yet."]
      expect tab.texts(css(".preview .bar > *")) == ["27.5 m"]
    }

    tab.type(distance_field, each("", " "))
    expect tab.is_visible("This run adds 27.5 m that nobody has seen, and finishes the pipe.")
    tab.click("Roots")
    tab.click("Add to the log")
    expect tab.count(css(".field-error")) == 1 and tab.is_focused(distance_field)
  })
}

// What a distance may be typed with, on purpose or not.
table Key   | text: Str {
  whole     | "27"
  digit     | "2"
  tenths    | ".5"
  point     | "."
  comma     | ","
  minus     | "-"
  unit      | "m"
  space     | " "
  wide      | "\u{3000}"
  invisible | "\u{200b}"
}

type Keys = List<Key> where it.size <= 3

test "the preview promises just what sending the run then does" (keys: Keys, is_through: Bool) {
  set_time_limit(2m)
  play(() => {
    (street, crew) = (add_mill_lane(), signed_in("admin"))
    tab = crew.open_tab(run_form_address(street, "A>B", from: "A"))
    tab.type(distance_field, keys.map(it => Text(it.text)).join(""))
    tab.click(if is_through { "Reached far manhole" } else { "Roots" })
    (gap, sentence) = (tab.texts(css(".preview .gap")), tab.texts(css(".preview > p")).join(""))

    tab.click("Add to the log")
    unseen = crew.send(Server.surveys.of_street(street)).pipes[0].coverage.unseen()
    expect gap.join("") == if unseen == 0 { "" } else { "{unseen} m" }
    promise = if unseen == 40 { "This run adds" } else { "This run adds {40 - unseen} m" }
    expect sentence.starts_with(promise) == (unseen < 40)
  })
}

// ## Addresses

test "the summary's link to the run form names the pipe and its untried end" {
  play(() => {
    (sue, id) = sample_street()
    expect sue.open_tab("/").attribute("Log a run from MH5", "href")
      == run_form_address(id, "MH5>MH6", from: "MH5")
  })
}

test "the run form tells apart two pipes whose names read the same" {
  play(() => {
    (id, admin) = (add_mill_lane(), signed_in("admin"))
    edit_to(admin, id, "A", [(10, "B to C"), (20, "A to B"), (30, "C")])
    tab = admin.open_tab("/streets/{id}/new-run")
    fill_in(tab, "A to B to C (30.0 m)", "C, going upstream", "25", "Roots")
    tab.click("Add to the log")
    expect admin.send(Server.runs.list(id)).map(it => copy it.report) == [report("C>A to B", 25)]
  })
}

test "an earlier release's address, which has just the upper manhole, still opens its pipe" {
  play(() => {
    (id, ann) = (add_mill_lane(), invited("ann"))
    tab = ann.open_tab("/streets/{id}/new-run?pipe=A&from=B")
    tab.type(distance_field, "12.5")
    tab.click("Roots")
    match each("stay", "reload", "back", "link") {
      "reload" => tab.reload()
      "back" => {
        tab.click("Summary")
        tab.back()
      }
      "link" => tab.visit(run_form_address(id, "A>B"))
      else => {}
    }

    tab.click("Add to the log")
    expect ann.send(Server.runs.list(id)).map(it => copy it.report) == [report("B>A", 12.5)]
  })
}

// ## A pipe that changes after it was chosen

type Learning = at_once | by_sending | by_reloading

test "a crew whose pipe is split chooses again, and keeps the rest of the form" {
  learning = Learning.all[each(0..Learning.all.size)]
  play(() => {
    ((sue, id), ann) = (sample_street(), invited("ann"))
    tab = ann.open_tab("/streets/{id}/new-run")
    fill_in(tab, "MH3 to MH4 (64.0 m)", "MH3, going downstream", "25.0", "Roots")
    tab.type(note_field, "Tap root")
    if learning is :by_sending {
      tab.set_network(:late_request(5s))
      tab.click("Add to the log")
    }

    sue.send(Server.manholes.put_in(id, pipe("MH3>MH4", 64), 0, "MH3A", 30, "MH3"))
    tab.set_network(:ok)
    scenarios.wait(10s)
    if learning is :by_reloading { tab.reload() }
    expect tab.texts(css("form .alert")) == [choose_again] and tab.value("Pipe") == ""
    tab.click("Add to the log")
    expect ann.send(Server.runs.list(id)).size == 9
    expect tab.value(distance_field) == "25.0" and tab.is_checked("Roots")
    expect tab.value(note_field) == "Tap root"

    tab.type("Pipe", "MH3 to MH3A (30.0 m)")
    expect tab.count(css("form .alert, .field-error")) == 0
    tab.click("MH3, going downstream")
    tab.click("Add to the log")
    expect ann.send(Server.runs.list(id))[9..].map(it => copy it.report)
      == [Report { ..report("MH3>MH3A", 25), note: "Tap root" }]
  })
}

test "a crew that had left the form when its pipe was split is shown what it had typed" {
  play(() => {
    (sue, id) = sample_street()
    tab = invited("ann").open_tab("/streets/{id}/new-run")
    fill_in(tab, "MH3 to MH4 (64.0 m)", "MH3, going downstream", "25.0", "Roots")
    tab.type(note_field, "Tap root")
    tab.click("Summary")
    sue.send(Server.manholes.put_in(id, pipe("MH3>MH4", 64), 0, "MH3A", 30, "MH3"))
    scenarios.wait(2s)
    tab.back()
    expect tab.is_visible(choose_again) and tab.value("Pipe") == "" and tab.is_checked("Roots")
    expect tab.screen().contains("You had typed: “25.0 Tap root”")
  })
}

test "the run form never turns a chosen pipe into another, however it was chosen" {
  meanwhile = Meanwhile.all[each(0..Meanwhile.all.size)]
  play(() => {
    (id, admin) = (add_mill_lane(), signed_in("admin"))
    tab = admin.open_tab("/")
    if each(true, false) {
      tab.click("Log a run in B to C")
    } else {
      tab.visit("/streets/{id}/new-run?pipe=B")  // as an earlier release's links were
    }

    expect tab.texts(css(".preview h2")) == ["B to C"]
    meanwhile.happen(admin, id)
    scenarios.wait(2s)
    expect tab.is_visible(choose_again) and tab.value("Pipe") == ""
  })
}

test "the run form asks for the pipe again when an edit takes out its far manhole" {
  play(() => {
    (id, admin) = (add_mill_lane(), signed_in("admin"))
    admin.send(Server.manholes.put_in(id, pipe("B>C", 25.5), 0, "X", 20, "B"))
    tab = admin.open_tab("/streets/{id}/new-run")
    fill_in(tab, "B to X (20.0 m)", "B, going downstream", "", "Reached far manhole")
    split = admin.send(Server.streets.plan_of(id))
    _ = admin.send(Server.streets.correct(id, Edit.of(split, mill_lane())))
    expect becomes_true(2s, () => tab.is_visible(choose_again))
  })
}

// ## Leaving the form and coming back

// This starts on any of the sample street's screens.
fn type_a_run(tab: BrowserTab) {
  tab.click("Log a run")
  fill_in(tab, "MH3 to MH4 (64.0 m)", "MH3, going downstream", "25.0", "Roots")
  tab.type(note_field, "Tap root")
}

fn type_and_leave(tab: BrowserTab) {
  type_a_run(tab)
  tab.click("Summary")
}

fn expect_as_typed(tab: BrowserTab) {
  expect tab.texts(css(".preview h2")) == ["MH3 to MH4"] and tab.value("Pipe") != ""
  expect tab.is_checked("MH3, going downstream") and tab.is_checked("Roots")
  expect tab.value(distance_field) == "25.0" and tab.value(note_field) == "Tap root"
  expect tab.is_visible("This run adds 6.8 m that nobody has seen, and leaves 29.5 m.")
}

fn expect_only_quoted(tab: BrowserTab) {
  expect tab.screen().contains("You had typed: “25.0 Tap root”")
  expect tab.value(distance_field) == "" and tab.value(note_field) == ""
}

fn expect_blank(tab: BrowserTab) {
  expect ["Pipe", distance_field, note_field].all(field => tab.value(field) == "")
  expect not tab.is_checked("Roots")
  expect ["typed", "25.0", "Tap root"].all(words => not tab.screen().contains(words))
}

test "a half-typed run outlasts a look at the summary, and is gone once it's logged" {
  play(() => {
    ((_, id), ann) = (sample_street(), invited("ann"))
    tab = ann.open_tab("/")
    type_and_leave(tab)
    tab.click(each("Log a run", "Log a run in MH3 to MH4"))
    expect_as_typed(tab)

    tab.click("Add to the log")
    expect tab.has_text(css("h1"), "78.2 m of Tanners Row remains unseen")
    expect ann.send(Server.runs.list(id))[9..].map(it => copy it.report)
      == [Report { ..report("MH3>MH4", 25), note: "Tap root" }]
    tab.click("Log a run")
    expect_blank(tab)
  })
}

test "a half-typed run's distance and note are only quoted if its pipe was split meanwhile" {
  play(() => {
    (sue, id) = sample_street()
    tab = invited("ann").open_tab("/")
    type_and_leave(tab)
    sue.send(Server.manholes.put_in(id, pipe("MH3>MH4", 64), 0, "MH3A", 30, "MH3"))
    tab.click("Log a run")
    expect_only_quoted(tab)
    expect tab.value("Pipe") == ""
  })
}

test "a half-typed run's distance and note are only quoted after a link for another pipe" {
  play(() => {
    _ = sample_street()
    tab = invited("ann").open_tab("/")
    type_and_leave(tab)
    tab.click("Log a run from MH5")
    expect_only_quoted(tab)
    expect tab.is_checked("MH5, going downstream") and not tab.is_checked("Roots")
  })
}

test "a half-typed run that's discarded doesn't come back, and isn't logged" {
  play(() => {
    ((_, id), ann) = (sample_street(), invited("ann"))
    tab = ann.open_tab("/")
    type_and_leave(tab)
    tab.click("Log a run")
    tab.click("Discard")
    expect tab.value(distance_field) == "" and tab.value(note_field) == ""
    expect tab.count(css(`[name="stop"]:checked`)) == 0

    tab.click("Summary")
    tab.click("Log a run")
    expect_blank(tab)
    expect ann.send(Server.runs.list(id)).size == 9
  })
}

test "the notice quotes just the latest typing, and goes for good when it's discarded" {
  play(() => {
    _ = sample_street()
    tab = invited("ann").open_tab("/")
    type_and_leave(tab)
    tab.click("Log a run from MH5")
    tab.type(distance_field, "7.5")
    tab.type(note_field, "Fat")
    tab.click("Summary")
    tab.click("Log a run in MH6 to MH7")
    expect tab.screen().contains("You had typed: “7.5 Fat”")
    expect not tab.screen().contains("25.0 Tap root")

    tab.click("Discard")
    tab.click("Discard them all")
    expect not tab.screen().contains("You had typed")
    tab.click("Summary")
    tab.click("Log a run")
    expect_blank(tab)
  })
}

test "a half-typed run outlasts its crew being disabled and enabled again" {
  play(() => {
    ((sue, _), tab) = (sample_street(), invited("ann").open_tab("/"))
    type_a_run(tab)
    sue.send(Server.people.set_disabled(account_id("ann"), true))
    expect becomes_true(1m, () => tab.is_visible("Your session has ended."))
    sign_in_by_form(tab, "ann", "a-password")
    expect tab.is_visible("That account has been disabled.")

    sue.send(Server.people.set_disabled(account_id("ann"), false))
    sign_in_by_form(tab, "ann", "a-password")
    expect_as_typed(tab)
    tab.click("Add to the log")
    expect tab.has_text(css("h1"), "78.2 m of Tanners Row remains unseen")
  })
}

test "typing belongs to one account and one street, on one device" {
  play(() => {
    ((_, id), ann, _) = (sample_street(), invited("ann"), invited("bo"))
    tab = ann.open_tab("/")
    type_and_leave(tab)
    expect_blank(ann.open_tab("/streets/{id}/new-run", browser: "phone"))
    tab.visit("/streets/{add_mill_lane()}/new-run")
    expect_blank(tab)

    for name in ["bo", "ann"] {
      tab.click("Sign out")
      sign_in_by_form(tab, name, "a-password")
      tab.visit("/streets/{id}")
      tab.click("Log a run")
      if name == "ann" { expect_as_typed(tab) } else { expect_blank(tab) }
    }
  })
}

type Mishap = reply_lost | request_lost | left_while_sending

test "a run that's sent on a bad connection comes back just if it wasn't logged" {
  mishap = Mishap.all[each(0..Mishap.all.size)]
  play(() => {
    ((_, id), ann) = (sample_street(), invited("ann"))
    tab = ann.open_tab("/")
    type_and_leave(tab)
    tab.click("Log a run")
    tab.set_network(match mishap {
      :reply_lost => :lost_reply(100)
      :request_lost => :lost_request(100)
      :left_while_sending => :late_request(5s)
    })

    tab.click("Add to the log")
    tab.set_network(:ok)
    if mishap is :left_while_sending { tab.back() } else { tab.visit("/streets/{id}") }
    scenarios.wait(1m)
    tab.click("Log a run")
    scenarios.wait(1m)
    expect ann.send(Server.runs.list(id)).size == if mishap is :request_lost { 9 } else { 10 }
    if mishap is :request_lost { expect_as_typed(tab) } else { expect_blank(tab) }
  })
}

// ## Any comings and goings

// A summary of Mill Lane has these links once its first and last pipes each have a run.
table Way   | link: Str             | pipe: Str | start: Str {
  plain     | "Log a run"           | ""        | ""
  from_b    | "Log a run from B"    | "A to B"  | "B"
  in_second | "Log a run in B to C" | "B to C"  | ""
  from_c    | "Log a run from C"    | "C to D"  | "C"
  back      | ""                    | ""        | ""
}

table Entrance | pipe: Str | length: Str | start: Str | heading: Str {
  a_down       | "A to B"  | "40.0"      | "A"        | "downstream"
  b_up         | "A to B"  | "40.0"      | "B"        | "upstream"
  b_down       | "B to C"  | "25.5"      | "B"        | "downstream"
  c_down       | "C to D"  | "60.0"      | "C"        | "downstream"
}

// A change is to manhole C, which is renamed and then gets its name back.
type Step = choose(Entrance) | enter | watch_change | reload | come_back(Way, is_changed: Bool)
type Steps = List<Step> where it.size <= 8

// What the crew should see. `pipe` is "" while they're being asked for it again.
data Seen { pipe: Text = "", start: Text = "", typed: Text = "", quoted: Text = "" }

fn Seen.lose_pipe(edit self) {
  if @pipe.contains("C") { (@pipe, @start) = ("", "") }
}

fn Seen.come_back(edit self, way: Way, is_changed: Bool) {
  left = copy self
  if is_changed { @lose_pipe() }
  is_same = match way {
    :back => @pipe == left.pipe
    :plain => @pipe != ""
    else => @pipe == way.pipe and (way.start == "" or way.start == @start)
  }

  if is_same { return }
  (@pipe, @start) = (way.pipe, way.start)
  if @typed != "" { (@typed, @quoted) = ("", copy @typed) }
}

fn Seen.is_on(self, tab: BrowserTab) -> Bool {
  starts = ["A", "B", "C", "D"].filter(it => tab.count(css(`[value="` + it + `"]:checked`)) == 1)
  quotation = if @quoted == "" { "You had typed" } else { "You had typed: “{@quoted}”" }
  tab.texts(css(".preview h2")).join("") == @pipe
    and starts.join("") == @start
    and "{tab.value(distance_field)} {tab.value(note_field)}".trim() == @typed
    and tab.screen().contains(quotation) == (@quoted != "")
}

fn change_c(admin: TestClient, id: Str) {
  for name in ["X", "C"] {
    chosen = copy admin.send(Server.manholes.choices(id)).manholes[2]
    expect admin.send(Server.manholes.rename(id, chosen.name, chosen.version, name))
  }

  scenarios.wait(2s)
}

fn play_steps(steps: [Step]) {
  play(() => {
    (id, admin) = (add_mill_lane(), signed_in("admin"))
    for route in ["A>B", "D>C"] { _ = logged(admin, id, report(route, 1)) }
    tab = admin.open_tab("/streets/{id}/new-run")
    var seen = Seen {}
    for number, step in steps {
      match step {
        :choose(entrance) => {
          tab.type("Pipe", "{entrance.pipe} ({entrance.length} m)")
          tab.click("{entrance.start}, going {entrance.heading}")
          (seen.pipe, seen.start) = (entrance.pipe, entrance.start)
        }
        :enter => {
          tab.type(distance_field, "{number}.5")
          tab.type(note_field, "Note {number}")
          seen.typed = "{number}.5 Note {number}"
        }
        :watch_change => {
          change_c(admin, id)
          seen.lose_pipe()
        }
        :reload => tab.reload()
        :come_back(way, is_changed) => {
          tab.click("Summary")
          if is_changed { change_c(admin, id) }
          if way is :back { tab.back() } else { tab.click(way.link) }
          seen.come_back(way, is_changed)
        }
      }

      expect seen.is_on(tab)
    }
  })
}

test "typing comes back in its fields for just the pipe and manhole that it was for" (
  first: Entrance,
  steps: Steps,
) {
  set_time_limit(2m)
  play_steps([Step.choose(first), :enter] + steps)
}

test "typing stays with its pipe and manhole by every way back to the form, and through a reload" {
  set_time_limit(2m)
  (first, way) = (Entrance.all[each(0..Entrance.all.size)], Way.all[each(0..Way.all.size)])
  play_steps([:choose(first), :enter, :come_back(way, each(false, true)), :reload])
}
