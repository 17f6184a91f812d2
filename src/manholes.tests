// The first of these call the server directly, as anyone could. The rest use the page.
import calls { Edit }
import tasks
import test_tabs { BrowserTab, css }
import extra/data_table { Query }
import server/scenarios { TestClient, anonymous, becomes_true, kill, start }
import ../share/plan { Leg, Plan, mill_lane }
import ../share/run { report }
import ./corrections
import ./helpers {
  Meanwhile, add_mill_lane, choose_again, column, distance_field, downloaded, edit_to, fill_in,
  gray, invited, logged, pipe, red, sample_street, signed_in, texts_in_pipe, without_last_pipe,
}
import ./main { play }
import ./runs
import ./streets
import ./surveys

with scenarios

// Each pipe's name, how much of it is unseen, and how many runs it has.
fn pipes_of(reader: TestClient, street_id: Str) -> List<Text> {
  found = reader.send(Server.surveys.of_street(street_id))
  found.pipes.map(it => "{it.coverage.pipe.name()} {it.coverage.unseen()} {it.run_count}")
}

fn correction_count(reader: TestClient, street_id: Str) -> Int {
  reader.send(Server.corrections.list(street_id)).size
}

test "a pipe is split twice under one run, and an edit can move those manholes or take them out" {
  play(() => {
    (sue, id) = sample_street()
    unseen: Meters = 85
    sue.send(Server.manholes.put_in(id, pipe("MH1>MH2", 42), 0, "MH1A", 12, "MH1"))
    sue.send(Server.manholes.put_in(id, pipe("MH1A>MH2", 30), 1, " MH1B ", 10, "MH1A"))
    inked: List<Text> = ["MH1 to MH1A 0.0 1", "MH1A to MH1B 0.0 1", "MH1B to MH2 0.0 1"]
    expect pipes_of(sue, id)[..3] == inked
    expect sue.send(Server.streets.plan_of(id)).legs[..3].map(it => it.length) == [12, 10, 20]
    expect sue.send(Server.surveys.of_street(id)).unseen() == unseen

    expect edit_to(sue, id, "MH1", [(13.1, "MH1A"), (10, "MH1B"), (20, "MH2")], kept: 5) fails e
      and e.message.starts_with("sue's run of 42.0 m from MH1 toward MH2 would no longer fit.")
    edit_to(sue, id, "MH1", [(13, "MH1A"), (10, "MH1B"), (20, "MH2")], kept: 5)
    longer = sue.send(Server.surveys.of_street(id))
    expect pipes_of(sue, id)[..3] == inked and (longer.unseen(), longer.length()) == (unseen, 280.5)
    expect sue.send(Server.runs.list(id))[0].report == report("MH1>MH2", 42, :far_manhole)

    edit_to(sue, id, "MH1", [(13, "MH1A"), (9, "MH1B"), (20, "MH2")], kept: 5)
    expect pipes_of(sue, id)[..3] == inked
    expect sue.send(Server.surveys.of_street(id)).unseen() == unseen

    edit_to(sue, id, "MH1", [(42, "MH2")], kept: 5)
    expect pipes_of(sue, id)[0] == "MH1 to MH2 0.0 1" and correction_count(sue, id) == 5
    expect sue.send(Server.surveys.of_street(id)).unseen() == unseen
  })
}

test "an edit can't put another manhole in a run's way, or take out one that a run ends at" {
  play(() => {
    (sue, id) = sample_street()
    in_the_way = "toward MH2 would have another manhole in its way."
    expect edit_to(sue, id, "MH1", [(12, "X"), (30, "MH2")], kept: 5) fails e
      and e.message.contains(in_the_way)
    sue.send(Server.manholes.put_in(id, pipe("MH1>MH2", 42), 0, "MH1A", 12, "MH1"))
    expect edit_to(sue, id, "MH1", [(12, "X"), (30, "MH2")], kept: 5) fails e
      and e.message.contains(in_the_way)

    run_id = logged(sue, id, report(each("MH1>MH1A", "MH1A>MH2"), 0), version: 1)
    expect edit_to(sue, id, "MH1", [(42, "MH2")], kept: 5) fails e
      and e.message.contains("would no longer fit")
    expect correction_count(sue, id) == 1
    _ = sue.send(Server.runs.withdraw(id, run_id))
    edit_to(sue, id, "MH1", [(42, "MH2")], kept: 5)
  })
}

test "only a supervisor puts in a manhole, strictly inside a pipe and with a name of its own" {
  play(() => {
    (sue, id) = sample_street()
    third = pipe("MH3>MH4", 64)
    putting = Server.manholes.put_in(id, third, 0, "X", 63.9, "MH3")
    expect invited("ann").send(putting) fails e and e.kind is :forbidden
    expect anonymous().send(putting) fails e and e.kind is :signed_out
    for distance in [Meters(0), 64, 64.1, -1, -900_000_000_000_000_000] {
      expect sue.send(
        Server.manholes.put_in(id, third, 0, "X", distance, each("MH3", "MH4"))
      ) fails e and e.message.ends_with("Enter more than 0 m and less than 64.0 m.")
    }

    expect sue.send(Server.manholes.put_in(id, third, 0, "mh5", 30, "MH3")) fails e
      and e.message == "Another manhole has this name. Crews need to tell them apart."
    expect sue.send(Server.manholes.put_in(id, third, 0, "X", 30, "MH5")) fails e
      and e.message == "Choose the end that you measured from."
    expect correction_count(sue, id) == 0

    sue.send(putting)
    expect sue.send(Server.corrections.list(id)).flat_map(it => copy it.changes)
      == [:put_in(pipe("MH3>X", 63.9), pipe("X>MH4", 0.1))]
  })
}

test "a manhole can make a street's fiftieth pipe, and no more" {
  play(() => {
    admin = signed_in("admin")
    legs = List.filled_by(49, i => Leg { id: -1 - i, length: 10, manhole: "{i + 1}" })
    id = admin.send(Server.streets.add(Plan { name: "Long Road", top_manhole: "0", legs }))
    admin.send(Server.manholes.put_in(id, pipe("0>1", 10), 0, "X", 5, "0"))
    expect admin.send(Server.manholes.put_in(id, pipe("1>2", 10), 0, "Y", 5, "1")) fails e
      and e.message == "Long Road already has 50 pipes, which is the most that a street can have."
    expect correction_count(admin, id) == 1
  })
}

test "runs stay with their manholes, even if those swap names" {
  play(() => {
    (id, ann, admin) = (add_mill_lane(), invited("ann"), signed_in("admin"))
    _ = logged(ann, id, report("A>B", 10))
    for (manhole, version, name) in [("A", 0, " X "), ("C", 0, "A"), ("X", 1, "C")] {
      expect admin.send(Server.manholes.rename(id, manhole, version, name))
    }

    expect pipes_of(ann, id) == ["C to B 30.0 1", "B to A 25.5 0", "A to D 60.0 0"]
    expect ann.send(Server.runs.list(id))[0].report == report("A>B", 10)
    expect ann.send(Server.corrections.list(id)).flat_map(it => copy it.changes)
      == [:manhole_renamed("A", "X"), :manhole_renamed("C", "A"), :manhole_renamed("X", "C")]
  })
}

test "an edit goes by today's names, and a name that it brings back is another manhole" {
  play(() => {
    (id, ann, admin) = (add_mill_lane(), invited("ann"), signed_in("admin"))
    _ = logged(ann, id, report("C>D", 10))
    _ = admin.send(Server.manholes.rename(id, "D", 0, "X"))
    before = admin.send(Server.streets.plan_of(id))
    expect admin.send(Server.streets.correct(id, Edit.of(before, mill_lane()))) fails e
      and e.message.starts_with("ann's run of 10.0 m from C toward D (now X) would no longer fit.")

    var after = copy before
    after.legs[1].length = 20
    after.top_manhole = "D"
    _ = admin.send(Server.streets.correct(id, Edit.of(before, after)))
    expect pipes_of(ann, id) == ["D to B 40.0 0", "B to C 20.0 0", "C to X 50.0 1"]
  })
}

test "only a supervisor renames a manhole, to a name of its own, and the same name lists nothing" {
  play(() => {
    (sue, id) = sample_street()
    renaming = Server.manholes.rename(id, "MH3", 0, "X")
    expect invited("ann").send(renaming) fails e and e.kind is :forbidden
    expect anonymous().send(renaming) fails e and e.kind is :signed_out
    for taken in ["mh4", " MH1"] {
      expect sue.send(Server.manholes.rename(id, "MH3", 0, taken)) fails e
        and e.message == "Another manhole has this name. Crews need to tell them apart."
    }

    expect sue.send(Server.manholes.rename(id, "MH3", 0, "M\u{200b}H7")) fails e
      and e.message.starts_with("That name has an invisible character in it.")
    for same in ["MH3", " MH3 "] {
      expect not sue.send(Server.manholes.rename(id, "MH3", 0, same))
    }

    expect correction_count(sue, id) == 0
    expect sue.send(Server.manholes.rename(id, "MH3", 0, "mh3")) and correction_count(sue, id) == 1
  })
}

test "a manhole isn't renamed if it has been renamed since it was chosen, but its neighbor is" {
  play(() => {
    (id, admin) = (add_mill_lane(), signed_in("admin"))
    late = Server.manholes.rename(id, "B", 0, "Y")
    _ = admin.send(Server.manholes.rename(id, "B", 0, "X"))
    expect admin.send(late) fails e and e.kind is :invalid

    (manhole, version) = each(("X", 1), ("C", 0))
    _ = admin.send(Server.manholes.rename(id, manhole, version, "B"))
    expect admin.send(late) fails e
      and e.message == "That manhole has changed since you chose it. Choose the manhole again."
    expect correction_count(admin, id) == 2 and admin.send(Server.manholes.rename(id, "A", 0, "Y"))
  })
}

test "a run or a manhole for a pipe that has changed is refused, and one for another pipe isn't" {
  meanwhile = Meanwhile.all[each(0..Meanwhile.all.size)]
  play(() => {
    (id, admin) = (add_mill_lane(), signed_in("admin"))
    meanwhile.happen(admin, id)
    count = correction_count(admin, id)
    expect admin.send(Server.runs.log(id, report("B>C", 5), 0)) fails e
      and e.message.ends_with("Choose the pipe again.")
    expect admin.send(Server.manholes.put_in(id, pipe("B>C", 25.5), 0, "Y", 5, "B")) fails e
      and e.message == "That pipe has changed since you chose it. Choose the pipe again."
    expect admin.send(Server.runs.list(id)).is_empty() and correction_count(admin, id) == count

    untouched = match meanwhile {
      :split | :split_and_joined | :lower_renamed_and_back => "A>B"
      :upper_renamed => "C>D"
      :names_swapped => return
    }

    _ = logged(admin, id, report(untouched, 5))
  })
}

test "if a run is logged just as its pipe is split twice, it's kept whole or refused" {
  play(() => {
    (id, ann) = (add_mill_lane(), invited("ann"))
    (admin, sue) = (signed_in("admin"), invited("sue", :supervisor))
    statuses = simulate(only: [], () => tasks.map_index(3, i => match i {
      0 => ann.post_call(Server.runs.log(id, report("A>B", 25), 0)).status()
      1 => admin.post_call(Server.manholes.put_in(id, pipe("A>B", 40), 0, "X", 30, "A")).status()
      else => sue.post_call(Server.manholes.put_in(id, pipe("A>B", 40), 0, "Y", 20, "A")).status()
    }))

    expect correction_count(ann, id) == 1
    expect pipes_of(ann, id)[..2] == match statuses[..] {
      [200, 200, 400] => ["A to X 5.0 1", "X to B 10.0 0"]
      [200, 400, 200] => ["A to Y 0.0 1", "Y to B 15.0 1"]
      [400, 200, 400] => ["A to X 30.0 0", "X to B 10.0 0"]
      [400, 400, 200] => ["A to Y 20.0 0", "Y to B 20.0 0"]
      else => panic("just one manhole goes in")
    }
  })
}

test "if two manholes are given one name at the same moment, just one gets it" {
  play(() => {
    (id, admin, sue) = (add_mill_lane(), signed_in("admin"), invited("sue", :supervisor))
    statuses = simulate(only: [], () => tasks.map_index(2, i => if i == 0 {
      admin.post_call(Server.manholes.rename(id, "D", 0, "x")).status()
    } else {
      sue.post_call(Server.manholes.put_in(id, pipe("A>B", 40), 0, "X", 20, "A")).status()
    }))

    expect statuses.sorted() == [200, 400] and correction_count(sue, id) == 1
  })
}

test "a manhole is put in once, even if the server crashes or its disk fails" {
  play(() => {
    (id, admin) = (add_mill_lane(), signed_in("admin"))
    _ = logged(admin, id, report("A>B", 25))
    same_call = admin.with_header("idempotency-key", "first-manhole")
    putting = Server.manholes.put_in(id, pipe("A>B", 40), 0, "X", 20, "A")
    _ = simulate(() => same_call.post_call(putting))
    same_call.send(putting)
    kill()
    start([])
    expect pipes_of(admin, id)[..2] == ["A to X 0.0 1", "X to B 15.0 1"]
    expect correction_count(admin, id) == 1
  })
}

// ## The summary and the log

fn listed_runs(tab: BrowserTab) -> List<Text> { tab.texts(css("tbody .card-top")) }

test "a run that went beyond a new manhole is in both pipes, and in the log once" with test_tabs {
  play(() => {
    (sue, id) = sample_street()
    sue.send(Server.manholes.put_in(id, pipe("MH2>MH3", 56.5), 0, "MH2A", 10, "MH2"))
    tab = sue.open_tab("/")
    expect texts_in_pipe(tab, 2, ".caption > *")
      == ["MH2 to MH2A 10.0 m", "Seen right through from MH2.", "1 run"]
    expect texts_in_pipe(tab, 2, ".annotation") == []
    expect texts_in_pipe(tab, 3, ".caption > *")
      == ["MH2A to MH3 46.5 m", "The runs met, and overlap by 2.5 m.", "2 runs"]
    expect texts_in_pipe(tab, 3, gray) == ["Roots 11.4 m from MH2A, passed by a later run"]
    expect texts_in_pipe(tab, 3, red) == ["Roots 37.6 m from MH3"]
    expect tab.texts(css(".figures dd"))[3] == "9"

    tab.click("2 runs in MH2A to MH3")
    expect listed_runs(tab) == ["No. 3", "No. 2"]
    tab.back()
    tab.click("1 run in MH2 to MH2A")
    expect tab.texts(css("tbody tr > *"))[..4]
      == ["No. 2", "MH2 to MH2A MH2A to MH3", "MH2 toward MH3", "21.4 m"]
    expect tab.count(css(`.ink[style*="width: 100%"], .ink[style*="width: 24.52%"]`)) == 2

    tab.visit("/streets/{id}/runs?search=MH2A")
    expect listed_runs(tab) == ["No. 3", "No. 2"]
    tab.visit("/streets/{id}/runs?sort=-pipe")
    expect listed_runs(tab)[6..] == ["No. 3", "No. 2", "No. 1"]
    tab.visit("/streets/{id}/runs?sort=pipe")
    lines = downloaded(tab)
    expect lines.map(line => line[..1].to_int() else 0) == [1, 2, 3, 4, 5, 6, 7, 8, 9]
    expect lines[1].starts_with("2,MH2 to MH2A; MH2A to MH3,MH2,21.4,")
      and lines[1].ends_with(",MH3")

    tab.click("Withdraw run 2")
    tab.click("Withdraw it")
    tab.click("Summary")
    expect tab.texts(css(".pipes .gap"))[..2] == ["10.0 m", "8.9 m"]
    expect tab.has_text(css("h1"), "103.9 m of Tanners Row remains unseen")
  })
}

test "a through run is in both pipes if a manhole goes in beyond its reading" with test_tabs {
  play(() => {
    ((sue, street), ann) = (sample_street(), invited("ann"))
    _ = logged(ann, street, report("MH6>MH7", 27.2, :far_manhole))
    sue.send(Server.manholes.put_in(street, pipe("MH6>MH7", 27.5), 0, "X", each(27.2, 27.4), "MH6"))
    tab = ann.open_tab("/")
    expect tab.texts(css("h1")) == [without_last_pipe]
    expect texts_in_pipe(tab, 7, ".verdict") == ["Seen right through from X."]
    tab.click("1 run in X to MH7")
    expect column(tab, 2)[0] == "MH6 to X X to MH7" and column(tab, 4)[0] == "27.2 m"
    expect tab.count(css(`tbody .ink[style*="width: 100%"]`)) == 2
  })
}

test "runs that stopped right at a new manhole each stay in the pipe that they came along"
    with test_tabs {
  play(() => {
    (sue, id) = sample_street()
    sue.send(Server.manholes.put_in(id, pipe("MH4>MH5", 38.5), 0, "MH4A", 24, "MH4"))
    tab = sue.open_tab("/")
    expect texts_in_pipe(tab, 4, ".caption > *")
      == ["MH4 to MH4A 24.0 m", "Seen right through from MH4.", "1 run"]
    expect texts_in_pipe(tab, 5, ".caption > *")
      == ["MH4A to MH5 14.5 m", "Seen right through from MH5.", "1 run"]
    expect texts_in_pipe(tab, 4, red + `[style*="100%"]`) == ["Displaced joint 24.0 m from MH4"]
    expect texts_in_pipe(tab, 5, red) == ["Displaced joint 14.5 m from MH5"]
    expect tab.texts(css(".figures dd"))[2] == "4 of 7"
  })
}

test "a run keeps its manhole when another takes its old name, and after a restart" with test_tabs {
  play(() => {
    (sue, id) = sample_street()
    _ = sue.send(Server.manholes.rename(id, "MH3", 0, "SJ84974101"))
    _ = sue.send(Server.manholes.rename(id, "MH5", 0, "MH3"))
    if each(false, true) {
      kill()
      start([])
    }

    tab = sue.open_tab("/")
    expect tab.texts(css("h1"))
      == ["85.0 m of Tanners Row remains unseen, with the longest gap between SJ84974101 and MH4"]
    expect texts_in_pipe(tab, 3, red).has("Collapse 9.5 m from MH4 Crown has fallen in")
    expect texts_in_pipe(tab, 4, ".annotation")
      == ["Displaced joint 24.0 m from MH4, 14.5 m from MH3"]

    tab.click("2 runs in MH4 to MH3")
    expect listed_runs(tab) == ["No. 7", "No. 6"]
    tab.back()
    tab.click("2 runs in SJ84974101 to MH4")
    expect tab.texts(css("tbody tr > *"))[..4]
      == ["No. 5", "SJ84974101 to MH4", "MH4 toward MH3", "9.5 m"]
    expect tab.texts(css("#corrections tbody li"))
      == ["Manhole MH5 was renamed MH3.", "Manhole MH3 was renamed SJ84974101."]
  })
}

test "a withdrawn run whose manhole was taken out isn't given to another of that name"
    with test_tabs {
  play(() => {
    (id, admin) = (add_mill_lane(), signed_in("admin"))
    _ = admin.send(Server.runs.withdraw(id, logged(admin, id, report("C>D", 5))))
    shorter = Plan { ..mill_lane(), legs: mill_lane().legs[..2] }
    _ = admin.send(Server.streets.correct(id, Edit.of(mill_lane(), shorter)))
    tab = admin.open_tab("/streets/{id}/runs")
    expect column(tab, 2)[0] == "C to D (taken out)"

    if each(true, false) {
      _ = admin.send(Server.streets.correct(id, Edit.of(shorter, mill_lane())))
    } else {
      _ = admin.send(Server.manholes.rename(id, "B", 0, "D"))
    }

    tab.reload()
    expect column(tab, 2)[0] == "C to D (taken out)"
  })
}

fn add_short_street(sue: TestClient) -> Text {
  legs: List<Leg> = [
    Leg { id: 0, length: 40, manhole: "B" },
    Leg { id: 1, length: 30, manhole: "C" },
  ]
  sue.send(Server.streets.add(Plan { ..mill_lane(), legs }))
}

test "a run whose manhole was taken out isn't given to a later edit's namesake, even in its place"
    with test_tabs {
  (is_struck, is_in_its_place) = (each(true, false), each(false, true))
  play(() => {
    (sue, ann) = (invited("sue", :supervisor), invited("ann"))
    id = add_short_street(sue)
    run_id = logged(ann, id, report("B>C", 12, :collapse))
    expect if is_struck {
      sue.send(Server.runs.strike_out(id, run_id, "Wrong street"))
    } else {
      ann.send(Server.runs.withdraw(id, run_id))
    }

    edit_to(sue, id, "A", [(40, "B")])
    if is_in_its_place {
      edit_to(sue, id, "A", [(40, "B"), (30, "C")])
    } else {
      edit_to(sue, id, "C", [(20, "A"), (40, "B")])
    }

    if each(false, true) {
      kill()
      start([])
    }

    tab = ann.open_tab("/streets/{id}/runs")
    expect column(tab, 2)[0] == "B to C (taken out)" and tab.count(css("tbody .bar")) == 0
    expect downloaded(tab)[0].starts_with("1,B to C (taken out),B,12.0,Collapse,")
    for name in ["A to B", "B to C", "C to A", "B to C (taken out)"] {
      tab.visit("/streets/{id}/runs?filter={Query {}.with_filter("pipe", name, true).filter}")
      expect listed_runs(tab).size == if name.ends_with("(taken out)") { 1 } else { 0 }
    }
  })
}

// ## The supervisor's forms

const name_field = "Name of the new manhole"
const how_far_field = "Its distance from one end, in meters"

fn describe_manhole(tab: BrowserTab, chosen: Str, name: Str, distance: Str, from: Str) {
  tab.type("Pipe that it's in", chosen)
  tab.type(name_field, name)
  tab.type(how_far_field, distance)
  tab.click("From {from}")
}

test "a supervisor puts in a manhole, open pages follow, and a crew goes in at it" with test_tabs {
  play(() => {
    ((sue, id), ann) = (sample_street(), invited("ann"))
    (summary, log) = (ann.open_tab("/"), ann.open_tab("/streets/{id}/runs"))
    expect not summary.is_visible("Manholes")
    office = sue.open_tab("/")
    office.click("Manholes")
    describe_manhole(office, "MH3 to MH4 (64.0 m)", "MH3A", "34.0", "MH4")
    office.set_network(each(:ok, :lost_reply(1)))
    office.click("Put it in")
    expect becomes_true(20s, () => office.is_visible("The manhole has been put in."))

    headline = "85.0 m of Tanners Row remains unseen, with the longest gap between MH6 and MH7"
    expect becomes_true(2s, () => summary.texts(css("h1")) == [headline])
    expect texts_in_pipe(summary, 3, ":is(h3, .gap)") == ["MH3 to MH3A 30.0 m", "11.8 m"]
    expect texts_in_pipe(summary, 4, ":is(h3, .gap)") == ["MH3A to MH4 34.0 m", "24.5 m"]
    expect becomes_true(2s, () => log.count(css("#corrections tbody tr")) == 1)
    expect log.texts(css("#corrections tbody tr > *"))[1..] == [
      "sue",
      "279.5 m to 279.5 m",
      "Manhole MH3A was put in, 30.0 m from MH3 and 34.0 m from MH4.",
    ]

    van = ann.open_tab("/streets/{id}/new-run")
    fill_in(van, "MH3 to MH3A (30.0 m)", "MH3, going downstream", "30.1", "Roots")
    van.click("Add to the log")
    expect van.is_visible("That's longer than the pipe, which is 30.0 m. Nothing was logged.")
    van.click("MH3A, going upstream")
    van.type(distance_field, "11.8")
    van.click("Add to the log")
    expect van.has_text(css("h1"), "73.2 m of Tanners Row remains unseen")
    expect texts_in_pipe(van, 3, gray) == []
    expect texts_in_pipe(van, 3, red)
      == ["Roots 18.2 m from MH3, 11.8 m from MH3A Under the plane tree"]
  })
}

test "each form for manholes says at which field it's wrong, and a crew gets neither"
    with test_tabs {
  play(() => {
    (sue, id) = sample_street()
    expect invited("ann")
      .open_tab("/streets/{id}/manholes")
      .is_visible("Only a supervisor can put in or rename a manhole.")

    tab = sue.open_tab("/streets/{id}/manholes")
    describe_manhole(tab, "MH3 to MH4 (64.0 m)", "mh5", "64", "MH3")
    tab.click("Put it in")
    expect tab.has_text(css(".field-error"), "inside the pipe") and tab.is_focused(how_far_field)
    tab.type(how_far_field, "30")
    tab.click("Put it in")
    expect tab.has_text(css(".field-error"), "Another manhole has") and tab.is_focused(name_field)

    // MH3 is an end of this pipe too.
    tab.type("Pipe that it's in", "MH2 to MH3 (56.5 m)")
    expect not tab.is_checked("From MH3")

    tab.type("Manhole to rename", "MH3")
    for refused in ["mh4", "\u{a0}", "x".repeat(17)] {
      tab.type("Its new name", refused)
      tab.click("Rename it")
      expect tab.is_focused("Its new name")
    }

    tab.type("Its new name", "MH3")
    tab.click("Rename it")
    expect tab.is_visible("That's its name already, so nothing has changed.")
    expect correction_count(sue, id) == 0

    tab.click("Manholes")
    tab.type("Manhole to rename", "MH3")
    tab.type("Its new name", "mh3")
    tab.click("Rename it")
    expect tab.has_text(css("h1"), "between mh3 and MH4") and correction_count(sue, id) == 1
  })
}

test "a supervisor whose pipe has been split or corrected has to choose it again" with test_tabs {
  (is_split, is_sent_late) = (each(true, false), each(true, false))
  play(() => {
    (sue, id) = sample_street()
    tab = signed_in("admin").open_tab("/streets/{id}/manholes")
    describe_manhole(tab, "MH3 to MH4 (64.0 m)", "MH3B", "20.0", "MH3")
    if is_sent_late {
      tab.set_network(:late_request(5s))
      tab.click("Put it in")
    }

    if is_split {
      sue.send(Server.manholes.put_in(id, pipe("MH3>MH4", 64), 0, "MH3A", 30, "MH3"))
    } else {
      edit_to(sue, id, "MH1", [(42, "MH2"), (56.5, "MH3"), (66, "MH4")], kept: 3)
    }

    tab.set_network(:ok)
    scenarios.wait(10s)
    tab.click("Put it in")
    expect tab.texts(css("form .alert")) == [choose_again] and correction_count(sue, id) == 1
    expect tab.value(name_field) == "MH3B" and tab.value(how_far_field) == "20.0"
  })
}

test "a supervisor has to choose a manhole again if its name has gone to another" with test_tabs {
  play(() => {
    (sue, id) = sample_street()
    tab = signed_in("admin").open_tab("/streets/{id}/manholes")
    tab.type("Manhole to rename", "MH3")
    tab.type("Its new name", "SJ84974103")
    _ = sue.send(Server.manholes.rename(id, "MH3", 0, "X"))
    _ = sue.send(Server.manholes.rename(id, "MH5", 0, "MH3"))
    scenarios.wait(2s)
    if each(true, false) { tab.reload() }
    tab.click("Rename it")
    expect tab.is_visible("That manhole has changed since you chose it. Choose the manhole again.")
    expect correction_count(sue, id) == 2
  })
}

test "a supervisor has to choose a manhole again if it was taken out, though its name is back"
    with test_tabs {
  play(() => {
    (sue, admin) = (invited("sue", :supervisor), signed_in("admin"))
    id = add_short_street(sue)
    tab = sue.open_tab("/streets/{id}/manholes")
    tab.type("Manhole to rename", "C")
    tab.type("Its new name", "Q")
    is_sent_late = each(false, true)
    if is_sent_late {
      tab.set_network(:late_request(5s))
      tab.click("Rename it")
    }

    edit_to(admin, id, "A", [(40, "B")])
    edit_to(admin, id, "C", [(20, "A"), (40, "B")])
    tab.set_network(:ok)
    scenarios.wait(10s)
    if not is_sent_late { tab.click("Rename it") }
    expect tab.screen().contains("That manhole has changed since you chose it. Choose the manhole")
    expect sue.send(Server.streets.plan_of(id)).manholes() == ["C", "A", "B"]
    expect correction_count(sue, id) == 2

    tab.type("Manhole to rename", "C")
    tab.click("Rename it")
    expect sue.send(Server.streets.plan_of(id)).manholes() == ["Q", "A", "B"]
  })
}

test "an edit that was begun before a manhole was put in doesn't take it out" with test_tabs {
  play(() => {
    (sue, id) = sample_street()
    tab = signed_in("admin").open_tab("/streets/{id}/edit")
    tab.type("Pipe 6, in meters", "30")
    sue.send(Server.manholes.put_in(id, pipe("MH3>MH4", 64), 0, "MH3A", 30, "MH3"))
    scenarios.wait(2s)
    for _ in 0..2 { tab.click("Save the street") }  // The first press only shows the other change.
    expect sue.send(Server.streets.plan_of(id)).legs.map(it => it.length)
      == [42, 56.5, 30, 34, 38.5, 51, 30]
  })
}
