import calls { Edit, Seen }
import tasks
import test_tabs { css }
import server/scenarios { becomes_true, TestClient, anonymous, kill, start }
import ../share/plan { Leg, Pipe, Plan, mill_lane }
import ../share/run { report }
import ./corrections
import ./helpers { add_mill_lane, invited, logged, signed_in, with_first_length }
import ./main { play }
import ./streets

with scenarios

fn trail(reader: TestClient, street_id: Str) -> List<Text> {
  listed = reader.send(Server.corrections.list(street_id))
  listed.map(it => "{it.signature.supervisor} {it.length_before} {it.length_after}")
}

test "every crew reads each correction of a street, and a visitor reads none" {
  play(() => {
    (id, other_id, ann) = (add_mill_lane(), add_mill_lane("Mill Road"), invited("ann"))
    (admin, sue) = (signed_in("admin"), invited("sue", :supervisor))
    expect trail(ann, id) == []
    _ = sue.send(Server.streets.correct(id, Edit.of(mill_lane(), with_first_length(41))))
    _ = admin.send(Server.streets.correct(id, Edit.of(with_first_length(41), mill_lane())))

    expect trail(ann, id) == ["sue 125.5 126.5", "Admin 126.5 125.5"] and trail(ann, other_id) == []
    expect ann.send(Server.corrections.list(id))[0].changes
      == [:resized(Pipe { upper: "A", lower: "B", length: 40 }, 41)]
    expect anonymous().send(Server.corrections.list(id)) fails e and e.kind is :signed_out

    admin.send(Server.streets.delete(id, Seen.of(mill_lane())))
    expect ann.send(Server.corrections.list(id)) fails e and e.kind is :not_found
  })
}

test "a correction that's refused, or that changes nothing, lists nothing" {
  play(() => {
    (id, _, admin) = (add_mill_lane(), add_mill_lane("Mill Road"), signed_in("admin"))
    _ = logged(admin, id, report("A>B", 30))
    for refused in [with_first_length(29), Plan { ..mill_lane(), name: "Mill Road" }] {
      expect admin.send(Server.streets.correct(id, Edit.of(mill_lane(), refused))) fails _
    }

    // A row that's removed from the form and typed in again has a new id.
    var retyped = mill_lane()
    retyped.legs[2].id = 99
    for same in [mill_lane(), Plan { ..mill_lane(), name: " Mill Lane " }, retyped] {
      expect admin.send(Server.streets.correct(id, Edit.of(mill_lane(), same))) == mill_lane()
    }

    expect trail(admin, id) == [] and admin.send(Server.streets.plan_of(id)) == mill_lane()
  })
}

test "if two supervisors correct a street at the same moment, just the one who's saved is listed" {
  play(() => {
    (id, admin, sue) = (add_mill_lane(), signed_in("admin"), invited("sue", :supervisor))
    were_saved = simulate(only: [], () => tasks.map_index(2, i => {
      change = Edit.of(mill_lane(), with_first_length(if i == 0 { 41 } else { 39 }))
      [admin, sue][i].post_call(Server.streets.correct(id, change)).status() == 200
    }))

    expect were_saved[0] != were_saved[1]
    expect trail(sue, id) == [if were_saved[0] { "Admin 125.5 126.5" } else { "sue 125.5 124.5" }]
  })
}

test "a correction is listed once, even if the server crashes or its disk fails" {
  play(() => {
    (id, admin) = (add_mill_lane(), signed_in("admin"))
    same_call = admin.with_header("idempotency-key", "first-correction")
    correcting = Server.streets.correct(id, Edit.of(mill_lane(), with_first_length(41)))
    _ = simulate(() => same_call.post_call(correcting))
    _ = same_call.send(correcting)
    kill()
    start([])
    expect trail(admin, id) == ["Admin 125.5 126.5"]
  })
}

// ## On the page

test "an open log lists each correction, newest first, with all that it changed" with test_tabs {
  play(() => {
    (id, admin, sue) = (add_mill_lane(), signed_in("admin"), invited("sue", :supervisor))
    tab = invited("ann").open_tab("/streets/{id}/runs")
    expect tab.is_visible("No correction has been listed.")

    _ = admin.send(Server.streets.correct(id, Edit.of(mill_lane(), with_first_length(41))))
    scenarios.wait(2h)
    var rebuilt = Plan { ..with_first_length(39.5), name: "Mill Way" }
    rebuilt.legs[2] = Leg { id: 4, length: 12, manhole: "E" }
    _ = sue.send(Server.streets.correct(id, Edit.of(with_first_length(41), rebuilt)))

    expect becomes_true(2s, () => tab.count(css("#corrections tbody tr")) == 2)
    expect tab.texts(css("#corrections tbody tr > :not(:last-child), #corrections tbody li")) == [
      "Mar 1, 2027, 11:00 AM",
      "sue",
      "126.5 m to 77.0 m",
      "The street was renamed from Mill Lane to Mill Way.",
      "A to B went from 41.0 m to 39.5 m.",
      "C to D, of 60.0 m, was removed.",
      "C to E, of 12.0 m, was added.",
      "Mar 1, 2027, 9:00 AM",
      "Admin",
      "125.5 m to 126.5 m",
      "A to B went from 40.0 m to 41.0 m.",
    ]
  })
}

test "an open summary says who last corrected its street, and when" with test_tabs {
  play(() => {
    (other_id, id) = (add_mill_lane("Mill Road"), add_mill_lane())
    (admin, sue) = (signed_in("admin"), invited("sue", :supervisor))
    tab = invited("ann").open_tab(each("/", "/streets/{id}"))
    expect tab.count(css(".corrected")) == 0

    _ = admin.send(Server.streets.correct(id, Edit.of(mill_lane(), with_first_length(41))))
    scenarios.wait(2h)
    _ = sue.send(Server.streets.correct(id, Edit.of(with_first_length(41), mill_lane())))
    expected = "Last corrected by sue on Mar 1, 2027, 11:00 AM. See the corrections"
    expect becomes_true(2s, () => tab.texts(css(".corrected")) == [expected])
    tab.visit("/streets/{other_id}")
    expect tab.count(css(".corrected")) == 0
  })
}

test "a crew can find out why the sample street has lost its unseen pipe" with test_tabs {
  play(() => {
    sue = invited("sue", :supervisor)
    id = sue.send(Server.streets.load_sample())
    office = sue.open_tab("/streets/{id}/edit")
    office.click("Remove pipe 6")
    office.click("Save the street")

    van = invited("ann").open_tab("/")
    expect van.texts(css("h1"))
      == ["57.5 m of Tanners Row remains unseen, with the longest gap between MH3 and MH4"]
    expect van.has_text(css(".corrected"), "Last corrected by sue on Mar 1, 2027, 9:00 AM.")
    van.click("See the corrections")
    expect van.address() == "/streets/{id}/runs#corrections"
    expect van.texts(css("#corrections tbody tr > *")) == [
      "Mar 1, 2027, 9:00 AM",
      "sue",
      "279.5 m to 252.0 m",
      "MH6 to MH7, of 27.5 m, was removed.",
    ]
  })
}
