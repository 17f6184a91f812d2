// The first of these call the server directly, as anyone could. The rest use the page.
import calls { Edit }
import server/scenarios { TestClient, anonymous }
import ../share/plan { mill_lane }
import ../share/run { report }
import ./account { joined, signed_in }
import ./corrections
import ./main { play }
import ./people { invited }
import ./runs { logged }
import ./streets { add_mill_lane }
import ./surveys

with scenarios

// Each pipe's name, how much of it is unseen, and how many runs it has.
fn pipes_of(reader: TestClient, street_id: Str) -> List<Text> {
  found = reader.send(Server.surveys.of_street(street_id))
  found.pipes.map(it => "{it.coverage.pipe.name()} {it.coverage.unseen()} {it.run_count}")
}

fn correction_count(reader: TestClient, street_id: Str) -> Int {
  reader.send(Server.corrections.list(street_id)).size
}

test "runs stay with their manholes, even if those swap names" {
  play(() => {
    (id, ann, admin) = (add_mill_lane(), joined("ann"), signed_in("admin"))
    _ = logged(ann, id, report("A>B", 10))
    for (manhole, version, name) in [("A", 0, " X "), ("C", 0, "A"), ("X", 1, "C")] {
      expect admin.send(Server.manholes.rename(id, manhole, version, name))
    }

    expect pipes_of(ann, id) == ["C to B 30.0 1", "B to A 25.5 0", "A to D 60.0 0"]
    expect ann.send(Server.runs.list(id))[0].report == report("A>B", 10)
    expect ann.send(Server.corrections.list(id)).flat_map(it => copy it.changes)
      == [:manhole_renamed("A", "X"), :manhole_renamed("C", "A"), :manhole_renamed("X", "C")]
  })
}

test "an edit goes by today's names, and a name that it brings back is another manhole" {
  play(() => {
    (id, ann, admin) = (add_mill_lane(), joined("ann"), signed_in("admin"))
    _ = logged(ann, id, report("C>D", 10))
    _ = admin.send(Server.manholes.rename(id, "D", 0, "X"))
    before = admin.send(Server.streets.plan_of(id))
    expect admin.send(Server.streets.correct(id, Edit.of(before, mill_lane()))) fails e
      and e.message.starts_with("ann's run of 10.0 m from C toward D (now X) would no longer fit.")

    var after = copy before
    after.legs[1].length = 20
    after.top_manhole = "D"
    _ = admin.send(Server.streets.correct(id, Edit.of(before, after)))
    expect pipes_of(ann, id) == ["D to B 40.0 0", "B to C 20.0 0", "C to X 50.0 1"]
  })
}

test "only a supervisor renames a manhole, to a name of its own, and the same name lists nothing" {
  play(() => {
    (sue, _) = invited("sue", :supervisor)
    id = sue.send(Server.streets.load_sample())
    renaming = Server.manholes.rename(id, "MH3", 0, "X")
    expect joined("ann").send(renaming) fails e and e.kind is :forbidden
    expect anonymous().send(renaming) fails e and e.kind is :signed_out
    for taken in ["mh4", " MH1", "M\u{200b}H7"] {
      expect sue.send(Server.manholes.rename(id, "MH3", 0, taken)) fails e
        and e.message == "Another manhole has this name. Crews need to tell them apart."
    }

    for same in ["MH3", " MH3 "] {
      expect not sue.send(Server.manholes.rename(id, "MH3", 0, same))
    }

    expect correction_count(sue, id) == 0
    expect sue.send(Server.manholes.rename(id, "MH3", 0, "mh3")) and correction_count(sue, id) == 1
  })
}

test "a manhole isn't renamed if it has been renamed since it was chosen, but its neighbor is" {
  play(() => {
    (id, admin) = (add_mill_lane(), signed_in("admin"))
    late = Server.manholes.rename(id, "B", 0, "Y")
    _ = admin.send(Server.manholes.rename(id, "B", 0, "X"))
    expect admin.send(late) fails e and e.kind is :invalid

    (manhole, version) = each(("X", 1), ("C", 0))
    _ = admin.send(Server.manholes.rename(id, manhole, version, "B"))
    expect admin.send(late) fails e
      and e.message == "That manhole has changed since you chose it. Choose it again."
    expect correction_count(admin, id) == 2 and admin.send(Server.manholes.rename(id, "A", 0, "Y"))
  })
}
