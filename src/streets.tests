import tasks
import test_tabs { css }
import server/scenarios { anonymous }
import ../share/plan { mill_lane }
import ../share/run { report }
import ./helpers { add_mill_lane, invited, logged, run_form_address, signed_in, with_first_length }
import ./main { play }
import ./runs
import ./surveys

with scenarios

test "a new server has no streets, and a visitor can't ask" with test_tabs {
  play(() => {
    expect invited("ann").open_tab("/streets").is_visible("There are no streets yet.")
    expect anonymous().send(Server.surveys.list()) fails e and e.kind is :signed_out
  })
}

test "a supervisor describes a street, and is told which manhole's name is taken" with test_tabs {
  play(() => {
    sue = invited("sue", :supervisor)
    tab = sue.open_tab("/")
    tab.click("Add a street")
    tab.type("Street name", " Mill Lane ")
    tab.type("Top manhole", "A")
    tab.type("Pipe 1, in meters", "40")
    tab.type("Manhole below pipe 1", "B ")
    tab.click("Add a pipe")
    tab.type("Pipe 2, in meters", "0")
    tab.type("Manhole below pipe 2", "a")
    tab.click("Add the street")
    expect tab.is_visible("Enter a length from 0.1 to 1,000 m.")

    tab.type("Pipe 2, in meters", "25.5")
    tab.click("Add the street")
    expect tab.is_visible("Two manholes have this name. Crews need to tell them apart.")
    expect tab.is_focused("Manhole below pipe 2")

    tab.type("Manhole below pipe 2", "C")
    tab.click("Add the street")
    saved = sue.send(Server.streets.plan_of(sue.send(Server.surveys.list())[0].id))
    expect saved.name == "Mill Lane"
    expect saved.pipes().map(pipe => "{pipe.name()} {pipe.length}")
      == ["A to B 40.0", "B to C 25.5"]
  })
}

test "a street that's half entered is still there after a reload" with test_tabs {
  play(() => {
    tab = signed_in("admin").open_tab("/new-street")
    tab.type("Street name", "Mill Lane")
    tab.click("Add a pipe")
    tab.type("Pipe 2, in meters", "25.5")
    tab.reload()
    expect tab.value("Street name") == "Mill Lane" and tab.value("Pipe 2, in meters") == "25.5"
  })
}

type Form = new_street | correction | run
type Interruption = reload | back

test "each form comes back as it was left, and can then be saved" with test_tabs {
  (form, interruption) =
    (each(Form.new_street, :correction, :run), each(Interruption.reload, :back))
  play(() => {
    id = add_mill_lane()
    tab = signed_in("admin").open_tab(match form {
      :new_street => "/new-street"
      :correction => "/streets/{id}/edit"
      :run => run_form_address(id, "A>B", from: "B")
    })

    if form is :run {
      tab.click("Reached far manhole")
      tab.type("Note, if any", "Clear")
    } else {
      tab.type("Street name", "Mill Way")
      tab.type("Top manhole", "Z")
      tab.click("Add a pipe")
      for number in 1..=tab.count(css(".leg")) {
        tab.type("Pipe {number}, in meters", "{number}")
        tab.type("Manhole below pipe {number}", "M{number}")
      }
    }

    if interruption is :reload {
      tab.reload()
    } else {
      tab.click("All streets")
      tab.back()
    }

    tab.click(css("form .primary"))
    expect tab.has_text(css("h1"), match form {
      :new_street => "All 3.0 m of Mill Way remains unseen"
      :correction => "All 10.0 m of Mill Way remains unseen"
      :run => "85.5 m of Mill Lane remains unseen"
    })

    tab.click("Add a street")
    expect tab.value("Street name") == "" and tab.count(css(".leg")) == 1
  })
}

test "a street needs a name that no other street has" {
  play(() => {
    admin = signed_in("admin")
    _ = admin.send(Server.streets.add(mill_lane()))
    expect admin.send(Server.streets.add(Plan { ..mill_lane(), name: "mill lane" })) fails e
      and e.message == "mill lane is already in the log."
  })
}

test "a crew can't add, correct or delete a street, with the page or without it" with test_tabs {
  play(() => {
    ann = invited("ann")
    expect not ann.open_tab("/").is_visible("Add a street")
    expect ann.open_tab("/new-street").is_visible("Only a supervisor can add a street.")
    expect ann.send(Server.streets.add(mill_lane())) fails e and e.kind is :forbidden

    (id, same) = (add_mill_lane(), Edit.of(mill_lane(), mill_lane()))
    expect not ann.open_tab("/").is_visible("Edit street")
    expect ann.open_tab("/streets/{id}/edit").is_visible("Only a supervisor can edit a street.")
    expect ann.send(Server.streets.correct(id, same)) fails e and e.kind is :forbidden
    expect ann.send(Server.streets.delete(id, Seen.of(mill_lane()))) fails e
      and e.kind is :forbidden
  })
}

test "a supervisor loads the sample street, once, and a crew can't" with test_tabs {
  play(() => {
    (ann, admin) = (invited("ann"), signed_in("admin"))
    expect not ann.open_tab("/").is_visible("Load the sample street")
    expect ann.send(Server.streets.load_sample()) fails e and e.kind is :forbidden

    tab = admin.open_tab("/")
    tab.click("Load the sample street")
    expect tab.is_visible(
      "85.0 m of Tanners Row remains unseen, with the longest gap between MH3 and MH4"
    )

    expect admin.send(Server.streets.load_sample()) fails e
      and e.message == "Tanners Row is already in the log."
  })
}

test "a pipe can't be made shorter than a run, and making it longer can open a gap" with test_tabs {
  play(() => {
    (id, ann) = (add_mill_lane(), invited("ann"))
    _ = logged(ann, id, report("A>B", 10))
    _ = logged(ann, id, report("B>A", 30))
    tab = signed_in("admin").open_tab("/")
    tab.click("Edit street")
    tab.type("Pipe 1, in meters", "29.9")
    tab.click("Save the street")
    expect tab.has_text(css("form"), "ann's run of 30.0 m from B toward A would no longer fit.")

    tab.type("Pipe 1, in meters", "42")
    tab.click("Remove pipe 3")
    tab.click("Save the street")
    expect tab.is_visible(
      "27.5 m of Mill Lane remains unseen, with the longest gap between B and C"
    )
    expect tab.is_visible("2.0 m unseen. The runs didn't meet.")
  })
}

test "a street can be renamed, but not to another's name, and keeps its runs" {
  play(() => {
    (id, _, admin) = (add_mill_lane(), add_mill_lane("Mill Road"), signed_in("admin"))
    _ = logged(admin, id, report("A>B", 10))
    taken = Edit.of(mill_lane(), Plan { ..mill_lane(), name: "MILL ROAD" })
    expect admin.send(Server.streets.correct(id, taken)) fails e
      and e.message == "MILL ROAD is already in the log."

    _ = admin.send(Server.streets.correct(id, Edit.of(mill_lane(), Plan {
      ..mill_lane(),
      name: "Mill Way ",
    })))

    found = admin.send(Server.surveys.of_street(id))
    expect found.street == "Mill Way" and found.unseen() == 115.5
  })
}

test "a withdrawn run doesn't hold its pipe in place, and can still be read" with test_tabs {
  play(() => {
    (id, ann, admin) = (add_mill_lane(), invited("ann"), signed_in("admin"))
    run_id = logged(ann, id, report("A>B", 10))
    renaming =
      Server.streets.correct(id, Edit.of(mill_lane(), Plan { ..mill_lane(), top_manhole: "Z" }))
    expect admin.send(renaming) fails e and e.kind is :invalid
    _ = ann.send(Server.runs.withdraw(id, run_id))
    _ = admin.send(renaming)
    expect ann.open_tab("/streets/{id}/runs").has_text(css("tbody"), "A to B")
  })
}

test "a supervisor whose screen is behind can't undo another's correction, or delete the street" {
  play(() => {
    (id, admin, sue) = (add_mill_lane(), signed_in("admin"), invited("sue", :supervisor))
    _ = admin.send(Server.streets.correct(id, Edit.of(mill_lane(), with_first_length(41))))
    expect sue.send(Server.streets.correct(id, Edit.of(mill_lane(), with_first_length(39)))) fails _
    expect sue.send(Server.streets.delete(id, Seen.of(mill_lane()))) fails e
      and e.code == "changed_elsewhere"
    expect sue.send(Server.streets.plan_of(id)) == with_first_length(41)
  })
}

test "if a pipe is shortened just as a long run is logged, exactly one of them is saved" {
  play(() => {
    simulate(only: [], () => {
      (id, ann, admin) = (add_mill_lane(), invited("ann"), signed_in("admin"))
      logging = Server.runs.log(id, report("A>B", 35))
      shortening = Server.streets.correct(id, Edit.of(mill_lane(), with_first_length(30)))
      replies = tasks.map_index(2, i => if i == 0 {
        ann.post_call(logging)
      } else {
        admin.post_call(shortening)
      })

      expect replies.count(reply => reply.status() == 200) == 1
      expect replies.all(reply => reply.status() < 500)
    })
  })
}

test "if a street is deleted just as a crew logs a run in it, exactly one of them is saved" {
  play(() => {
    (id, ann, admin) = (add_mill_lane(), invited("ann"), signed_in("admin"))
    logging = Server.runs.log(id, report("A>B", 35))
    deleting = Server.streets.delete(id, Seen.of(mill_lane()))
    statuses = simulate(only: [], () => tasks.map_index(2, i => if i == 0 {
      ann.post_call(logging).status()
    } else {
      admin.post_call(deleting).status()
    }))

    run_counts = ann.send(Server.surveys.list()).map(it => it.survey.run_count)
    expect (statuses == [200, 403] and run_counts == [1])
      or (statuses == [404, 200] and run_counts.is_empty())
  })
}

test "a run that's struck out keeps its street only if it's another crew's" {
  play(() => {
    (admin, sue) = (signed_in("admin"), invited("sue", :supervisor))
    id = add_mill_lane()
    expect sue.send(
      Server.runs.strike_out(id, logged(admin, id, report("A>B", 10)), "Wrong street")
    )
    deleting = Server.streets.delete(id, Seen.of(mill_lane()))
    expect sue.send(deleting) fails e and e.kind is :forbidden
    admin.send(deleting)
  })
}

test "a street goes with the supervisor's own runs, but never with another crew's" with test_tabs {
  play(() => {
    (id, ann, admin) = (add_mill_lane(), invited("ann"), signed_in("admin"))
    _ = ann.send(Server.runs.withdraw(id, logged(ann, id, report("A>B", 10))))
    expect admin.send(Server.streets.delete(id, Seen.of(mill_lane()))) fails e
      and e.message == "Another crew has logged a run in Mill Lane, so it has to stay."

    sample_id = admin.send(Server.streets.load_sample())
    tab = admin.open_tab("/streets/{sample_id}/edit")
    tab.click("Delete the street")
    tab.click("Delete it")
    expect tab.address() == "/streets" and not tab.is_visible("Tanners Row")
    expect ann.send(Server.runs.log(sample_id, report("MH1>MH2", 1))) fails e
      and e.message == "That street isn't in the log."
  })
}
