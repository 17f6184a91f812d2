// The first of these call the server directly, as anyone could. The rest use the page.
import calls { Edit }
import tasks
import test_tabs { css }
import server/scenarios { anonymous, kill, start }
import ../share/plan { Leg, Length, Meters }
import ../share/run { report }
import ./helpers {
  add_mill_lane, column, downloaded, fill_in, gray, invited, last_pipe, logged, red, sample_street,
  signed_in, style_of, texts_in_pipe, without_last_pipe,
}
import ./main { play }
import ./roles { Role }
import ./streets
import ./surveys

with scenarios

test "every crew reads every run of a street, and a visitor reads none" {
  play(() => {
    (street, ann, bo) = (add_mill_lane(), invited("ann"), invited("bo"))
    _ = logged(ann, street, Report { ..report("A>B", 12.5), note: " Fine roots " })
    _ = logged(bo, street, report("B>A", 40, :far_manhole))
    _ = logged(bo, add_mill_lane("Mill Road"), report("A>B", 1))

    listed = bo.send(Server.runs.list(street))
    expect listed.map(it => "{it.crew} {it.report.distance} [{it.report.note}] {it.may_withdraw}")
      == ["ann 12.5 [Fine roots] false", "bo 40.0 [] true"]
    expect anonymous().send(Server.runs.list(street)) fails e and e.kind is :signed_out
    expect anonymous().send(Server.runs.log(street, report("A>B", 1))) fails e
      and e.kind is :signed_out
  })
}

test "a run that can't be right is refused with the reason, and the log stays as it was" {
  play(() => {
    (street, ann) = (add_mill_lane(), invited("ann"))
    _ = logged(ann, street, report("B>C", 10))
    before = ann.send(Server.runs.list(street))
    too_long = "That's longer than the pipe, which is 25.5 m. Nothing was logged."
    too_short = "That's too short for the pipe, which is 25.5 m. Nothing was logged."
    advice = "Check the pipe and the reading, or have a supervisor correct the plan."
    refusals: List<(Report, Text)> = [
      (report("B>C", 25.6), too_long),
      (report("C>B", 25.6, :far_manhole), "{too_long} {advice}"),
      (report("C>B", 26.6, :far_manhole), "{too_long} {advice}"),
      (report("C>B", 900_000_000_000_000_000, :far_manhole), "{too_long} {advice}"),
      (report("C>B", 900_000_000_000_000_000), too_long),
      (report("B>C", 24.4, :far_manhole), "{too_short} {advice}"),
      (report("B>C", 0, :far_manhole), "{too_short} {advice}"),
      (report("A>C", 1), "Mill Lane has no pipe from A to C. Choose the pipe again."),
      (report("A>B", 1, :other), "Say what stopped the camera."),
    ]

    for (reported, message) in refusals {
      expect ann.send(Server.runs.log(street, reported)) fails e and e.message == message
    }

    expect ann.send(Server.runs.log("nowhere", report("A>B", 1))) fails e and e.kind is :not_found
    expect ann.send(Server.runs.list(street)) == before
  })
}

test "only the crew that logged a run can withdraw it, and a second time changes nothing" {
  play(() => {
    (street, ann) = (add_mill_lane(), invited("ann"))
    withdrawal = Server.runs.withdraw(street, logged(ann, street, report("A>B", 5)))
    for other in [invited("bo"), invited("sue", :supervisor), signed_in("admin")] {
      expect other.send(withdrawal) fails e
        and e.message == "Only the crew that logged a run can withdraw it."
    }

    expect ann.send(Server.runs.list(street))[0].withdrawn_at is none
    expect ann.send(withdrawal)
    after = ann.send(Server.runs.list(street))
    expect after[0].withdrawn_at is not none and not after[0].may_withdraw
    scenarios.wait(1h)
    expect not ann.send(withdrawal)
    expect ann.send(Server.runs.list(street)) == after
  })
}

test "only a supervisor or an admin strikes out a run, which stays as its crew entered it" {
  (name, role) = each(("sue", Role.supervisor), ("max", Role.admin))
  play(() => {
    (street, ann, supervisor) = (add_mill_lane(), invited("ann"), invited(name, role))
    id = logged(ann, street, report("A>B", 5))
    (before, striking) =
      (ann.send(Server.runs.list(street)), Server.runs.strike_out(street, id, " Wrong street "))
    for crew in [ann, invited("bo")] { expect crew.send(striking) fails e and e.kind is :forbidden }
    expect anonymous().send(striking) fails e and e.kind is :signed_out
    expect supervisor.send(Server.runs.strike_out(add_mill_lane("Mill Road"), id, "Why")) fails e
      and e.kind is :not_found
    expect ann.send(Server.runs.list(street)) == before

    expect supervisor.send(striking)
    after = copy ann.send(Server.runs.list(street))[0]
    expect (after.strike?.supervisor else "", after.strike?.reason else "")
      == (name, "Wrong street")
    expect not after.may_withdraw
      and ListedRun { ..after, strike: none, may_withdraw: true } == before[0]
  })
}

test "a reason has from 1 to 300 characters, and isn't blank" {
  play(() => {
    (street, admin) = (add_mill_lane(), signed_in("admin"))
    reasons: List<(Text, Bool)> = [
      ("", false), ("   ", false), ("\u{a0}\u{3000}", false), (" \u{200b}", false),
      ("é".repeat(301), false), ("é".repeat(300), true), ("?", true),
    ]

    // This is sent as JSON, since a call that's written in Stet couldn't have most of them.
    for (reason, is_fine) in reasons {
      id = logged(admin, street, report("A>B", 5))
      body = `{"street_id":"` + street + `","id":"` + id + `","reason":"` + reason + `"}`
      reply = admin.with_header("idempotency-key", id).post("/_calls/runs/strike_out", body)
      expect reply.status() == if is_fine { 200 } else { 400 }
      expect (admin.send(Server.runs.list(street)).last()?.strike is not none) == is_fine
    }
  })
}

test "if a run is withdrawn and struck out twice at the same moment, just one of those stands" {
  play(() => {
    (street, ann) = (add_mill_lane(), invited("ann"))
    (sue, admin) = (invited("sue", :supervisor), signed_in("admin"))
    id = logged(ann, street, report("A>B", 5))
    were_first = simulate(only: [], () => tasks.map_index(3, i => match i {
      0 => ann.send(Server.runs.withdraw(street, id))
      1 => sue.send(Server.runs.strike_out(street, id, "Sue's reason"))
      else => admin.send(Server.runs.strike_out(street, id, "Another reason"))
    }))

    after = copy ann.send(Server.runs.list(street))[0]
    signed = after.strike.map(it => "{it.supervisor}: {it.reason}") else ""
    expect were_first.count(it => it) == 1
    expect were_first == [
      after.withdrawn_at is not none,
      signed == "sue: Sue's reason",
      signed == "Admin: Another reason",
    ]
  })
}

test "crews that log at the same moment all get their runs into the log" {
  play(() => {
    simulate(only: [], () => {
      street = add_mill_lane()
      crews = ["ann", "bo", "cy", "di"].map(name => invited(name))
      call = Server.runs.log(street, report("A>B", 7))
      replies = tasks.map_index(crews.size, i => crews[i].post_call(call))
      expect replies.all(reply => reply.status() == 200)
      listed = crews[0].send(Server.runs.list(street))
      expect listed.map(it => copy it.crew).sorted() == ["ann", "bo", "cy", "di"]
    })
  })
}

test "a run is logged once, even if its repeat arrives while it's being saved" {
  play(() => {
    (street, admin) = (add_mill_lane(), signed_in("admin"))
    same_call = admin.with_header("idempotency-key", "first-run")
    call = Server.runs.log(street, report("A>B", 7))
    replies = simulate(only: [], () => tasks.map_index(3, _ => same_call.post_call(call)))
    expect replies.all(reply => reply.status() == 200)
    expect admin.send(Server.runs.list(street)).size == 1
  })
}

test "a run is logged once, even if the server crashes or its disk fails" {
  play(() => {
    (street, ann) = (add_mill_lane(), invited("ann"))
    same_call = ann.with_header("idempotency-key", "first-run")
    _ = simulate(() => same_call.post_call(Server.runs.log(street, report("A>B", 7))))
    same_call.send(Server.runs.log(street, report("A>B", 7)))
    kill()
    start([])
    expect ann.send(Server.runs.list(street)).map(it => copy it.report) == [report("A>B", 7)]
  })
}

// ## Reading the log

test "the log lists every crew's runs, newest first, and a link narrows it to a pipe"
    with test_tabs {
  play(() => {
    (street, ann, bo) = (add_mill_lane(), invited("ann"), invited("bo"))
    tab = ann.open_tab("/streets/{street}/runs")
    expect tab.is_visible("No crew has logged a run here yet.")
    _ = logged(ann, street, Report { ..report("A>B", 12.5), note: "Tap root" })
    _ = logged(bo, street, report("C>D", 60, :far_manhole))
    scenarios.wait(2h)
    _ = logged(bo, street, report("B>A", 10, :grease))
    tab.reload()
    expect column(tab, 1) == ["No. 3", "No. 2", "No. 1"]
    expect column(tab, 2) == ["A to B", "C to D", "A to B"]
    expect column(tab, 3) == ["B toward A", "C toward D", "A toward B"]
    expect column(tab, 4) == ["10.0 m", "60.0 m", "12.5 m"]
    expect column(tab, 5) == ["Grease", "Reached far manhole", "Roots Tap root"]
    expect column(tab, 6) == ["bo", "bo", "ann"]
    expect column(tab, 7)
      == ["Mar 1, 2027, 11:00 AM", "Mar 1, 2027, 9:00 AM", "Mar 1, 2027, 9:00 AM"]
    expect tab.count(css(`.ink[style*="left: 75%"][style*="width: 25%"]`)) == 1

    tab.click("Summary")
    tab.click("2 runs in A to B")
    expect column(tab, 1) == ["No. 3", "No. 1"]
  })
}

test "a crew is offered only its own runs to withdraw, and is asked first" with test_tabs {
  play(() => {
    (street, ann) = (add_mill_lane(), invited("ann"))
    _ = logged(ann, street, report("A>B", 12.5))
    _ = logged(invited("bo"), street, report("A>B", 10))
    tab = ann.open_tab("/streets/{street}/runs")
    expect not tab.is_visible("Withdraw run 2")
    tab.click("Withdraw run 1")
    expect tab.is_visible("Withdraw your run of 12.5\u{a0}m from A toward B?")
    tab.click("Cancel")
    expect ann.send(Server.runs.list(street))[0].withdrawn_at is none

    scenarios.wait(2h)
    tab.click("Withdraw run 1")
    tab.click("Withdraw it")
    expect column(tab, 8) == ["Counts", "Withdrawn Mar 1, 2027, 11:00 AM"]
    expect tab.texts(css(".crossed-out")) == ["A to B", "12.5 m"]
    expect tab.count(css("tbody tr:last-child .crossed-out")) == 2
    tab.click("Summary")
    expect tab.is_visible("30.0 m unseen. Not yet tried from B.")
    expect tab.texts(css(".annotation")) == ["Roots 10.0 m from A"]
  })
}

test "a download has the runs that are shown, and no note can run as a formula" with test_tabs {
  play(() => {
    (street, ann) = (add_mill_lane(), invited("ann"))
    _ = logged(ann, street, Report { ..report("B>A", 12.5), note: "=1+1" })
    _ = logged(ann, street, report("C>D", 3, :grease))
    tab = ann.open_tab("/streets/{street}/runs?search=roots")
    tab.click("Download")
    file = copy tab.downloads()[0]
    lines = file.text().replace(`"`, "").lines().map(line => Text(line))
    expect file.name == "Mill Lane.csv" and lines.size == 2
    expect lines[1].starts_with("1,A to B,B,12.5,Roots,'=1+1,ann,2027-03-01T09:00:")
    expect lines[1].ends_with(",Counts,,,,A")
  })
}

test "the log has 25 runs on a page, and a download from any page has them all" with test_tabs {
  play(() => {
    ((_, street), ann) = (sample_street(), invited("Ann"))
    for tenths in 1..=21 {
      _ = logged(ann, street, report("MH1>MH2", Meters.units(tenths)))
    }

    tab = ann.open_tab("/streets/{street}/runs")
    expect column(tab, 1) == List.filled_by(25, i => "No. {30 - i}")
    tab.click("Next page")
    expect column(tab, 1) == ["No. 5", "No. 4", "No. 3", "No. 2", "No. 1"]

    lines = downloaded(tab)
    expect lines.map(line => line.cut(',').0.to_int() else 0) == List.filled_by(30, i => 30 - i)
    expect lines[0].starts_with("30,MH1 to MH2,MH1,2.1,Roots,,Ann,")
    expect tab.downloads()[0].text().replace(`"`, "").lines()[0]
      == "Run,Pipe,From,Meters,Stopped by,Note,Crew,Logged,Status,Struck out by,Struck out at,Reason,Toward"
  })
}

// ## Striking out a run

test "a supervisor confirms a strike and gives a reason, which everyone can read" with test_tabs {
  play(() => {
    (street, ann, sue) = (add_mill_lane(), invited("ann"), invited("sue", :supervisor))
    _ = ann.send(Server.runs.withdraw(street, logged(ann, street, report("A>B", 3))))
    for reported in [report("A>B", 12.5), report("B>A", 10)] { _ = logged(ann, street, reported) }
    (office, van) = (sue.open_tab("/streets/{street}/runs"), ann.open_tab("/streets/{street}/runs"))
    expect not van.is_visible("Strike out")
      and office.texts(css("tbody button")) == ["Strike out", "Strike out"]

    office.click("Strike out run 3")
    office.type("Reason", "Not this one")
    office.click("Cancel")
    office.click("Strike out run 2")
    expect office.has_text(css("dialog"), "ann's run of 12.5") and office.value("Reason") == ""
    office.type("Reason", "   ")
    office.click("Strike it out")
    expect office.is_visible("Give a reason of up to 300 characters.")
    expect ann.send(Server.runs.list(street)).all(it => it.strike is none)

    scenarios.wait(2h)
    office.type("Reason", "=Wrong street")
    office.set_network(each(:ok, :lost_reply(1)))
    office.click("Strike it out")
    expect scenarios.becomes_true(20s, () => office.is_visible("The run has been struck out."))
    expect office.count(css("dialog")) == 0 and not office.is_visible("Strike out run 2")

    struck = "Struck out by sue Mar 1, 2027, 11:00 AM =Wrong street"
    expect scenarios.becomes_true(2s, () => column(van, 8)[1] == struck)
    expect van.texts(css("tbody tr:nth-child(2) .crossed-out")) == ["A to B", "12.5 m"]

    van.visit("/streets/{street}/runs?search=wrong")
    van.click("Download")
    lines = van.downloads()[0].text().replace(`"`, "").lines().map(line => Text(line))
    expect lines.size == 2
      and lines[0].ends_with(",Status,Struck out by,Struck out at,Reason,Toward")
    expect lines[1].starts_with("2,A to B,A,12.5,Roots,,ann,2027-03-01T09:00:")
    expect lines[1].contains(",Struck out,sue,2027-03-01T11:00:")
      and lines[1].ends_with(",'=Wrong street,B")
  })
}

test "someone whose withdrawal or strike comes second is told that it changed nothing"
    with test_tabs {
  (button, confirmation) =
    each(("Withdraw run 1", "Withdraw it"), ("Strike out run 1", "Strike it out"))
  play(() => {
    (street, admin, sue) = (add_mill_lane(), signed_in("admin"), invited("sue", :supervisor))
    id = logged(admin, street, report("A>B", 5))
    tab = admin.open_tab("/streets/{street}/runs")
    tab.click(button)
    if tab.is_visible("Reason") { tab.type("Reason", "Second") }
    tab.set_network(:late_request(5s))
    tab.click(confirmation)
    expect sue.send(Server.runs.strike_out(street, id, "First"))
    tab.set_network(:ok)
    scenarios.wait(6s)
    expect tab.is_visible(
      "That run had already been withdrawn or struck out, so nothing has changed."
    )
    expect column(tab, 8) == ["Struck out by sue Mar 1, 2027, 9:00 AM First"]
  })
}

// ## A counter that disagrees with the plan

test "a through run that reads short inks the whole pipe, and the log keeps its reading"
    with test_tabs {
  play(() => {
    ((_, street), ann) = (sample_street(), invited("ann"))
    tab = ann.open_tab("/streets/{street}/new-run")
    fill_in(tab, last_pipe, "MH6, going downstream", "27.2", "Reached far manhole")
    tab.click("Add to the log")
    if each(false, true) {
      kill()
      start([])
      tab.reload()
    }

    expect tab.texts(css("h1")) == [without_last_pipe]
    expect tab.has_text(css(".standfirst"), "of its 279.5")
    expect texts_in_pipe(tab, 6, ":is(h3, .verdict, .gap, .annotation, .pin)")
      == ["MH6 to MH7 27.5 m", "Seen right through from MH6."]

    tab.click("1 run in MH6 to MH7")
    expect column(tab, 4) == ["27.2 m"] and tab.count(css("tbody .gap")) == 0
    expect style_of(tab, "tbody .ink") == "left:0%;width:100%;"
    expect downloaded(tab)[0].starts_with("10,MH6 to MH7,MH6,27.2,Reached far manhole,,ann,")

    tab.click("Withdraw run 10")
    tab.click("Withdraw it")
    tab.click("Summary")
    expect tab.has_text(css("h1"), "85.0 m of Tanners Row remains unseen")
  })
}

test "a through run that reads short passes the earlier blockages" with test_tabs {
  play(() => {
    ((_, street), ann) = (sample_street(), invited("ann"))
    _ = logged(ann, street, report("MH4>MH3", 63.4, :far_manhole))
    tab = ann.open_tab("/")
    expect texts_in_pipe(tab, 3, "{gray} b") == ["Roots", "Collapse"]
    expect texts_in_pipe(tab, 3, red) == []
    expect tab.texts(css("h1"))
      == ["48.7 m of Tanners Row remains unseen, with the longest gap between MH6 and MH7"]
    expect tab.texts(css(".figures dd"))[2] == "4 of 6"
  })
}

test "a through run can't read 0 m, even in a pipe of under 1.0 m" with test_tabs {
  play(() => {
    admin = signed_in("admin")
    legs: List<Leg> = [Leg { id: 1, length: 0.8, manhole: "B" }]
    street = admin.send(Server.streets.add(Plan { name: "Short", top_manhole: "A", legs }))
    expect admin.send(Server.runs.log(street, report("A>B", 0, :far_manhole))) fails e
      and e.message.starts_with("That's too short for the pipe, which is 0.8 m.")
    _ = logged(admin, street, report("A>B", 0.5, :far_manhole))
    expect admin.open_tab("/").texts(css("h1")) == ["All 0.8 m of Short has been seen"]
  })
}

test "an edit may make a pipe up to 1.0 m longer than a through run reads, and never shorter" {
  play(() => {
    ((sue, street), ann) = (sample_street(), invited("ann"))
    through = report("MH6>MH7", 27.2, :far_manhole)
    _ = logged(ann, street, through)
    edits: List<(Length, Bool)> = [(28.2, true), (28.3, false), (27.2, true), (27.1, false)]
    for (length, is_saved) in edits {
      before = sue.send(Server.streets.plan_of(street))
      var after = copy before
      after.legs[5].length = length
      reply = sue.post_call(Server.streets.correct(street, Edit.of(before, after)))
      expect reply.status() == if is_saved { 200 } else { 400 }
      expect sue.send(Server.streets.plan_of(street)) == if is_saved { after } else { before }

      found = ann.send(Server.surveys.of_street(street))
      expect found.pipes[5].coverage.gap() is none and found.unseen() == 57.5
      expect ann.send(Server.runs.list(street))[9].report == through
    }
  })
}
