// These read the summary back from the page, and compare it with answers worked out by hand.
import test_tabs { css, role }
import server/scenarios { becomes_true }
import ../share/plan { Meters, Plan, mill_lane }
import ../share/run { Report, Stop, report }
import ./helpers { add_mill_lane, invited, logged, run_form_address, signed_in, style_of }
import ./main { play }
import ./runs
import ./streets

with scenarios, test_tabs

test "an open summary follows other crews' runs, and their withdrawals" {
  play(() => {
    (street, ann, bo) = (add_mill_lane(), invited("ann"), invited("bo"))
    tab = invited("cy").open_tab("/streets/{street}")
    _ = logged(ann, street, report("C>D", 35))
    second_try = logged(bo, street, report("D>C", 30))
    _ = logged(bo, street, report("B>A", 4))
    met = "61.5 m of Mill Lane remains unseen, with the longest gap between A and B"
    expect becomes_true(2s, () => tab.texts(css("h1")) == [met])
    expect tab.texts(css(".figures dd")) == ["64.0 m", "61.5 m", "1 of 3", "3"]

    _ = bo.send(Server.runs.withdraw(street, second_try))
    expect becomes_true(2s, () => tab.has_text(css("h1"), "86.5 m of Mill Lane remains unseen"))
    expect tab.texts(css(".figures dd")) == ["39.0 m", "86.5 m", "0 of 3", "2"]
  })
}

test "the front page leads with the newest street, and counts only that street's runs" {
  play(() => {
    ann = invited("ann")
    tab = ann.open_tab("/")
    expect tab.is_visible("There are no streets yet")
    _ = logged(ann, add_mill_lane(), report("A>B", 35))
    _ = add_mill_lane("Mill Road")
    expect becomes_true(
      2s,
      () => tab.has_text(css("h1"), "All 125.5 m of Mill Road remains unseen"),
    )
    tab.visit("/streets/nowhere")
    expect tab.is_visible("That street isn't in the log.")
  })
}

test "each pipe is inked where it was seen, and pale where it wasn't" {
  play(() => {
    (street, ann) = (add_mill_lane(), invited("ann"))
    for reported in [report("A>B", 10), report("B>A", 4), report("C>D", 36), report("D>C", 30)] {
      _ = logged(ann, street, reported)
    }

    tab = ann.open_tab("/")
    expect tab.texts(css(".pipes h3")) == ["A to B 40.0 m", "B to C 25.5 m", "C to D 60.0 m"]
    expect tab.texts(css(".verdict")) == [
      "26.0 m unseen. The runs didn't meet.",
      "25.5 m unseen. No camera has been in yet.",
      "The runs met, and overlap by 6.0 m.",
    ]

    expect style_of(tab, ".pipes li:nth-child(1) .ink:nth-child(1)") == "left:0%;width:25%;"
    expect style_of(tab, ".pipes li:nth-child(1) .gap") == "left:25%;width:65%;"
    expect style_of(tab, ".pipes li:nth-child(1) .ink:nth-child(2)") == "left:90%;width:10%;"
    expect style_of(tab, ".pipes li:nth-child(2) .gap") == "left:0%;width:100%;"
    expect style_of(tab, ".pipes li:nth-child(3) .ink") == "left:0%;width:100%;"
    expect style_of(tab, ".pipes li:nth-child(3) .twice") == "left:50%;width:10%;"
    expect tab.count(css(".pipes .ink")) == 3
      and tab.texts(css(".pipes .gap")) == ["26.0 m", "25.5 m"]
    expect style_of(tab, ".pipes li:nth-child(1) .ticks") == "--spacing-of-ticks:25%;"
    expect tab.texts(css(".pipes .manhole")) == ["A", "B", "B", "C", "C", "D"]
    expect tab.is_visible(role(:img, "A to B has a gap of 26.0 m, which starts 10.0 m from A."))

    // In the strip, the first pipe is 40 m of 125.5, and its gap has the bracket.
    expect style_of(tab, ".section:nth-child(1)") == "width:31.87%;"
    expect style_of(tab, ".section:nth-child(1) .bracket") == "left:25%;width:65%;"
    expect tab.count(css(".bracket")) == 1 and tab.texts(css(".names b")) == ["A", "B", "C", "D"]
  })
}

test "the whole street is inked at the right ends, and its longest gap is labeled" {
  play(() => {
    (street, ann) = (add_mill_lane(), invited("ann"))
    for reported in [report("A>B", 30), report("C>B", 5.1), report("C>D", 6), report("D>C", 15)] {
      _ = logged(ann, street, reported)
    }

    tab = ann.open_tab("/")
    expect [1, 2, 3].map(number => style_of(tab, ".section:nth-child({number})"))
      == ["width:31.87%;", "width:20.32%;", "width:47.81%;"]
    expect style_of(tab, ".section:nth-child(1) .ink") == "left:0%;width:75%;"
    expect style_of(tab, ".section:nth-child(1) .gap") == "left:75%;width:25%;"
    expect style_of(tab, ".section:nth-child(2) .gap") == "left:0%;width:80%;"
    expect style_of(tab, ".section:nth-child(2) .ink") == "left:80%;width:20%;"
    expect style_of(tab, ".section:nth-child(3) .gap") == "left:10%;width:65%;"
    expect style_of(tab, ".section:nth-child(3) .bracket") == "left:10%;width:65%;"

    // The gap's middle is 40 + 25.5 + 6 + 19.5 = 91 m down a street of 125.5 m.
    expect style_of(tab, ".bracket span") == "--along:72.51%;"
    expect tab.texts(css(".bracket")) == ["Longest gap"]
  })
}

test "each pipe in the strip links to its row" {
  play(() => {
    street = add_mill_lane()
    path = each("/", "/streets/{street}")
    tab = invited("ann").open_tab(path)
    tab.click("Go to B to C")
    expect tab.address() == "{path}#pipe-2" and tab.texts(css("#pipe-2 h3")) == ["B to C 25.5 m"]
  })
}

test "a blockage is drawn in the same place, whichever end it was measured from" {
  play(() => {
    (street, ann) = (add_mill_lane(), invited("ann"))
    (route, distance, words) = each(("A>B", 300, "30.0 m from A"), ("B>A", 100, "10.0 m from B"))
    _ = logged(ann, street, report(route, Meters.units(distance)))

    tab = ann.open_tab("/")
    expect style_of(tab, ".pin") == "left:75%;" and style_of(tab, ".annotation") == "--at:75%;"
    expect tab.texts(css(".below .annotation")) == ["Roots {words}"]
  })
}

test "an annotation says what the crews found, and whether a later run got past" {
  play(() => {
    (street, ann) = (add_mill_lane(), invited("ann"))
    _ = logged(ann, street, report("A>B", 4, :grease))
    _ = logged(ann, street, Report { ..report("A>B", 12.5), note: "Tap root" })
    _ = logged(ann, street, report("B>A", 27.5))

    tab = ann.open_tab("/")
    expect tab.texts(css(".above .annotation")) == [
      "Grease 4.0 m from A, passed by a later run",
      "Roots 12.5 m from A, 27.5 m from B Tap root",
    ]

    expect style_of(tab, ".pin.is-minor") == "left:10%;"
    expect tab.texts(css(".key li:has(.is-gray)"))
      == ["Passed by a later run, or cable or camera trouble"]
  })
}

test "two different obstructions at one spot each have an annotation, which turns gray by itself" {
  play(() => {
    (street, ann) = (add_mill_lane(), invited("ann"))
    gas_main = Report { ..report("A>B", 15, :other), note: "gas main" }
    _ = logged(ann, street, gas_main)
    _ = logged(ann, street, Report { ..report("B>A", 25, :other), note: "brick" })

    tab = ann.open_tab("/")
    expect tab.is_visible("The runs met exactly, 15.0 m from A.")
    expect tab.texts(css(`.annotation[style*="37.5%"]:not(.is-minor)`))
      == ["Something else 25.0 m from B brick", "Something else 15.0 m from A gas main"]

    _ = logged(ann, street, report("A>B", 20))
    tab.reload()
    expect tab.texts(css(".annotation.is-minor q")) == ["brick", "gas main"]

    _ = logged(ann, street, gas_main)
    tab.reload()
    expect tab.texts(css(".annotation.is-minor q")) == ["brick"]
    expect tab.texts(css(".annotation")) == [
      "Something else 25.0 m from B, passed by a later run brick",
      "Something else 15.0 m from A gas main",
      "Roots 20.0 m from A",
    ]
  })
}

test "each kind of stop has its own words, and only trouble with the cable starts out gray" {
  play(() => {
    (street, ann) = (add_mill_lane(), invited("ann"))

    // Each run is shorter than the one before, so none gets past another's stop.
    for position, stop in Stop.all.filter(it => it is not :far_manhole) {
      reported = report("A>B", Meters.units(160 - position * 20), stop)
      _ = logged(ann, street, Report { ..reported, note: "See the video" })
    }

    tab = ann.open_tab("/")
    expect tab.texts(css(".annotation:not(.is-minor) b")) == [
      "Something else", "High water", "Displaced joint", "Collapse", "Grease", "Silt or debris",
      "Roots",
    ]

    expect tab.texts(css(".annotation.is-minor b")) == ["Cable or camera"]
    expect tab.count(css(".pin")) == 8 and style_of(tab, ".pin.is-minor") == "left:10%;"

    _ = logged(ann, street, report("B>A", 40, :far_manhole))
    tab.reload()
    expect tab.count(css(".pin")) == 7 and tab.count(css(".pin.is-minor")) == 7
    expect tab.count(css(".annotation.is-minor")) == 7 and not tab.is_visible("Cable or camera")
  })
}

test "a run of 0 m inks nothing, and has a pin at its own manhole" {
  play(() => {
    (street, ann) = (add_mill_lane(), invited("ann"))
    for route in ["A>B", "B>A"] { _ = logged(ann, street, report(route, 0)) }

    tab = ann.open_tab("/")
    expect tab.count(css(".pipes .ink")) == 0
    expect tab.texts(css(".annotation")) == ["Roots 0.0 m from A", "Roots 0.0 m from B"]
    expect style_of(tab, ".pin:not(.is-below)") == "left:0%;"
    expect style_of(tab, ".pin.is-below") == "left:100%;"
  })
}

test "the list of streets puts the one with the most unseen first" {
  play(() => {
    (lane, road, ann) = (add_mill_lane(), add_mill_lane("Mill Road"), invited("ann"))
    _ = logged(ann, lane, report("A>B", 5))
    _ = logged(ann, road, report("D>C", 30))
    _ = logged(ann, road, report("D>C", 20))

    tab = ann.open_tab("/streets")
    expect tab.texts(css("tbody tr > :not(:nth-child(2))")) == [
      "Mill Lane", "125.5 m", "120.5 m", "C to D", "1",
      "Mill Road", "125.5 m", "95.5 m", "A to B", "2",
    ]

    expect style_of(tab, "tbody tr:nth-child(2) .ink") == "left:50%;width:50%;"
    tab.click("Mill Lane")
    expect tab.address() == "/streets/{lane}"
  })
}

test "the summary's links work whatever a manhole is called" {
  play(() => {
    (ann, odd_name) = (invited("ann"), "No. 4&5, 50%")
    street =
      signed_in("admin").send(Server.streets.add(Plan { ..mill_lane(), top_manhole: odd_name }))
    _ = logged(ann, street, report("B>{odd_name}", 5))
    _ = logged(ann, street, report("C>D", 5))

    tab = ann.open_tab("/")
    tab.click("Log a run from {odd_name}")
    expect tab.is_checked("{odd_name}, going downstream")
    tab.back()
    tab.click("1 run in {odd_name} to B")
    expect tab.texts(css("tbody tr > :first-child")) == ["No. 1"]
  })
}

// A `title` shows only under a mouse, so a keyboard, a phone and a printout never get it.
test "no screen keeps anything for a mouse to hover over" {
  play(() => {
    admin = signed_in("admin")
    id = admin.send(Server.streets.load_sample())
    _ = admin.send(Server.runs.withdraw(id, logged(admin, id, report("MH1>MH2", 5))))
    _ = admin.send(Server.runs.strike_out(id, logged(admin, id, report("MH1>MH2", 6)), "A test"))
    tab = admin.open_tab("/")
    street: Text = "/streets/{id}"
    for path in [
      "/streets",
      "/new-street",
      "/people",
      "/account",
      street,
      "{street}/runs",
      "{street}/edit",
      "{street}/manholes",
      run_form_address(id, "MH3>MH4"),
    ] {
      tab.visit(path)
      expect tab.address() == path and tab.texts(css("body [title]")) == []
    }
  })
}
