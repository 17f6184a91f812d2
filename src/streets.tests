import test_tabs
import server/scenarios { anonymous }
import ../share/plan { mill_lane }
import ./account { joined, signed_in }
import ./main { play }
import ./people { invited }

with scenarios

// Has the admin add a street with Mill Lane's pipes, and returns its id.
pub fn add_mill_lane(name: Str = "Mill Lane") -> Text {
  signed_in("admin").send(Server.streets.add(Plan { ..mill_lane(), name }))
}

test "a new server has no streets, and a visitor can't ask" with test_tabs {
  play(() => {
    expect joined("ann").open_tab("/streets").is_visible("There are no streets yet.")
    expect anonymous().send(Server.streets.list()) fails e and e.kind is :signed_out
  })
}

test "a supervisor describes a street, and is told which manhole's name is taken" with test_tabs {
  play(() => {
    (sue, _) = invited("sue", :supervisor)
    tab = sue.open_tab("/")
    tab.click("Add a street")
    tab.type("Street name", " Mill Lane ")
    tab.type("Top manhole", "A")
    tab.type("Pipe 1, in meters", "40")
    tab.type("Manhole below pipe 1", "B ")
    tab.click("Add a pipe")
    tab.type("Pipe 2, in meters", "0")
    tab.type("Manhole below pipe 2", "a")
    tab.click("Add the street")
    expect tab.is_visible("Enter a length from 0.1 to 1,000 m.")

    tab.type("Pipe 2, in meters", "25.5")
    tab.click("Add the street")
    expect tab.is_visible("Two manholes have this name. Crews need to tell them apart.")
    expect tab.is_focused("Manhole below pipe 2")

    tab.type("Manhole below pipe 2", "C")
    tab.click("Add the street")
    saved = sue.send(Server.streets.plan_of(sue.send(Server.streets.list())[0].id))
    expect saved.name == "Mill Lane"
    expect saved.pipes().map(pipe => "{pipe.name()} {pipe.length}")
      == ["A to B 40.0", "B to C 25.5"]
  })
}

test "a street needs a name that no other street has" {
  play(() => {
    admin = signed_in("admin")
    _ = admin.send(Server.streets.add(mill_lane()))
    expect admin.send(Server.streets.add(Plan { ..mill_lane(), name: "mill lane" })) fails e
      and e.message == "mill lane is already in the log."
  })
}

test "a crew can't add a street, with the page or without it" with test_tabs {
  play(() => {
    ann = joined("ann")
    expect not ann.open_tab("/").is_visible("Add a street")
    expect ann.open_tab("/new-street").is_visible("Only a supervisor can add a street.")
    expect ann.send(Server.streets.add(mill_lane())) fails e and e.kind is :forbidden
  })
}

test "a supervisor loads the sample street, once, and a crew can't" with test_tabs {
  play(() => {
    (ann, admin) = (joined("ann"), signed_in("admin"))
    expect not ann.open_tab("/").is_visible("Load the sample street")
    expect ann.send(Server.streets.load_sample()) fails e and e.kind is :forbidden

    tab = admin.open_tab("/")
    tab.click("Load the sample street")
    expect tab.is_visible(
      "85.0 m of Tanners Row remains unseen, with the longest gap between MH3 and MH4"
    )

    expect admin.send(Server.streets.load_sample()) fails e
      and e.message == "Tanners Row is already in the log."
  })
}
