import test_tabs
import server/scenarios { anonymous }
import ./account { joined }
import ./main { play }

with scenarios

test "a new server has no streets, and a visitor can't ask" with test_tabs {
  play(() => {
    expect joined("ann").open_tab("/").is_visible("There are no streets yet.")
    expect anonymous().send(Server.streets.list()) fails e and e.kind is :signed_out
  })
}
