// These read the summary back from the page, and compare it with answers worked out by hand.
import test_tabs { css }
import server/scenarios { becomes_true }
import ../share/run { report }
import ./account { joined }
import ./main { play }
import ./runs { logged }
import ./streets { add_mill_lane }

with scenarios, test_tabs

test "an open summary follows other crews' runs, and their withdrawals" {
  play(() => {
    (street, ann, bo) = (add_mill_lane(), joined("ann"), joined("bo"))
    tab = joined("cy").open_tab("/streets/{street}")
    _ = logged(ann, street, report("C>D", 35))
    second_try = logged(bo, street, report("D>C", 30))
    _ = logged(bo, street, report("B>A", 4))
    met = "61.5 m of Mill Lane remains unseen, with the longest gap between A and B"
    expect becomes_true(2s, () => tab.texts(css("h1")) == [met])
    expect tab.texts(css(".figures dd")) == ["64.0 m", "61.5 m", "1 of 3", "3"]

    bo.send(Server.runs.withdraw(street, second_try))
    expect becomes_true(2s, () => tab.has_text(css("h1"), "86.5 m of Mill Lane remains unseen"))
    expect tab.texts(css(".figures dd")) == ["39.0 m", "86.5 m", "0 of 3", "2"]
  })
}

test "the front page leads with the newest street, and counts only that street's runs" {
  play(() => {
    ann = joined("ann")
    tab = ann.open_tab("/")
    expect tab.is_visible("There are no streets yet")
    _ = logged(ann, add_mill_lane(), report("A>B", 35))
    _ = add_mill_lane("Mill Road")
    expect becomes_true(
      2s,
      () => tab.has_text(css("h1"), "All 125.5 m of Mill Road remains unseen"),
    )
    tab.visit("/streets/nowhere")
    expect tab.is_visible("That street isn't in the log.")
  })
}
