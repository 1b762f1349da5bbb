// How long the page shows why a change was rejected.
import test_tabs { BrowserTab, open_tab, wait }
import ./page_helpers { open_ticket, promise_jewel, sign, told }

with test_tabs

fn expect_told_for(tab: BrowserTab, reason: Str, time: Duration) {
  wait(time - 500ms)
  expect told(tab).contains(reason)
  wait(1s)
  expect told(tab) == ""
}

test "the reason that a spare wasn't removed goes after 5 seconds" {
  tab = open_tab("/spares")
  tab.click("Remove LJ-1")
  promise_jewel(open_tab("/"))
  tab.click("Remove it")
  expect_told_for(tab, "Withdraw its ticket first.", 5s)
}

test "the reason that an approval wasn't recorded stays for 15" {
  tab = open_ticket("Upper pivot diameter", "93", "Plated")
  sign(tab, "Approved", name: "")
  expect_told_for(tab, "Give the name", 15s)
}
