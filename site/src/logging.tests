// Logging a verdict, the spare that it promises, and withdrawing its ticket.
import test_tabs { BrowserTab, css, open_tab }
import ./interview { Interview }
import ./page_helpers { describe, enter, heading, open_with, promise_jewel, promises, rows, sums }

with test_tabs

test "a logged verdict becomes a ticket with its sums, and clears the bench" {
  tab = open_with("Upper pivot diameter", "97", "Plated")
  enter(tab, "103")
  tab.type("Job or serial number, if it has one", " Cal. 21 / 0448 ")
  tab.click("Log it")
  tab.reload()
  expect tab.address() == "/log/1" and heading(tab) == "Seek approval to use it as it is"
  expect tab.texts(css("dd"))[..4] == ["Cal. 21 / 0448", "97 µm, 5 µm over", "88–92 µm", "Plated"]
  expect sums(tab).last() == "Total | 6 | 6"
  expect tab.texts(css(".needs")) == ["Needs 5–17 µm"]
  expect tab.is_visible("Approved by, and date")

  tab.click("Next staff")
  expect tab.is_visible("Which dimension is off?")
}

test "a promised spare isn't offered again until its ticket is withdrawn" {
  tab = open_tab("/")
  promise_jewel(tab)
  tab.click("Next staff")
  describe(tab, "Lower pivot diameter", "79", "Hardened")
  expect heading(tab) == "Scrap this staff"
  expect tab.is_visible("Lower jewel LJ-1 would save it, but it's promised to ticket 1.")

  tab.visit("/log/1")
  tab.click("Withdraw")
  tab.click("Cancel")
  expect heading(tab) == "Pair it with lower jewel LJ-1"
  tab.click("Withdraw")
  tab.click("Withdraw it")
  expect tab.address() == "/log"

  tab.click("Interview")
  expect heading(tab) == "Pair it with lower jewel LJ-1"
  tab.visit("/log/1")
  expect heading(tab) == "There's no ticket 1"
}

// Holds an interview that ends by promising the lower jewel LJ-2.
fn promise_wide_jewel(tab: BrowserTab) {
  describe(tab, "Lower pivot diameter", "102", "Plated")
  tab.click("Promise LJ-2 and log it")
}

test "withdrawing a later ticket leaves an earlier one its spare" {
  tab = open_tab("/")
  promise_jewel(tab)
  tab.click("Next staff")
  promise_wide_jewel(tab)
  tab.click("Withdraw")
  tab.click("Withdraw it")
  expect promises(tab) == ["Promised to ticket 1", "Free"]
}

test "when two benches withdraw one ticket, the slower doesn't undo the spare's next promise" {
  slow = open_tab("/")
  promise_jewel(slow)
  slow.click("Withdraw")

  quick = open_tab("/log/1")
  quick.click("Withdraw")
  quick.click("Withdraw it")
  quick.click("Interview")
  promise_jewel(quick)

  slow.click("Withdraw it")
  expect promises(slow) == ["Promised to ticket 2", "Free"]
  slow.visit("/log/1")
  expect heading(slow) == "There's no ticket 1"
}

test "when two benches are offered one spare, the first to log it has it" {
  first = open_with("Lower pivot diameter", "79", "Hardened")
  second = open_with("Lower pivot diameter", "80", "Plated")
  expect heading(first) == "Pair it with lower jewel LJ-1" and heading(second) == heading(first)
  first.click("Promise LJ-1 and log it")
  expect heading(second) == "Scrap this staff"
}

test "a double click logs one ticket" {
  tab = open_with("Upper pivot diameter", "97", "Still soft")
  tab.double_click("Log it")
  tab.visit("/log")
  expect rows(tab).size == 1
}

test "a promised spare is on its ticket's picture, and not in the next staff's forecast or working" {
  tab = open_tab("/")
  promise_jewel(tab)
  expect tab.texts(css(".mark")) == ["83 µm", "95 µm"]
  tab.click("Next staff")
  describe(tab, "Lower pivot diameter", "83", "Hardened")
  expect tab.texts(css(".forecast li")) == ["As is 98–100 µm", "Scrap 101–104 µm"]
  expect tab.texts(css("[role=tab]")).last() == "Pair ruled out"
}

test "a job's number is still on its ticket after a look in the drawer" {
  tab = open_with("Lower pivot diameter", "79", "Hardened")
  tab.type("Job or serial number, if it has one", "0448")
  tab.click("Spares")
  tab.click("Interview")
  tab.click("Promise LJ-1 and log it")
  expect tab.texts(css("dd"))[0] == "0448"

  tab.click("Next staff")
  describe(tab, "Upper pivot diameter", "97", "Still soft")
  expect tab.value("Job or serial number, if it has one") == ""
}
