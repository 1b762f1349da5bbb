import test_tabs { BrowserTab, css, open_tab }
import ./case { Finish }
import ./interview { Interview }
import ./movement { Dimension, StaffDimension }
import ./page_helpers {
  describe, enter, heading, open_with, press, promise_jewel, promises, remove_spare, resume, rows,
  skip_questions, sums,
}

with test_tabs

test "a logged verdict becomes a ticket with its sums, and clears the bench" {
  tab = open_with("Upper pivot diameter", "97", "Plated")
  enter(tab, "103")
  tab.type("Job or serial number, if it has one", " Cal. 21 / 0448 ")
  tab.click("Log it")
  tab.reload()
  expect tab.address() == "/log/1" and heading(tab) == "Seek approval to use it as it is"
  expect tab.texts(css("dd"))[..4] == ["Cal. 21 / 0448", "97 µm, 5 µm over", "88–92 µm", "Plated"]
  expect sums(tab).last() == "Total | 6 | 6"
  expect tab.texts(css(".needs")) == ["Needs 5–17 µm"]
  expect tab.is_visible("Approved by, and date")

  tab.click("Next staff")
  expect tab.is_visible("Which dimension is off?")
}

test "a roller shoulder that's lapped part of the way up has a line for approval on its ticket" {
  // The roller clears the fork by at least the shoulder's height less 1353, and it takes 35.
  tab = open_tab("/spares")
  remove_spare(tab, "PF-1")
  tab.click("Interview")
  describe(tab, "Roller shoulder height", "1375", "Hardened")
  skip_questions(tab)
  expect heading(tab) == "Lap the roller shoulder height to 1388–1390 µm"
  expect tab.has_text(css(".explanation"), "so seek approval too.")
  tab.click("Log it")
  expect tab.is_visible("Approved by, and date")

  tab.click("Next staff")
  describe(tab, "Roller shoulder height", "1380", "Hardened")
  tab.click("Log it")
  expect heading(tab) == "Lap the roller shoulder height to 1392–1395 µm"
  expect not tab.is_visible("Approved by, and date")
}

test "a staff needs approval if a cut mends its length, but its shoulder measured off size too" {
  tab = open_with("Overall length", "3018", "Plated")
  for reading in ["2055", "600", "490"] { enter(tab, reading) }
  expect heading(tab) == "Measure the wheel shoulder height"
  enter(tab, "1710")
  tab.click("Take back the finish")
  tab.click("Still soft")
  tab.click("Log it")
  expect heading(tab) == "Turn the overall length to 2995–3005 µm"
  expect tab.is_visible("Approved by, and date")
  expect tab.has_text(css(".explanation"), "so seek approval too.")
}

test "whoever signs a ticket is told that the mating part is off size too" {
  tab = open_with("Upper pivot diameter", "97", "Plated")
  enter(tab, "110")
  tab.click("Log it")
  expect tab.is_visible("Approved by, and date")
  expect tab.texts(css(".verdict .warning"))
    == ["The upper jewel hole is itself 6 µm over. Check that too, before you act on this."]
}

type Excess = Int where 1 <= it <= 20

test "any ticket warns of a reading that's off its drawing, unless a spare replaces that part" (
  off: StaffDimension,
  off_by: Excess,
  finish: Finish,
  other: Dimension,
  other_by: Excess,
) {
  if other == off { return }
  var interview = Interview { dimension: off, size: off.high + off_by, finish }
  interview.answers[other] = :measured(other.high + other_by)
  tab = resume(interview)
  skip_questions(tab)
  tab.click(css(".log-form button"))

  is_replaced = heading(tab).starts_with("Pair it with {other.part.label}")
  warning = "The {other.label.lower_ascii()} is itself {other_by} µm over."
  expect tab.address() == "/log/1" and tab.has_text(css("main"), warning) == not is_replaced
}

test "the log has the newest ticket first, and counts the staffs that were saved" {
  tab = open_tab("/log")
  expect tab.has_text(css("main"), "Nothing has been logged yet.")
  tab.click("Interview")
  promise_jewel(tab)
  expect not tab.is_visible("Approved by, and date")
  for example in ["A roller seat cut too deep", "A fat pivot, still soft"] {
    tab.click("Next staff")
    tab.click(example)
    tab.click("Log it")
  }

  tab.click("Log")
  expect tab.is_visible("2 of 3 staffs kept out of the scrap bin.")
  expect rows(tab).map(row => Text(row.cut_last('|').0)) == [
    "No. 3 | Rework | To cut |  | Upper pivot diameter | 97 µm, 5 µm over |  ",
    "No. 2 | Scrap | Scrapped |  | Roller seat diameter | 380 µm, 18 µm under |  ",
    "No. 1 | Pair | To fit |  | Lower pivot diameter | 83 µm, 5 µm under | LJ-1 ",
  ]
}

test "a promised spare isn't offered again until its ticket is withdrawn" {
  tab = open_tab("/")
  promise_jewel(tab)
  tab.click("Next staff")
  describe(tab, "Lower pivot diameter", "79", "Hardened")
  expect heading(tab) == "Scrap this staff"
  expect tab.is_visible("Lower jewel LJ-1 would save it, but it's promised to ticket 1.")

  tab.visit("/log/1")
  tab.click("Withdraw")
  tab.click("Cancel")
  expect heading(tab) == "Pair it with lower jewel LJ-1"
  tab.click("Withdraw")
  tab.click("Withdraw it")
  expect tab.address() == "/log"

  tab.click("Interview")
  expect heading(tab) == "Pair it with lower jewel LJ-1"
  tab.visit("/log/1")
  expect heading(tab) == "There's no ticket 1"
}

// Holds an interview that ends by promising the lower jewel LJ-2.
fn promise_wide_jewel(tab: BrowserTab) {
  describe(tab, "Lower pivot diameter", "102", "Plated")
  tab.click("Promise LJ-2 and log it")
}

test "withdrawing a later ticket leaves an earlier one its spare" {
  tab = open_tab("/")
  promise_jewel(tab)
  tab.click("Next staff")
  promise_wide_jewel(tab)
  tab.click("Withdraw")
  tab.click("Withdraw it")
  expect promises(tab) == ["Promised to ticket 1", "Free"]
}

test "when two benches withdraw one ticket, the slower doesn't undo the spare's next promise" {
  slow = open_tab("/")
  promise_jewel(slow)
  slow.click("Withdraw")

  quick = open_tab("/log/1")
  quick.click("Withdraw")
  quick.click("Withdraw it")
  quick.click("Interview")
  promise_jewel(quick)

  slow.click("Withdraw it")
  expect promises(slow) == ["Promised to ticket 2", "Free"]
  slow.visit("/log/1")
  expect heading(slow) == "There's no ticket 1"
}

test "when two benches are offered one spare, the first to log it has it" {
  first = open_with("Lower pivot diameter", "79", "Hardened")
  second = open_with("Lower pivot diameter", "80", "Plated")
  expect heading(first) == "Pair it with lower jewel LJ-1" and heading(second) == heading(first)
  first.click("Promise LJ-1 and log it")
  expect heading(second) == "Scrap this staff"
}

test "a double click logs one ticket" {
  tab = open_with("Upper pivot diameter", "97", "Still soft")
  tab.double_click("Log it")
  tab.visit("/log")
  expect rows(tab).size == 1
}

test "a promised spare is on its ticket's picture, and not in the next staff's forecast or working" {
  tab = open_tab("/")
  promise_jewel(tab)
  expect tab.texts(css(".mark")) == ["83 µm", "95 µm"]
  tab.click("Next staff")
  describe(tab, "Lower pivot diameter", "83", "Hardened")
  expect tab.texts(css(".forecast li")) == ["As is 98–100 µm", "Scrap 101–104 µm"]
  expect tab.texts(css("[role=tab]")).last() == "Pair ruled out"
}

test "a job's number is still on its ticket after a look in the drawer" {
  tab = open_with("Lower pivot diameter", "79", "Hardened")
  tab.type("Job or serial number, if it has one", "0448")
  tab.click("Spares")
  tab.click("Interview")
  tab.click("Promise LJ-1 and log it")
  expect tab.texts(css("dd"))[0] == "0448"

  tab.click("Next staff")
  describe(tab, "Upper pivot diameter", "97", "Still soft")
  expect tab.value("Job or serial number, if it has one") == ""
}

test "the log can be filtered by state" {
  tab = open_tab("/")
  promise_jewel(tab)
  for example in [
    "A fat pivot, still soft",
    "A roller seat cut too deep",
    "A fat pivot, still soft",
  ] {
    press(tab, ["Next staff", example, "Log it"])
  }

  tab.click("Log")
  tab.click(css("button:not(th *)", text: "State"))
  tab.click(css("label", text: "To cut 2"))
  expect tab.texts(css(".row-link")) == ["No. 4", "No. 2"]
}
