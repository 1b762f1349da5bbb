// The list of tickets, with its count and its filters.
import test_tabs { css, open_tab }
import ./page_helpers { press, promise_jewel, rows }

with test_tabs

test "the log has the newest ticket first, and counts the staffs that were saved" {
  tab = open_tab("/log")
  expect tab.has_text(css("main"), "Nothing has been logged yet.")
  tab.click("Interview")
  promise_jewel(tab)
  expect not tab.is_visible("Approved by, and date")
  for example in ["A roller seat cut too deep", "A fat pivot, still soft"] {
    tab.click("Next staff")
    tab.click(example)
    tab.click("Log it")
  }

  tab.click("Log")
  expect tab.is_visible("2 of 3 staffs kept out of the scrap bin.")
  expect rows(tab).map(row => Text(row.cut_last('|').0)) == [
    "No. 3 | Rework | To cut |  | Upper pivot diameter | 97 µm, 5 µm over |  ",
    "No. 2 | Scrap | Scrapped |  | Roller seat diameter | 380 µm, 18 µm under |  ",
    "No. 1 | Pair | To fit |  | Lower pivot diameter | 83 µm, 5 µm under | LJ-1 ",
  ]
}

test "the log can be filtered by state" {
  tab = open_tab("/")
  promise_jewel(tab)
  for example in [
    "A fat pivot, still soft",
    "A roller seat cut too deep",
    "A fat pivot, still soft",
  ] {
    press(tab, ["Next staff", example, "Log it"])
  }

  tab.click("Log")
  tab.click(css("button:not(th *)", text: "State"))
  tab.click(css("label", text: "To cut 2"))
  expect tab.texts(css(".row-link")) == ["No. 4", "No. 2"]
}
