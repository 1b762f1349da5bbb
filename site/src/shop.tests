// Two benches, in a browser whose storage fills up.
import test_tabs { BrowserTab, css, open_tab }
import ./steps { describe, heading, open_with, rows }

with test_tabs

test "a tab whose save failed says to reload, and then logs beside another tab's ticket" {
  first = open_tab("/")
  is_full_from_the_start = each(false, true)
  first.set_storage_full(is_full_from_the_start)
  describe(first, "Upper pivot diameter", "97", "Still soft")
  first.set_storage_full(true)
  first.click("Log it")
  first.set_storage_full(false)

  second = open_with("Lower pivot diameter", "97", "Still soft")
  second.click("Log it")
  expect second.address() == "/log/1"

  first.click("Log it")
  expect first.address() == "/" and is_told_to_reload(first)
  first.reload()
  expect heading(first) == "Turn the upper pivot diameter to 88–92 µm"
  first.click("Log it")
  expect first.address() == "/log/2"

  second.click("Log")
  expect rows(second).map(row => Text(row.cut_last('|').0)) == [
    "No. 2 | Rework |  | Upper pivot diameter | 97 µm, 5 µm over |  ",
    "No. 1 | Rework |  | Lower pivot diameter | 97 µm, 5 µm over |  ",
  ]
}

fn is_told_to_reload(tab: BrowserTab) -> Bool {
  tab.texts(css(".toast")).any(toast => toast.contains("reload the page"))
}
