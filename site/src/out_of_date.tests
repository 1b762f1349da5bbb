// A tab that couldn't save a change, and another that then saves.
import test_tabs { BrowserTab, css, open_tab }
import ./steps {
  add_spare, describe_thin_pivot, fit, heading, is_out_of_date, open_with, promise_jewel, redraw,
  row_of, state,
}

with test_tabs

fn add_unsaved_collet(tab: BrowserTab) {
  tab.set_storage_full(true)
  add_spare(tab, "Collet", "NEW")
  tab.set_storage_full(false)
}

test "a tab that missed a fitting says so everywhere, and neither frees nor offers the spare" {
  tab = open_tab("/")
  promise_jewel(tab)
  add_unsaved_collet(tab)
  fit(open_tab("/log/1"))

  tab.back()
  expect tab.address() == "/log/1" and is_out_of_date(tab) and not tab.is_visible("Withdraw")
  for screen in ["Interview", "Spares", "Drawing", "Log"] {
    tab.click(screen)
    expect is_out_of_date(tab) and not tab.screen().contains("LJ-1")
  }

  tab.click("Reload")
  expect state(tab) == "Done"
  tab.click("Spares")
  expect row_of(tab, "LJ-1") is none and row_of(tab, "LJ-2") is not none
  describe_thin_pivot(tab)
  expect heading(tab) == "Scrap this staff"
}

fn open_with_unsaved_collet() -> BrowserTab {
  tab = open_with("Upper pivot diameter", "105", "Still soft")
  add_unsaved_collet(tab)
  tab.click("Interview")
  expect heading(tab) == "Turn the upper pivot diameter to 88–92 µm"
  tab
}

test "a tab that missed a new drawing takes back its verdict, and a reload gives the right one" {
  tab = open_with_unsaved_collet()
  other = open_tab("/")
  redraw(other, "Upper pivot diameter 88–92 µm", "98", "102")
  redraw(other, "Upper jewel hole 98–104 µm", "108", "114")
  expect is_out_of_date(tab) and not tab.screen().contains("88–92")

  tab.reload()
  expect heading(tab) == "Turn the upper pivot diameter to 98–102 µm"
}

test "if no other tab has saved, it logs with no reload, and saves the change that it couldn't" {
  tab = open_with_unsaved_collet()
  other = open_tab("/spares")
  tab.click("Log it")
  expect tab.address() == "/log/1" and heading(tab) == "Turn the upper pivot diameter to 88–92 µm"
  expect row_of(other, "NEW") is not none

  // It follows the other tab again, too.
  add_spare(other, "Collet", "NEWER")
  tab.click("Spares")
  expect row_of(tab, "NEWER") is not none
}
