// A tab that couldn't save a change, and another that then saves.
import test_tabs { BrowserTab, css, open_tab, wait }
import ./page_helpers {
  add_spare, correct, describe, describe_thin_pivot, enter, fit, heading, is_out_of_date, open_with,
  press, promise_jewel, redraw, remove_spare, remove_the_samples, row_of, set_allowance, state,
  sums, told,
}

with test_tabs

fn add_unsaved_collet(tab: BrowserTab) {
  tab.set_storage_full(true)
  add_spare(tab, "Collet", "NEW")
  tab.set_storage_full(false)
}

test "a tab that missed a fitting says so everywhere, and neither frees nor offers the spare" {
  tab = open_tab("/")
  promise_jewel(tab)
  add_unsaved_collet(tab)
  fit(open_tab("/log/1"))

  tab.back()
  expect tab.address() == "/log/1" and is_out_of_date(tab) and not tab.is_visible("Withdraw")
  for screen in ["Interview", "Spares", "Drawing", "Log"] {
    tab.click(screen)
    expect is_out_of_date(tab) and not tab.screen().contains("LJ-1")
  }

  tab.click("Reload")
  expect state(tab) == "Done"
  tab.click("Spares")
  expect row_of(tab, "LJ-1") is none and row_of(tab, "LJ-2") is not none
  describe_thin_pivot(tab)
  expect heading(tab) == "Scrap this staff"
}

fn open_with_unsaved_collet() -> BrowserTab {
  tab = open_with("Upper pivot diameter", "105", "Still soft")
  add_unsaved_collet(tab)
  tab.click("Interview")
  expect heading(tab) == "Turn the upper pivot diameter to 88–92 µm"
  tab
}

test "a tab that missed a new drawing takes back its verdict, and a reload gives the right one" {
  tab = open_with_unsaved_collet()
  other = open_tab("/")
  redraw(other, "Upper pivot diameter 88–92 µm", "98", "102")
  redraw(other, "Upper jewel hole 98–104 µm", "108", "114")
  expect is_out_of_date(tab) and not tab.screen().contains("88–92")

  tab.reload()
  expect heading(tab) == "Turn the upper pivot diameter to 98–102 µm"
}

test "if no other tab has saved, it logs with no reload, and saves the change that it couldn't" {
  tab = open_with_unsaved_collet()
  other = open_tab("/spares")
  tab.click("Log it")
  expect tab.address() == "/log/1" and heading(tab) == "Turn the upper pivot diameter to 88–92 µm"
  expect row_of(other, "NEW") is not none

  // It follows the other tab again, too.
  add_spare(other, "Collet", "NEWER")
  tab.click("Spares")
  expect row_of(tab, "NEWER") is not none
}

test "a withdrawal that was being confirmed when the tab fell behind is rejected" {
  tab = open_tab("/")
  promise_jewel(tab)
  add_unsaved_collet(tab)
  tab.back()
  tab.click("Withdraw")
  other = open_tab("/log/1")
  fit(other)
  tab.click("Withdraw it")
  expect told(tab).contains("nothing has been changed") and is_out_of_date(tab)
  other.reload()
  expect state(other) == "Done"
}

test "answers that couldn't be saved still show, and are kept for the reload once there's room" {
  tab = open_tab("/")
  tab.set_storage_full(true)
  describe_thin_pivot(tab)
  tab.click("Promise LJ-1 and log it")
  answers = tab.texts(css(".answered"))
  tab.store(:unsent, "workshop", `{"next_id":14}`)
  expect is_out_of_date(tab) and tab.texts(css(".answered")) == answers and answers.size == 4

  tab.set_storage_full(false)
  wait(2s)
  tab.reload()
  expect heading(tab) == "Scrap this staff" and tab.texts(css(".answered")) == answers
}

// Every kind of change that a tab can make to the workshop.
type Change =
  | log
  | fitting
  | withdrawal
  | addition
  | correction
  | reading
  | removal
  | no_samples
  | limits
  | allowance
  | standard_drawing

// A workshop in which any one of those can be made, and a tab whose interview asks about a spare.
fn open_busy() -> BrowserTab {
  tab = open_tab("/")
  promise_jewel(tab)
  redraw(tab, "Collet height 490–510 µm", "491", "509")
  correct(tab, "UJ-2", "Upper jewel hole", "")
  ask_about_spare(tab)
  tab
}

fn ask_about_spare(tab: BrowserTab) {
  tab.click("Interview")
  describe(tab, "Upper pivot diameter", "95", "Plated")
  enter(tab, "99")
}

fn make(tab: BrowserTab, change: Change) {
  match change {
    :log => press(tab, ["I can't measure it", "Log it"])
    :fitting => press(tab, ["Log", "No. 1", "Record the fitting", "It's fitted"])
    :withdrawal => press(tab, ["Log", "No. 1", "Withdraw", "Withdraw it"])
    :addition => add_spare(tab, "Collet", "NEW")
    :correction => correct(tab, "UJ-1", "Upper jewel hole", "105")
    :reading => enter(tab, "102")
    :removal => remove_spare(tab, "PF-1")
    :no_samples => remove_the_samples(tab)
    :limits => redraw(tab, "Upper pivot diameter 88–92 µm", "98", "102")
    :allowance => set_allowance(tab, "2")
    :standard_drawing => press(tab, ["Drawing", "Restore the standard", "Go back"])
  }
}

fn fail_to_save(tab: BrowserTab, change: Change) {
  tab.set_storage_full(true)
  make(tab, change)
  tab.set_storage_full(false)
  if tab.count(css("dialog")) > 0 { tab.press("escape") }
}

const screens: List<Text> = ["Interview", "Spares", "Log", "Drawing"]

fn shown(tab: BrowserTab, screen: Str) -> List<Text> {
  tab.click(screen)
  tab.texts(css("main"))
}

test "whatever fails to save, and whatever another tab then saves, nothing old is shown" {
  set_time_limit(120s)
  tab = open_busy()
  other = open_tab("/")
  ask_about_spare(other)

  // Each kind of change takes a turn on each side.
  at = each(0..Change.all.size)
  fail_to_save(tab, Change.all[at])
  tab.click("Interview")
  answers = tab.texts(css(".transcript li"))
  make(other, Change.all[(at + 1) % Change.all.size])

  before = screens.map(screen => {
    text = shown(tab, screen)
    if is_out_of_date(tab) and tab.count(css(".sheet")) == 0 { none } else { text }
  })

  tab.reload()
  for i, screen in screens { expect before[i] is none or before[i] == shown(tab, screen) }
  tab.click("Interview")
  expect tab.texts(css(".transcript li")).size == answers.size
}

test "a tab that hasn't heard of another's save finds out at its next change, and makes none" {
  set_time_limit(120s)
  tab = open_busy()
  add_unsaved_collet(tab)
  tab.click("Interview")
  saved = tab.stored(:unsent, "workshop") else panic("the workshop was saved")
  later = saved.replace("BC-1", "BC-9")
  tab.store(:unsent, "workshop", later, is_heard: false)

  make(tab, Change.all[each(0..Change.all.size)])
  expect is_out_of_date(tab) and tab.stored(:unsent, "workshop") == later
}

test "a tab that's out of date can't take back a spare's reading, which the reload still has" {
  tab = open_tab("/spares")
  correct(tab, "UJ-2", "Upper jewel hole", "")
  ask_about_spare(tab)
  enter(tab, "102")
  expect heading(tab) == "Pair it with upper jewel UJ-2"
  add_unsaved_collet(tab)
  remove_spare(open_tab("/spares"), "PF-1")

  press(tab, ["Interview", "Take back the upper jewel hole of spare UJ-2"])
  expect told(tab).contains("This tab is out of date, so nothing has been changed.")
  expect tab.texts(css(".answered")).last() == "102 µm"

  tab.click("Reload")
  expect heading(tab) == "Pair it with upper jewel UJ-2" and sums(tab).last() == "Total | 7 | 7"
  tab.click("Spares")
  expect row_of(tab, "UJ-2") == "UJ-2 | Upper jewel | Upper jewel hole 102 µm | Free | Correct"
  expect row_of(tab, "NEW") is none
}
