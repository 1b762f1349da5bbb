// What happens when the browser's storage is full, in one tab and in two.
import random
import test_tabs { BrowserTab, css, open_tab, wait }
import ./page_helpers {
  add_spare, correct, describe, describe_thin_pivot, enter, fit, heading, is_out_of_date,
  lower_jewels, measure, open_lapped_to, open_pairing, open_ticket, open_with, press, problem,
  promise_jewel, promises, recorded, redraw, remove_spare, remove_the_samples, row_of, rows,
  set_allowance, sign, state, sums, tag_field, take_back, told,
}

with test_tabs

// A ticket, a step or a correction that can't be saved is undone.

test "a verdict that can't be saved isn't lost" {
  tab = open_with("Upper pivot diameter", "97", "Still soft")
  tab.set_storage_full(true)
  tab.click("Log it")
  expect tab.has_text(css(".toast"), "nothing has been logged or promised")
  expect tab.address() == "/" and heading(tab) == "Turn the upper pivot diameter to 88–92 µm"

  tab.set_storage_full(false)
  tab.click("Log it")
  tab.visit("/log")
  expect rows(tab).size == 1
}

test "a pairing that can't be saved promises nothing, and leaves an earlier promise alone" {
  tab = open_tab("/")
  promise_jewel(tab)
  tab.click("Next staff")
  describe(tab, "Lower pivot diameter", "102", "Plated")
  tab.set_storage_full(true)
  tab.click("Promise LJ-2 and log it")
  expect heading(tab) == "Pair it with lower jewel LJ-2"

  tab.set_storage_full(false)
  tab.click("Promise LJ-2 and log it")
  expect promises(tab).map(status => status.starts_with("Promised")) == [true, true]
  tab.visit("/log")
  expect rows(tab).size == 2
}

test "a ticket that couldn't be saved still uses up its number" {
  tab = open_with("Upper pivot diameter", "97", "Still soft")
  tab.set_storage_full(true)
  tab.click("Log it")
  expect tab.address() == "/" and told(tab).contains("nothing has been logged or promised")

  tab.set_storage_full(false)
  press(tab, ["Log it", "Log"])
  expect tab.texts(css(".row-link")) == ["No. 2"]
}

test "a replacement that can't be saved leaves its ticket as it was" {
  tab = open_lapped_to("95")
  tab.click("Decide again")
  tab.set_storage_full(true)
  tab.click("Log it")
  expect told(tab).contains("nothing has been logged")
  tab.click("Log")
  expect state(tab) == "To cut"
}

test "a step that can't be saved isn't recorded, and can be tried again" {
  tab = open_ticket("Upper pivot diameter", "93", "Plated")
  tab.set_storage_full(true)
  sign(tab, "Approved")
  expect told(tab).contains("couldn't save that") and state(tab) == "To approve"

  tab.set_storage_full(false)
  tab.click("Refused")
  expect recorded(open_tab("/log/1")) == ["Approval refused by QC"]
}

test "a fitting that can't be saved leaves its spare promised, and in the drawer" {
  tab = open_pairing()
  tab.set_storage_full(true)
  fit(tab)
  expect told(tab).contains("couldn't save that") and state(tab) == "To fit"
  expect lower_jewels(tab) == ["LJ-1", "LJ-2"] and tab.is_visible("Promised to ticket 1")
}

test "a step stays if taking it back can't be saved" {
  tab = open_ticket("Upper pivot diameter", "97", "Still soft")
  for reading in ["94", "90"] { measure(tab, reading) }
  tab.set_storage_full(true)
  take_back(tab)
  expect told(tab).contains("couldn't save that") and recorded(tab).size == 2
}

test "a correction that can't be saved is rejected, and can be tried again" {
  tab = open_tab("/spares")
  before = rows(tab)
  tab.set_storage_full(true)
  correct(tab, "LJ-1", tag_field, "Z-9")
  expect problem(tab).contains("so the spare is as it was") and rows(tab) == before
  tab.set_storage_full(false)
  tab.click("Save")
  expect row_of(open_tab("/spares"), "Z-9") is not none
}

test "the page's own notice of a failed save doesn't cover what the rejection says to do" {
  tab = open_with("Upper pivot diameter", "97", "Still soft")
  tab.resize(each(360, 700, 1201), 740)
  tab.set_storage_full(true)
  tab.click("Log it")
  wait(1s)
  expect not tab.bounding_box(css(".toast")).overlaps(tab.bounding_box(css("#notices")))
  expect tab.bounding_box(css(".toast")).y >= 0.0
}

// A tab whose save has failed is out of date once another tab saves.

test "a tab whose save failed says to reload, and then logs beside another tab's ticket" {
  first = open_tab("/")
  is_full_from_the_start = each(false, true)
  first.set_storage_full(is_full_from_the_start)
  describe(first, "Upper pivot diameter", "97", "Still soft")
  first.set_storage_full(true)
  first.click("Log it")
  first.set_storage_full(false)

  second = open_with("Lower pivot diameter", "97", "Still soft")
  second.click("Log it")
  expect second.address() == "/log/1"

  expect is_out_of_date(first) and not first.is_visible("Log it")
  first.reload()
  expect heading(first) == "Turn the upper pivot diameter to 88–92 µm"
  first.click("Log it")
  expect first.address() == "/log/2"

  second.click("Log")
  expect rows(second).map(row => Text(row.cut_last('|').0)) == [
    "No. 2 | Rework | To cut |  | Upper pivot diameter | 97 µm, 5 µm over |  ",
    "No. 1 | Rework | To cut |  | Lower pivot diameter | 97 µm, 5 µm over |  ",
  ]
}

fn add_unsaved_collet(tab: BrowserTab) {
  tab.set_storage_full(true)
  add_spare(tab, "Collet", "NEW")
  tab.set_storage_full(false)
}

test "a tab that missed a fitting says so everywhere, and neither frees nor offers the spare" {
  tab = open_tab("/")
  promise_jewel(tab)
  add_unsaved_collet(tab)
  fit(open_tab("/log/1"))

  tab.back()
  expect tab.address() == "/log/1" and is_out_of_date(tab) and not tab.is_visible("Withdraw")
  for screen in ["Interview", "Spares", "Drawing", "Log"] {
    tab.click(screen)
    expect is_out_of_date(tab) and not tab.screen().contains("LJ-1")
  }

  tab.click("Reload")
  expect state(tab) == "Done"
  tab.click("Spares")
  expect row_of(tab, "LJ-1") is none and row_of(tab, "LJ-2") is not none
  describe_thin_pivot(tab)
  expect heading(tab) == "Scrap this staff"
}

fn open_with_unsaved_collet() -> BrowserTab {
  tab = open_with("Upper pivot diameter", "105", "Still soft")
  add_unsaved_collet(tab)
  tab.click("Interview")
  expect heading(tab) == "Turn the upper pivot diameter to 88–92 µm"
  tab
}

test "a tab that missed a new drawing takes back its verdict, and a reload gives the right one" {
  tab = open_with_unsaved_collet()
  other = open_tab("/")
  redraw(other, "Upper pivot diameter 88–92 µm", "98", "102")
  redraw(other, "Upper jewel hole 98–104 µm", "108", "114")
  expect is_out_of_date(tab) and not tab.screen().contains("88–92")

  tab.reload()
  expect heading(tab) == "Turn the upper pivot diameter to 98–102 µm"
}

test "if no other tab has saved, it logs with no reload, and saves the change that it couldn't" {
  tab = open_with_unsaved_collet()
  other = open_tab("/spares")
  tab.click("Log it")
  expect tab.address() == "/log/1" and heading(tab) == "Turn the upper pivot diameter to 88–92 µm"
  expect row_of(other, "NEW") is not none

  // It follows the other tab again, too.
  add_spare(other, "Collet", "NEWER")
  tab.click("Spares")
  expect row_of(tab, "NEWER") is not none
}

test "a withdrawal that was being confirmed when the tab fell behind is rejected" {
  tab = open_tab("/")
  promise_jewel(tab)
  add_unsaved_collet(tab)
  tab.back()
  tab.click("Withdraw")
  other = open_tab("/log/1")
  fit(other)
  tab.click("Withdraw it")
  expect told(tab).contains("nothing has been changed") and is_out_of_date(tab)
  other.reload()
  expect state(other) == "Done"
}

test "answers that couldn't be saved still show, and are kept for the reload once there's room" {
  tab = open_tab("/")
  tab.set_storage_full(true)
  describe_thin_pivot(tab)
  tab.click("Promise LJ-1 and log it")
  answers = tab.texts(css(".answered"))
  tab.store(:unsent, "workshop", `{"next_id":14}`)
  expect is_out_of_date(tab) and tab.texts(css(".answered")) == answers and answers.size == 4

  tab.set_storage_full(false)
  wait(2s)
  tab.reload()
  expect heading(tab) == "Scrap this staff" and tab.texts(css(".answered")) == answers
}

test "a tab that's out of date can't take back a spare's reading, which the reload still has" {
  tab = open_tab("/spares")
  correct(tab, "UJ-2", "Upper jewel hole", "")
  ask_about_spare(tab)
  enter(tab, "102")
  expect heading(tab) == "Pair it with upper jewel UJ-2"
  add_unsaved_collet(tab)
  remove_spare(open_tab("/spares"), "PF-1")

  press(tab, ["Interview", "Take back the upper jewel hole of spare UJ-2"])
  expect told(tab).contains("This tab is out of date, so nothing has been changed.")
  expect tab.texts(css(".answered")).last() == "102 µm"

  tab.click("Reload")
  expect heading(tab) == "Pair it with upper jewel UJ-2" and sums(tab).last() == "Total | 7 | 7"
  tab.click("Spares")
  expect row_of(tab, "UJ-2") == "UJ-2 | Upper jewel | Upper jewel hole 102 µm | Free | Correct"
  expect row_of(tab, "NEW") is none
}

// Every kind of change that a tab can make to the workshop.
type Change =
  | log
  | fitting
  | withdrawal
  | addition
  | correction
  | reading
  | removal
  | no_samples
  | limits
  | allowance
  | standard_drawing

// A workshop in which any one of those can be made, and a tab whose interview asks about a spare.
fn open_busy() -> BrowserTab {
  tab = open_tab("/")
  promise_jewel(tab)
  redraw(tab, "Collet height 490–510 µm", "491", "509")
  correct(tab, "UJ-2", "Upper jewel hole", "")
  ask_about_spare(tab)
  tab
}

fn ask_about_spare(tab: BrowserTab) {
  tab.click("Interview")
  describe(tab, "Upper pivot diameter", "95", "Plated")
  enter(tab, "99")
}

fn make(tab: BrowserTab, change: Change) {
  match change {
    :log => press(tab, ["I can't measure it", "Log it"])
    :fitting => press(tab, ["Log", "No. 1", "Record the fitting", "It's fitted"])
    :withdrawal => press(tab, ["Log", "No. 1", "Withdraw", "Withdraw it"])
    :addition => add_spare(tab, "Collet", "NEW")
    :correction => correct(tab, "UJ-1", "Upper jewel hole", "105")
    :reading => enter(tab, "102")
    :removal => remove_spare(tab, "PF-1")
    :no_samples => remove_the_samples(tab)
    :limits => redraw(tab, "Upper pivot diameter 88–92 µm", "98", "102")
    :allowance => set_allowance(tab, "2")
    :standard_drawing => press(tab, ["Drawing", "Restore the standard", "Go back"])
  }
}

fn fail_to_save(tab: BrowserTab, change: Change) {
  tab.set_storage_full(true)
  make(tab, change)
  tab.set_storage_full(false)
  if tab.count(css("dialog")) > 0 { tab.press("escape") }
}

const screens: List<Text> = ["Interview", "Spares", "Log", "Drawing"]

fn shown(tab: BrowserTab, screen: Str) -> List<Text> {
  tab.click(screen)
  tab.texts(css("main"))
}

test "whatever fails to save, and whatever another tab then saves, nothing old is shown" {
  set_time_limit(120s)
  tab = open_busy()
  other = open_tab("/")
  ask_about_spare(other)

  // Each kind of change takes a turn on each side.
  at = each(0..Change.all.size)
  fail_to_save(tab, Change.all[at])
  tab.click("Interview")
  answers = tab.texts(css(".transcript li"))
  make(other, Change.all[(at + 1) % Change.all.size])

  before = screens.map(screen => {
    text = shown(tab, screen)
    if is_out_of_date(tab) and tab.count(css(".sheet")) == 0 { none } else { text }
  })

  tab.reload()
  for i, screen in screens { expect before[i] is none or before[i] == shown(tab, screen) }
  tab.click("Interview")
  expect tab.texts(css(".transcript li")).size == answers.size
}

test "a tab that hasn't heard of another's save finds out at its next change, and makes none" {
  set_time_limit(120s)
  tab = open_busy()
  add_unsaved_collet(tab)
  tab.click("Interview")
  saved = tab.stored(:unsent, "workshop") else panic("the workshop was saved")
  later = saved.replace("BC-1", "BC-9")
  tab.store(:unsent, "workshop", later, is_heard: false)

  make(tab, Change.all[each(0..Change.all.size)])
  expect is_out_of_date(tab) and tab.stored(:unsent, "workshop") == later
}

// Two benches do random chores, while storage fills up and is freed.

// A removal is a change that isn't a ticket, and can fail to save too.
type Chore = rework | pairing | removal | log | fill_storage | free_storage

test "whatever saves fail, both benches can still log, and no ticket is lost or shares a spare" {
  set_time_limit(120s)
  var rng = random.new(u32(each(0..24)))
  benches = [open_tab("/"), open_tab("/")]
  var is_full = true, logged = List<Text>()
  for tab in benches { tab.set_storage_full(is_full) }
  for tab in benches { begin(tab, :pairing) }
  for _ in 0..12 {
    (tab, step) = (benches[rng.below(2)], Chore.all[rng.below(Chore.all.size)])
    catch_up(tab)
    match step {
      :rework | :pairing => begin(tab, step)
      :removal => remove_a_spare(tab)
      :log => logged += log_verdict(tab, is_full)
      :fill_storage | :free_storage => {
        is_full = step == :fill_storage
        for bench in benches { bench.set_storage_full(is_full) }
      }
    }
  }

  for tab in benches { tab.set_storage_full(false) }
  for tab in benches {
    catch_up(tab)
    logged += log_verdict(tab, false)
  }

  reader = open_tab("/log")
  expect reader.texts(css(".row-link")) == logged.reversed()
  expect reader.texts(css("td")).count(cell => cell == "LJ-1") <= 1
}

fn begin(tab: BrowserTab, step: Chore) {
  if tab.is_visible("Start over") { tab.click("Start over") }
  if step == :pairing {
    describe(tab, "Lower pivot diameter", "79", "Hardened")
  } else {
    describe(tab, "Upper pivot diameter", "97", "Still soft")
  }
}

fn remove_a_spare(tab: BrowserTab) {
  tab.click("Spares")
  if tab.is_visible("Remove PF-1") { remove_spare(tab, "PF-1") }

  tab.click("Interview")
}

// Reloads if the page asks for that, which has to keep the interview.
fn catch_up(tab: BrowserTab) {
  if not is_out_of_date(tab) { return }
  answers = tab.texts(css(".answered"))
  tab.click("Reload")
  expect not is_out_of_date(tab) and tab.texts(css(".answered")) == answers
}

// Logs the verdict that's showing, and returns its ticket if it gets one. With room to save it has
// to.
fn log_verdict(tab: BrowserTab, is_full: Bool) -> List<Text> {
  if tab.count(css(".log-form")) == 0 { return [] }
  tab.click(css(".log-form button"))
  if is_full {
    expect tab.address() == "/"
    return []
  }

  expect tab.address().starts_with("/log/")
  ticket = tab.address().replace("/log/", "No. ")
  tab.click("Next staff")
  [ticket]
}
