// Two benches, in a browser whose storage fills up.
import random
import test_tabs { BrowserTab, css, open_tab, wait }
import ./page_helpers { describe, heading, is_out_of_date, open_with, press, rows, told }

with test_tabs

test "a tab whose save failed says to reload, and then logs beside another tab's ticket" {
  first = open_tab("/")
  is_full_from_the_start = each(false, true)
  first.set_storage_full(is_full_from_the_start)
  describe(first, "Upper pivot diameter", "97", "Still soft")
  first.set_storage_full(true)
  first.click("Log it")
  first.set_storage_full(false)

  second = open_with("Lower pivot diameter", "97", "Still soft")
  second.click("Log it")
  expect second.address() == "/log/1"

  expect is_out_of_date(first) and not first.is_visible("Log it")
  first.reload()
  expect heading(first) == "Turn the upper pivot diameter to 88–92 µm"
  first.click("Log it")
  expect first.address() == "/log/2"

  second.click("Log")
  expect rows(second).map(row => Text(row.cut_last('|').0)) == [
    "No. 2 | Rework | To cut |  | Upper pivot diameter | 97 µm, 5 µm over |  ",
    "No. 1 | Rework | To cut |  | Lower pivot diameter | 97 µm, 5 µm over |  ",
  ]
}

// A removal is a change that isn't a ticket, and can fail to save too.
type Chore = rework | pairing | removal | log | fill_storage | free_storage

test "whatever saves fail, both benches can still log, and no ticket is lost or shares a spare" {
  set_time_limit(120s)
  var rng = random.new(u32(each(0..24)))
  benches = [open_tab("/"), open_tab("/")]
  var is_full = true, logged = List<Text>()
  for tab in benches { tab.set_storage_full(is_full) }
  for tab in benches { begin(tab, :pairing) }
  for _ in 0..12 {
    (tab, step) = (benches[rng.below(2)], Chore.all[rng.below(Chore.all.size)])
    catch_up(tab)
    match step {
      :rework | :pairing => begin(tab, step)
      :removal => remove_a_spare(tab)
      :log => logged += log_verdict(tab, is_full)
      :fill_storage | :free_storage => {
        is_full = step == :fill_storage
        for bench in benches { bench.set_storage_full(is_full) }
      }
    }
  }

  for tab in benches { tab.set_storage_full(false) }
  for tab in benches {
    catch_up(tab)
    logged += log_verdict(tab, false)
  }

  reader = open_tab("/log")
  expect reader.texts(css(".row-link")) == logged.reversed()
  expect reader.texts(css("td")).count(cell => cell == "LJ-1") <= 1
}

fn begin(tab: BrowserTab, step: Chore) {
  if tab.is_visible("Start over") { tab.click("Start over") }
  if step == :pairing {
    describe(tab, "Lower pivot diameter", "79", "Hardened")
  } else {
    describe(tab, "Upper pivot diameter", "97", "Still soft")
  }
}

fn remove_a_spare(tab: BrowserTab) {
  tab.click("Spares")
  if tab.is_visible("Remove PF-1") { page_helpers.remove_spare(tab, "PF-1") }

  tab.click("Interview")
}

// Reloads if the page asks for that, which has to keep the interview.
fn catch_up(tab: BrowserTab) {
  if not is_out_of_date(tab) { return }
  answers = tab.texts(css(".answered"))
  tab.click("Reload")
  expect not is_out_of_date(tab) and tab.texts(css(".answered")) == answers
}

// Logs the verdict that's showing, and returns its ticket if it gets one. With room to save it has
// to.
fn log_verdict(tab: BrowserTab, is_full: Bool) -> List<Text> {
  if tab.count(css(".log-form")) == 0 { return [] }
  tab.click(css(".log-form button"))
  if is_full {
    expect tab.address() == "/"
    return []
  }

  expect tab.address().starts_with("/log/")
  ticket = tab.address().replace("/log/", "No. ")
  tab.click("Next staff")
  [ticket]
}

test "the page's own notice of a failed save doesn't cover what the rejection says to do" {
  tab = open_with("Upper pivot diameter", "97", "Still soft")
  tab.resize(each(360, 700, 1201), 740)
  tab.set_storage_full(true)
  tab.click("Log it")
  wait(1s)
  expect not tab.bounding_box(css(".toast")).overlaps(tab.bounding_box(css("#notices")))
  expect tab.bounding_box(css(".toast")).y >= 0.0
}

test "a ticket that couldn't be saved still uses up its number" {
  tab = open_with("Upper pivot diameter", "97", "Still soft")
  tab.set_storage_full(true)
  tab.click("Log it")
  expect tab.address() == "/" and told(tab).contains("nothing has been logged or promised")

  tab.set_storage_full(false)
  press(tab, ["Log it", "Log"])
  expect tab.texts(css(".row-link")) == ["No. 2"]
}
