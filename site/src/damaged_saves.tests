// A saved workshop that can't be read, and the warning that it was lost.
import json
import test_tabs { BrowserTab, css, open_tab }
import ./page_helpers { describe, heading, press, promise_jewel, redraw }

with test_tabs

fn warning(tab: BrowserTab) -> Text { tab.texts(css(".alert.danger")).join(" | ") }

test "the warning says that the drawing was lost too, and to check its limits, until it's dismissed" {
  tab = open_tab("/")
  redraw(tab, "Upper pivot diameter 88–92 µm", "98", "102")
  saved = tab.stored(:unsent, "workshop") else panic("the drawing was saved")
  tab.store(:unsent, "workshop", saved[..saved.size - 20])
  tab.reload()
  said = warning(tab)
  expect said.contains("drawing, spares and tickets couldn't be read and have been lost")
  expect said.contains("Check the limits on Drawing before you follow any verdict")
  tab.click("Drawing")
  expect warning(tab) == said

  tab.click("Interview")
  describe(tab, "Upper pivot diameter", "105", "Still soft")
  tab.click("Log it")
  tab.reload()
  expect tab.address() == "/log/1" and warning(tab).starts_with(said)
  tab.click("I've checked them")
  expect warning(tab) == ""
}

test "wherever a save is cut short, every screen's warning names each thing that was in it" {
  set_time_limit(120s)
  tab = open_tab("/")
  promise_jewel(tab)
  redraw(tab, "Upper pivot diameter 88–92 µm", "98", "102")
  saved = tab.stored(:unsent, "workshop") else panic("the workshop was saved")

  // These come from the saved text, so anything that's added to it has to be named too.
  fields = json.decode<Map<Text, json.Tree>>(saved).keys()
  kept = fields.filter(field => not field.starts_with("next_"))
  names = kept.map(field => field.replace("stock", "spares"))
  expect names.size >= 3

  tab.store(:unsent, "workshop", saved[..(saved.size - 1) * each(0..=4) / 4])
  for address in ["/", "/spares", "/log", "/log/1", "/drawing"] {
    tab.visit(address)
    expect names.filter(name => not warning(tab).contains(name)) == []
  }
}

test "a saved workshop that can't be read is reported" {
  tab = open_tab("/")
  expect tab.count(css(".alert.danger")) == 0
  tab.store(each(:local, :unsent), "workshop", `{"tickets": 3}`)
  tab.reload()
  expect tab.has_text(css(".alert.danger"), "couldn't be read")
}

fn open_unreadable() -> BrowserTab {
  tab = open_tab("/")
  tab.store(:unsent, "workshop", `{"tickets": 3}`)
  tab.reload()
  tab
}

test "the warning is still there when a spare is next offered, after another ticket" {
  tab = open_unreadable()
  tab.click("A fat pivot, still soft")
  tab.click("Log it")
  tab.click("Next staff")
  describe(tab, "Lower pivot diameter", "79", "Hardened")
  expect heading(tab) == "Pair it with lower jewel LJ-1" and tab.count(css(".alert.danger")) == 1
}

test "whatever is saved next, the warning stays in every tab until someone dismisses it" {
  changes: List<List<Text>> = [
    ["A roller seat cut too deep", "Log it"],
    ["A pivot polished too thin", "I can't measure it", "Promise LJ-1 and log it"],
    ["Spares", "Remove PF-1", "Remove it"],
    ["Spares", "Remove the samples", "Remove them"],
  ]
  tab = open_unreadable()
  press(tab, changes[each(0..4)])
  other = open_tab("/")
  expect [tab, other].all(one => one.count(css(".alert.danger")) == 1)

  other.click("I've checked them")
  other.reload()
  expect [tab, other].all(one => one.count(css(".alert.danger")) == 0)
}
