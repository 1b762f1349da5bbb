// The worked example in README.md, step by step.
import test_tabs { css, open_tab }
import ./page_helpers { enter, fit, heading, lower_jewels, state, sums }

test "the example runs as it's shown" with test_tabs {
  tab = open_tab("/")
  expect tab.is_visible("Which dimension is off?")
  tab.click("Lower pivot diameter")
  enter(tab, each("83", "0.083"))
  tab.click("Hardened")
  expect heading(tab) == "Measure the lower jewel hole"
  expect tab.texts(css(".forecast li")).first() == "As is 98–100 µm"

  enter(tab, "103")
  expect heading(tab) == "Pair it with lower jewel LJ-1"
  expect sums(tab) == [
    "Lower jewel hole LJ-1 | +95 | +95",
    "Lower pivot diameter as made | −83 | −83",
    "Total | 12 | 12",
  ]
  expect tab.has_text(css(".verdict .warning"), "LJ-1 is made up.")
  tab.click("As is ruled out")
  expect sums(tab).last() == "Total | 20 | 20" and tab.is_visible("Needs 5–17 µm")

  tab.click("Promise LJ-1 and log it")
  expect tab.address() == "/log/1" and state(tab) == "To fit" and tab.is_visible("Print")
  fit(tab)
  expect state(tab) == "Done" and lower_jewels(tab) == ["LJ-2"]
}
