// The picture beside the interview.
import test_tabs { css, open_tab }
import ./page_helpers { enter, heading, open_with }

with test_tabs

test "a dimension can be picked on the picture, by the letter that it has in the list" {
  tab = open_tab("/")
  expect tab.texts(css(".mark")) == ["A", "B", "C", "D", "E", "F", "G", "H"]
  tab.hover("Overall length")
  expect tab.texts(css(".mark.asked")) == ["F"] and tab.texts(css(".pointed .letter")) == ["F"]
  tab.click(css(".mark", text: "G"))
  expect heading(tab) == "What does the wheel shoulder height measure?"
}

test "the picture marks what's asked, and then the spare's size in place of the old jewel's" {
  tab = open_with("Lower pivot diameter", "83", "Hardened")
  expect tab.texts(css(".mark.off[data-dimension=lower_pivot]")) == ["83 µm"]
  expect tab.texts(css(".mark.asked[data-dimension=lower_hole]")) == ["?"]
  expect tab.count(css(".part:not(.faded)")) == 2 and tab.count(css(".lower_jewel.faded")) == 0

  tab.click(css(".mark.off"))
  enter(tab, "103")
  expect tab.texts(css(".mark")) == ["83 µm", "95 µm"]
  expect tab.texts(css(".mark.changed")) == ["95 µm"]
}

test "the picture of a rework has its target" {
  tab = open_with("Overall length", "3040", "Still soft")
  expect tab.texts(css(".mark.changed")) == ["2995–3005 µm"]
}

test "the collet can be found on the picture without a mouse" {
  tab = open_with("Lower pivot diameter", "83", "Hardened")
  expect tab.is_visible("Find a part")
  tab.focus("Find a part")
  tab.type("Find a part", "Collet")
  expect tab.count(css(".part:not(.faded)")) == 1 and tab.count(css(".collet.faded")) == 0

  // The picture goes back to the question when the focus does.
  tab.focus("Your reading")
  expect tab.count(css(".collet.faded")) == 1 and tab.count(css(".lower_jewel.faded")) == 0
}
