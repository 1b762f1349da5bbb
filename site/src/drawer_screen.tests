// Adding spares to the drawer, and removing them.
import test_tabs { css, open_tab }
import ./page_helpers {
  add_spare, describe, heading, promise_jewel, remove_spare, remove_the_samples, row_of, rows,
  submit_spare,
}

with test_tabs

test "a spare that's added can save a staff that would have been scrapped" {
  tab = open_tab("/")
  describe(tab, "Roller seat diameter", "380", "Still soft")
  expect heading(tab) == "Scrap this staff"

  tab.click("Spares")
  tab.click("Add a spare")
  tab.type("Upper jewel hole", "not for a roller")
  submit_spare(tab, "Roller", "RO-3", sizes: [("Roller bore", "0.371")])
  expect row_of(tab, "RO-3")
    == "RO-3 | Roller | Roller bore 371 µm 17 µm under Roller thickness not measured | Free | Correct"
  expect tab.is_visible("14 spares to pair with, 14 free.")

  tab.click("Interview")
  expect heading(tab) == "Pair it with roller RO-3"
}

test "a spare needs a tag of its own and a sensible size, and a canceled form adds nothing" {
  tab = open_tab("/spares")
  tab.click("Add a spare")
  for (tag, bore, reason) in [
    (" ", "390", "Give the part a tag"),
    ("ro-1", "390", "Another part in the drawer has that tag."),
    ("RO-3", "39", "Roller bore: That's nowhere near"),
  ] {
    submit_spare(tab, "Roller", tag, sizes: [("Roller bore", bore)])
    expect tab.has_text(css("form .danger"), reason)
  }

  tab.click("Cancel")
  expect rows(tab).size == 13
}

test "a promised spare shows its ticket and can't be removed, but a free one can" {
  tab = open_tab("/")
  promise_jewel(tab)
  tab.click("Spares")
  expect row_of(tab, "LJ-1")
    == "LJ-1 | Lower jewel | Lower jewel hole 95 µm 3 µm under | Promised to ticket 1 | Correct"
  expect not tab.is_visible("Remove LJ-1")

  remove_spare(tab, "LJ-2")
  expect row_of(tab, "LJ-2") is none and tab.is_visible("12 spares to pair with, 11 free.")
}

test "a spare that's promised at another bench while its removal is being confirmed stays" {
  tab = open_tab("/spares")
  tab.click("Remove LJ-1")
  promise_jewel(open_tab("/"))
  tab.click("Remove it")
  expect tab.has_text(css(".toast"), "Withdraw its ticket first.")
  expect row_of(tab, "LJ-1") is not none
}

test "the samples can be removed together, apart from one that's promised" {
  tab = open_tab("/")
  promise_jewel(tab)
  add_spare(tab, "Roller", "Mine", sizes: [("Roller bore", "390")])
  remove_the_samples(tab)
  expect tab.texts(css("tbody td:first-child")) == ["LJ-1", "Mine"]
  expect not tab.is_visible("Remove the samples")
}
