// The sample spares: when one is chosen, and that it's said to be made up.
import test_tabs { BrowserTab, css, open_tab }
import ./page_helpers {
  add_spare, correct, describe_thin_pivot, heading, press, promise_jewel, remove_the_samples, rows,
  sums,
}

with test_tabs

const made_up = "Lower jewel LJ-1 is made up. It's one of the samples that the drawer starts with, and not a real part."

fn open_with_own_jewel() -> BrowserTab {
  tab = open_tab("/spares")
  add_spare(tab, "Lower jewel", "R-1", sizes: [("Lower jewel hole", "97")])
  tab
}

// Checks the thin pivot's verdict, logs it, and checks that its ticket says the same.
fn expect_pairing(tab: BrowserTab, tag: Str, side_shake: Int, warnings: List<Text> = []) {
  describe_thin_pivot(tab)
  for is_logged in [false, true] {
    if is_logged { tab.click("Promise {tag} and log it") }
    expect heading(tab) == "Pair it with lower jewel {tag}"
    expect sums(tab).last() == "Total | {side_shake} | {side_shake}"
    expect tab.texts(css(".verdict .warning")) == warnings
  }
}

test "the workshop's own spare comes before a sample with more room, which is called made up" {
  tab = open_with_own_jewel()
  expect_pairing(tab, "R-1", 14)
  expect_pairing(tab, "LJ-1", 12, warnings: [made_up])
}

test "a corrected sample is the workshop's own, so it's chosen for its room, with no warning" {
  tab = open_with_own_jewel()
  correct(tab, "LJ-1", "Lower jewel hole", "96")
  expect_pairing(tab, "LJ-1", 13)
}

test "a sample that works still spares the question about one of the workshop's own blanks" {
  tab = open_tab("/spares")
  add_spare(tab, "Lower jewel", "R-1")
  describe_thin_pivot(tab)
  expect heading(tab) == "Pair it with lower jewel LJ-1"
}

test "a sample that was promised when the rest were removed is still a sample once it's free" {
  tab = open_tab("/")
  promise_jewel(tab)
  remove_the_samples(tab)
  expect tab.texts(css("tbody td:first-child")) == ["LJ-1"]
  expect not tab.is_visible("Remove the samples")

  press(tab, ["Log", "No. 1", "Withdraw", "Withdraw it", "Spares"])
  expect rows(tab) == ["LJ-1 | Lower jewel | Lower jewel hole 95 µm 3 µm under | Free | Correct"]
  expect tab.is_visible("Remove the samples")
  expect_pairing(tab, "LJ-1", 12, warnings: [made_up])
}
