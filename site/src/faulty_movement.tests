// Interviews about a staff whose movement has a fault of its own.
import test_tabs { BrowserTab, css }
import ./interview { Interview }
import ./steps { describe, enter, heading, open_with, resume, sums }

with test_tabs

// Leaves two readings on the bench: a cock height of 2044, and a lower endstone that's far too
// deep.
fn open_with_deep_endstone() -> BrowserTab {
  tab = open_with("Overall length", "3018", "Plated")
  for reading in ["2044", "660"] { enter(tab, reading) }
  expect heading(tab) == "Scrap this staff"
  tab.click("Take back the finish")
  tab.click("Take back the dimension")
  tab
}

test "a staff that can be cut to its drawing is, and its verdict and ticket warn of the movement" {
  (size, finish, cut, shake) = each(
    ("97", "Still soft", "Turn the upper pivot diameter to 88–92 µm", "Total | 6 | 16"),
    ("105", "Hardened", "Lap the upper pivot diameter to 90–92 µm", "Total | 6 | 14"),
  )
  tab = open_with_deep_endstone()
  describe(tab, "Upper pivot diameter", size, finish)
  for address in ["/", "/log/1"] {
    expect tab.address() == address and heading(tab) == cut and sums(tab)[2] == shake
    expect tab.texts(css(".caveat")) == [
      "The movement must be put right before this staff is fitted, since endshake (85–103 µm), wheel to bridge (2–38 µm) and roller to fork (−16 to 36 µm) aren't sure to hold.",
      "The lower endstone depth is itself 55 µm over. Check that too, before you act on this.",
    ]
    expect not tab.has_text(css("main"), "approval") and tab.count(css(".signature")) == 0
    if address == "/" { tab.click("Log it") }
  }
}

test "it's still scrapped if no cut can reach the drawing, or satisfy a chain that it's in" {
  (dimension, size, finish) = each(
    ("Upper pivot diameter", "108", "Hardened"),
    ("Upper pivot diameter", "97", "Plated"),
    ("Overall length", "3018", "Still soft"),
  )
  tab = open_with_deep_endstone()
  describe(tab, dimension, size, finish)
  expect heading(tab) == "Scrap this staff"
}

test "it's still scrapped if another of its own sizes is off too" {
  var interview = Interview { dimension: :upper_pivot, size: 97, finish: :soft }
  interview.answers[:cock_height] = :measured(2044)
  interview.answers[:lower_recess] = :measured(660)
  interview.answers[:wheel_shoulder] = :measured(1710)
  expect heading(resume(interview)) == "Scrap this staff"
}
