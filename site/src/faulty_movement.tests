// Interviews about a staff whose movement has a fault of its own.
import test_tabs { BrowserTab, css }
import ./case { Finish }
import ./interview { Interview }
import ./microns { Microns }
import ./movement { Dimension, StaffDimension }
import ./page_helpers {
  describe, enter, explained, heading, measure, open_with, resume, skip_questions, state, sums,
}
import ./routes { Route }

with test_tabs

fn resume_with(take interview: Interview, readings: [(Dimension, Microns)]) -> BrowserTab {
  for (dimension, size) in readings { interview.answers[dimension] = :measured(size) }
  resume(interview)
}

// Leaves two readings on the bench: a cock height of 2044, and a lower endstone that's far too
// deep.
fn open_with_deep_endstone() -> BrowserTab {
  tab = open_with("Overall length", "3018", "Plated")
  for reading in ["2044", "660"] { enter(tab, reading) }
  expect heading(tab) == "Scrap this staff"
  tab.click("Take back the finish")
  tab.click("Take back the dimension")
  tab
}

test "a staff that can be cut to its drawing is, and its verdict and ticket warn of the movement" {
  (size, finish, cut, shake) = each(
    ("97", "Still soft", "Turn the upper pivot diameter to 88–92 µm", "Total | 6 | 16"),
    ("105", "Hardened", "Lap the upper pivot diameter to 90–92 µm", "Total | 6 | 14"),
  )
  tab = open_with_deep_endstone()
  describe(tab, "Upper pivot diameter", size, finish)
  for address in ["/", "/log/1"] {
    expect tab.address() == address and heading(tab) == cut and sums(tab)[2] == shake
    expect tab.texts(css(".verdict .warning")) == [
      "The movement must be put right before this staff is fitted, since endshake (85–103 µm), wheel to bridge (2–38 µm) and roller to fork (−16 to 36 µm) aren't sure to hold.",
      "The lower endstone depth is itself 55 µm over. Check that too, before you act on this.",
    ]
    expect not tab.has_text(css("main"), "approval") and tab.count(css(".signature")) == 0
    if address == "/" { tab.click("Log it") }
  }
}

test "it's still scrapped if no cut can reach the drawing, or satisfy a chain that it's in" {
  (dimension, size, finish) = each(
    ("Upper pivot diameter", "108", "Hardened"),
    ("Upper pivot diameter", "97", "Plated"),
    ("Overall length", "3018", "Still soft"),
  )
  tab = open_with_deep_endstone()
  describe(tab, dimension, size, finish)
  expect heading(tab) == "Scrap this staff"
}

test "it's still scrapped if another of its own sizes is off too" {
  tab = resume_with(Interview { dimension: :upper_pivot, size: 97, finish: :soft }, [
    (:cock_height, 2044), (:lower_recess, 660), (:wheel_shoulder, 1710),
  ])
  expect heading(tab) == "Scrap this staff"
}

test "the working has that cut under Rework, with the sums that its warning is about" {
  tab = open_with_deep_endstone()
  describe(tab, "Upper pivot diameter", "97", "Still soft")
  expect tab.texts(css("[role=tab]"))
    == ["Rework works", "As is ruled out", "Pair ruled out", "Part way ruled out"]
  expect tab.texts(css("[role=tab][aria-selected=true]")) == ["Rework works"]
  expect tab.texts(css(".reason"))[0].starts_with("Turn the upper pivot diameter to 88–92 µm.")
  expect tab.texts(css(".outcome")) == ["Holds", "Doesn't hold", "Doesn't hold", "Not sure yet"]
}

// No spare mends the roller's grip. At its most the endshake is the cock's height and the upper
// endstone's depth, plus 625, less the length.
fn open_with_loose_roller() -> BrowserTab {
  resume_with(Interview { dimension: :length, size: 3018, finish: :soft }, [
    (:lower_recess, 625), (:roller_bore, 420),
  ])
}

test "the measurements that could show such a cut to hold are asked for, as the forecast says" {
  tab = open_with_loose_roller()
  expect heading(tab) == "Measure the cock height"
  expect tab.texts(css("[role=tab][aria-selected=true]")) == ["Rework might work"]
  expect tab.texts(css(".forecast li"))
    == ["Rework 2044–2046 µm", "Rework, perhaps 2047–2054 µm", "Scrap 2055–2056 µm"]
  for (reading, next) in [
    ("2044", "Turn the overall length to 3003–3005 µm"),
    ("2055", "Scrap this staff"),
  ] {
    enter(tab, reading)
    expect heading(tab) == next
    tab.click("Take back the cock height")
  }

  enter(tab, "2050")
  expect heading(tab) == "Measure the upper endstone depth"
  enter(tab, "388")
  expect heading(tab) == "Turn the overall length to 3003–3005 µm"
}

test "a skip that rules out such a cut is pointed out" {
  tab = open_with_loose_roller()
  tab.click("I can't measure it")
  expect heading(tab) == "Scrap this staff"
  expect tab.texts(css(".verdict .warning")).last()
    == "A measurement that you skipped might still save it. Take that answer back to try."
}

test "such a cut isn't ruled out while another route is tried, and can't be taken in its place" {
  // The sample LJ-1 mends the lower side shake, and then the pivot takes a hole of 102 or more.
  chosen: Route? = each(none, :rework, :rework_anyway)
  tab = resume_with(Interview { dimension: :upper_pivot, size: 97, finish: :soft, chosen }, [
    (:lower_hole, 120), (:lower_pivot, 90),
  ])
  expect heading(tab) == "Measure the upper jewel hole"
  expect tab.texts(css(".forecast li")) == ["Rework 98–101 µm", "Pair 102–104 µm"]
  tab.click("Rework might work")
  expect tab.has_text(css(".reason"), "only if no other route works.")
    and not tab.is_visible("Do this instead")

  enter(tab, "102")
  expect heading(tab) == "Pair it with lower jewel LJ-1"
  expect tab.texts(css("[role=tab]"))[0] == "Rework ruled out"

  tab.click("Take back the upper jewel hole")
  enter(tab, "101")
  expect heading(tab) == "Turn the upper pivot diameter to 88–92 µm"
  expect tab.texts(css(".verdict .warning"))[0]
    == "The movement must be put right before this staff is fitted, since lower side shake (30 µm) isn't sure to hold."
}

type Excess = Int where 1 <= it <= 60

test "any saved staff's verdict and ticket name just the sums that aren't shown to hold" (
  off: StaffDimension,
  off_by: Excess,
  finish: Finish,
  faulty: Dimension,
  faulty_by: Excess,
) {
  set_time_limit(120s)
  if faulty == off { return }
  size = if off == :roller_shoulder { off.low - off_by } else { off.high + off_by }
  tab = resume_with(Interview { dimension: off, size, finish }, [(faulty, faulty.high + faulty_by)])
  skip_questions(tab)
  is_saved = heading(tab) != "Scrap this staff"
  for is_logged in [false, true] {
    if is_logged { tab.click(css(".log-form button")) }
    warning = tab.texts(css(".verdict .warning"))
        .first_where(it => it.contains("must be put right"))
      else ""
    outcomes = tab.texts(css(".outcome"))
    for at, name in tab.texts(css(".chain h3")) {
      expect warning.contains(name.lower_ascii()) == (is_saved and outcomes[at] != "Holds")
    }
  }
}

test "such a cut goes by what's left of the allowance when its staff is decided again" {
  tab = open_with_deep_endstone()
  describe(tab, "Upper pivot diameter", "105", "Hardened")
  tab.click("Log it")
  measure(tab, "95")
  tab.click("Decide again")
  expect tab.texts(css("[role=tab]"))
    == ["Rework works", "As is ruled out", "Pair ruled out", "Part way ruled out"]
  for is_logged in [false, true] {
    if is_logged { tab.click("Log it") }
    expect heading(tab) == "Lap the upper pivot diameter to 90–92 µm"
    expect explained(tab).starts_with("Take off 3–5 µm.")
    expect explained(tab).ends_with(
      "10 µm has already been lapped off, which leaves only 5 µm of the 15 µm allowance."
    )
    expect tab.texts(css(".verdict .warning"))[0].starts_with("The movement must be put right")
  }

  expect tab.address() == "/log/2" and state(tab) == "To cut"
}
