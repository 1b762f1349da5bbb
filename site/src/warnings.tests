// The warnings about a spare's blanks, a skipped measurement and a mating part that's off size.
import json
import test_tabs { BrowserTab, css, open_tab }
import ./case { Finish, MatingPart }
import ./interview { Interview }
import ./microns { Microns }
import ./movement { Dimension, Part, StaffDimension, staff_dimensions }
import ./page_helpers {
  add_spare, correct, describe, enter, heading, open_with, resume, skip_questions, state, sums,
}
import ./rule_helpers { given, spare, staff }
import ./samples { remove_samples, sample_workshop }

fn open_with_spare(part: MatingPart, tag: Str, sizes: List<(Dimension, Microns)>) -> BrowserTab {
  var workshop = sample_workshop()
  remove_samples(edit workshop)
  workshop.add_spare(part, tag, Map.of_pairs(sizes)) catch _ { panic("the tag is free") }
  tab = open_tab("/")
  tab.store(:unsent, "workshop", json.encode(workshop))
  tab.reload()
  tab
}

test "a pairing's verdict and ticket say that its sums rely on a blank" with test_tabs {
  tab = open_with_spare(:cock, "BC-9", [(:cock_height, 2072)])
  describe(tab, "Overall length", "3010", "Plated")
  for reading in ["2044", "595", "386"] { enter(tab, reading) }
  for is_logged in [false, true] {
    if is_logged { tab.click("Promise BC-9 and log it") }
    expect heading(tab) == "Pair it with balance cock BC-9" and sums(tab)[4] == "Total | 43 | 51"
    expect tab.texts(css(".verdict .warning")) == [
      "The upper endstone depth of balance cock BC-9 hasn't been measured, and is taken to be within the drawing (386–394 µm). Check it before fitting.",
    ]
  }
}

test "a blank that isn't in the sums gets no warning" with test_tabs {
  tab = open_with_spare(:wheel, "BW-9", [(:wheel_bore, 893)])
  describe(tab, "Wheel seat diameter", "885", "Plated")
  for is_logged in [false, true] {
    if is_logged { tab.click("Promise BW-9 and log it") }
    expect heading(tab) == "Pair it with balance wheel BW-9" and sums(tab).last() == "Total | 8 | 8"
    expect tab.count(css(".verdict .warning")) == 0
  }
}

test "any pairing warns of just those sizes of its spare whose reading would change a sum" {
  // Another size that's off brings more chains into the sums, and one of the part that's replaced
  // says nothing of the spare's.
  for off in staff_dimensions {
    for other in Dimension.all.filter(dimension => dimension != off) {
      case = given(staff(off, off.high + 5, :plated), [(other, other.high + 5)])
      for part in Part.all[1..] {
        expect_blanks_named(case, spare(1, part, []))
        for known in part.dimensions() {
          for size in [known.low, known.high + 5] {
            expect_blanks_named(case, spare(1, part, [(known, size)]))
          }
        }
      }
    }
  }
}

fn expect_blanks_named(case: Case, spare: Spare) {
  said = shared_warnings(case, :pair(spare)).filter(warning => warning.contains(spare.tag))
  for dimension in Dimension.all {
    var measured = copy spare
    _ = measured.sizes.get_or_insert(dimension, dimension.low)
    is_relied_on = case.at_stake(:pair(spare)).any(clearance => {
      case.gap(:pair(spare), clearance) != case.gap(:pair(measured), clearance)
    })

    expect said.count(warning => warning.starts_with("The {noun(dimension)} of"))
      == if is_relied_on { 1 } else { 0 }
  }
}

test "a scrap names a spare whose blank is in its sums, until that's corrected" with test_tabs {
  tab = open_tab("/spares")
  correct(tab, "UJ-2", "Upper jewel hole", "")
  correct(tab, "LJ-2", "Lower jewel hole", "")
  tab.click("Interview")
  describe(tab, "Upper pivot diameter", "100", "Plated")
  expect heading(tab) == "Scrap this staff"
  expect tab.texts(css(".verdict .warning")) == [
    "Spare UJ-2 has a size in these sums that hasn't been measured. It might save the staff if it's off size, so measure it and correct it on Spares.",
  ]

  correct(tab, "UJ-2", "Upper jewel hole", "108")
  tab.click("Interview")
  expect heading(tab) == "Pair it with upper jewel UJ-2" and sums(tab).last() == "Total | 8 | 8"
  expect tab.count(css(".verdict .warning")) == 0
}

test "it names the first five that were added and counts the rest, but its ticket doesn't"
    with test_tabs {
  tab = open_with("Upper pivot diameter", "110", "Plated")
  expect heading(tab) == "Scrap this staff" and tab.count(css(".verdict .warning")) == 0
  for number in 1..=7 { add_spare(tab, "Upper jewel", "B-{number}") }
  tab.click("Interview")
  expect heading(tab) == "Scrap this staff"
  expect tab.texts(css(".verdict .warning")) == [
    "Spares B-1, B-2, B-3, B-4, B-5 and 2 more each have a size in these sums that hasn't been measured. One might save the staff if it's off size, so measure it and correct it on Spares.",
  ]

  tab.click("Log it")
  expect state(tab) == "Scrapped" and tab.count(css(".verdict .warning")) == 0
}

test "a blank counts if it's the spare's own other size that brings it into the sums" {
  // Only a shallow endstone clears the hairspring, and only a taller cock then gives the endshake.
  case = given(staff(:wheel_shoulder, 1709, :plated), [(:collet_height, 560)])
  cock = spare(14, :cock, [(:upper_recess, 330)])
  expect case.works(:pair(spare(14, :cock, [(:upper_recess, 330), (:cock_height, 2110)])))
  expect not case.at_stake(:scrap).has(:endshake) and advise(case, [cock]) == :scrap
  expect unmeasured_spares(case, [cock]) == [cock]
  expect unmeasured_spares(staff(:upper_pivot, 120, :plated), [cock]) == []
}

test "a staff isn't scrapped in silence for want of a measurement" with test_tabs {
  tab = open_with("Collet seat diameter", "510", "Plated")
  tab.click("I can't measure it")
  expect heading(tab) == "Scrap this staff"
  expect tab.has_text(
    css(".verdict .warning"),
    "A measurement that you skipped might still save it.",
  )

  tab.click("Take back the collet bore")
  enter(tab, "481")
  expect heading(tab) == "Scrap this staff" and tab.count(css(".verdict .warning")) == 0
}

test "a mating part that's outside its own drawing is pointed out, unless it's being replaced"
    with test_tabs {
  tab = open_with("Collet seat diameter", "510", "Plated")
  enter(tab, "470")
  expect tab.texts(css(".verdict .warning"))
    == ["The collet bore is itself 6 µm under. Check that too, before you act on this."]

  paired = open_with("Lower pivot diameter", "83", "Hardened")
  enter(paired, "120")
  expect heading(paired) == "Pair it with lower jewel LJ-1"
  expect paired.texts(css(".verdict .warning")) is [only]
    and only.starts_with("Lower jewel LJ-1 is made up.")
}

test "whoever signs a ticket is told that the mating part is off size too" with test_tabs {
  tab = open_with("Upper pivot diameter", "97", "Plated")
  enter(tab, "110")
  tab.click("Log it")
  expect tab.is_visible("Approved by, and date")
  expect tab.texts(css(".verdict .warning"))
    == ["The upper jewel hole is itself 6 µm over. Check that too, before you act on this."]
}

type Excess = Int where 1 <= it <= 20

test "any ticket warns of a reading that's off its drawing, unless a spare replaces that part" (
  off: StaffDimension,
  off_by: Excess,
  finish: Finish,
  other: Dimension,
  other_by: Excess,
) with test_tabs {
  if other == off { return }
  var interview = Interview { dimension: off, size: off.high + off_by, finish }
  interview.answers[other] = :measured(other.high + other_by)
  tab = resume(interview)
  skip_questions(tab)
  tab.click(css(".log-form button"))

  is_replaced = heading(tab).starts_with("Pair it with {other.part.label}")
  warning = "The {other.label.lower_ascii()} is itself {other_by} µm over."
  expect tab.address() == "/log/1" and tab.has_text(css("main"), warning) == not is_replaced
}
