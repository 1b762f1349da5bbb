// The working behind the advice: each route's tab, reason and sums, and choosing another route.
import test_tabs { css, open_tab }
import ./page_helpers {
  describe, enter, heading, open_with, reason_for, remove_the_samples, set_allowance, sums,
}

with test_tabs

test "both chains that share the length are added up, and tighten with each reading" {
  tab = open_with("Overall length", "3018", "Plated")
  expect tab.texts(css(".outcome")) == ["Not sure yet", "Not sure yet"]
  enter(tab, "2055")
  expect tab.texts(css("h3")) == ["Endshake", "Hairspring to cock"]
  expect tab.texts(css(".needs")) == ["Needs 20–60 µm", "Needs 70–150 µm"]
  expect sums(tab) == [
    "Lower endstone depth worst case | +595 | +605",
    "Cock height measured | +2055 | +2055",
    "Upper endstone depth worst case | +386 | +394",
    "Overall length as made | −3018 | −3018",
    "Total | 18 | 36",
    "Overall length as made | +3018 | +3018",
    "Wheel shoulder height worst case | −1708 | −1692",
    "Wheel thickness worst case | −308 | −292",
    "Collet height worst case | −510 | −490",
    "Upper endstone depth worst case | −394 | −386",
    "Total | 98 | 158",
  ]

  enter(tab, "600")
  expect tab.texts(css(".outcome")) == ["Holds", "Not sure yet"]
  expect heading(tab) == "Measure the collet height"
}

test "a rework's sum covers the whole of its target, and a pairing's names the spare" {
  tab = open_with("Upper pivot diameter", "103", "Hardened")
  expect sums(tab)[1..] == ["Upper pivot diameter after the cut | −92 | −88", "Total | 6 | 16"]
  expect tab.texts(css(".needs")) == ["Needs 5–17 µm"]
  expect reason_for(tab, "Pair works") == "Pair it with upper jewel UJ-2."
  expect tab.texts(css(".needs")) == ["Needs 5–17 µm"]
  expect sums(tab) == [
    "Upper jewel hole UJ-2 | +108 | +108",
    "Upper pivot diameter as made | −103 | −103",
    "Total | 5 | 5",
  ]
}

test "a scrapped staff has a reason for each route" {
  tab = open_with("Roller seat diameter", "380", "Still soft")
  expect tab.texts(css("[role=tab]")) == ["Rework ruled out", "As is ruled out", "Pair ruled out"]
  expect tab.texts(css(".outcome")) == ["Doesn't hold"]
  expect sums(tab).last() == "Total | −14 | −8"
  expect tab.texts(css(".needs")) == ["Needs 3–15 µm"]
  expect reason_for(tab, "Rework ruled out")
    == "It's short of metal by 18 µm, and cutting can't add any."
  expect reason_for(tab, "Pair ruled out").ends_with("The nearest miss is roller RO-1.")
}

test "plating and hardness each give their own reason against a rework" {
  plated = open_with("Upper pivot diameter", "97", "Plated")
  expect reason_for(plated, "Rework ruled out").starts_with("It's plated")

  hardened = open_with("Upper pivot diameter", "110", "Hardened")
  expect hardened.texts(css("[role=tab]")).last() == "Part way might work"
  expect reason_for(hardened, "Rework ruled out")
    .ends_with("15 µm can come off, and it takes 18 µm to reach the drawing.")
  enter(hardened, "102")
  expect heading(hardened) == "Lap the upper pivot diameter to 95–97 µm"
}

test "the gauge draws the gap and its limits on one scale" {
  // The limits are 5 to 17 and the gap is −1 to 5, so the ruler runs from −3 to 19.
  tab = open_with("Upper pivot diameter", "99", "Plated")
  (gauge, limits, gap) = (
    tab.bounding_box(css(".gauge")),
    tab.bounding_box(css(".limits")),
    tab.bounding_box(css(".gap")),
  )
  micron = gauge.width / 22.0
  expect [limits.x - gauge.x, limits.width, gap.x - gauge.x, gap.width].map(
    x => (x / micron).round()
  ) == [8.0, 12.0, 2.0, 6.0]
}

test "a route that already works can be taken instead of measuring, until it stops working" {
  tab = open_with("Lower pivot diameter", "83", "Hardened")
  expect not tab.is_visible("Do this instead")
  tab.click("Pair works")
  tab.click("Do this instead")
  expect heading(tab) == "Pair it with lower jewel LJ-1"

  tab.click("Take back your choice")
  expect heading(tab) == "Measure the lower jewel hole"

  tab.click("Pair works")
  tab.click("Do this instead")
  tab.click("Take back the size")
  enter(tab, "70")
  expect heading(tab) == "Scrap this staff"
}

test "the forecast allows for a route that was chosen before a reading was taken back" {
  tab = open_tab("/drawing")
  set_allowance(tab, "2")
  tab.click("Interview")
  describe(tab, "Upper pivot diameter", "97", "Hardened")
  enter(tab, "103")
  tab.click("Part way works")
  tab.click("Do this instead")
  tab.click("Take back the upper jewel hole")
  expect tab.texts(css(".forecast li")) == ["Pair 98–99 µm", "Part way 100–104 µm"]
  enter(tab, "103")
  expect heading(tab) == "Lap the upper pivot diameter to 95–96 µm"
}

test "a scrap verdict doesn't rule out the cuts that it never tried" {
  // Lapped to 100 µm, this pivot would have 8 µm of side shake in the spare UJ-2.
  tab = open_with("Upper pivot diameter", "115", "Hardened")
  expect heading(tab) == "Scrap this staff"
  expect tab.has_text(
    css(".explanation"),
    "A cut past the drawing, or a cut together with a spare, wasn't tried.",
  )

  plated = open_with("Upper pivot diameter", "115", "Plated")
  expect heading(plated) == "Scrap this staff"
    and not plated.has_text(css(".explanation"), "wasn't tried")
}

test "with an empty drawer, a pivot that's far too thin is scrapped with no question" {
  tab = open_tab("/spares")
  remove_the_samples(tab)
  tab.click("Interview")
  describe(tab, "Lower pivot diameter", "79", "Hardened")
  expect heading(tab) == "Scrap this staff"
  expect reason_for(tab, "Rework ruled out")
    == "It's short of metal by 9 µm, and cutting can't add any."
  expect reason_for(tab, "As is ruled out")
    == "No measurement that's left could show that every clearance holds."
  expect reason_for(tab, "Pair ruled out")
    == "The drawer has no free spare that shares a chain with this dimension."
}
