// An interview's questions, forecasts and verdicts, as the page shows them.
import test_tabs { css, open_tab }
import ./interview { Interview }
import ./page_helpers { describe, enter, heading, open_with, resume, set_allowance }
import ./routes { Route }

with test_tabs

test "a soft staff that's too fat is reworked, with nothing more to measure" {
  tab = open_with("Upper pivot diameter", "0.097", "Still soft")
  expect heading(tab) == "Turn the upper pivot diameter to 88–92 µm"
  expect tab.texts(css(".stamp")) == ["Rework"]
  expect tab.has_text(css(".explanation"), "Take off 5–9 µm.")
  expect tab.texts(css(".answered")) == ["Upper pivot diameter", "97 µm 5 µm over", "Still soft"]
}

test "the jewel decides between approval and a pairing, and its reading can be taken back" {
  tab = open_with("Lower pivot diameter", "83", "Hardened")
  expect heading(tab) == "Measure the lower jewel hole" and tab.is_focused("Your reading")
  enter(tab, "100")
  expect heading(tab) == "Seek approval to use it as it is"

  tab.click("Take back the lower jewel hole")
  enter(tab, "101")
  expect heading(tab) == "Pair it with lower jewel LJ-1"
}

test "a part that can't be measured is taken at its worst" {
  tab = open_with("Lower pivot diameter", "83", "Hardened")
  tab.click("I can't measure it")
  expect heading(tab) == "Pair it with lower jewel LJ-1"
}

test "a staff that has too little metal, and no spare to suit it, is scrapped" {
  tab = open_with("Roller seat diameter", "380", "Still soft")
  expect heading(tab) == "Scrap this staff"
}

test "a size within the drawing ends the interview" {
  tab = open_tab("/")
  tab.click("Overall length")
  enter(tab, "3,005")
  expect tab.is_visible("The drawing allows 2995–3005 µm, so 3005 µm is a good size.")
  tab.click("Check another staff")
  expect tab.is_visible("Which dimension is off?")
}

test "a reading is read back as it's typed, and a bad one is rejected with the reason" {
  tab = open_tab("/")
  tab.click("Upper pivot diameter")
  for (typed, reason) in [
    ("", "Give a size"), ("0.0945", "whole microns"), ("0.94", "nowhere near"),
  ] {
    enter(tab, typed)
    expect tab.has_text(css(".reading-note"), reason)
  }

  tab.type("Your reading", "0.086")
  expect tab.is_visible("86 µm, or 0.086 mm: 2 µm under")
}

test "each question starts with an empty field, and a double click skips only one" {
  tab = open_with("Overall length", "3010", "Plated")
  tab.type("Your reading", "2050")
  tab.double_click("I can't measure it")
  expect heading(tab) == "Measure the lower endstone depth" and tab.value("Your reading") == ""
}

test "changing the finish keeps the readings, and a reload keeps everything" {
  tab = open_with("Upper pivot diameter", "97", "Plated")
  enter(tab, "103")
  tab.click("Take back the finish")
  tab.click("Hardened")
  tab.reload()
  expect heading(tab) == "Lap the upper pivot diameter to 88–92 µm"
  expect tab.texts(css(".answered")).last() == "103 µm"

  tab.click("Start over")
  describe(tab, "Upper pivot diameter", "97", "Plated")
  expect heading(tab) == "Measure the upper jewel hole"
}

test "each example leads where its name suggests" {
  tab = open_tab("/")
  for (example, expected) in [
    ("A fat pivot, still soft", "Turn the upper pivot diameter to 88–92 µm"),
    ("A plated staff, too long", "Measure the cock height"),
    ("A pivot polished too thin", "Measure the lower jewel hole"),
    ("A roller seat cut too deep", "Scrap this staff"),
  ] {
    tab.click(example)
    expect heading(tab) == expected
    tab.click("Start over")
  }
}

test "a question shows where each reading leads" {
  tab = open_with("Lower pivot diameter", "83", "Hardened")
  expect tab.texts(css(".forecast li")) == ["As is 98–100 µm", "Pair 101–104 µm"]

  // At best the endshake is the cock height less 2025, and it has to be 20.
  long = open_with("Overall length", "3024", "Plated")
  expect long.texts(css(".forecast li")) == ["Pair, perhaps 2044 µm", "As is, perhaps 2045–2056 µm"]
}

test "the readings at each end of a forecast lead where it said, whatever route has been chosen" {
  set_time_limit(120s)
  chosen: Route? = Route.all.get(each(0..=Route.all.size))
  tab = resume(Interview {
    dimension: :upper_pivot,
    size: each(83, 94, 97, 100),
    finish: :hardened,
    chosen,
  })

  // With so little to lap off, every route is on offer for some of these sizes.
  set_allowance(tab, "2")
  tab.click("Interview")
  bands = tab.texts(css(".forecast strong"))
  if bands.is_empty() { return }
  for (reading, promised) in [("98", bands.first()), ("104", bands.last())] {
    enter(tab, reading)
    route = tab.texts(css("[role=tab][aria-selected=true]"))[0]
    expect promised
      == if heading(tab) == "Scrap this staff" { "Scrap" } else { route.replace(" works", "") }
    tab.click("Take back the upper jewel hole")
  }
}

test "a reading that can only lead to another question says so, in place of a single band" {
  tab = open_with("Overall length", "3018", "Plated")
  expect tab.is_visible("This reading alone won't settle it.")
    and tab.count(css(".forecast li")) == 0

  enter(tab, "2055")
  enter(tab, "600")
  expect not tab.is_visible("This reading alone won't settle it.")
  expect tab.texts(css(".forecast li")) == ["As is, perhaps 490–497 µm", "As is 498–510 µm"]
}

test "the farthest reading that's accepted still gets its verdict" {
  tab = open_tab("/")
  describe(tab, "Overall length", "6010", "Still soft")
  expect heading(tab) == "Turn the overall length to 2995–3005 µm"
}
