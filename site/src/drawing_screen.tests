// Changing the limits and the lapping allowance, and the advice that follows from them.
import test_tabs { BrowserTab, css, open_tab }
import ./page_helpers {
  add_spare, allowance_field, describe, enter, heading, open_with, redraw, rows, set_allowance,
  sums,
}

with test_tabs

test "a looser limit is added up, and the page says when good parts may no longer fit" {
  tab = open_tab("/drawing")
  expect tab.texts(css(".total"))[2] == "Parts made to the drawing give 20–60 µm."
  expect tab.texts(css(".mark.off")) == ["2995–3005 µm"]
  redraw(tab, "Cock height 2044–2056 µm", "2040", "2056")
  expect tab.texts(css(".total"))[2]
    == "Parts made to the drawing give 16–60 µm, so even good ones may not fit."

  tab.click("Restore the standard")
  tab.click("Go back")
  expect tab.is_visible("Cock height 2044–2056 µm") and tab.is_disabled("Restore the standard")
}

test "a rework is narrowed at each end by a different clearance" {
  tab = open_tab("/drawing")
  redraw(tab, "Needs 20–60 µm", "22", "60")
  redraw(tab, "Needs 70–150 µm", "78", "150")
  tab.click("Interview")
  describe(tab, "Overall length", "3040", "Still soft")
  expect heading(tab) == "Turn the overall length to 2998–3003 µm"
}

test "Enter saves a pair of limits, as Save does" {
  tab = open_tab("/drawing")
  tab.click("Cock height 2044–2056 µm")
  tab.type("Most, in µm", "2050")
  tab.press("enter")
  expect tab.count(css("dialog")) == 0 and tab.is_visible("Cock height 2044–2050 µm")
}

test "bad limits are rejected with the reason, and change nothing" {
  tab = open_tab("/drawing")
  redraw(tab, "Cock height 2044–2056 µm", "2060", "2056")
  expect tab.is_visible("The least can't be more than the most.")
  tab.type("Least, in µm", "")
  tab.click("Save")
  expect tab.is_visible("Give both limits, in whole microns.")
  tab.click("Cancel")
  expect tab.is_disabled("Restore the standard")
}

test "an open interview follows the drawing, and a ticket keeps the one that it was written with" {
  tab = open_with("Roller seat diameter", "420", "Still soft")
  tab.click("Log it")
  tab.click("Next staff")
  describe(tab, "Collet seat diameter", "520", "Hardened")
  expect heading(tab) == "Measure the collet bore"

  tab.click("Drawing")
  redraw(tab, "Roller bore 388–394 µm", "390", "392")
  set_allowance(tab, "20")
  tab.press("enter")
  tab.click("Interview")
  expect heading(tab) == "Lap the collet seat diameter to 500–502 µm"
  tab.visit("/log/1")
  expect sums(tab).last() == "Total | 4 | 14"
  expect tab.texts(css(".needs")) == ["Needs 3–15 µm"]
}

// Every size here would be rejected as a slipped decimal point on the standard drawing.
fn open_with_a_large_pivot() -> BrowserTab {
  tab = open_tab("/drawing")
  redraw(tab, "Upper pivot diameter 88–92 µm", "288", "292")
  redraw(tab, "Upper jewel hole 98–104 µm", "318", "324")
  redraw(tab, css("[aria-label='Upper side shake'] .limits-button.end"), "25", "37")
  tab.click("Interview")
  tab
}

test "a workshop's own limits are used from the first reading to the ticket, which keeps them" {
  tab = open_with_a_large_pivot()
  describe(tab, "Upper pivot diameter", "295", "Plated")
  expect tab.texts(css(".forecast li")) == ["Scrap 318–319 µm", "As is 320–324 µm"]
  enter(tab, "320")
  expect heading(tab) == "Seek approval to use it as it is"
    and tab.count(css(".verdict .warning")) == 0
  expect tab.texts(css(".answered"))[1..] == ["295 µm 3 µm over", "Plated", "320 µm"]
  tab.click("Log it")

  tab.click("Drawing")
  tab.click("Restore the standard")
  tab.click("Go back")
  tab.click("Log")
  expect rows(tab)[0].contains("| 295 µm, 3 µm over |")
  tab.click("No. 1")
  expect tab.texts(css("dd"))[..2] == ["295 µm, 3 µm over", "288–292 µm"]
  expect tab.texts(css(".needs")) == ["Needs 25–37 µm"] and sums(tab).last() == "Total | 25 | 25"
}

test "a mating part and a spare are held to the workshop's own limits too" {
  tab = open_with_a_large_pivot()
  describe(tab, "Upper pivot diameter", "295", "Plated")
  enter(tab, "316")
  expect tab.texts(css(".verdict .warning"))
    == ["The upper jewel hole is itself 2 µm under. Check that too, before you act on this."]

  add_spare(tab, "Upper jewel", "BIG", sizes: [("Upper jewel hole", "327")])
  expect rows(tab).has("BIG | Upper jewel | Upper jewel hole 327 µm 3 µm over | Free | Correct")
  tab.click("Interview")
  expect heading(tab) == "Pair it with upper jewel BIG" and sums(tab).last() == "Total | 32 | 32"
}

test "a soft staff that only runs while it's over its drawing is turned part way, with approval" {
  tab = open_tab("/drawing")
  redraw(tab, "Needs 3–15 µm", "16", "24")
  tab.click("Interview")
  describe(tab, "Roller seat diameter", "440", "Still soft")
  tab.click("Log it")

  // The roller's bore is 388 to 394.
  expect heading(tab) == "Turn the roller seat diameter to 410–412 µm"
  expect tab.is_visible("Approved by, and date")
}

test "the picture shows the chain that's under the pointer" {
  tab = open_tab("/drawing")
  tab.hover(css("h2", text: "Wheel to bridge"))
  expect tab.texts(css(".mark.changed")) == ["1692–1708 µm"]
  expect tab.texts(css(".mark.off")) == ["595–605 µm", "1010–1030 µm"]
}

test "an allowance that's typed is used, even if the screen is left by Back" {
  tab = open_with("Upper pivot diameter", "97", "Hardened")
  set_allowance(tab, "6")
  tab.back()
  expect heading(tab) == "Lap the upper pivot diameter to 91–92 µm"
}

test "an allowance that isn't in whole microns is rejected, and leaves the last one in force" {
  tab = open_tab("/drawing")
  set_allowance(tab, "6")
  tab.press("shift+tab")
  set_allowance(tab, each("0.005", "-1", "", "100000"))
  expect tab.is_visible("Give a whole number from 0 to 99999. It's still 6 µm.")
  tab.reload()
  expect tab.value(allowance_field) == "6"

  set_allowance(tab, "7")
  tab.click("Restore the standard")
  tab.click("Go back")
  expect tab.value(allowance_field) == "15"
}

test "limits can be at most 1000 µm apart, and have a forecast only up to 100" {
  tab = open_tab("/drawing")
  redraw(tab, "Upper jewel hole 98–104 µm", "98", "1099")
  expect tab.is_visible("A dimension's limits can be at most 1000 µm apart.")
  tab.click("Cancel")

  redraw(tab, "Upper jewel hole 98–104 µm", "98", "199")
  tab.click("Interview")
  describe(tab, "Upper pivot diameter", "97", "Plated")
  expect heading(tab) == "Measure the upper jewel hole" and tab.count(css(".forecast")) == 0

  redraw(tab, "Upper jewel hole 98–199 µm", "98", "198")
  expect tab.texts(css(".forecast li")) == ["Pair 98–101 µm", "As is 102–114 µm", "Pair 115–198 µm"]
}
