import test_tabs { BrowserTab, css, open_tab }
import ./steps { describe, heading, open_with, sums }

with test_tabs

const allowance = "The most that can be lapped off a hardened staff, in µm"

fn change(tab: BrowserTab, button: Str, least: Str, most: Str) {
  tab.click(button)
  tab.type("Least, in µm", least)
  tab.type("Most, in µm", most)
  tab.click("Save")
}

test "a looser limit is added up, and the page says when good parts may no longer fit" {
  tab = open_tab("/drawing")
  expect tab.texts(css(".total"))[2] == "Parts made to the drawing give 20–60 µm."
  expect tab.texts(css(".mark.off")) == ["2995–3005 µm"]
  change(tab, "Cock height 2044–2056 µm", "2040", "2056")
  expect tab.texts(css(".total"))[2]
    == "Parts made to the drawing give 16–60 µm, so even good ones may not fit."

  tab.click("Restore the standard")
  tab.click("Go back")
  expect tab.is_visible("Cock height 2044–2056 µm") and tab.is_disabled("Restore the standard")
}

test "a rework is narrowed at each end by a different clearance" {
  tab = open_tab("/drawing")
  change(tab, "Needs 20–60 µm", "22", "60")
  change(tab, "Needs 70–150 µm", "78", "150")
  tab.click("Interview")
  describe(tab, "Overall length", "3040", "Still soft")
  expect heading(tab) == "Turn the overall length to 2998–3003 µm"
}

test "bad limits are refused with the reason, and change nothing" {
  tab = open_tab("/drawing")
  change(tab, "Cock height 2044–2056 µm", "2060", "2056")
  expect tab.is_visible("The least can't be more than the most.")
  tab.type("Least, in µm", "")
  tab.click("Save")
  expect tab.is_visible("Give both limits, in whole microns.")
  tab.click("Cancel")
  expect tab.is_disabled("Restore the standard")
}

test "an open interview follows the drawing, and a ticket keeps the one that it was written with" {
  tab = open_with("Roller seat diameter", "420", "Still soft")
  tab.click("Log it")
  tab.click("Next staff")
  describe(tab, "Collet seat diameter", "520", "Hardened")
  expect heading(tab) == "Measure the collet bore"

  tab.click("Drawing")
  change(tab, "Roller bore 388–394 µm", "390", "392")
  tab.type(allowance, "20")
  tab.press("enter")
  tab.click("Interview")
  expect heading(tab) == "Lap the collet seat diameter to 500–502 µm"
  tab.visit("/log/1")
  expect sums(tab).last() == "Total | 4 | 14"
  expect tab.texts(css(".needs")) == ["Needs 3–15 µm"]
}

test "the picture shows the chain that's under the pointer" {
  tab = open_tab("/drawing")
  tab.hover(css("h2", text: "Wheel to bridge"))
  expect tab.texts(css(".mark.changed")) == ["1692–1708 µm"]
  expect tab.texts(css(".mark.off")) == ["595–605 µm", "1010–1030 µm"]
}
