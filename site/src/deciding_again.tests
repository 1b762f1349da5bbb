// Staffs that are decided again, after a cut or a refusal.
import test_tabs { BrowserTab, css }
import ./steps { heading, measure, offered, open_ticket, recorded, redraw, state, sums, take_back }

with test_tabs

// This is logged as a cut to 90–92 µm.
fn open_lapped_to(reading: Str) -> BrowserTab {
  tab = open_ticket("Upper pivot diameter", "105", "Hardened")
  measure(tab, reading)
  tab
}

test "a staff that's past its target but within the drawing is closed, and keeps its warning" {
  tab = open_lapped_to("89")
  expect state(tab) == "To decide" and offered(tab) == ["Decide again"]
  tab.click("Decide again")
  expect tab.address() == "/log/1" and state(tab) == "Done" and offered(tab).is_empty()
  expect recorded(tab).last() == "Closed, since 89 µm is within the drawing (88–92 µm)"
  expect tab.texts(css(".caveat"))
    == ["The staff has lost 1 µm more than its allowance, with 16 µm lapped off in all."]
  take_back(tab)
  expect state(tab) == "To decide"
}

test "closing goes by today's drawing, and goes on naming what was in doubt by that one" {
  tab = open_lapped_to("95")
  written = (heading(tab), sums(tab))
  redraw(tab, "Upper pivot diameter 88–92 µm", "88", "95")
  tab.click("Decide again")
  for is_restored in [false, true] {
    if is_restored {
      for button in ["Drawing", "Restore the standard", "Go back"] { tab.click(button) }
      tab.back()
    }

    expect state(tab) == "Done" and (heading(tab), sums(tab)) == written
    expect recorded(tab).last() == "Closed, since 95 µm is within the drawing (88–95 µm)"
    expect tab.texts(css(".caveat")) == [
      "The staff is within its drawing at 95 µm, but upper side shake (3–9 µm) isn't sure to hold.",
    ]
  }
}
