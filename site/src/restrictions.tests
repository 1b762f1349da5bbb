// What the verdict, the forecast and the working say about a staff's earlier tickets.
import test_tabs { BrowserTab, css }
import ./page_helpers {
  add_spare, enter, explained, heading, measure, open_ticket, press, reason_for, remove_spare,
  set_allowance, sign, sums,
}
import ./reasons
import ./rule_helpers { given, staff }

const refusal = "Since approval was refused for this staff, nothing that needs it can be advised."

fn refuse(tab: BrowserTab) {
  sign(tab, "Refused")
  tab.click("Decide again")
}

fn cut_to(tab: BrowserTab, reading: Str) {
  measure(tab, reading)
  tab.click("Decide again")
}

test "a target that's narrowed by earlier lapping says so, and so does its ticket" with test_tabs {
  tab = open_ticket("Upper pivot diameter", "105", "Hardened")
  cut_to(tab, "95")
  note = "10 µm has already been lapped off, which leaves only 5 µm of the 15 µm allowance."
  said = explained(tab)
  expect said.starts_with("Take off 3–5 µm.") and said.ends_with(note)
  expect reason_for(tab, "Rework works") == "Lap the upper pivot diameter to 90–92 µm. {note}"
  tab.click("Log it")
  expect explained(tab) == said
}

test "nothing is said of a cut that leaves the advice as it would have been" with test_tabs {
  tab = open_ticket("Upper pivot diameter", "97", each("Hardened", "Still soft"))
  cut_to(tab, "94")
  expect heading(tab).ends_with("to 88–92 µm") and not tab.screen().contains("lapped")
}

test "after a refusal, the working rules out As is and a pairing is advised" with test_tabs {
  tab = open_ticket("Upper pivot diameter", "93", "Plated")
  refuse(tab)
  expect heading(tab) == "Pair it with upper jewel UJ-2" and sums(tab).last() == "Total | 15 | 15"
  expect explained(tab).ends_with(refusal)
  expect reason_for(tab, "As is ruled out") == refusal and not tab.is_visible("Do this instead")
  expect reason_for(tab, "Rework ruled out")
    == "It's plated, and a cut would break through the plating."
}

test "with no spare it's scrapped, and isn't said not to work as it is" with test_tabs {
  tab = open_ticket("Upper pivot diameter", "93", "Plated")
  remove_spare(tab, "UJ-2")
  press(tab, ["Log", "No. 1"])
  refuse(tab)
  for is_logged in [false, true] {
    if is_logged { tab.click("Log it") }
    expect heading(tab) == "Scrap this staff"
    expect explained(tab)
      == "{refusal} It can't be shown to work after a cut that needs no approval, or with any one free spare."
  }
}

test "a part-way cut that was refused is ruled out for that, with no question" with test_tabs {
  tab = open_ticket("Upper pivot diameter", "110", "Hardened", readings: ["104"])
  refuse(tab)
  expect heading(tab) == "Scrap this staff" and explained(tab).starts_with(refusal)
  expect reason_for(tab, "Part way ruled out")
    == "No cut short of the drawing is allowed. {refusal}"
  expect reason_for(tab, "Rework ruled out")
    .ends_with("15 µm can come off, and it takes 18 µm to reach the drawing.")
}

test "a refusal rules out a rework while another of the staff's sizes is off" {
  case = Case { ..given(staff(:length, 3018, :soft), [(:wheel_shoulder, 1710)]), is_refused: true }
  expect reasons.reason(case, :rework, standing(case, [], :rework))
    == "Another of its sizes is outside the drawing too. {refusal}"
}

test "the forecast leaves out what was refused, and says why" with test_tabs {
  tab = open_ticket("Upper pivot diameter", "97", "Plated", readings: ["103"])
  remove_spare(tab, "UJ-2")
  add_spare(tab, "Upper jewel", "NEW")
  press(tab, ["Log", "No. 1"])
  refuse(tab)
  expect heading(tab) == "Measure the upper jewel hole of spare NEW"
  expect tab.texts(css(".forecast li")) == ["Scrap 98–101 µm", "Pair 102–104 µm"]
  expect tab.texts(css(".forecast p")) == [refusal]
}

test "the forecast goes by what's left of the allowance, and says so" with test_tabs {
  tab = open_ticket("Upper pivot diameter", "105", "Hardened")
  measure(tab, "95")
  set_allowance(tab, "8")
  press(tab, ["Log", "No. 1", "Decide again"])
  note = "10 µm has already been lapped off, which leaves nothing of the 8 µm allowance."
  expect tab.texts(css(".forecast li")) == ["Pair 98–99 µm", "As is 100–104 µm"]
  expect tab.texts(css(".forecast p")) == [note]
  expect reason_for(tab, "Rework ruled out")
    == "It's hardened, and it takes 3 µm to reach the drawing. {note}"
  enter(tab, "100")
  expect heading(tab) == "Seek approval to use it as it is" and explained(tab).ends_with(note)
}

test "both are to blame where it would take lifting both, and neither for a hopeless staff" {
  case = Case {
    ..given(staff(:upper_pivot, 110, :hardened), [(:upper_hole, 104)]),
    made: 120,
    is_refused: true,
  }

  expect behind_verdict(case, :scrap) == [:lapping, :refusal]
  expect behind_verdict(Case { ..case, made: 111 }, :scrap) == [:refusal]
  expect behind_verdict(Case { ..case, is_refused: false }, :scrap) == [:lapping]
  expect behind_verdict(Case { ..case, size: 70 }, :scrap) == []
}
