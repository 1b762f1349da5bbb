// Staffs that are decided again, after a cut or a refusal.
import test_tabs { css, open_tab }
import ./page_helpers {
  enter, fit, heading, measure, offered, open_lapped_to, open_ticket, open_with, press, recorded,
  redraw, row_of, sign, skip_questions, state, sums, take_back, told,
}

with test_tabs

test "a staff that's past its target but within the drawing is closed, and keeps its warning" {
  tab = open_lapped_to("89")
  expect state(tab) == "To decide" and offered(tab) == ["Decide again"]
  tab.click("Decide again")
  expect tab.address() == "/log/1" and state(tab) == "Done" and offered(tab).is_empty()
  expect recorded(tab).last() == "Closed, since 89 µm is within the drawing (88–92 µm)"
  expect tab.texts(css(".verdict .warning"))
    == ["The staff has lost 1 µm more than its allowance, with 16 µm lapped off in all."]
  take_back(tab)
  expect state(tab) == "To decide"
}

test "closing goes by today's drawing, and goes on naming what was in doubt by that one" {
  tab = open_lapped_to("95")
  written = (heading(tab), sums(tab))
  redraw(tab, "Upper pivot diameter 88–92 µm", "88", "95")
  tab.click("Decide again")
  for is_restored in [false, true] {
    if is_restored {
      press(tab, ["Drawing", "Restore the standard", "Go back"])
      tab.back()
    }

    expect state(tab) == "Done" and (heading(tab), sums(tab)) == written
    expect recorded(tab).last() == "Closed, since 95 µm is within the drawing (88–95 µm)"
    expect tab.texts(css(".verdict .warning")) == [
      "The staff is within its drawing at 95 µm, but upper side shake (3–9 µm) isn't sure to hold.",
    ]
  }
}

test "a cut that stopped short is decided on what's left of its allowance, and can be put back" {
  tab = open_lapped_to("95")
  expect offered(tab) == ["Record it", "Decide again"]
  tab.click("Decide again")
  tab.reload()
  expect heading(tab) == "Lap the upper pivot diameter to 90–92 µm"
    and state(open_tab("/log")) == "To cut"
  tab.click("Log it")
  expect tab.address() == "/log/2" and state(tab) == "To cut" and offered(tab) == ["Record it"]

  tab.click(css("a", text: "Ticket 1"))
  expect state(tab) == "Replaced" and offered(tab).is_empty()
  expect not tab.is_visible("Take back") and not tab.is_visible("Withdraw")
  tab.click("Log")
  expect state(tab) == "To cut | Replaced"
    and tab.is_visible("1 of 1 staff kept out of the scrap bin.")

  press(tab, ["No. 1", css("a", text: "Ticket 2"), "Withdraw", "Withdraw it", "No. 1"])

  expect state(tab) == "To cut" and recorded(tab) == ["Measured 95 µm, with 3–5 µm to come off"]
  expect offered(tab) == ["Record it", "Decide again"] and tab.is_visible("Take back")
}

test "what's lapped off adds up over three tickets, and so does the warning" {
  tab = open_lapped_to("99")
  press(tab, ["Decide again", "Log it"])
  measure(tab, "94")
  press(tab, ["Decide again", "Log it"])
  expect tab.address() == "/log/3" and heading(tab) == "Lap the upper pivot diameter to 90–92 µm"
  measure(tab, "88")
  expect tab.texts(css(".verdict .warning"))
    == ["The staff has lost 2 µm more than its allowance, with 17 µm lapped off in all."]
}

test "a staff that's cut too far can be paired, and is followed to its fitting" {
  tab = open_ticket("Lower pivot diameter", "97", "Still soft")
  measure(tab, "83")
  expect state(tab) == "To decide"
  tab.click("Decide again")
  expect heading(tab) == "Measure the lower jewel hole"
  enter(tab, "103")
  expect heading(tab) == "Pair it with lower jewel LJ-1"
  tab.click("Promise LJ-1 and log it")
  expect tab.address() == "/log/2" and state(tab) == "To fit"
  expect sums(tab)[1] == "Lower pivot diameter as cut | −83 | −83"
  fit(tab)
  expect state(tab) == "Done" and not tab.is_visible("Withdraw")
}

test "the interview has the ticket's job and readings but no skip, and only a reading can go" {
  tab = open_with("Overall length", "3010", "Plated")
  tab.click("I can't measure it")
  while heading(tab).starts_with("Measure") {
    enter(tab, if heading(tab).contains("lower") { "605" } else { "394" })
  }

  tab.type("Job or serial number, if it has one", "0448")
  tab.click("Log it")
  sign(tab, "Refused")
  tab.click("Decide again")
  expect tab.texts(css(".answered")) == ["Overall length", "3010 µm 5 µm over", "Plated", "605 µm"]
  expect tab.count(css(".transcript li button")) == 1
    and tab.is_visible("Take back the lower endstone depth")
  skip_questions(tab)
  expect tab.value("Job or serial number, if it has one") == "0448"
}

test "a staff that's scrapped in the end counts once, and not as saved" {
  tab = open_ticket("Upper pivot diameter", "110", "Hardened", readings: ["104"])
  sign(tab, "Refused")
  tab.click("Decide again")
  expect heading(tab) == "Scrap this staff"
  press(tab, ["Log it", "Log"])
  expect state(tab) == "Scrapped | Replaced"
    and tab.is_visible("0 of 1 staff kept out of the scrap bin.")
}

test "an unfinished interview is given up only after a yes, and an untouched one needs none" {
  tab = open_lapped_to("95")
  press(tab, [
    "Next staff",
    "A plated staff, too long",
    "Log",
    "No. 1",
    "Decide again",
    "Cancel",
    "Interview",
  ])

  expect heading(tab) == "Measure the cock height"
  press(tab, ["Log", "No. 1", "Decide again", "Give it up", "ticket 1", "Decide again"])

  expect tab.address() == "/" and heading(tab) == "Lap the upper pivot diameter to 90–92 µm"
}

test "the interview goes by today's drawing, and leads back to the ticket if that takes the staff" {
  tab = open_lapped_to("95")
  tab.click("Decide again")
  redraw(tab, "Upper pivot diameter 88–92 µm", "91", "93")
  expect heading(tab) == "Lap the upper pivot diameter to 91–93 µm"
  redraw(tab, "Upper pivot diameter 91–93 µm", "91", "95")
  press(tab, ["its ticket", "Decide again"])
  expect state(tab) == "Done"
}

test "of two benches that decide one ticket again, only the first can log" {
  (first, second) = (open_lapped_to("95"), open_tab("/log/1"))
  for tab in [first, second] { tab.click("Decide again") }
  first.click("Log it")
  expect second.has_text(css(".replacing"), "Ticket 1 has been replaced by ticket 2.")
  second.click("Log it")
  expect second.address() == "/"
    and told(second).contains("Ticket 1 has been replaced by ticket 2.")
  second.click("Log")
  expect state(second) == "To cut | Replaced"
}

test "a replacement is rejected if its ticket has had another step" {
  tab = open_lapped_to("95")
  tab.click("Decide again")
  other = open_tab("/log/1")
  measure(other, "94")
  tab.click("Log it")
  expect told(tab).contains("Ticket 1 has changed in the meantime.")

  take_back(other)
  tab.click("Log it")
  expect tab.address() == "/log/2"
}

test "withdrawing a pairing that replaced a ticket frees its spare, and puts that ticket back" {
  tab = open_ticket("Lower pivot diameter", "97", "Still soft")
  measure(tab, "83")
  tab.click("Decide again")
  enter(tab, "103")
  press(tab, ["Promise LJ-1 and log it", "Withdraw"])
  expect tab.is_visible(
    "The lower jewel LJ-1 will be free for another staff, so make sure that it's in the drawer. Ticket 1 will be put back as it was."
  )

  tab.click("Withdraw it")
  expect tab.texts(css(".row-link")) == ["No. 1"] and state(tab) == "To decide"
  tab.click("Spares")
  expect row_of(tab, "LJ-1")
    == "LJ-1 | Lower jewel | Lower jewel hole 95 µm 3 µm under | Free | Correct"
}
