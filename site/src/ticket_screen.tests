// Tickets that are followed from their verdict to the finished staff.
import test_tabs { BrowserTab, css, open_tab, wait }
import ./page_helpers {
  add_spare, describe, enter, explained, fit, heading, lower_jewels, measure, offered, open_pairing,
  open_ticket, open_with, press, recorded, remove_spare, sign, skip_questions, state, sums,
  take_back, told,
}

with test_tabs

test "a ticket starts at its first step, and approval comes before a cut" {
  expect state(open_ticket("Upper pivot diameter", "97", "Still soft")) == "To cut"
  expect state(open_ticket("Upper pivot diameter", "93", "Plated")) == "To approve"
  expect state(open_ticket("Upper pivot diameter", "110", "Hardened", readings: ["104"]))
    == "To approve"
  expect state(open_ticket("Lower pivot diameter", "79", "Hardened")) == "To fit"
  expect state(open_ticket("Roller seat diameter", "380", "Still soft")) == "Scrapped"
}

test "an approval needs a name, which is printed with its date in place of the signature" {
  tab = open_ticket("Upper pivot diameter", "93", "Plated")
  sign(tab, each("Approved", "Refused"), name: each("", " \u{a0}\t"))
  expect told(tab).contains("Give the name") and state(tab) == "To approve"
  expect tab.is_visible("Approved by, and date")

  wait(24h)
  sign(tab, "Approved", name: " QC ")
  tab.reload()
  expect state(tab) == "Done" and offered(tab).is_empty() and not tab.is_visible("Withdraw")
  tab.set_printing(true)
  expect recorded(tab) == ["Approved by QC"] and not tab.is_visible("Approved by, and date")
  expect tab.texts(css("dd")).last() == "Mar 1, 2027" and tab.texts(css(".day")) == ["Mar 2, 2027"]
}

test "an approved cut is still to be made, and a refusal leaves the staff to be decided" {
  (outcome, line, next) = each(
    ("Approved", "Approved by QC", "To cut"),
    ("Refused", "Approval refused by QC", "To decide"),
  )
  tab = open_ticket("Upper pivot diameter", "110", "Hardened", readings: ["104"])
  sign(tab, outcome)
  expect state(tab) == next and recorded(tab) == [line] and not offered(tab).has("Approved")
  tab.click("Log")
  expect state(tab) == next
}

test "a ticket isn't withdrawn if another bench records a step while that's being confirmed" {
  slow = open_ticket("Upper pivot diameter", "93", "Plated")
  slow.click("Withdraw")
  sign(open_tab("/log/1"), "Approved")
  slow.click("Withdraw it")
  expect told(slow).contains("Ticket 1 has a step recorded") and state(slow) == "Done"
}

// Gives a tab the workshop that another browser has, without its hearing of the change.
fn change_unheard(tab: BrowserTab, steps: fn(BrowserTab)) {
  other = open_tab("/", browser: "other")
  other.store(:unsent, "workshop", tab.stored(:unsent, "workshop"))
  other.visit(tab.address())
  steps(other)
  tab.store(:unsent, "workshop", other.stored(:unsent, "workshop"), is_heard: false)
}

test "a bench that hadn't heard of another's step is told, and records nothing" {
  tab = open_ticket("Upper pivot diameter", "93", "Plated")
  change_unheard(tab, other => sign(other, "Refused", name: "Ada"))
  sign(tab, "Approved")
  expect told(tab).contains("Ticket 1 has changed in the meantime.")
  expect recorded(tab) == ["Approval refused by Ada"]
}

test "so is one that hadn't heard that the ticket was withdrawn" {
  tab = open_ticket("Upper pivot diameter", "93", "Plated")
  change_unheard(tab, other => press(other, ["Withdraw", "Withdraw it"]))
  sign(tab, "Approved")
  expect told(tab).contains("Ticket 1 has been withdrawn.")
}

test "a cut is followed until it's within its target, and each reading has to show metal off" {
  tab = open_ticket("Upper pivot diameter", "97", "Still soft")
  written = (heading(tab), tab.texts(css("dd, .mark")), sums(tab))
  said = explained(tab)
  for reading in ["98", "97"] {
    measure(tab, reading)
    expect told(tab).contains("no metal taken off since the last reading, which was 97 µm.")
    expect recorded(tab).is_empty()
  }

  measure(tab, "9")
  expect tab.has_text(css(".reading-note"), "nowhere near") and recorded(tab).is_empty()
  measure(tab, "94")
  expect state(tab) == "To cut" and recorded(tab) == ["Measured 94 µm, with 2–6 µm to come off"]
  expect tab.value("Your reading") == ""
  for reading in ["95", "94"] { measure(tab, reading) }
  expect told(tab).contains("which was 94 µm.") and recorded(tab).size == 1

  measure(tab, "0.090")
  expect state(tab) == "Done" and recorded(tab).last() == "Measured 90 µm, within the target"
  expect offered(tab).is_empty() and not tab.is_visible("Withdraw")
  expect (heading(tab), tab.texts(css("dd, .mark")), sums(tab)) == written
  expect explained(tab) == said.replace("5–9 µm.", "5–9 µm in all, from 97 µm.")
}

test "for as long as a ticket has a reading, the amount to take off is said to be in all" {
  tab = open_ticket("Upper pivot diameter", "105", "Hardened")
  expect explained(tab).starts_with("Take off 13–15 µm. That")
  measure(tab, "95")
  expect explained(tab).starts_with("Take off 13–15 µm in all, from 105 µm. That")
  expect recorded(tab) == ["Measured 95 µm, with 3–5 µm to come off"]
  take_back(tab)
  expect explained(tab).starts_with("Take off 13–15 µm. That")
}

test "an approval isn't a reading" {
  tab = open_ticket("Upper pivot diameter", "110", "Hardened", readings: ["104"])
  sign(tab, "Approved")
  expect explained(tab).starts_with("Take off 11–15 µm. Every")
  measure(tab, "102")
  expect explained(tab).starts_with("Take off 11–15 µm in all, from 110 µm. Every")
}

test "a later ticket's amount is from its own size, and not the one that the staff was made to" {
  tab = open_ticket("Upper pivot diameter", "105", "Hardened")
  measure(tab, "95")
  press(tab, ["Decide again", "Log it"])
  expect explained(tab).starts_with("Take off 3–5 µm. That")
  measure(tab, "94")
  expect explained(tab).starts_with("Take off 3–5 µm in all, from 95 µm. That")
}

test "a roller shoulder measures more as it's cut, and both ends of a target are within it" {
  (reading, next, line) = each(
    ("1391", "To cut", "Measured 1391 µm, with 1–17 µm to come off"),
    ("1392", "Done", "Measured 1392 µm, within the target"),
    ("1408", "Done", "Measured 1408 µm, within the target"),
    ("1409", "To decide", "Measured 1409 µm, 1 µm past the target"),
  )
  tab = open_ticket("Roller shoulder height", "1380", "Still soft")
  measure(tab, "1379")
  expect told(tab).contains("no metal taken off")
  measure(tab, reading)
  expect state(tab) == next and recorded(tab) == [line] and tab.count(css(".verdict .warning")) == 0
}

test "a hardened staff's ticket warns once it has lost more than its allowance in all" {
  (reading, next, warnings) = each(
    ("90", "Done", List<Text>()),
    (
      "89",
      "To decide",
      ["The staff has lost 1 µm more than its allowance, with 16 µm lapped off in all."],
    ),
  )
  tab = open_ticket("Upper pivot diameter", "105", "Hardened")
  measure(tab, "95")
  measure(tab, reading)
  expect state(tab) == next and tab.texts(css(".verdict .warning")) == warnings
}

test "a cut that needs approval takes no reading until it has it, and goes by its own target" {
  tab = open_ticket("Upper pivot diameter", "110", "Hardened", readings: ["104"])
  expect heading(tab) == "Lap the upper pivot diameter to 95–99 µm"
  expect offered(tab) == ["Approved", "Refused"]
  sign(tab, "Approved")
  expect offered(tab) == ["Record it"]
    and tab.has_text(css(".next-step"), "The target is 95–99 µm.")
  tab.set_printing(true)
  expect not tab.is_visible("Record it")
  tab.set_printing(false)
  measure(tab, "97")
  expect state(tab) == "Done"
  expect recorded(tab) == ["Approved by QC", "Measured 97 µm, within the target"]
}

test "a fitting takes a yes, and its spare is then never offered or mentioned again" {
  tab = open_pairing()
  press(tab, ["Record the fitting", "Cancel"])
  expect state(tab) == "To fit"
  fit(tab)
  expect state(tab) == "Done" and recorded(tab) == ["Fitted with lower jewel LJ-1"]
  expect offered(tab).is_empty() and not tab.is_visible("Withdraw")
  expect not tab.is_visible("Take back") and lower_jewels(tab) == ["LJ-2"]

  tab.visit("/")
  describe(tab, "Lower pivot diameter", "83", "Hardened")
  enter(tab, "103")
  tab.click("Pair ruled out")
  expect heading(tab) == "Scrap this staff" and not tab.screen().contains("LJ-1")
  tab.click("Log it")
  expect state(tab) == "Scrapped" and offered(tab).is_empty()
}

test "a fitted spare's tag can go on another, which is free for the next staff" {
  tab = open_pairing()
  fit(tab)
  add_spare(tab, "Lower jewel", "LJ-1", sizes: [("Lower jewel hole", "94")])

  next = open_pairing()
  expect next.address() == "/log/2" and sums(next)[0] == "Lower jewel hole LJ-1 | +94 | +94"
  next.visit("/log/1")
  expect state(next) == "Done" and sums(next)[0] == "Lower jewel hole LJ-1 | +95 | +95"
}

test "a spare isn't freed by a withdrawal that was begun before another bench fitted it" {
  slow = open_pairing()
  slow.click("Withdraw")
  fit(open_tab("/log/1"))
  slow.click("Withdraw it")
  expect state(slow) == "Done" and lower_jewels(slow) == ["LJ-2"]
}

test "a bench that's confirming a fitting is told if another has changed the ticket" {
  (buttons, reason) = each(
    (["Withdraw", "Withdraw it"], "Ticket 1 has been withdrawn."),
    (["Record the fitting", "It's fitted"], "Ticket 1 has changed in the meantime."),
  )
  slow = open_pairing()
  slow.click("Record the fitting")
  quick = open_tab("/log/1")
  press(quick, buttons)
  slow.click("It's fitted")
  expect told(slow).contains(reason)
}

test "taking back a reading takes a yes, and leaves the ticket at the one before" {
  tab = open_ticket("Upper pivot diameter", "97", "Still soft")
  for reading in ["94", "0.090"] { measure(tab, reading) }
  press(tab, ["Take back", "Cancel"])
  expect state(tab) == "Done"
  take_back(tab)
  expect state(tab) == "To cut" and recorded(tab) == ["Measured 94 µm, with 2–6 µm to come off"]
  measure(tab, "93")
  expect recorded(tab).size == 2
}

test "taking back an approval brings back the signature, and the ticket can then be withdrawn" {
  tab = open_ticket("Upper pivot diameter", "93", "Plated")
  sign(tab, each("Approved", "Refused"))
  take_back(tab)
  expect state(tab) == "To approve" and tab.is_visible("Approved by, and date")
  press(tab, ["Withdraw", "Withdraw it"])
  expect tab.address() == "/log" and state(tab) == ""
}

test "taking back is rejected if another bench adds a step meanwhile" {
  tab = open_ticket("Upper pivot diameter", "97", "Still soft")
  measure(tab, "94")
  tab.click("Take back")
  measure(open_tab("/log/1"), "90")
  tab.click("Take it back")
  expect told(tab).contains("Ticket 1 has changed") and recorded(tab).size == 2
}

test "a roller shoulder that's lapped part of the way up has a line for approval on its ticket" {
  // The roller clears the fork by at least the shoulder's height less 1353, and it takes 35.
  tab = open_tab("/spares")
  remove_spare(tab, "PF-1")
  tab.click("Interview")
  describe(tab, "Roller shoulder height", "1375", "Hardened")
  skip_questions(tab)
  expect heading(tab) == "Lap the roller shoulder height to 1388–1390 µm"
  expect tab.has_text(css(".explanation"), "so seek approval too.")
  tab.click("Log it")
  expect tab.is_visible("Approved by, and date")

  tab.click("Next staff")
  describe(tab, "Roller shoulder height", "1380", "Hardened")
  tab.click("Log it")
  expect heading(tab) == "Lap the roller shoulder height to 1392–1395 µm"
  expect not tab.is_visible("Approved by, and date")
}

test "a staff needs approval if a cut mends its length, but its shoulder measured off size too" {
  tab = open_with("Overall length", "3018", "Plated")
  for reading in ["2055", "600", "490"] { enter(tab, reading) }
  expect heading(tab) == "Measure the wheel shoulder height"
  enter(tab, "1710")
  tab.click("Take back the finish")
  tab.click("Still soft")
  tab.click("Log it")
  expect heading(tab) == "Turn the overall length to 2995–3005 µm"
  expect tab.is_visible("Approved by, and date")
  expect tab.has_text(css(".explanation"), "so seek approval too.")
}
