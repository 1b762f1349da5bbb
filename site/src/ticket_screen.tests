// Tickets that are followed from their verdict to the finished staff.
import test_tabs { BrowserTab, css, open_tab, wait }
import ./steps { heading, measure, offered, open_ticket, recorded, sign, state, sums, told }

with test_tabs

test "a ticket starts at its first step, and approval comes before a cut" {
  expect state(open_ticket("Upper pivot diameter", "97", "Still soft")) == "To cut"
  expect state(open_ticket("Upper pivot diameter", "93", "Plated")) == "To approve"
  expect state(open_ticket("Upper pivot diameter", "110", "Hardened", readings: ["104"]))
    == "To approve"
  expect state(open_ticket("Lower pivot diameter", "79", "Hardened")) == "To fit"
  expect state(open_ticket("Roller seat diameter", "380", "Still soft")) == "Scrapped"
}

test "an approval needs a name, which is printed with its date in place of the signature" {
  tab = open_ticket("Upper pivot diameter", "93", "Plated")
  sign(tab, each("Approved", "Refused"), name: each("", " \u{a0}\t"))
  expect told(tab).contains("Give the name") and state(tab) == "To approve"
  expect tab.is_visible("Approved by, and date")

  wait(24h)
  sign(tab, "Approved", name: " QC ")
  tab.reload()
  expect state(tab) == "Done" and offered(tab).is_empty() and not tab.is_visible("Withdraw")
  tab.set_printing(true)
  expect recorded(tab) == ["Approved by QC"] and not tab.is_visible("Approved by, and date")
  expect tab.texts(css("dd")).last() == "Mar 1, 2027" and tab.texts(css(".day")) == ["Mar 2, 2027"]
}

test "an approved cut is still to be made, and a refusal leaves the staff to be decided" {
  (outcome, line, next) = each(
    ("Approved", "Approved by QC", "To cut"),
    ("Refused", "Approval refused by QC", "To decide"),
  )
  tab = open_ticket("Upper pivot diameter", "110", "Hardened", readings: ["104"])
  sign(tab, outcome)
  expect state(tab) == next and recorded(tab) == [line] and not offered(tab).has("Approved")
  tab.click("Log")
  expect state(tab) == next
}

test "a ticket isn't withdrawn if another bench records a step while that's being confirmed" {
  slow = open_ticket("Upper pivot diameter", "93", "Plated")
  slow.click("Withdraw")
  sign(open_tab("/log/1"), "Approved")
  slow.click("Withdraw it")
  expect told(slow).contains("Ticket 1 has a step recorded") and state(slow) == "Done"
}

// Gives a tab the workshop that another browser has, without its hearing of the change.
fn change_unheard(tab: BrowserTab, steps: fn(BrowserTab)) {
  other = open_tab("/", browser: "other")
  other.store(:unsent, "workshop", tab.stored(:unsent, "workshop"))
  other.visit(tab.address())
  steps(other)
  tab.store(:unsent, "workshop", other.stored(:unsent, "workshop"), is_heard: false)
}

test "a bench that hadn't heard of another's step is told, and records nothing" {
  tab = open_ticket("Upper pivot diameter", "93", "Plated")
  change_unheard(tab, other => sign(other, "Refused", name: "Ada"))
  sign(tab, "Approved")
  expect told(tab).contains("Ticket 1 has changed in the meantime.")
  expect recorded(tab) == ["Approval refused by Ada"]
}

test "so is one that hadn't heard that the ticket was withdrawn" {
  tab = open_ticket("Upper pivot diameter", "93", "Plated")
  change_unheard(tab, other => for button in ["Withdraw", "Withdraw it"] { other.click(button) })
  sign(tab, "Approved")
  expect told(tab).contains("Ticket 1 has been withdrawn.")
}

test "a step that can't be saved isn't recorded, and can be tried again" {
  tab = open_ticket("Upper pivot diameter", "93", "Plated")
  tab.set_storage_full(true)
  sign(tab, "Approved")
  expect told(tab).contains("couldn't save that") and state(tab) == "To approve"

  tab.set_storage_full(false)
  tab.click("Refused")
  expect recorded(open_tab("/log/1")) == ["Approval refused by QC"]
}

test "a cut is followed until it's within its target, and each reading has to show metal off" {
  tab = open_ticket("Upper pivot diameter", "97", "Still soft")
  written = (heading(tab), tab.texts(css(".explanation, dd, .mark")), sums(tab))
  for reading in ["98", "97"] {
    measure(tab, reading)
    expect told(tab).contains("no metal taken off since the last reading, which was 97 µm.")
    expect recorded(tab).is_empty()
  }

  measure(tab, "9")
  expect tab.has_text(css(".reading-note"), "nowhere near") and recorded(tab).is_empty()
  measure(tab, "94")
  expect state(tab) == "To cut" and recorded(tab) == ["Measured 94 µm, with 2–6 µm to come off"]
  expect tab.value("Your reading") == ""
  for reading in ["95", "94"] { measure(tab, reading) }
  expect told(tab).contains("which was 94 µm.") and recorded(tab).size == 1

  measure(tab, "0.090")
  expect state(tab) == "Done" and recorded(tab).last() == "Measured 90 µm, within the target"
  expect offered(tab).is_empty() and not tab.is_visible("Withdraw")
  expect (heading(tab), tab.texts(css(".explanation, dd, .mark")), sums(tab)) == written
}

test "a roller shoulder measures more as it's cut, and both ends of a target are within it" {
  (reading, next, line) = each(
    ("1391", "To cut", "Measured 1391 µm, with 1–17 µm to come off"),
    ("1392", "Done", "Measured 1392 µm, within the target"),
    ("1408", "Done", "Measured 1408 µm, within the target"),
    ("1409", "To decide", "Measured 1409 µm, 1 µm past the target"),
  )
  tab = open_ticket("Roller shoulder height", "1380", "Still soft")
  measure(tab, "1379")
  expect told(tab).contains("no metal taken off")
  measure(tab, reading)
  expect state(tab) == next and recorded(tab) == [line] and tab.count(css(".caveat")) == 0
}

test "a hardened staff's ticket warns once it has lost more than its allowance in all" {
  (reading, next, warnings) = each(
    ("90", "Done", List<Text>()),
    (
      "89",
      "To decide",
      ["The staff has lost 1 µm more than its allowance, with 16 µm lapped off in all."],
    ),
  )
  tab = open_ticket("Upper pivot diameter", "105", "Hardened")
  measure(tab, "95")
  measure(tab, reading)
  expect state(tab) == next and tab.texts(css(".caveat")) == warnings
}

test "a cut that needs approval takes no reading until it has it, and goes by its own target" {
  tab = open_ticket("Upper pivot diameter", "110", "Hardened", readings: ["104"])
  expect heading(tab) == "Lap the upper pivot diameter to 95–99 µm"
  expect offered(tab) == ["Approved", "Refused"]
  sign(tab, "Approved")
  expect offered(tab) == ["Record it"]
  tab.set_printing(true)
  expect not tab.is_visible("Record it")
  tab.set_printing(false)
  measure(tab, "97")
  expect state(tab) == "Done"
  expect recorded(tab) == ["Approved by QC", "Measured 97 µm, within the target"]
}
