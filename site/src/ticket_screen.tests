// Tickets that are followed from their verdict to the finished staff.
import test_tabs { BrowserTab, css, open_tab, wait }
import ./steps { offered, open_ticket, recorded, sign, state, told }

with test_tabs

test "a ticket starts at its first step, and approval comes before a cut" {
  expect state(open_ticket("Upper pivot diameter", "97", "Still soft")) == "To cut"
  expect state(open_ticket("Upper pivot diameter", "93", "Plated")) == "To approve"
  expect state(open_ticket("Upper pivot diameter", "110", "Hardened", readings: ["104"]))
    == "To approve"
  expect state(open_ticket("Lower pivot diameter", "79", "Hardened")) == "To fit"
  expect state(open_ticket("Roller seat diameter", "380", "Still soft")) == "Scrapped"
}

test "an approval needs a name, which is printed with its date in place of the signature" {
  tab = open_ticket("Upper pivot diameter", "93", "Plated")
  sign(tab, each("Approved", "Refused"), name: each("", " \u{a0}\t"))
  expect told(tab).contains("Give the name") and state(tab) == "To approve"
  expect tab.is_visible("Approved by, and date")

  wait(24h)
  sign(tab, "Approved", name: " QC ")
  tab.reload()
  expect state(tab) == "Done" and offered(tab).is_empty() and not tab.is_visible("Withdraw")
  tab.set_printing(true)
  expect recorded(tab) == ["Approved by QC"] and not tab.is_visible("Approved by, and date")
  expect tab.texts(css("dd")).last() == "Mar 1, 2027" and tab.texts(css(".day")) == ["Mar 2, 2027"]
}

test "an approved cut is still to be made, and a refusal leaves the staff to be decided" {
  (outcome, line, next) = each(
    ("Approved", "Approved by QC", "To cut"),
    ("Refused", "Approval refused by QC", "To decide"),
  )
  tab = open_ticket("Upper pivot diameter", "110", "Hardened", readings: ["104"])
  sign(tab, outcome)
  expect state(tab) == next and recorded(tab) == [line] and not offered(tab).has("Approved")
  tab.click("Log")
  expect state(tab) == next
}

test "a ticket isn't withdrawn if another bench records a step while that's being confirmed" {
  slow = open_ticket("Upper pivot diameter", "93", "Plated")
  slow.click("Withdraw")
  sign(open_tab("/log/1"), "Approved")
  slow.click("Withdraw it")
  expect told(slow).contains("Ticket 1 has a step recorded") and state(slow) == "Done"
}

// Gives a tab the workshop that another browser has, without its hearing of the change.
fn change_unheard(tab: BrowserTab, steps: fn(BrowserTab)) {
  other = open_tab("/", browser: "other")
  other.store(:unsent, "workshop", tab.stored(:unsent, "workshop"))
  other.visit(tab.address())
  steps(other)
  tab.store(:unsent, "workshop", other.stored(:unsent, "workshop"), is_heard: false)
}

test "a bench that hadn't heard of another's step is told, and records nothing" {
  tab = open_ticket("Upper pivot diameter", "93", "Plated")
  change_unheard(tab, other => sign(other, "Refused", name: "Ada"))
  sign(tab, "Approved")
  expect told(tab).contains("Ticket 1 has changed in the meantime.")
  expect recorded(tab) == ["Approval refused by Ada"]
}

test "so is one that hadn't heard that the ticket was withdrawn" {
  tab = open_ticket("Upper pivot diameter", "93", "Plated")
  change_unheard(tab, other => for button in ["Withdraw", "Withdraw it"] { other.click(button) })
  sign(tab, "Approved")
  expect told(tab).contains("Ticket 1 has been withdrawn.")
}

test "a step that can't be saved isn't recorded, and can be tried again" {
  tab = open_ticket("Upper pivot diameter", "93", "Plated")
  tab.set_storage_full(true)
  sign(tab, "Approved")
  expect told(tab).contains("couldn't save that") and state(tab) == "To approve"

  tab.set_storage_full(false)
  tab.click("Refused")
  expect recorded(open_tab("/log/1")) == ["Approval refused by QC"]
}
