// Tickets that are followed from their verdict to the finished staff.
import test_tabs { css }
import ./steps { open_ticket, state }

with test_tabs

test "a ticket starts at its first step, and approval comes before a cut" {
  expect state(open_ticket("Upper pivot diameter", "97", "Still soft")) == "To cut"
  expect state(open_ticket("Upper pivot diameter", "93", "Plated")) == "To approve"
  expect state(open_ticket("Upper pivot diameter", "110", "Hardened", readings: ["104"]))
    == "To approve"
  expect state(open_ticket("Lower pivot diameter", "79", "Hardened")) == "To fit"
  expect state(open_ticket("Roller seat diameter", "380", "Still soft")) == "Scrapped"
}
