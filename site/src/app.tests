import test_tabs { BrowserTab, css, open_tab }
import ./movement { Part }
import ./page_helpers {
  describe, enter, heading, measure, open_ticket, open_with_blanks, press, promise_jewel, sign,
  state,
}

with test_tabs

test "every screen fits a phone" {
  tab = open_tab("/")
  tab.resize(360, 740)
  promise_jewel(tab)
  for address in ["/", "/spares", "/log", "/log/1", "/drawing"] {
    tab.visit(address)
    expect not tab.overflows_horizontally(css("html"))
  }

  tab.visit("/")
  describe(tab, "Overall length", "3024", "Hardened")
  expect tab.count(css("[role=tab]")) == 4 and not tab.overflows_horizontally(css("html"))
}

test "a question about the spare with the widest tag fits a phone" {
  tab = open_with_blanks("Upper jewel", ["W".repeat(20)])
  tab.resize(360, 740)
  describe(tab, "Upper pivot diameter", "95", "Plated")
  tab.click("I can't measure it")
  expect heading(tab).ends_with("WWW") and not tab.overflows_horizontally(css("html"))
}

test "so does a ticket that's signed with a long name, cut and decided again" {
  tab = open_ticket("Upper pivot diameter", "110", "Hardened", readings: ["104"])
  tab.resize(360, 740)
  sign(tab, "Approved", name: "W".repeat(200))
  measure(tab, "102")
  expect not tab.overflows_horizontally(css("html"))
  tab.click("Decide again")
  expect heading(tab).starts_with("Pair it") and not tab.overflows_horizontally(css("html"))
}

test "so does a first screen that holds the widest job" {
  tab = open_tab("/")
  tab.resize(360, 740)
  tab.click("A fat pivot, still soft")
  tab.type("Job or serial number, if it has one", "W".repeat(60))
  tab.click("Take back the dimension")
  expect tab.is_visible("Take back the job") and not tab.overflows_horizontally(css("html"))
}

test "a ticket that's waiting for a reading still opens at its verdict" {
  tab = open_tab("/")
  tab.resize(360, 500)
  press(tab, ["A fat pivot, still soft", "Log it"])
  expect tab.is_focused(css("h1")) and tab.bounding_box(css(".state")).y >= 0.0
}

test "an unknown address leads back to the interview" {
  tab = open_tab("/nowhere")
  tab.click("Go to the interview")
  expect tab.is_visible("Which dimension is off?")
}

test "the farthest reading that's accepted still gets its verdict" {
  tab = open_tab("/")
  describe(tab, "Overall length", "6010", "Still soft")
  expect heading(tab) == "Turn the overall length to 2995–3005 µm"
}

test "wandering about the page never breaks it" {
  set_time_limit(120s)
  tab = open_tab("/")
  promise_jewel(tab)
  tab.click("Next staff")
  describe(tab, "Overall length", "3018", "Plated")
  enter(tab, "2050")
  tab.run_random_steps(60)
}

test "a workshop and an interview that were saved with no answers about spares still open" {
  workshop = [
    `{"drawing":{"sizes":[],"clearances":[],"lapping_allowance":15},`,
    `"stock":[{"id":14,"tag":"NEW","part":"upper_jewel","sizes":[]},`,
    `{"id":15,"tag":"C","part":"collet","sizes":[["collet_bore",482]]}],`,
    `"tickets":[{"number":1,"name":"","day":"2027-01-04",`,
    `"case":{"drawing":{"sizes":[],"clearances":[],"lapping_allowance":15},`,
    `"dimension":"collet_seat","size":508,"finish":"plated",`,
    `"answers":[["collet_bore",{"measured":477}]]},`,
    `"verdict":{"pair":{"id":15,"tag":"C","part":"collet","sizes":[["collet_bore",482]]}}}],`,
    `"next_id":16,"next_number":2}`,
  ].join("")
  interview = `{"dimension":"upper_pivot","size":95,"finish":"plated","answers":[["upper_hole",{"measured":99}]]}`

  tab = open_tab("/")
  tab.store(:local, "workshop", workshop)
  tab.store(:session, "interview", interview)
  tab.reload()
  expect heading(tab) == "Measure the upper jewel hole of spare NEW"
  tab.visit("/log/1")
  expect heading(tab) == "Pair it with collet C" and state(tab) == "To fit"

  // The first change moves all of it to where a crash can't reach it.
  tab.click("Interview")
  enter(tab, "102")
  restarted = after_a_crash(tab)
  restarted.visit("/spares")
  expect restarted.texts(css("tbody td:first-child")) == ["C", "NEW"]
  expect restarted.is_visible("Promised to ticket 1") and restarted.is_visible("102 µm")

  // A sample is known by its id, so one more sample would have this workshop's NEW taken for one.
  expect not restarted.is_visible("Remove the samples")
}

test "a saved workshop that can't be read is reported" {
  tab = open_tab("/")
  expect tab.count(css(".alert.danger")) == 0
  tab.store(each(:local, :unsent), "workshop", `{"tickets": 3}`)
  tab.reload()
  expect tab.has_text(css(".alert.danger"), "couldn't be read")
}

fn open_unreadable() -> BrowserTab {
  tab = open_tab("/")
  tab.store(:unsent, "workshop", `{"tickets": 3}`)
  tab.reload()
  tab
}

test "the warning is still there when a spare is next offered, after another ticket" {
  tab = open_unreadable()
  tab.click("A fat pivot, still soft")
  tab.click("Log it")
  tab.click("Next staff")
  describe(tab, "Lower pivot diameter", "79", "Hardened")
  expect heading(tab) == "Pair it with lower jewel LJ-1" and tab.count(css(".alert.danger")) == 1
}

test "whatever is saved next, the warning stays in every tab until someone dismisses it" {
  changes: List<List<Text>> = [
    ["A roller seat cut too deep", "Log it"],
    ["A pivot polished too thin", "I can't measure it", "Promise LJ-1 and log it"],
    ["Spares", "Remove PF-1", "Remove it"],
    ["Spares", "Remove the samples", "Remove them"],
  ]
  tab = open_unreadable()
  press(tab, changes[each(0..4)])
  other = open_tab("/")
  expect [tab, other].all(one => one.count(css(".alert.danger")) == 1)

  other.click("I've checked them")
  other.reload()
  expect [tab, other].all(one => one.count(css(".alert.danger")) == 0)
}

// The browser as it may come back after it's killed, with only the storage that's sure to last.
fn after_a_crash(tab: BrowserTab) -> BrowserTab {
  restarted = open_tab("/", browser: "restarted")
  for key in tab.stored_keys(:unsent) { restarted.store(:unsent, key, tab.stored(:unsent, key)) }
  restarted
}

test "a promise outlasts a browser that's killed just after it was made" {
  tab = open_tab("/")
  promise_jewel(tab)
  restarted = after_a_crash(tab)
  restarted.visit("/spares")
  expect restarted.is_visible("Promised to ticket 1")
}

test "a field that has no button of its own keeps what's typed, however its screen is left" {
  tab = open_tab("/log")
  tab.click("Interview")
  tab.click("A fat pivot, still soft")
  screen = each("Interview", "Drawing")
  tab.click(screen)
  tab.type(css("main input"), "12")
  match each("a link", "Back", "a reload") {
    "a link" => tab.click("Spares")
    "Back" => tab.back()
    else => tab.reload()
  }

  tab.click(screen)
  expect tab.value(css("main input")) == "12"
}

test "a stray click beside a dialog leaves what's typed in it, and Escape still closes it" {
  (address, button, field) = each(
    ("/spares", "Add a spare", "Upper jewel hole"),
    ("/drawing", "Upper jewel hole 98–104 µm", "Most, in µm"),
  )
  tab = open_tab(address)
  tab.click(button)
  tab.type(field, "107")
  tab.point_at(css("dialog"), -50.0, -50.0)
  tab.pointer_down()
  tab.pointer_up()
  expect tab.count(css("dialog")) == 1 and tab.value(field) == "107"
  tab.press("escape")
  expect tab.count(css("dialog")) == 0
}

test "no screen with a picture has a hint or a part's name that only a pointer can bring up" {
  tab = open_tab("/")
  promise_jewel(tab)
  tab.click("Next staff")
  tab.click("A plated staff, too long")
  for address in ["/", "/log/1", "/drawing"] {
    tab.visit(address)
    expect tab.count(css("main [title]")) == 0
    tab.focus("Find a part")
    for part in Part.all {
      tab.type("Find a part", tab.name_of(css(".part.{part.name}")))
      expect tab.count(css(".part:not(.faded)")) == 1 and tab.count(css(".{part.name}.faded")) == 0
    }
  }
}
