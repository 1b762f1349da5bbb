// The page as a whole: it fits a phone, survives wandering, keeps what's typed and needs no
// pointer.
import test_tabs { css, open_tab }
import ./movement { Part }
import ./page_helpers {
  describe, enter, heading, measure, open_ticket, open_with_blanks, press, promise_jewel, sign,
}

with test_tabs

test "every screen fits a phone" {
  tab = open_tab("/")
  tab.resize(360, 740)
  promise_jewel(tab)
  for address in ["/", "/spares", "/log", "/log/1", "/drawing"] {
    tab.visit(address)
    expect not tab.overflows_horizontally(css("html"))
  }

  tab.visit("/")
  describe(tab, "Overall length", "3024", "Hardened")
  expect tab.count(css("[role=tab]")) == 4 and not tab.overflows_horizontally(css("html"))
}

test "a question about the spare with the widest tag fits a phone" {
  tab = open_with_blanks("Upper jewel", ["W".repeat(20)])
  tab.resize(360, 740)
  describe(tab, "Upper pivot diameter", "95", "Plated")
  tab.click("I can't measure it")
  expect heading(tab).ends_with("WWW") and not tab.overflows_horizontally(css("html"))
}

test "so does a ticket that's signed with a long name, cut and decided again" {
  tab = open_ticket("Upper pivot diameter", "110", "Hardened", readings: ["104"])
  tab.resize(360, 740)
  sign(tab, "Approved", name: "W".repeat(200))
  measure(tab, "102")
  expect not tab.overflows_horizontally(css("html"))
  tab.click("Decide again")
  expect heading(tab).starts_with("Pair it") and not tab.overflows_horizontally(css("html"))
}

test "so does a first screen that holds the widest job" {
  tab = open_tab("/")
  tab.resize(360, 740)
  tab.click("A fat pivot, still soft")
  tab.type("Job or serial number, if it has one", "W".repeat(60))
  tab.click("Take back the dimension")
  expect tab.is_visible("Take back the job") and not tab.overflows_horizontally(css("html"))
}

test "a ticket that's waiting for a reading still opens at its verdict" {
  tab = open_tab("/")
  tab.resize(360, 500)
  press(tab, ["A fat pivot, still soft", "Log it"])
  expect tab.is_focused(css("h1")) and tab.bounding_box(css(".state")).y >= 0.0
}

test "an unknown address leads back to the interview" {
  tab = open_tab("/nowhere")
  tab.click("Go to the interview")
  expect tab.is_visible("Which dimension is off?")
}

test "wandering about the page never breaks it" {
  set_time_limit(120s)
  tab = open_tab("/")
  promise_jewel(tab)
  tab.click("Next staff")
  describe(tab, "Overall length", "3018", "Plated")
  enter(tab, "2050")
  tab.run_random_steps(60)
}

test "a field that has no button of its own keeps what's typed, however its screen is left" {
  tab = open_tab("/log")
  tab.click("Interview")
  tab.click("A fat pivot, still soft")
  screen = each("Interview", "Drawing")
  tab.click(screen)
  tab.type(css("main input"), "12")
  match each("a link", "Back", "a reload") {
    "a link" => tab.click("Spares")
    "Back" => tab.back()
    else => tab.reload()
  }

  tab.click(screen)
  expect tab.value(css("main input")) == "12"
}

test "a stray click beside a dialog leaves what's typed in it, and Escape still closes it" {
  (address, button, field) = each(
    ("/spares", "Add a spare", "Upper jewel hole"),
    ("/drawing", "Upper jewel hole 98–104 µm", "Most, in µm"),
  )
  tab = open_tab(address)
  tab.click(button)
  tab.type(field, "107")
  tab.point_at(css("dialog"), -50.0, -50.0)
  tab.pointer_down()
  tab.pointer_up()
  expect tab.count(css("dialog")) == 1 and tab.value(field) == "107"
  tab.press("escape")
  expect tab.count(css("dialog")) == 0
}

test "no screen with a picture has a hint or a part's name that only a pointer can bring up" {
  tab = open_tab("/")
  promise_jewel(tab)
  tab.click("Next staff")
  tab.click("A plated staff, too long")
  for address in ["/", "/log/1", "/drawing"] {
    tab.visit(address)
    expect tab.count(css("main [title]")) == 0
    tab.focus("Find a part")
    for part in Part.all {
      tab.type("Find a part", tab.name_of(css(".part.{part.name}")))
      expect tab.count(css(".part:not(.faded)")) == 1 and tab.count(css(".{part.name}.faded")) == 0
    }
  }
}
