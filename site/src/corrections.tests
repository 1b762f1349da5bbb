// Correcting a spare's tag and sizes: the form, and then what that does to an interview's answers.
import test_tabs { BrowserTab, css, open_tab }
import ./page_helpers {
  add_spare, answer_about_two_cocks, correct, describe_thin_pivot, enter, fit, heading,
  later_answers, press, problem, promise_jewel, redraw, remove_spare, remove_the_samples, row_of,
  rows, submit_spare, sums, tag_field,
}

with test_tabs

test "a corrected size is kept, and counts at once in an interview that's under way" {
  tab = open_tab("/spares")
  others = rows(tab).filter(row => not row.starts_with("LJ-1"))
  tab.click("Correct LJ-1")
  expect tab.value(tag_field) == "LJ-1" and tab.value("Lower jewel hole") == "95"
  expect tab.value("Kind of part") == "lower_jewel" and tab.is_disabled("Kind of part")
  tab.type("Lower jewel hole", "0.097")
  tab.click("Save")
  for _ in 0..2 {
    expect row_of(tab, "LJ-1")
      == "LJ-1 | Lower jewel | Lower jewel hole 97 µm 1 µm under | Free | Correct"
    expect rows(tab).filter(row => not row.starts_with("LJ-1")) == others
    expect tab.is_visible("13 spares to pair with, 13 free.")
    tab.reload()
  }

  describe_thin_pivot(tab)
  expect heading(tab) == "Pair it with lower jewel LJ-1" and sums(tab).last() == "Total | 14 | 14"
  correct(tab, "LJ-1", "Lower jewel hole", "101")
  tab.click("Interview")
  expect heading(tab) == "Scrap this staff"
}

test "a size can be cleared and filled in again, which leaves the spare's other size" {
  tab = open_tab("/spares")
  correct(tab, "BW-1", "Wheel bore", " ")
  expect row_of(tab, "BW-1")
    == "BW-1 | Balance wheel | Wheel bore not measured Wheel thickness 302 µm | Free | Correct"
  tab.click("Correct BW-1")
  expect tab.value("Wheel bore") == "" and tab.value("Wheel thickness") == "302"
  tab.type("Wheel bore", "905")
  tab.click("Save")
  expect row_of(tab, "BW-1")
    == "BW-1 | Balance wheel | Wheel bore 905 µm Wheel thickness 302 µm | Free | Correct"
}

test "a tag can't be blank or another spare's, and one that's given up can be used again" {
  tab = open_tab("/spares")
  correct(tab, "LJ-1", tag_field, " ")
  expect problem(tab).starts_with("Give the part a tag")
  tab.type(tag_field, "lj-2")
  tab.click("Save")
  expect problem(tab) == "Another part in the drawer has that tag."
  tab.type(tag_field, "lj-1")
  tab.click("Save")
  correct(tab, "lj-1", tag_field, "Z-9")

  tab.click("Add a spare")
  expect tab.value(tag_field) == "" and not tab.is_disabled("Kind of part")
  expect tab.value("Kind of part") == "upper_jewel"
  submit_spare(tab, "Upper jewel", "LJ-1")
  expect row_of(tab, "Z-9")
    == "Z-9 | Lower jewel | Lower jewel hole 95 µm 3 µm under | Free | Correct"
  expect row_of(tab, "LJ-1")
    == "LJ-1 | Upper jewel | Upper jewel hole not measured | Free | Correct"
}

test "one bad size rejects the whole correction, and Cancel makes none of it" {
  tab = open_tab("/spares")
  before = rows(tab)
  tab.click("Correct BW-1")
  tab.type(tag_field, "BW-9")
  tab.type("Wheel bore", "895")
  for thickness in ["30", "302.5"] {
    tab.type("Wheel thickness", thickness)
    tab.click("Save")
    expect problem(tab).starts_with("Wheel thickness: ")
  }

  tab.click("Cancel")
  expect rows(tab) == before
  tab.click("Correct BW-1")
  expect [tag_field, "Wheel bore", "Wheel thickness"].map(field => tab.value(field))
    == ["BW-1", "893", "302"]
}

test "a size that's left as it was is still checked, by today's drawing" {
  tab = open_tab("/spares")
  redraw(tab, "Upper jewel hole 98–104 µm", "200", "204")
  correct(tab, "UJ-1", tag_field, "Z-9")
  expect problem(tab).starts_with("Upper jewel hole: That's nowhere near")
}

test "a form is rejected if another tab has changed its spare, but not if it has changed another" {
  (first, second, third) = (open_tab("/spares"), open_tab("/spares"), open_tab("/spares"))
  second.click("Correct UJ-2")
  third.click("Correct UJ-1")
  correct(first, "UJ-2", "Upper jewel hole", "107")
  for tab in [second, third] {
    tab.type("Upper jewel hole", "109")
    tab.click("Save")
  }

  expect problem(second).starts_with("That spare has been changed in the meantime.")
  second.click("Cancel")
  for tab in [first, second, third] {
    expect tab.texts(css("tbody strong")).last() == "107 µm"
    expect row_of(tab, "UJ-1")
      == "UJ-1 | Upper jewel | Upper jewel hole 109 µm 5 µm over | Free | Correct"
  }
}

test "a form is rejected if another tab has removed its spare, which doesn't come back" {
  (first, second) = (open_tab("/spares"), open_tab("/spares"))
  second.click("Correct UJ-2")
  remove_spare(first, "UJ-2")
  second.type("Upper jewel hole", "109")
  second.click("Save")
  expect problem(second) == "That spare has left the drawer in the meantime."
  second.click("Cancel")
  expect [first, second].all(tab => row_of(tab, "UJ-2") is none and rows(tab).size == 12)
}

test "a spare isn't corrected while it's promised, even if that was after its form was opened" {
  (tab, other) = (open_tab("/spares"), open_tab("/"))
  tab.click("Correct LJ-1")
  tab.type("Lower jewel hole", "97")
  expect tab.count(css("dialog .warning")) == 0
  promise_jewel(other)
  expect tab.has_text(css("dialog .warning"), "It's promised to ticket 1")
  tab.click("Save")
  expect problem(tab) == "That part is promised to a staff. Withdraw its ticket first."
  expect row_of(open_tab("/spares"), "LJ-1")
    == "LJ-1 | Lower jewel | Lower jewel hole 95 µm 3 µm under | Promised to ticket 1 | Correct"

  if each("withdrawn", "fitted") == "fitted" {
    fit(other)
    tab.click("Save")
    expect problem(tab) == "That spare has left the drawer in the meantime."
  } else {
    press(other, ["Withdraw", "Withdraw it"])
    tab.click("Save")
    expect row_of(tab, "LJ-1")
      == "LJ-1 | Lower jewel | Lower jewel hole 97 µm 1 µm under | Free | Correct"
  }
}

fn tags_without_samples(tab: BrowserTab) -> List<Text> {
  remove_the_samples(tab)
  expect not tab.is_visible("Remove the samples")
  tab.texts(css("tbody td:first-child"))
}

test "a corrected sample keeps its place among equals, and is the workshop's own" {
  tab = open_tab("/spares")
  add_spare(tab, "Lower jewel", "A-1", sizes: [("Lower jewel hole", "95")])
  correct(tab, "LJ-1", tag_field, "Z-9")
  describe_thin_pivot(tab)
  expect heading(tab) == "Pair it with lower jewel Z-9"

  press(tab, ["Spares", "Correct UJ-1", "Save"])
  expect tab.count(css("dialog")) == 0
  expect tags_without_samples(tab) == ["A-1", "Z-9"]
}

test "a sample that's changed back is still the workshop's own, and one that's only retyped isn't" {
  tab = open_tab("/spares")
  for hole in ["97", "95"] { correct(tab, "LJ-1", "Lower jewel hole", hole) }
  correct(tab, "LJ-2", tag_field, "lj-2")
  correct(tab, "PF-1", "Pallet fork height", "")
  correct(tab, "UJ-1", "Upper jewel hole", "0.094")
  correct(tab, "BW-1", tag_field, " BW-1 ")
  tab.reload()
  expect tags_without_samples(tab) == ["LJ-1", "lj-2", "PF-1"]
}

test "a row has room for both its buttons, and the form for the widest tag" {
  tab = open_tab("/")
  promise_jewel(tab)
  tab.click("Spares")
  tab.resize(each(360, 800, 1280), 740)
  (button, table) = (tab.bounding_box("Remove BC-1"), tab.bounding_box(css(".sheet")))
  expect button.x + button.width <= table.x + table.width

  tag = "W".repeat(20)
  correct(tab, "BC-1", tag_field, tag)
  tab.click("Correct {tag}")
  expect not tab.overflows_horizontally(css("dialog"))
}

// A correction drops an interview's answer about that size, and no other.

const asks_for_hole = "Measure the lower jewel hole of spare LJ-1"

// Corrects LJ-1's hole to each of these in turn, in the interview's own tab or in another.
fn correct_hole(tab: BrowserTab, holes: [Str], is_elsewhere: Bool = false) {
  corrector = if is_elsewhere { open_tab("/spares") } else { tab }
  for hole in holes { correct(corrector, "LJ-1", "Lower jewel hole", hole) }
  corrector.click("Interview")
}

fn ask_for_cleared_hole() -> BrowserTab {
  tab = open_tab("/spares")
  correct(tab, "LJ-1", "Lower jewel hole", "")
  expect tab.is_visible("not measured")
  describe_thin_pivot(tab)
  expect heading(tab) == asks_for_hole
  tab
}

test "a reading that's corrected leaves the answers, and one that's cleared is asked for again" {
  is_elsewhere = each(false, true)
  tab = ask_for_cleared_hole()
  enter(tab, "99")
  expect heading(tab) == "Pair it with lower jewel LJ-1" and sums(tab).last() == "Total | 16 | 16"
  expect later_answers(tab) == ["103 µm", "99 µm"]

  correct_hole(tab, ["100"], is_elsewhere: is_elsewhere)
  expect sums(tab).last() == "Total | 17 | 17" and later_answers(tab) == ["103 µm"]
  correct_hole(tab, [""], is_elsewhere: is_elsewhere)
  expect heading(tab) == asks_for_hole and later_answers(tab) == ["103 µm"]

  // The new answer is like any other.
  enter(tab, "98")
  tab.reload()
  expect later_answers(tab) == ["103 µm", "98 µm"]
  tab.click("Take back the lower jewel hole of spare LJ-1")
  expect heading(tab) == asks_for_hole
}

test "a reading doesn't return when its size is corrected back, so it can't blank that size" {
  tab = ask_for_cleared_hole()
  enter(tab, "99")
  correct_hole(tab, [each("100", ""), "99"], is_elsewhere: each(false, true))
  tab.reload()
  expect sums(tab).last() == "Total | 16 | 16" and later_answers(tab) == ["103 µm"]
}

test "a skip is dropped once its size is filled in, so clearing that has it asked for again" {
  is_elsewhere = each(false, true)
  tab = ask_for_cleared_hole()
  tab.click("I can't measure it")
  expect heading(tab) == "Scrap this staff" and later_answers(tab) == ["103 µm", "Not measured"]
  correct_hole(tab, ["99"], is_elsewhere: is_elsewhere)
  expect heading(tab) == "Pair it with lower jewel LJ-1" and later_answers(tab) == ["103 µm"]
  correct_hole(tab, [""], is_elsewhere: is_elsewhere)
  expect heading(tab) == asks_for_hole
  tab.click("I can't measure it")
  expect heading(tab) == "Scrap this staff"
}

test "a correction leaves the answers about a spare's other sizes, and about other spares" {
  tab = answer_about_two_cocks()
  correct(tab, "A", "Cock height", "")
  correct(tab, "A", "Tag on its packet", "Y")
  correct(tab, "B", "Tag on its packet", "Z")
  correct(tab, "Z", "Upper endstone depth", "390")
  tab.click("Interview")
  expect heading(tab) == "Measure the cock height of spare Y"
  enter(tab, "2045")
  expect tab.texts(css(".transcript .asked"))[6..]
    == ["Upper endstone depth of spare Y", "Cock height of spare Z", "Cock height of spare Y"]
  expect later_answers(tab)[3..] == ["386 µm", "Not measured", "2045 µm"]
}

test "a reading is shown although it came just after corrections that its bench hadn't heard of" {
  tab = ask_for_cleared_hole()
  saved = tab.stored(:unsent, "workshop") else panic("the drawer was saved")
  later = saved.replace(`[["lower_hole"]]`, `[["lower_hole"],["lower_hole"],["lower_hole"]]`)
  expect later != saved
  tab.store(:unsent, "workshop", later, is_heard: false)
  enter(tab, "99")
  expect later_answers(tab) == ["103 µm", "99 µm"]
}
