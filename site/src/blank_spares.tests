// Interviews that ask for a size that a spare was put in the drawer without.
import test_tabs { BrowserTab, css }
import ./page_helpers {
  add_spare, answer_about_two_cocks, describe, enter, heading, later_answers, open_with,
  open_with_blanks, remove_spare, set_allowance, sums,
}

with test_tabs

// The movement's own jewel leaves this staff 4 µm of side shake, and it takes a hole of 100 to 112.
fn describe_tight_staff(tab: BrowserTab) {
  describe(tab, "Upper pivot diameter", "95", "Plated")
  enter(tab, "99")
}

// The sizes that Spares shows, in the order of the tags.
fn drawer(tab: BrowserTab) -> List<Text> {
  tab.click("Spares")
  sizes = tab.texts(css("tbody td:nth-child(3)"))
  tab.click("Interview")
  sizes
}

const new_is_blank = "Spare NEW has a size in these sums that hasn't been measured. It might save the staff if it's off size, so measure it and correct it on Spares."

test "a blank spare that could save a staff is asked about" {
  tab = open_with_blanks("Upper jewel", ["NEW"])
  describe_tight_staff(tab)
  expect heading(tab) == "Measure the upper jewel hole of spare NEW"
  expect tab.texts(css(".forecast li")) == ["Scrap 98–99 µm", "Pair 100–104 µm"]
  expect tab.texts(css(".mark")) == ["95 µm", "?"]
  expect tab.texts(css(".reason"))
    == ["Upper jewel NEW might work. The upper jewel hole of spare NEW would help to tell."]

  enter(tab, "102")
  expect heading(tab) == "Pair it with upper jewel NEW" and sums(tab).last() == "Total | 7 | 7"
  tab.click("Promise NEW and log it")
  expect tab.address() == "/log/1" and sums(tab)[0] == "Upper jewel hole NEW | +102 | +102"
}

test "a reading that doesn't save this staff stays in the drawer for the next" {
  tab = open_with_blanks("Upper jewel", ["NEW"])
  describe_tight_staff(tab)
  enter(tab, "99")
  expect heading(tab) == "Scrap this staff" and tab.count(css(".verdict .warning")) == 0
  expect drawer(tab) == ["Upper jewel hole 99 µm"]
  tab.reload()
  expect drawer(tab) == ["Upper jewel hole 99 µm"]

  tab.click("Start over")
  describe(tab, "Upper pivot diameter", "94", "Plated")
  enter(tab, "98")
  expect heading(tab) == "Pair it with upper jewel NEW" and sums(tab).last() == "Total | 5 | 5"
}

test "a spare that can't be measured gets the warning, and is asked about in the next interview" {
  tab = open_with_blanks("Upper jewel", ["NEW"])
  describe_tight_staff(tab)
  tab.click("I can't measure it")
  expect heading(tab) == "Scrap this staff"
  expect tab.texts(css(".verdict .warning")) == [
    "A measurement that you skipped might still save it. Take that answer back to try.",
    new_is_blank,
  ]
  expect drawer(tab) == ["Upper jewel hole not measured"]

  tab.click("Start over")
  describe_tight_staff(tab)
  expect heading(tab) == "Measure the upper jewel hole of spare NEW"
}

test "each blank spare gets a question of its own, with an empty field" {
  tab = open_with_blanks("Upper jewel", ["A", "B"])
  describe_tight_staff(tab)
  expect heading(tab) == "Measure the upper jewel hole of spare A"
  expect tab.texts(css(".forecast li")) == ["Pair, perhaps 98–99 µm", "Pair 100–104 µm"]
  enter(tab, "98")
  expect heading(tab) == "Measure the upper jewel hole of spare B"
    and tab.value("Your reading") == ""
  enter(tab, "100")
  expect heading(tab) == "Pair it with upper jewel B" and sums(tab).last() == "Total | 5 | 5"
  expect drawer(tab) == ["Upper jewel hole 98 µm", "Upper jewel hole 100 µm"]
}

test "taking a spare's reading back blanks it again, even after a reload" {
  tab = open_with_blanks("Upper jewel", ["NEW"])
  describe_tight_staff(tab)
  enter(tab, "102")
  tab.reload()
  expect tab.texts(css(".asked"))[3..] == ["Upper jewel hole", "Upper jewel hole of spare NEW"]
  expect later_answers(tab) == ["99 µm", "102 µm"]

  tab.click("Take back the upper jewel hole of spare NEW")
  expect drawer(tab) == ["Upper jewel hole not measured"]
  expect heading(tab) == "Measure the upper jewel hole of spare NEW"
  expect later_answers(tab) == ["99 µm"]
}

test "taking back one answer about a spare leaves its other, and those about other spares" {
  tab = answer_about_two_cocks()
  tab.click("Take back the cock height of spare A")
  expect tab.texts(css(".transcript .asked"))[3..] == [
    "Cock height", "Lower endstone depth", "Upper endstone depth",
    "Upper endstone depth of spare A", "Cock height of spare B",
  ]
  expect drawer(tab)[0] == "Cock height not measured Upper endstone depth 386 µm"
}

test "a skip can be taken back, and leaves alone a reading that another bench has taken since" {
  tab = open_with_blanks("Upper jewel", ["NEW"])
  describe_tight_staff(tab)
  tab.click("I can't measure it")
  expect tab.texts(css(".answered")).last() == "Not measured"
  tab.click("Take back the upper jewel hole of spare NEW")
  expect heading(tab) == "Measure the upper jewel hole of spare NEW"

  tab.click("I can't measure it")
  other = open_with("Upper pivot diameter", "95", "Plated")
  enter(other, "99")
  enter(other, "103")
  expect heading(tab) == "Pair it with upper jewel NEW"
  tab.click("Take back the upper jewel hole of spare NEW")
  expect drawer(tab) == ["Upper jewel hole 103 µm"]
}

test "a reading stays once another bench has promised the spare" {
  tab = open_with_blanks("Upper jewel", ["NEW"])
  describe_tight_staff(tab)
  enter(tab, "102")
  other = open_with("Upper pivot diameter", "96", "Plated")
  enter(other, "99")
  other.click("Promise NEW and log it")

  tab.click("Take back the upper jewel hole of spare NEW")
  expect drawer(tab) == ["Upper jewel hole 102 µm"] and heading(tab) == "Scrap this staff"
  expect tab.texts(css(".verdict .warning"))
    == ["Upper jewel NEW would save it, but it's promised to ticket 1."]
}

test "a spare that's removed takes its answer with it" {
  tab = open_with_blanks("Upper jewel", ["NEW"])
  describe_tight_staff(tab)
  enter(tab, "102")
  remove_spare(tab, "NEW")
  tab.click("Interview")
  expect heading(tab) == "Scrap this staff" and later_answers(tab) == ["99 µm"]
}

test "the answer of a spare that's removed doesn't pass to another" {
  tab = open_with_blanks("Upper jewel", ["A", "B"])
  describe_tight_staff(tab)
  enter(tab, "102")
  remove_spare(tab, "A")
  tab.click("Interview")
  expect heading(tab) == "Measure the upper jewel hole of spare B"
  expect later_answers(tab) == ["99 µm"]
}

test "a blank isn't asked about if no reading within its limits would do" {
  tab = open_with_blanks("Upper jewel", ["NEW"])
  describe(tab, "Upper pivot diameter", "100", "Plated")
  expect heading(tab) == "Scrap this staff"
    and tab.texts(css(".verdict .warning")) == [new_is_blank]
}

test "a blank isn't asked about while another spare works" {
  tab = open_with_blanks("Upper jewel", ["NEW"])
  add_spare(tab, "Upper jewel", "BIG", sizes: [("Upper jewel hole", "108")])
  tab.click("Interview")
  describe_tight_staff(tab)
  expect heading(tab) == "Pair it with upper jewel BIG"
  expect sums(tab).last() == "Total | 13 | 13"
}

test "a blank is asked about before a partial cut is advised" {
  tab = open_with_blanks("Upper jewel", ["NEW"])
  set_allowance(tab, "2")
  tab.press("enter")
  tab.click("Interview")
  describe(tab, "Upper pivot diameter", "95", "Hardened")
  enter(tab, "99")
  expect heading(tab) == "Measure the upper jewel hole of spare NEW"
  enter(tab, "99")
  expect heading(tab) == "Lap the upper pivot diameter to 93–94 µm"
  expect tab.has_text(css(".explanation"), "so seek approval too.")
}

test "of a spare's blanks, only one that matters is asked for" {
  tab = open_with_blanks("Collet", ["C"])
  describe(tab, "Collet seat diameter", "508", "Plated")
  enter(tab, "477")
  expect heading(tab) == "Measure the collet bore of spare C"
  enter(tab, "482")
  expect heading(tab) == "Pair it with collet C"
  expect sums(tab).last() == "Total | 26 | 26"
  expect drawer(tab) == ["Collet bore 482 µm Collet height not measured"]
}

test "a promised spare's blank isn't asked about, even by a bench that was being asked for it" {
  tab = open_with_blanks("Upper jewel", ["NEW"])
  describe_tight_staff(tab)
  expect heading(tab) == "Measure the upper jewel hole of spare NEW"

  // Any jewel that's as drawn suits this pivot, so the blank one can be promised as it is.
  other = open_with("Upper pivot diameter", "93", "Plated")
  other.click("Pair works")
  other.click("Do this instead")
  other.click("Promise NEW and log it")

  expect heading(tab) == "Scrap this staff"
  expect tab.texts(css(".verdict .warning"))
    == ["Upper jewel NEW might save it, but it's promised to ticket 1."]
}

test "a bench that hadn't heard of another's reading is told, and doesn't replace it" {
  tab = open_with_blanks("Upper jewel", ["NEW"])
  describe_tight_staff(tab)
  saved = tab.stored(:unsent, "workshop") else panic("the drawer was saved")
  filled = saved.replace(`"upper_jewel","sizes":[]`, `"upper_jewel","sizes":[["upper_hole",103]]`)
  tab.store(:unsent, "workshop", filled, is_heard: false)
  enter(tab, "101")
  expect tab.has_text(css(".toast"), "That size has just been measured at another bench.")
  expect drawer(tab) == ["Upper jewel hole 103 µm"]
}
