// What the page tests share: the things that a user does, and ways to read what then shows.
import json
import test_tabs { BrowserTab, css, open_blank_tab, open_tab }
import ./interview { Interview }

// On any screen.

// Clicks each of these in turn.
pub fn press(tab: BrowserTab, buttons: [Str]) {
  for button in buttons { tab.click(button) }
}

pub fn heading(tab: BrowserTab) -> Text { tab.texts(css("h1")).join(" | ") }

// The latest message that has popped up.
pub fn told(tab: BrowserTab) -> Text { tab.texts(css(".toast")).first() else "" }

// Why the form that's open was rejected.
pub fn problem(tab: BrowserTab) -> Text { tab.texts(css("form .danger")).join(" | ") }

// Each row of the table that's showing, with its cells joined by bars.
pub fn rows(tab: BrowserTab) -> List<Text> {
  tab.texts(css("tbody td")).chunks(tab.count(css("thead th"))).map(row => row.join(" | "))
}

pub fn row_of(tab: BrowserTab, tag: Str) -> Text? {
  rows(tab).first_where(row => row.starts_with(tag))
}

pub fn is_out_of_date(tab: BrowserTab) -> Bool {
  heading(tab) == "This tab is out of date, and has to be reloaded"
}

// The interview.

pub fn open_with(dimension: Str, size: Str, finish: Str) -> BrowserTab {
  tab = open_tab("/")
  describe(tab, dimension, size, finish)
  tab
}

// Opens the page with these answers already given.
pub fn resume(interview: Interview) -> BrowserTab {
  tab = open_blank_tab()
  tab.store(:session, "interview", json.encode(interview))
  tab.visit("/")
  tab
}

pub fn describe(tab: BrowserTab, dimension: Str, size: Str, finish: Str) {
  tab.click(dimension)
  enter(tab, size)
  tab.click(finish)
}

pub fn describe_thin_pivot(tab: BrowserTab) {
  if tab.address() != "/" { tab.click("Interview") }
  describe(tab, "Lower pivot diameter", "83", "Hardened")
  enter(tab, "103")
}

pub fn enter(tab: BrowserTab, reading: Str) {
  tab.type("Your reading", reading)
  tab.click("Next")
}

// Skips every measurement that's asked for, until there's a verdict.
pub fn skip_questions(tab: BrowserTab) {
  while heading(tab).starts_with("Measure") { tab.click("I can't measure it") }
}

// Each part is at its least, so the endshake is 5 µm short with the movement's cock, and with A.
pub fn answer_about_two_cocks() -> BrowserTab {
  tab = open_with_blanks("Balance cock", ["A", "B"])
  describe(tab, "Overall length", "3010", "Plated")
  for reading in ["2044", "595", "386", "2044", "386"] { enter(tab, reading) }
  expect heading(tab) == "Measure the cock height of spare B"
  tab.click("I can't measure it")
  tab
}

// The answers that come after the dimension, the size and the finish.
pub fn later_answers(tab: BrowserTab) -> List<Text> { tab.texts(css(".answered"))[3..] }

pub fn explained(tab: BrowserTab) -> Text { tab.texts(css(".explanation")).join("") }

// Opens a route's tab in the working, and returns its reason.
pub fn reason_for(tab: BrowserTab, route: Str) -> Text {
  tab.click(css("[role=tab]", text: route))
  tab.texts(css(".reason")).join("")
}

// Each row of the sums that are showing, with its cells joined by bars.
pub fn sums(tab: BrowserTab) -> List<Text> {
  cells = tab.texts(css(".chain :is(tbody, tfoot) :is(th, td)"))
  cells.chunks(3).map(row => row.join(" | "))
}

// Tickets.

// Holds an interview that ends by promising the lower jewel LJ-1.
pub fn promise_jewel(tab: BrowserTab) {
  describe_thin_pivot(tab)
  tab.click("Promise LJ-1 and log it")
}

// Holds an interview with these readings of the movement, and logs its verdict.
pub fn open_ticket(
  dimension: Str,
  size: Str,
  finish: Str,
  readings: List<Text> = [],
) -> BrowserTab {
  tab = open_with(dimension, size, finish)
  for reading in readings { enter(tab, reading) }
  tab.click(css(".log-form button"))
  tab
}

// Opens the ticket that promises LJ-1 to the thin pivot.
pub fn open_pairing() -> BrowserTab {
  tab = open_tab("/")
  promise_jewel(tab)
  tab
}

// Opens the ticket for a cut from 105 µm to 90–92, with this reading recorded.
pub fn open_lapped_to(reading: Str) -> BrowserTab {
  tab = open_ticket("Upper pivot diameter", "105", "Hardened")
  measure(tab, reading)
  tab
}

// Records that approval was given, or that it was "Refused".
pub fn sign(tab: BrowserTab, outcome: Str, name: Str = "QC") {
  tab.type("Name of whoever decided", name)
  tab.click(outcome)
}

// Records what a cut has left.
pub fn measure(tab: BrowserTab, reading: Str) {
  tab.type("Your reading", reading)
  tab.click("Record it")
}

pub fn fit(tab: BrowserTab) { press(tab, ["Record the fitting", "It's fitted"]) }

pub fn take_back(tab: BrowserTab) { press(tab, ["Take back", "Take it back"]) }

// The state of the ticket that's showing, or of each one in the log.
pub fn state(tab: BrowserTab) -> Text { tab.texts(css(".state")).join(" | ") }

pub fn recorded(tab: BrowserTab) -> List<Text> { tab.texts(css(".steps strong")) }

// The buttons for a ticket's next step.
pub fn offered(tab: BrowserTab) -> List<Text> { tab.texts(css(".next-step button")) }

// Spares.

pub const tag_field = "Tag on its packet"

fn go_to_spares(tab: BrowserTab) {
  if tab.address() != "/spares" { tab.click("Spares") }
}

// Goes to Spares and adds one, with a size for each of these fields.
pub fn add_spare(tab: BrowserTab, kind: Str, tag: Str, sizes: List<(Text, Text)> = []) {
  go_to_spares(tab)
  tab.click("Add a spare")
  submit_spare(tab, kind, tag, sizes: sizes)
}

// Fills in the form for a new spare, which is already open, and submits it.
pub fn submit_spare(tab: BrowserTab, kind: Str, tag: Str, sizes: List<(Text, Text)> = []) {
  tab.type("Kind of part", kind)
  tab.type(tag_field, tag)
  for (field, size) in sizes { tab.type(field, size) }
  tab.click("Add it")
}

// Goes to Spares, and saves a spare's form with one field changed.
pub fn correct(tab: BrowserTab, tag: Str, field: Str, text: Str) {
  go_to_spares(tab)
  tab.click("Correct {tag}")
  tab.type(field, text)
  tab.click("Save")
}

pub fn remove_spare(tab: BrowserTab, tag: Str) {
  go_to_spares(tab)
  press(tab, ["Remove {tag}", "Remove it"])
}

pub fn remove_the_samples(tab: BrowserTab) {
  go_to_spares(tab)
  press(tab, ["Remove the samples", "Remove them"])
}

// Opens the page with no samples, and with just these spares. Their sizes are all left blank.
pub fn open_with_blanks(kind: Str, tags: [Str]) -> BrowserTab {
  tab = open_tab("/spares")
  remove_the_samples(tab)
  for tag in tags { add_spare(tab, kind, tag) }
  tab.click("Interview")
  tab
}

// The tags of those in the drawer.
pub fn lower_jewels(tab: BrowserTab) -> List<Text> {
  tab.click("Spares")
  tab.texts(css("tbody td:first-child")).filter(tag => tag.starts_with("LJ-"))
}

// The status that Spares gives each lower jewel.
pub fn promises(tab: BrowserTab) -> List<Text> {
  tab.visit("/spares")
  rows(tab).filter(row => row.starts_with("LJ-")).map(row => Text(row.split('|').list()[3].trim()))
}

// The drawing.

// Changes a pair of limits on Drawing. A tab that was on another screen then goes back to it.
pub fn redraw(tab: BrowserTab, limits: Str, least: Str, most: Str) {
  is_elsewhere = tab.address() != "/drawing"
  if is_elsewhere { tab.click("Drawing") }
  tab.click(limits)
  tab.type("Least, in µm", least)
  tab.type("Most, in µm", most)
  tab.click("Save")
  if is_elsewhere { tab.back() }
}

pub const allowance_field = "The most that can be lapped off a hardened staff, in µm"

// Goes to Drawing, and types the lapping allowance.
pub fn set_allowance(tab: BrowserTab, typed: Str) {
  if tab.address() != "/drawing" { tab.click("Drawing") }
  tab.type(allowance_field, typed)
}
