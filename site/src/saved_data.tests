// What a browser has saved, which has to open after a crash and in every later release.
import json
import test_tabs { BrowserTab, css, open_tab }
import ./interview { Interview }
import ./page_helpers { correct, enter, heading, later_answers, promise_jewel, state }
import ./workshop { Workshop }

with test_tabs

const saved_drawing = `"drawing":{"sizes":[["collet_height",{"low":491,"high":509}]],"clearances":[],"lapping_allowance":15}`

const saved_jewel =
  `{"id":14,"tag":"A","part":"upper_jewel","sizes":[["upper_hole",108]],"corrections":[]}`

const saved_staff = `"dimension":"upper_pivot","size":97,"finish":"plated","answers":[["upper_hole",{"measured":103}]]`

const refused_ticket: Text = [
  `{"number":1,"name":"J7","day":"2027-03-01","case":{`,
  "{saved_drawing},{saved_staff},",
  `"skipped_blanks":[],"is_refused":false},"verdict":"as_is",`,
  `"steps":[{"day":"2027-03-01","event":{"refused":"QC"}}]}`,
].join("")

// A rename in the code mustn't reach these, or an older release couldn't read them either.
test "every field of a workshop and of an interview is read and written under its saved name" {
  workshop = [
    "\{{saved_drawing},\"stock\":[{saved_jewel},",
    `{"id":15,"tag":"B","part":"upper_jewel","sizes":[["upper_hole",102]],"corrections":[["upper_hole"]]}],`,
    "\"tickets\":[{refused_ticket},",
    `{"number":2,"name":"J7","day":"2027-03-01","case":{`,
    "{saved_drawing},{saved_staff},",
    `"skipped_blanks":[{"id":15,"dimension":"upper_hole"}],"made":97,"is_refused":true},`,
    "\"verdict\":\{\"pair\":{saved_jewel}\},",
    `"steps":[],"first_ticket":1}],"next_id":16,"next_number":3}`,
  ].join("")
  interview = [
    "\{{saved_staff},",
    `"spare_answers":[[{"id":15,"dimension":"upper_hole"},{"measured":102}]],`,
    `"corrections_seen":[[{"id":15,"dimension":"upper_hole"},1]],"chosen":"rework_anyway","job":"J7",`,
    "\"replacing\":{refused_ticket}\}",
  ].join("")
  expect json.encode(json.decode<Workshop>(workshop)) == workshop
  expect json.encode(json.decode<Interview>(interview)) == interview

  tab = open_tab("/")
  tab.store(:unsent, "workshop", workshop)
  tab.store(:session, "interview", interview)
  tab.reload()
  expect heading(tab) == "Pair it with upper jewel B"
  tab.visit("/log/2")
  expect state(tab) == "To fit" and tab.texts(css("dd"))[0] == "J7"
}

// The browser as it may come back after it's killed, with only the storage that's sure to last.
fn after_a_crash(tab: BrowserTab) -> BrowserTab {
  restarted = open_tab("/", browser: "restarted")
  for key in tab.stored_keys(:unsent) { restarted.store(:unsent, key, tab.stored(:unsent, key)) }
  restarted
}

test "a promise outlasts a browser that's killed just after it was made" {
  tab = open_tab("/")
  promise_jewel(tab)
  restarted = after_a_crash(tab)
  restarted.visit("/spares")
  expect restarted.is_visible("Promised to ticket 1")
}

test "a workshop and an interview that were saved with no answers about spares still open" {
  workshop = [
    `{"drawing":{"sizes":[],"clearances":[],"lapping_allowance":15},`,
    `"stock":[{"id":14,"tag":"NEW","part":"upper_jewel","sizes":[]},`,
    `{"id":15,"tag":"C","part":"collet","sizes":[["collet_bore",482]]}],`,
    `"tickets":[{"number":1,"name":"","day":"2027-01-04",`,
    `"case":{"drawing":{"sizes":[],"clearances":[],"lapping_allowance":15},`,
    `"dimension":"collet_seat","size":508,"finish":"plated",`,
    `"answers":[["collet_bore",{"measured":477}]]},`,
    `"verdict":{"pair":{"id":15,"tag":"C","part":"collet","sizes":[["collet_bore",482]]}}}],`,
    `"next_id":16,"next_number":2}`,
  ].join("")
  interview = `{"dimension":"upper_pivot","size":95,"finish":"plated","answers":[["upper_hole",{"measured":99}]]}`

  tab = open_tab("/")
  tab.store(:local, "workshop", workshop)
  tab.store(:session, "interview", interview)
  tab.reload()
  expect heading(tab) == "Measure the upper jewel hole of spare NEW"
  tab.visit("/log/1")
  expect heading(tab) == "Pair it with collet C" and state(tab) == "To fit"

  // The first change moves all of it to where a crash can't reach it.
  tab.click("Interview")
  enter(tab, "102")
  restarted = after_a_crash(tab)
  restarted.visit("/spares")
  expect restarted.texts(css("tbody td:first-child")) == ["C", "NEW"]
  expect restarted.is_visible("Promised to ticket 1") and restarted.is_visible("102 µm")

  // NEW has the first id after the samples', and isn't taken for one.
  expect not restarted.is_visible("Remove the samples")
}

test "a ticket that an earlier release logged warns of its spare's blank too" {
  drawing = `"drawing":{"sizes":[],"clearances":[],"lapping_allowance":15}`
  jewel = `{"id":14,"tag":"NEW","part":"upper_jewel","sizes":[]}`
  workshop = [
    "\{{drawing},",
    `"stock":[`,
    jewel,
    `],"tickets":[{"number":1,"name":"","day":"2027-01-04","case":{`,
    drawing,
    `,"dimension":"upper_pivot","size":93,"finish":"plated","answers":[]},`,
    `"verdict":{"pair":`,
    jewel,
    `}}],"next_id":15,"next_number":2}`,
  ].join("")

  tab = open_tab("/")
  tab.store(:unsent, "workshop", workshop)
  tab.visit("/log/1")
  expect heading(tab) == "Pair it with upper jewel NEW"
  expect tab.texts(css(".verdict .warning")) == [
    "The upper jewel hole of upper jewel NEW hasn't been measured, and is taken to be within the drawing (98–104 µm). Check it before fitting.",
  ]
}

test "a reading that was saved before there were corrections is shown until it's corrected" {
  tab = open_tab("/")
  tab.store(
    :session,
    "interview",
    [
      `{"dimension":"lower_pivot","size":83,"finish":"hardened",`,
      `"answers":[["lower_hole",{"measured":103}]],`,
      `"spare_answers":[[{"id":3,"dimension":"lower_hole"},{"measured":95}]]}`,
    ].join(""),
  )
  tab.reload()
  expect later_answers(tab) == ["103 µm", "95 µm 3 µm under"]
  correct(tab, "LJ-1", "Lower jewel hole", "97")
  tab.click("Interview")
  expect later_answers(tab) == ["103 µm"]
}
