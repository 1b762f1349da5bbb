// What a browser has already saved, which every later release has to open.
import json
import test_tabs { css, open_tab }
import ./interview { Interview }
import ./page_helpers { heading, state }
import ./workshop { Workshop }

with test_tabs

const drawing = `"drawing":{"sizes":[["collet_height",{"low":491,"high":509}]],"clearances":[],"lapping_allowance":15}`

const jewel =
  `{"id":14,"tag":"A","part":"upper_jewel","sizes":[["upper_hole",108]],"corrections":[]}`

const staff = `"dimension":"upper_pivot","size":97,"finish":"plated","answers":[["upper_hole",{"measured":103}]]`

const refused_ticket: Text = [
  `{"number":1,"name":"J7","day":"2027-03-01","case":{`,
  "{drawing},{staff},",
  `"skipped_blanks":[],"is_refused":false},"verdict":"as_is",`,
  `"steps":[{"day":"2027-03-01","event":{"refused":"QC"}}]}`,
].join("")

// A rename in the code mustn't reach these, or an older release couldn't read them either.
test "every field of a workshop and of an interview is read and written under its saved name" {
  workshop = [
    "\{{drawing},\"stock\":[{jewel},",
    `{"id":15,"tag":"B","part":"upper_jewel","sizes":[["upper_hole",102]],"corrections":[["upper_hole"]]}],`,
    "\"tickets\":[{refused_ticket},",
    `{"number":2,"name":"J7","day":"2027-03-01","case":{`,
    "{drawing},{staff},",
    `"skipped_blanks":[{"id":15,"dimension":"upper_hole"}],"made":97,"is_refused":true},`,
    "\"verdict\":\{\"pair\":{jewel}\},",
    `"steps":[],"first_ticket":1}],"next_id":16,"next_number":3}`,
  ].join("")
  interview = [
    "\{{staff},",
    `"spare_answers":[[{"id":15,"dimension":"upper_hole"},{"measured":102}]],`,
    `"corrections_seen":[[{"id":15,"dimension":"upper_hole"},1]],"chosen":"rework_anyway","job":"J7",`,
    "\"replacing\":{refused_ticket}\}",
  ].join("")
  expect json.encode(json.decode<Workshop>(workshop)) == workshop
  expect json.encode(json.decode<Interview>(interview)) == interview

  tab = open_tab("/")
  tab.store(:unsent, "workshop", workshop)
  tab.store(:session, "interview", interview)
  tab.reload()
  expect heading(tab) == "Pair it with upper jewel B"
  tab.visit("/log/2")
  expect state(tab) == "To fit" and tab.texts(css("dd"))[0] == "J7"
}
