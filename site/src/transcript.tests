// What an interview shows of its answers at every stage, and taking them back.
import test_tabs { css, open_tab, role, wait }
import ./case { SpareSize }
import ./interview { Interview }
import ./page_helpers {
  answer_about_two_cocks, describe, describe_thin_pivot, enter, heading, open_with, press, resume,
}

with test_tabs

// Each answer that an interview can hold, besides its dimension and size.
type Held = finish | reading | skip | spare_reading | spare_skip | choice | job | gone_spare

fn give(edit interview: Interview, held: Held) {
  match held {
    :finish => interview.finish = :plated
    :reading => interview.answers[:upper_hole] = :measured(99)
    :skip => interview.answers[:cock_height] = :skipped
    :spare_reading => interview.spare_answers[size_of(7)] = :measured(500)
    :spare_skip =>
      interview.spare_answers[SpareSize { id: 12, dimension: :bridge_height }] = :skipped
    :choice => interview.chosen = :pair
    :job => interview.job = "J7"
    :gone_spare => interview.spare_answers[size_of(99)] = :skipped
  }
}

fn size_of(id: Int) -> SpareSize { SpareSize { id, dimension: :collet_height } }

// An answer about a spare that has left the drawer goes with it.
table line_for(held: Held) -> Str? {
  :finish        => "Finish Plated"
  :reading       => "Upper jewel hole 99 µm"
  :skip          => "Cock height Not measured"
  :spare_reading => "Collet height of spare CO-1 500 µm"
  :spare_skip    => "Pallet bridge height of spare PB-1 Not measured"
  :choice        => "Your choice Pair"
  :job           => "Job J7"
  :gone_spare    => none
}

// No dimension, no size, a good size, and one that's off.
type Described = Int where 0 <= it <= 3

fn expect_all_shown(described: Described, answers: [Held]) {
  var interview = Interview {}, lines = List<Text>()
  if described >= 1 {
    interview.dimension = :upper_pivot
    lines.push("Off size Upper pivot diameter")
  }

  if described >= 2 {
    interview.size = if described == 2 { 90 } else { 95 }
    lines.push(
      if described == 2 { "Measures 90 µm within the drawing" } else { "Measures 95 µm 3 µm over" }
    )
  }

  for held in Held.all.filter(held => answers.has(held)) {
    give(edit interview, held)
    if line_for(held) is some(line) { lines.push(line) }
  }

  tab = resume(interview)
  var shown = tab.texts(css(".transcript li"))
  if tab.count(css(".log-form")) > 0 and tab.value(css(".log-form input")) != "" {
    shown.push("Job {tab.value(css(".log-form input"))}")
  }

  expect shown == lines and tab.is_visible("Start over") == not lines.is_empty()
  if lines.is_empty() { expect tab.screen() == open_tab("/").screen() }
}

test "any one answer is shown on the first screen, and with none it looks fresh" {
  expect_all_shown(0, [Held.all[each(0..Held.all.size)]])
}

test "an interview shows every answer that it holds, and its job once, at every stage" (
  described: Described,
  answers: List<Held>,
) {
  set_time_limit(120s)
  expect_all_shown(described, answers)
}

test "the job can be taken back by itself, and one that's only spaces isn't held" {
  tab = resume(Interview { finish: :plated, job: "J7" })
  tab.click("Take back the job")
  expect tab.texts(css(".answered")) == ["Plated"]
  expect not resume(Interview { job: "  " }).is_visible("Start over")
}

test "every answer is shown when there's one of each" { expect_all_shown(each(0..=3), Held.all) }

test "the first screen shows the answers and the job that are still held, until you start over" {
  tab = open_tab("/")
  describe_thin_pivot(tab)
  tab.type("Job or serial number, if it has one", "J7")
  tab.click("Take back the dimension")
  if each(false, true) { tab.reload() }
  expect tab.is_visible("Which dimension is off?") and tab.is_visible("Start over")
  expect tab.texts(css(".transcript .asked")) == ["Finish", "Lower jewel hole", "Job"]
  expect tab.texts(css(".answered")) == ["Hardened", "103 µm", "J7"]

  tab.click("Lower pivot diameter")
  enter(tab, "83")
  expect heading(tab) == "Pair it with lower jewel LJ-1"
  expect tab.value("Job or serial number, if it has one") == "J7"

  press(tab, ["Take back the dimension", "Start over"])
  expect tab.screen() == open_tab("/").screen() and not tab.is_visible("Start over")
  describe(tab, "Upper pivot diameter", "105", "Plated")
  expect heading(tab) == "Scrap this staff"
  expect tab.value("Job or serial number, if it has one") == ""
}

test "the cross beside an answer says what it does when it has the focus" {
  tab = open_with("Lower pivot diameter", "83", "Hardened")
  for _ in 0..2 { tab.press("shift+tab") }
  wait(1s)
  expect tab.texts(role(:tooltip)) == ["Take back the finish"]
}

test "taking back one answer about the movement leaves all the others" {
  tab = answer_about_two_cocks()
  tab.click("Take back the upper endstone depth")
  expect tab.texts(css(".transcript .asked"))[3..] == [
    "Cock height", "Lower endstone depth",
    "Cock height of spare A", "Upper endstone depth of spare A", "Cock height of spare B",
  ]
  expect heading(tab) == "Measure the upper endstone depth"
}

test "retyping the staff's size keeps every other answer" {
  tab = answer_about_two_cocks()
  answers = tab.texts(css(".transcript li"))
  tab.click("Take back the size")
  enter(tab, "3011")
  expect tab.texts(css(".transcript li"))[2..] == answers[2..]
}
