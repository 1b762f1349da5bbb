// The rules of the drawer and the log, with no page.
import ./microns { Span }
import ./rule_helpers { staff }

const day = time.Date { year: 2027, month: 1, day: 8 }

fn with_one_jewel() -> Workshop {
  var workshop = Workshop()
  workshop.add_spare(:upper_jewel, " J-1 ", Map.of_pairs([(Dimension.upper_hole, Microns(110))]))
  workshop
}

fn pair_with(edit workshop: Workshop, spare: Spare) -> Int {
  workshop.log(staff(:upper_pivot, 100, :plated), :pair(spare), "", day)
}

test "a spare is promised once, until its ticket is withdrawn" {
  var workshop = with_one_jewel()
  jewel = copy workshop.spares[0]
  expect pair_with(edit workshop, jewel) == 1
  expect workshop.free_spares().is_empty()
  expect pair_with(edit workshop, jewel) fails :spare_is_taken
  expect workshop.remove_spare(jewel.id) fails :spare_is_needed

  workshop.withdraw(1)
  expect workshop.free_spares() == [jewel]
  expect pair_with(edit workshop, jewel) == 2
}

fn with_three_promises() -> Workshop {
  var workshop = Workshop()
  for tag in ["A", "B", "C"] {
    workshop.add_spare(:upper_jewel, tag, Map())
    _ = pair_with(edit workshop, copy workshop.spares[workshop.spares.size - 1])
  }

  workshop
}

test "withdrawing a ticket frees its own spare and no other, even if it's done twice" {
  for (number, tag, others) in [(1, "A", [2, 3]), (2, "B", [1, 3]), (3, "C", [1, 2])] {
    var workshop = with_three_promises()
    for _ in 0..2 {
      workshop.withdraw(number)
      expect workshop.tickets.map(ticket => ticket.number) == others
      expect workshop.free_spares().map(spare => spare.tag) == [tag]
    }
  }
}

test "a spare that has left the drawer can't be promised, even if another takes its tag" {
  var workshop = with_one_jewel()
  jewel = copy workshop.spares[0]
  workshop.remove_spare(jewel.id)
  workshop.add_spare(:upper_jewel, "J-1", jewel.sizes)
  expect pair_with(edit workshop, jewel) fails :spare_is_taken
}

test "removing a spare leaves the others, even if it's done twice" {
  var workshop = with_three_promises()
  for number in 1..=3 { workshop.withdraw(number) }
  for _ in 0..2 {
    workshop.remove_spare(2)
    expect workshop.spares.map(spare => spare.tag) == ["A", "C"]
  }
}

test "advice from an older drawing isn't logged" {
  var workshop = Workshop()
  workshop.drawing.lapping_allowance = 5
  expect workshop.log(staff(:length, 3006, :soft), :scrap, "", day) fails :drawing_changed
}

test "a spare needs a tag of its own" {
  var workshop = with_one_jewel()
  expect workshop.add_spare(:roller, "  ", Map()) fails :tag_is_blank
  expect workshop.add_spare(:roller, "j-1", Map()) fails :tag_is_taken
}

test "a saved workshop reads back, unless it promises a spare twice" {
  var workshop = with_one_jewel()
  _ = pair_with(edit workshop, copy workshop.spares[0])
  saved = json.encode(workshop)
  expect json.try_decode<Workshop>(saved) == workshop

  twice = saved.replace(`"tickets":[`, `"tickets":[` + json.encode(workshop.tickets[0]) + ",")
  expect twice != saved and json.try_decode<Workshop>(twice) is none
}

test "a saved workshop isn't read if a ticket's number could come up twice" {
  saved = json.encode(with_three_promises())
  expect json.try_decode<Workshop>(saved) is not none
  for (good, bad) in [(`"number":2`, `"number":1`), (`"next_number":4`, `"next_number":3`)] {
    expect json.try_decode<Workshop>(saved.replace(good, bad)) is none
  }
}

const hole = SpareSize { id: 1, dimension: :upper_hole }

fn with_one_blank() -> Workshop {
  var workshop = Workshop()
  workshop.add_spare(:upper_jewel, "NEW", Map())
  workshop
}

test "of two benches that measure one blank the first stands, and only its reading is taken back" {
  var workshop = with_one_blank()
  workshop.fill_blank(hole, 102)
  expect workshop.fill_blank(hole, 103) fails :size_is_known
  workshop.take_back_reading(hole, 103)
  expect workshop.spares[0].sizes.get(:upper_hole) == 102
  workshop.take_back_reading(hole, 102)
  expect workshop == with_one_blank()
}

test "a spare isn't promised on a reading that has been taken back" {
  var workshop = with_one_blank()
  workshop.fill_blank(hole, 102)
  measured = copy workshop.spares[0]
  workshop.take_back_reading(hole, 102)
  expect pair_with(edit workshop, measured) fails :spare_is_taken
}

test "a blank isn't filled once its spare is promised or gone" {
  var workshop = with_one_blank()
  number = pair_with(edit workshop, copy workshop.spares[0])
  expect workshop.fill_blank(hole, 102) fails :spare_is_taken
  workshop.withdraw(number)
  workshop.remove_spare(hole.id)
  expect workshop.fill_blank(hole, 102) fails :spare_is_taken
}

fn holed(size: Microns) -> Map<Dimension, Microns> { Map.of_pairs([(Dimension.upper_hole, size)]) }

test "a correction changes a spare's tag and sizes together, where it is in the drawer" {
  var workshop = with_three_promises()
  workshop.withdraw(2)
  before = copy workshop.spares
  workshop.correct_spare(before[1], " Z ", holed(101))
  expect workshop.spares == [
    before[0],
    Spare { ..before[1], tag: "Z", sizes: holed(101), corrections: [[:upper_hole]] },
    before[2],
  ]
  expect json.try_decode<Workshop>(json.encode(workshop)) == workshop
}

test "a corrected tag can't be blank or another spare's, but can be its own" {
  var workshop = with_one_jewel()
  workshop.add_spare(:roller, "R", Map())
  before = copy workshop
  jewel = before.spares[0]
  expect workshop.correct_spare(jewel, " ", holed(101)) fails :tag_is_blank
  expect workshop.correct_spare(jewel, " r", holed(101)) fails :tag_is_taken
  workshop.correct_spare(jewel, "J-1 ", holed(110))
  expect workshop == before
  workshop.correct_spare(jewel, "j-1", holed(110))
  expect workshop.spares[0].tag == "j-1"
}

test "a promised spare's tag and sizes can't be corrected until its ticket is withdrawn" {
  (tag, sizes) = each(("J-1", holed(109)), ("J-1", Map<Dimension, Microns>()), ("J-2", holed(110)))
  var workshop = with_one_jewel()
  jewel = copy workshop.spares[0]
  number = pair_with(edit workshop, jewel)
  expect workshop.correct_spare(jewel, tag, sizes) fails :spare_is_needed
  workshop.correct_spare(jewel, jewel.tag, jewel.sizes)
  expect workshop.spares == [jewel]

  workshop.withdraw(number)
  workshop.correct_spare(jewel, tag, sizes)
  expect pair_with(edit workshop, jewel) fails :spare_is_taken
}

test "a spare that has been measured or removed since it was seen isn't corrected" {
  var workshop = with_one_blank()
  blank = copy workshop.spares[0]
  workshop.fill_blank(hole, 102)
  expect workshop.correct_spare(blank, "OLD", Map()) fails :spare_changed
  workshop.remove_spare(blank.id)
  workshop.add_spare(:upper_jewel, "NEW", Map())
  expect workshop.correct_spare(blank, "OLD", Map()) fails :spare_is_gone
}

// Logs a cut of a hardened pivot from 105 µm, which then stops at 95.
fn with_short_cut() -> Workshop {
  var workshop = Workshop()
  _ = workshop.log(staff(:upper_pivot, 105, :hardened), cut, "", day)
  workshop.record(copy workshop.tickets[0], Step { day, event: :measured(95) })
  workshop
}

const cut = Verdict.rework(Span { low: 90, high: 92 })

fn states(workshop: Workshop) -> List<State> {
  workshop.tickets.map(ticket => workshop.state(ticket))
}

test "a ticket is replaced once, and then takes no change until its replacement is withdrawn" {
  var workshop = with_short_cut()
  first = copy workshop.tickets[0]
  expect workshop.log(first.now(), cut, "", day, replacing: first) == 2
  expect states(workshop) == [:replaced, :to_cut]
  expect workshop.log(first.now(), cut, "", day, replacing: first) fails :ticket_replaced(1, 2)
  expect workshop.record(first, Step { day, event: :measured(91) }) fails :ticket_replaced(1, 2)
  expect workshop.take_back_step(first) fails :ticket_replaced(1, 2)
  expect workshop.withdraw(1) fails :has_steps(1)

  workshop.withdraw(2)
  expect workshop.tickets == [first] and states(workshop) == [:to_cut]
}

test "a replacement can't forget what has been lapped off, or skip the cut" {
  var workshop = with_short_cut()
  first = copy workshop.tickets[0]
  expect workshop.log(
    staff(:upper_pivot, 95, :hardened),
    cut,
    "",
    day,
    replacing: first,
  ) fails :not_next_step

  workshop.take_back_step(first)
  expect workshop.log(first.now(), cut, "", day, replacing: first) fails :ticket_changed(1)
  uncut = copy workshop.tickets[0]
  expect workshop.log(uncut.now(), cut, "", day, replacing: uncut) fails :not_next_step
}

test "each of a staff's tickets is next to the one before it, whatever is logged in between" {
  var workshop = with_short_cut()
  for size in [94, 93] {
    latest = workshop.tickets.last() else panic("there's a ticket")
    _ = workshop.log(staff(:length, 2900, :soft), :scrap, "", day)
    _ = workshop.log(latest.now(), cut, "", day, replacing: latest)
    workshop.record(copy workshop.tickets[workshop.tickets.size - 1], Step {
      day,
      event: :measured(size),
    })
  }

  expect states(workshop) == [:replaced, :scrapped, :replaced, :scrapped, :to_cut]
  expect workshop.tickets.map(ticket => workshop.ticket_after(ticket)?.number else 0)
    == [3, 0, 5, 0, 0]
  expect workshop.tickets.map(ticket => workshop.ticket_before(ticket)?.number else 0)
    == [0, 0, 1, 0, 3]
  expect workshop.tickets[4].now().lost() == 12
  expect json.try_decode<Workshop>(json.encode(workshop)) == workshop
}
