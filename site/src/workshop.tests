import ./helpers { staff }
import ./microns { Span }

const day = time.Date { year: 2027, month: 1, day: 8 }

fn with_one_jewel() -> Workshop {
  var workshop = Workshop()
  workshop.add_part(:upper_jewel, " J-1 ", Map.of_pairs([(Dimension.upper_hole, Microns(110))]))
  workshop
}

fn pair_with(edit workshop: Workshop, part: StockPart) -> Int {
  workshop.file(staff(:upper_pivot, 100, :plated), :pair(part), "", day)
}

test "a part is promised once, until its ticket is withdrawn" {
  var workshop = with_one_jewel()
  jewel = copy workshop.stock[0]
  expect pair_with(edit workshop, jewel) == 1
  expect workshop.free_stock().is_empty()
  expect pair_with(edit workshop, jewel) fails :part_is_taken
  expect workshop.remove_part(jewel.id) fails :part_is_needed

  workshop.withdraw(1)
  expect workshop.free_stock() == [jewel]
  expect pair_with(edit workshop, jewel) == 2
}

fn with_three_promises() -> Workshop {
  var workshop = Workshop()
  for tag in ["A", "B", "C"] {
    workshop.add_part(:upper_jewel, tag, Map())
    _ = pair_with(edit workshop, copy workshop.stock[workshop.stock.size - 1])
  }

  workshop
}

test "withdrawing a ticket frees its own spare and no other, even if it's done twice" {
  for (number, tag, others) in [(1, "A", [2, 3]), (2, "B", [1, 3]), (3, "C", [1, 2])] {
    var workshop = with_three_promises()
    for _ in 0..2 {
      workshop.withdraw(number)
      expect workshop.tickets.map(ticket => ticket.number) == others
      expect workshop.free_stock().map(part => part.tag) == [tag]
    }
  }
}

test "a part that has left the drawer can't be promised, even if another takes its tag" {
  var workshop = with_one_jewel()
  jewel = copy workshop.stock[0]
  workshop.remove_part(jewel.id)
  workshop.add_part(:upper_jewel, "J-1", jewel.sizes)
  expect pair_with(edit workshop, jewel) fails :part_is_taken
}

test "removing a spare leaves the others, even if it's done twice" {
  var workshop = with_three_promises()
  for number in 1..=3 { workshop.withdraw(number) }
  for _ in 0..2 {
    workshop.remove_part(2)
    expect workshop.stock.map(part => part.tag) == ["A", "C"]
  }
}

test "advice from an older drawing isn't filed" {
  var workshop = Workshop()
  workshop.drawing.lapping_allowance = 5
  expect workshop.file(staff(:length, 3006, :soft), :scrap, "", day) fails :drawing_changed
}

test "a part needs a tag of its own" {
  var workshop = with_one_jewel()
  expect workshop.add_part(:roller, "  ", Map()) fails :tag_is_blank
  expect workshop.add_part(:roller, "j-1", Map()) fails :tag_is_taken
}

test "a saved workshop reads back, unless it promises a part twice" {
  var workshop = with_one_jewel()
  _ = pair_with(edit workshop, copy workshop.stock[0])
  saved = json.encode(workshop)
  expect json.try_decode<Workshop>(saved) == workshop

  twice = saved.replace(`"tickets":[`, `"tickets":[` + json.encode(workshop.tickets[0]) + ",")
  expect twice != saved and json.try_decode<Workshop>(twice) is none
}

test "a saved workshop isn't read if a ticket's number could come up twice" {
  saved = json.encode(with_three_promises())
  expect json.try_decode<Workshop>(saved) is not none
  for (good, bad) in [(`"number":2`, `"number":1`), (`"next_number":4`, `"next_number":3`)] {
    expect json.try_decode<Workshop>(saved.replace(good, bad)) is none
  }
}

const hole = SpareSize { id: 1, dimension: :upper_hole }

fn with_one_blank() -> Workshop {
  var workshop = Workshop()
  workshop.add_part(:upper_jewel, "NEW", Map())
  workshop
}

test "of two benches that measure one blank the first stands, and only its reading is taken back" {
  var workshop = with_one_blank()
  workshop.fill_blank(hole, 102)
  expect workshop.fill_blank(hole, 103) fails :size_is_known
  workshop.take_back_reading(hole, 103)
  expect workshop.stock[0].sizes.get(:upper_hole) == 102
  workshop.take_back_reading(hole, 102)
  expect workshop == with_one_blank()
}

test "a spare isn't promised on a reading that has been taken back" {
  var workshop = with_one_blank()
  workshop.fill_blank(hole, 102)
  measured = copy workshop.stock[0]
  workshop.take_back_reading(hole, 102)
  expect pair_with(edit workshop, measured) fails :part_is_taken
}

test "a blank isn't filled once its spare is promised or gone" {
  var workshop = with_one_blank()
  number = pair_with(edit workshop, copy workshop.stock[0])
  expect workshop.fill_blank(hole, 102) fails :part_is_taken
  workshop.withdraw(number)
  workshop.remove_part(hole.id)
  expect workshop.fill_blank(hole, 102) fails :part_is_taken
}

fn holed(size: Microns) -> Map<Dimension, Microns> { Map.of_pairs([(Dimension.upper_hole, size)]) }

test "a correction changes a spare's tag and sizes together, where it is in the drawer" {
  var workshop = with_three_promises()
  workshop.withdraw(2)
  before = copy workshop.stock
  workshop.correct_part(before[1], " Z ", holed(101))
  expect workshop.stock == [
    before[0],
    StockPart { ..before[1], tag: "Z", sizes: holed(101), corrections: [[:upper_hole]] },
    before[2],
  ]
  expect json.try_decode<Workshop>(json.encode(workshop)) == workshop
}

test "a corrected tag can't be blank or another spare's, but can be its own" {
  var workshop = with_one_jewel()
  workshop.add_part(:roller, "R", Map())
  before = copy workshop
  jewel = before.stock[0]
  expect workshop.correct_part(jewel, " ", holed(101)) fails :tag_is_blank
  expect workshop.correct_part(jewel, " r", holed(101)) fails :tag_is_taken
  workshop.correct_part(jewel, "J-1 ", holed(110))
  expect workshop == before
  workshop.correct_part(jewel, "j-1", holed(110))
  expect workshop.stock[0].tag == "j-1"
}

test "a promised spare's tag and sizes can't be corrected until its ticket is withdrawn" {
  (tag, sizes) = each(("J-1", holed(109)), ("J-1", Map<Dimension, Microns>()), ("J-2", holed(110)))
  var workshop = with_one_jewel()
  jewel = copy workshop.stock[0]
  number = pair_with(edit workshop, jewel)
  expect workshop.correct_part(jewel, tag, sizes) fails :part_is_needed
  workshop.correct_part(jewel, jewel.tag, jewel.sizes)
  expect workshop.stock == [jewel]

  workshop.withdraw(number)
  workshop.correct_part(jewel, tag, sizes)
  expect pair_with(edit workshop, jewel) fails :part_is_taken
}

test "a spare that has been measured or removed since it was seen isn't corrected" {
  var workshop = with_one_blank()
  blank = copy workshop.stock[0]
  workshop.fill_blank(hole, 102)
  expect workshop.correct_part(blank, "OLD", Map()) fails :part_changed
  workshop.remove_part(blank.id)
  workshop.add_part(:upper_jewel, "NEW", Map())
  expect workshop.correct_part(blank, "OLD", Map()) fails :part_is_gone
}

// Logs a cut of a hardened pivot from 105 µm, which then stops at 95.
fn with_short_cut() -> Workshop {
  var workshop = Workshop()
  _ = workshop.file(staff(:upper_pivot, 105, :hardened), cut, "", day)
  workshop.record(copy workshop.tickets[0], Step { day, event: :measured(95) })
  workshop
}

const cut = Verdict.rework(Span { low: 90, high: 92 })

fn states(workshop: Workshop) -> List<State> {
  workshop.tickets.map(ticket => workshop.state(ticket))
}

test "a ticket is replaced once, and then takes no change until its replacement is withdrawn" {
  var workshop = with_short_cut()
  first = copy workshop.tickets[0]
  expect workshop.file(first.now(), cut, "", day, replacing: first) == 2
  expect states(workshop) == [:replaced, :to_cut]
  expect workshop.file(first.now(), cut, "", day, replacing: first) fails :ticket_replaced(1, 2)
  expect workshop.record(first, Step { day, event: :measured(91) }) fails :ticket_replaced(1, 2)
  expect workshop.take_back_step(first) fails :ticket_replaced(1, 2)
  expect workshop.withdraw(1) fails :has_steps(1)

  workshop.withdraw(2)
  expect workshop.tickets == [first] and states(workshop) == [:to_cut]
}

test "a replacement can't forget what has been lapped off, or skip the cut" {
  var workshop = with_short_cut()
  first = copy workshop.tickets[0]
  expect workshop.file(
    staff(:upper_pivot, 95, :hardened),
    cut,
    "",
    day,
    replacing: first,
  ) fails :not_next_step

  workshop.take_back_step(first)
  expect workshop.file(first.now(), cut, "", day, replacing: first) fails :ticket_changed(1)
  uncut = copy workshop.tickets[0]
  expect workshop.file(uncut.now(), cut, "", day, replacing: uncut) fails :not_next_step
}

test "each of a staff's tickets is next to the one before it, whatever is logged in between" {
  var workshop = with_short_cut()
  for size in [94, 93] {
    latest = workshop.tickets.last() else panic("there's a ticket")
    _ = workshop.file(staff(:length, 2900, :soft), :scrap, "", day)
    _ = workshop.file(latest.now(), cut, "", day, replacing: latest)
    workshop.record(copy workshop.tickets[workshop.tickets.size - 1], Step {
      day,
      event: :measured(size),
    })
  }

  expect states(workshop) == [:replaced, :scrapped, :replaced, :scrapped, :to_cut]
  expect workshop.tickets.map(ticket => workshop.ticket_after(ticket)?.number else 0)
    == [3, 0, 5, 0, 0]
  expect workshop.tickets.map(ticket => workshop.ticket_before(ticket)?.number else 0)
    == [0, 0, 1, 0, 3]
  expect workshop.tickets[4].now().lost() == 12
  expect json.try_decode<Workshop>(json.encode(workshop)) == workshop
}
