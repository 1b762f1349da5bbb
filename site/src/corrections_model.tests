// Random days at a drawer of wheels, compared with a plain model that's told of each correction at
// once. Some forms were opened a while ago.
import json
import random { Rng }
import time
import ./case { Answer, Spare, SpareSize }
import ./interview { Interview }
import ./microns { Microns }
import ./movement { Dimension }
import ./rule_helpers { staff }
import ./samples { is_sample }
import ./workshop { Workshop }

const day = time.Date { year: 2027, month: 1, day: 9 }
const tags: List<Text> = ["A", "a", " A ", "B", "b", "C", "D", "E", " "]
const dimensions: List<Dimension> = [:wheel_bore, :wheel_thickness]

data Packet { tag: Text, sizes: Map<Dimension, Microns>, times_changed: Int = 0 }

data Drawer {
  workshop: Workshop = Workshop(),
  interview: Interview = Interview {},
  packets: Map<Int, Packet> = Map(),
  answers: Map<SpareSize, Answer> = Map(),
  forms: List<(Spare, Packet)> = [],
}

// There are few sizes to choose from, so that they often come back to what they were.
fn some_sizes(edit rng: Rng) -> Map<Dimension, Microns> {
  var sizes = Map<Dimension, Microns>()
  for dimension in dimensions {
    if rng.below(2) == 0 { sizes[dimension] = dimension.low + rng.below(2) }
  }

  sizes
}

fn Drawer.is_free_tag(self, tag: Str, own_id: Int?) -> Bool {
  not tag.is_blank()
    and @packets.all(
      (id, packet) => id == own_id or not packet.tag.equals_no_case_ascii(tag.trim())
    )
}

fn Drawer.add(edit self, tag: Str, sizes: Map<Dimension, Microns>) {
  if not @is_free_tag(tag, none) {
    expect @workshop.add_spare(:wheel, tag, sizes) fails _
    return
  }

  @workshop.add_spare(:wheel, tag, sizes)
  @packets[@workshop.spares[@workshop.spares.size - 1].id] = Packet { tag: tag.trim(), sizes }
}

fn Drawer.correct(edit self, seen: Spare, was: Packet, tag: Str, sizes: Map<Dimension, Microns>) {
  is_change = tag.trim() != was.tag or sizes != was.sizes
  is_allowed = @packets.get(seen.id) == was
    and @is_free_tag(tag, seen.id)
    and not (is_change and @workshop.is_promised(seen.id))
  if not is_allowed {
    expect @workshop.correct_spare(seen, tag, sizes) fails _
    return
  }

  @workshop.correct_spare(seen, tag, sizes)
  if not is_change { return }
  @packets[seen.id] = Packet { tag: tag.trim(), sizes, times_changed: was.times_changed + 1 }
  @answers.retain((size, _) => {
    size.id != seen.id or sizes.get(size.dimension) == was.sizes.get(size.dimension)
  })
}

fn Drawer.answer(edit self, spare: Spare, dimension: Dimension, answer: Answer) {
  size = SpareSize { id: spare.id, dimension }
  if spare.sizes.has(dimension) or @answers.has(size) or @workshop.is_promised(spare.id) { return }
  if answer is :measured(reading) {
    @workshop.fill_blank(size, reading)
    @packets[spare.id].sizes[dimension] = reading
  }

  @interview.answer_about(spare, dimension, answer)
  @answers[size] = answer
}

fn Drawer.step(edit self, edit rng: Rng) {
  tag = tags[rng.below(tags.size)]
  if @packets.is_empty() or rng.below(8) == 0 { return @add(tag, some_sizes(edit rng)) }
  spare = copy @workshop.spares[rng.below(@workshop.spares.size)]
  dimension = dimensions[rng.below(2)]
  @forms.push((spare, @packets[spare.id]))
  match rng.below(12) {
    0 => if @workshop.ticket_holding(spare.id) is some(ticket) {
      @workshop.withdraw(ticket.number)
    } else {
      _ = @workshop.log(staff(:wheel_seat, 890, :plated), :pair(spare), "", day)
    }
    1 => {
      @workshop.remove_spare(spare.id) catch _ { return }
      @packets.retain((id, _) => id != spare.id)
    }
    2 | 3 => @answer(spare, dimension, :measured(dimension.low))
    4 => @answer(spare, dimension, :skipped)
    else => {
      (seen, was) = copy @forms[max(0, @forms.size - 1 - rng.below(2) * rng.below(10))]
      typed = if rng.below(2) == 0 { copy was.tag } else { copy tag }
      @correct(seen, was, typed, some_sizes(edit rng))
    }
  }
}

test "corrections leave the drawer and the answers as a plain model has them" (seed: u32) {
  set_time_limit(120s)
  var rng = random.new(seed), drawer = Drawer {}
  for _ in 0..80 {
    drawer.step(edit rng)
    spares = drawer.workshop.spares
    expect spares.map(spare => spare.id) == drawer.packets.keys()
    for spare in spares {
      packet = drawer.packets[spare.id]
      expect spare.tag == packet.tag and spare.sizes == packet.sizes and spare.part == :wheel
      expect is_sample(spare) == (spare.id <= 13 and packet.times_changed == 0)

      answers = drawer.interview.without_dropped_answers(spares).spare_answers
      for dimension in dimensions {
        size = SpareSize { id: spare.id, dimension }
        expect answers.get(size) == drawer.answers.get(size)
      }
    }
  }

  expect json.try_decode<Workshop>(json.encode(drawer.workshop)) == drawer.workshop
  expect json.try_decode<Interview>(json.encode(drawer.interview)) == drawer.interview
}
