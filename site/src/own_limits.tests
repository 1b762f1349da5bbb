// Random interviews in a workshop that has its own limits, where a mating part may measure outside
// them or be skipped. They're compared with a plain model, which shares no sums with the code.
import random { Rng }
import ./advice { advise }
import ./case { Answer, Case, Finish, Spare, SpareSize }
import ./limits { set_limits }
import ./microns { Span }
import ./movement { Clearance, Dimension, Part }
import ./questions { Question }
import ./routes { Route }
import ./rule_helpers { spare, staff }
import ./warnings { interview_warnings }
import ./words { explanation }

type Sizes = Map<Dimension, Int>

fn gap(clearance: Clearance, w: Sizes) -> Int {
  match clearance {
    :upper_shake => w[:upper_hole] - w[:upper_pivot]
    :lower_shake => w[:lower_hole] - w[:lower_pivot]
    :endshake => w[:lower_recess] + w[:cock_height] + w[:upper_recess] - w[:length]
    :spring_to_cock => (w[:length] - w[:upper_recess])
      - (w[:wheel_shoulder] + w[:wheel_thickness] + w[:collet_height])
    :wheel_to_bridge => w[:wheel_shoulder] - (w[:lower_recess] + w[:bridge_height])
    :roller_to_fork =>
      (w[:roller_shoulder] - w[:roller_thickness]) - (w[:lower_recess] + w[:fork_height])
    :wheel_fit => w[:wheel_bore] - w[:wheel_seat]
    :collet_grip => w[:collet_seat] - w[:collet_bore]
    :roller_grip => w[:roller_seat] - w[:roller_bore]
  }
}

// The dimensions that make a difference to each clearance.
const members: List<List<Dimension>> = Clearance.all.map(clearance => Dimension.all.filter(d => {
  gap(clearance, Map.of(Dimension.all, other => (other, if other == d { 1 } else { 0 }))) != 0
}))

// What's known of a staff, its movement and the spares. A size that's missing is unknown.
data Model {
  limits: Map<Dimension, Span>,
  needs: Map<Clearance, Span> = Map(),
  allowance: Int = 15,
  off: Dimension,
  finish: Finish,
  watch: Sizes = Map(),
  spares: List<(Part, Sizes)> = [],
  // What has come off on earlier tickets, and whether any of them was refused approval.
  gone: Int = 0,
  is_refused: Bool = false,
}

// The clearance with each unknown size at each of its limits, in every combination.
fn Model.gaps(self, clearance: Clearance, watch: Sizes) -> List<Int> {
  unknown =
    members[Int(clearance)].first_where(d => not watch.has(d)) else return [gap(clearance, watch)]

  [@limits[unknown].low, @limits[unknown].high].flat_map(size => {
    @gaps(clearance, with_size(watch, unknown, size))
  })
}

fn with_size(take watch: Sizes, dimension: Dimension, size: Int) -> Sizes {
  watch[dimension] = size
  watch
}

fn Model.is_as_drawn(self, dimension: Dimension, size: Int) -> Bool {
  @limits[dimension].low <= size <= @limits[dimension].high
}

// Whether the clearance has the off-size dimension, or another that's outside its limits.
fn Model.is_affected(self, clearance: Clearance, watch: Sizes) -> Bool {
  members[Int(clearance)].any(d => {
    d == @off or (watch.get(d) is some(size) and not @is_as_drawn(d, size))
  })
}

// The microns to spare in the tightest of those. The watch passes if this isn't negative.
fn Model.room(self, watch: Sizes) -> Int {
  var room = Int.max_value()
  for clearance in Clearance.all {
    if not @is_affected(clearance, watch) { continue }
    for size in @gaps(clearance, watch) {
      room = min(room, min(size - @needs[clearance].low, @needs[clearance].high - size))
    }
  }

  room
}

fn Model.with_spare(self, id: Int) -> Sizes {
  (part, sizes) = @spares[id]
  var watch = copy @watch
  watch.retain((d, _) => d.part != part)
  for d, size in sizes { watch[d] = size }
  watch
}

fn Model.room_with_spare(self, id: Int) -> Int { @room(@with_spare(id)) }

// After a refusal, any spare at all would pass in a watch that passes as it is.
fn Model.counts(self, id: Int) -> Bool { not @is_refused or @is_tried(id) }

// Whether it shares a chain with the off-size dimension, or is in one that fails and has another
// such size.
fn Model.is_tried(self, id: Int) -> Bool {
  Clearance.all.any(c => {
    chain = members[Int(c)]
    has_fault = chain.any(d => @watch.get(d) is some(size) and not @is_as_drawn(d, size))
    is_sure = @gaps(c, @watch).all(it => @needs[c].low <= it <= @needs[c].high)
    chain.any(d => d.part == @spares[id].0) and (chain.has(@off) or (has_fault and not is_sure))
  })
}

// The sizes that the finish allows a cut to. A cut goes toward the drawing, and never past it.
fn Model.cuts(self) -> List<Int> {
  (made, drawn) = (@watch[@off], @limits[@off])
  (from, to) = if @off == :roller_shoulder { (made + 1, drawn.high) } else { (drawn.low, made - 1) }
  List.filled_by(max(0, to - from + 1), i => from + i).filter(size => {
    @finish == :soft or (@finish == :hardened and @gone + (size - made).abs() <= @allowance)
  })
}

// Whether a refusal lets the staff go into its own movement at this size.
fn Model.is_allowed(self, size: Int) -> Bool {
  not @is_refused
    or with_size(@watch, @off, size).all((d, it) => d.part != :staff or @is_as_drawn(d, it))
}

// The sizes that pass after a cut.
fn Model.good_cuts(self, is_within_drawing: Bool) -> List<Int> {
  @cuts().filter(size => {
    @is_as_drawn(@off, size) == is_within_drawing
      and @is_allowed(size)
      and @room(with_size(@watch, @off, size)) >= 0
  })
}

// The cuts that leave a standard staff, and satisfy every clearance that shares the dimension.
fn Model.standard_cuts(self) -> List<Int> {
  shared = Clearance.all.filter(clearance => members[Int(clearance)].has(@off))
  @cuts().filter(size => {
    watch = with_size(@watch, @off, size)
    watch.all((d, made) => d.part != :staff or @is_as_drawn(d, made))
      and shared.all(c => @gaps(c, watch).all(it => @needs[c].low <= it <= @needs[c].high))
  })
}

// Whether some cut that the finish allows would pass, even one that goes past the drawing.
fn Model.has_any_good_cut(self) -> Bool {
  deepest = match @finish {
    :soft => 100
    :hardened => @allowance - @gone
    :plated => 0
  }

  direction = if @off == :roller_shoulder { 1 } else { -1 }
  any depth in 1..=deepest {
    @room(with_size(@watch, @off, @watch[@off] + direction * depth)) >= 0
  }
}

fn Model.best_route(self, told: Model) -> Route? {
  if not @good_cuts(true).is_empty() { return :rework }
  if not @is_refused and @room(@watch) >= 0 { return :as_is }
  if any id in 0..@spares.size { told.counts(id) and @room_with_spare(id) >= 0 } { return :pair }
  if not @good_cuts(false).is_empty() { return :part_way }
  if @standard_cuts().is_empty() { none } else { :rework_anyway }
}

// The page has `case` and `drawer`, and `told` is the same in the model's terms. `actual` has every
// size that wasn't skipped, whether or not it has been asked for.
data Scene { case: Case, drawer: List<Spare> = [], told: Model, actual: Model }

fn size_near(edit rng: Rng, limits: Span, by: Int) -> Int {
  rng.between(limits.low - by, limits.high + by)
}

// Some of these limits have no tolerance, some clearances are negative, and some are tighter than
// parts that are made to the drawing can be sure of. One workshop in four keeps the standard ones.
fn random_workshop(edit rng: Rng) -> Model {
  is_standard = rng.below(4) == 0
  var model = Model {
    limits: Map.of(Dimension.all, d => (d, Span { low: d.low, high: d.high })),
    needs: Map.of(Clearance.all, c => (c, Span { low: c.low, high: c.high })),
    off: Part.staff.dimensions()[rng.below(8)],
    finish: Finish.all[rng.below(3)],
  }

  if is_standard { return model }

  model.allowance = rng.below(30)
  for d in Dimension.all {
    if rng.below(3) == 0 { continue }
    low = d.low + rng.between(-20, 20)
    model.limits[d] = Span { low, high: low + rng.below(2 * (d.high - d.low)) }
  }

  for clearance in Clearance.all {
    gaps = model.gaps(clearance, Map()).sorted()
    (least, most) = (gaps[0], gaps[gaps.size - 1])
    give = (most - least) / 3
    low = least + rng.between(-give, give)
    model.needs[clearance] = Span { low, high: most + rng.between(-give, give) }
  }

  model
}

fn random_scene(edit rng: Rng) -> Scene {
  var told = random_workshop(edit rng)
  drawn = copy told.limits[told.off]
  excess = 1 + rng.below(if rng.below(3) == 0 { 45 } else { 2 + drawn.high - drawn.low })
  told.watch[told.off] = if rng.below(2) == 0 { drawn.high + excess } else { drawn.low - excess }

  var scene = Scene { case: staff(told.off, told.watch[told.off], told.finish), told, actual: told }
  scene.case.drawing.lapping_allowance = told.allowance
  for d, span in told.limits {
    set_limits(edit scene.case.drawing, :size(d), span.low, span.high)
    if d != told.off { scene.actual.watch[d] = size_near(edit rng, span, 0) }
  }

  for clearance, span in told.needs {
    set_limits(edit scene.case.drawing, :clearance(clearance), span.low, span.high)
  }

  for id in 0..rng.below(24) {
    part = Part.all[1 + rng.below(Part.all.size - 1)]
    scene.drawer.push(spare(id, part, []))
    scene.told.spares.push((part, Map()))
    scene.actual.spares.push((part, Map()))
    for dimension in part.dimensions() {
      size = size_near(edit rng, told.limits[dimension], 0)
      scene.actual.spares[id].1[dimension] = size
      if rng.below(3) > 0 {
        reading = size_near(edit rng, told.limits[dimension], 12)
        scene.answer(Question { dimension, spare: scene.drawer[id] }, :measured(reading))
      }
    }
  }

  // Readings are kept when the off-size dimension is taken back, so any of them may be known.
  for dimension in Dimension.all {
    if dimension != told.off and rng.below(20) == 0 {
      scene.reply(edit rng, Question { dimension })
    }
  }

  scene
}

fn Scene.answer(edit self, question: Question, answer: Answer) {
  dimension = question.dimension
  match (question.spare, answer) {
    (none, :measured(size)) => {
      @case.answers[dimension] = answer
      @told.watch[dimension] = size
      @actual.watch[dimension] = size
    }
    (none, :skipped) => {
      @case.answers[dimension] = answer
      _ = @actual.watch.swap_remove(dimension)
    }
    (some(spare), :measured(size)) => {
      @drawer[spare.id].sizes[dimension] = size
      @told.spares[spare.id].1[dimension] = size
      @actual.spares[spare.id].1[dimension] = size
    }
    (some(spare), :skipped) => {
      @case.skipped_blanks.push(SpareSize { id: spare.id, dimension })
      _ = @actual.spares[spare.id].1.swap_remove(dimension)
    }
  }
}

// A size is taken to be within its limits until it's measured, so only a reading can be outside.
fn Scene.reply(edit self, edit rng: Rng, question: Question) {
  if rng.below(6) == 0 { return @answer(question, :skipped) }
  reach = if rng.below(2) == 0 { 15 } else { 0 }
  @answer(question, :measured(size_near(edit rng, @told.limits[question.dimension], reach)))
}

// Holds one interview, checks its verdict, and returns how it ended.
fn checked_interview(seed: u32, gone: u8 = 0, is_refused: Bool = false) -> Scene {
  var rng = random.new(seed)
  var scene = random_scene(edit rng)
  (scene.told.gone, scene.told.is_refused) = (gone, is_refused)
  (scene.actual.gone, scene.actual.is_refused) = (gone, is_refused)
  scene.case.made = scene.case.size
    + if scene.told.off == :roller_shoulder { -Int(gone) } else { Int(gone) }
  scene.case.is_refused = is_refused
  while advise(scene.case, scene.drawer) is :ask(_, question) { scene.reply(edit rng, question) }

  expected = scene.actual.best_route(scene.told)
  :save(route, verdict) = advise(scene.case, scene.drawer) else {
    expect expected is none
    expect explanation(scene.case, :scrap).ends_with("wasn't tried.")
      or not scene.actual.has_any_good_cut()
    return scene
  }

  // The verdict has to pass on what was told, with no help from the sizes that weren't.
  expect expected == route
  match verdict {
    :rework(target) => {
      cuts = if route == :rework_anyway {
        scene.told.standard_cuts()
      } else {
        scene.told.good_cuts(route == :rework)
      }

      expect cuts == List.filled_by(target.high - target.low + 1, i => target.low + i)
    }
    :pair(spare) => {
      rooms = scene.drawer.map(other => {
        if scene.told.counts(other.id) { scene.told.room_with_spare(other.id) } else { -1 }
      })

      // Ids up to 13 are the samples', which count only if none of the workshop's own passes.
      has_own = any id in 14..rooms.size { rooms[id] >= 0 }
      first = if has_own { 14 } else { 0 }
      best = rooms[first..].max()
      expect rooms[spare.id] >= 0
        and rooms[first..].find_where(room => room == best) == spare.id - first
      expect interview_warnings(scene.case, verdict, scene.drawer, [])
          .any(it => it.contains("is made up"))
        == not has_own
    }
    else => expect scene.told.room(scene.told.watch) >= 0
  }

  scene
}

test "the verdict is the one that someone who knew every unskipped size would reach" (seed: u32) {
  _ = checked_interview(seed)
}

test "so it is in a fixed set of interviews, which has every ending with a part that's off size" {
  set_time_limit(120s)
  endings = List.filled_by(10_000, seed => checked_interview(u32(seed))).filter_map(scene => {
    told = scene.told
    is_faulty = told.watch.any((d, size) => d != told.off and not told.is_as_drawn(d, size))
    if is_faulty { some(scene.actual.best_route(told)?.name else "scrap") } else { none }
  })

  for ending in ["rework", "as_is", "pair", "part_way", "rework_anyway", "scrap"] {
    expect endings.count(name => name == ending) >= 10
  }
}

test "so it is for a staff that's decided again, after a cut or a refusal" {
  set_time_limit(120s)
  for is_refused in [false, true] {
    endings = List.filled_by(4000, seed => {
      scene = checked_interview(u32(seed), gone: u8(seed % 20), is_refused: is_refused)
      scene.actual.best_route(scene.told)
    })

    for route in Route.all {
      expect endings.has(route) == not (is_refused and route is :as_is | :part_way)
    }
  }
}

// The spares that have a blank in the sums of the staff as it is, or in those of their own trial.
fn Model.unmeasured(self) -> List<Int> {
  List.filled_by(@spares.size, id => id).filter(id => Clearance.all.any(c => {
    (part, sizes) = @spares[id]
    members[Int(c)].any(d => d.part == part and not sizes.has(d))
      and (@is_affected(c, @watch) or (@is_tried(id) and @is_affected(c, @with_spare(id))))
  }))
}

// What a scrap's warnings say before "in these sums".
fn named_by_scrap(case: Case, drawer: [Spare]) -> List<Text> {
  interview_warnings(case, :scrap, drawer, []).filter_map(warning => {
    (names, some(_)) = warning.cut_text(" a size in these sums") else return none
    Text(names)
  })
}

test "a scrap names the spares that have a blank in its sums, and any that could save it" {
  set_time_limit(120s)
  var rng = random.new(1), rescues = 0, long_lists = 0
  for seed in 0..3000 {
    scene = checked_interview(u32(seed), is_refused: seed % 4 == 0)
    if advise(scene.case, scene.drawer) != :scrap { continue }
    tags = scene.told.unmeasured().map(id => "S{id}")
    if tags.size > 5 { long_lists += 1 }
    expect named_by_scrap(scene.case, scene.drawer) == match tags.size {
      0 => []
      1 => ["Spare {tags[0]} has"]
      2..=5 => ["Spares {tags[..tags.size - 1].join(", ")} and {tags[tags.size - 1]} each have"]
      else => ["Spares {tags[..5].join(", ")} and {tags.size - 5} more each have"]
    }

    // Whatever the rule, no spare goes unnamed if its blanks could really be sizes that pass.
    for spare in scene.drawer.flat_map(spare => List.filled(5, spare)) {
      var found = copy scene.told
      for d in spare.part.dimensions().filter(d => not spare.sizes.has(d)) {
        found.spares[spare.id].1[d] = size_near(edit rng, found.limits[d], 30)
      }

      if not found.counts(spare.id) or found.room_with_spare(spare.id) < 0 { continue }
      rescues += 1
      expect named_by_scrap(scene.case, [spare]) == ["Spare {spare.tag} has"]
    }
  }

  expect rescues >= 50 and long_lists >= 5
}
