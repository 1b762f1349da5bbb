// The advice on the standard drawing, worked out by hand and compared with a plain model.
// own_limits.tests has another model, for random limits and faulty movements.
import random
import ./case { Answer, Finish }
import ./microns { Span }
import ./movement { Clearance, Dimension, Part }
import ./rule_helpers { given, spare, staff }

test "each verdict is reached by the questions that were worked out by hand" {
  spares = [spare(1, :upper_jewel, [(:upper_hole, 108)])]
  expect advise(staff(:upper_pivot, 97, :soft), spares)
    == :save(:rework, :rework(Span { low: 88, high: 92 }))

  plated = staff(:upper_pivot, 97, :plated)
  expect advise(plated, spares) == :ask(:as_is, Question { dimension: :upper_hole })
  expect advise(given(plated, [(:upper_hole, 102)]), spares) == :save(:as_is, :as_is)
  expect advise(given(plated, [(:upper_hole, 101)]), spares) == :save(:pair, :pair(spares[0]))
  expect advise(given(plated, [(:upper_hole, 101)]), []) == :scrap
}

// A plain model follows, in which every size of a watch is known. It shares no sums with the code.
type Watch = Map<Dimension, Int>

fn runs(w: Watch) -> Bool {
  5 <= w[:upper_hole] - w[:upper_pivot] <= 17
    and 5 <= w[:lower_hole] - w[:lower_pivot] <= 17
    and 20 <= w[:lower_recess] + w[:cock_height] + w[:upper_recess] - w[:length] <= 60
    and 70
      <= (w[:length] - w[:upper_recess])
        - (w[:wheel_shoulder] + w[:wheel_thickness] + w[:collet_height])
      <= 150
    and 55 <= w[:wheel_shoulder] - (w[:lower_recess] + w[:bridge_height]) <= 105
    and 35
      <= (w[:roller_shoulder] - w[:roller_thickness]) - (w[:lower_recess] + w[:fork_height])
      <= 105
    and 1 <= w[:wheel_bore] - w[:wheel_seat] <= 13
    and 10 <= w[:collet_seat] - w[:collet_bore] <= 28
    and 3 <= w[:roller_seat] - w[:roller_bore] <= 15
}

fn runs_with(take watch: Watch, changes: [(Dimension, Int)]) -> Bool {
  for (dimension, size) in changes { watch[dimension] = size }
  runs(watch)
}

fn runs_with_spare(watch: Watch, spare: Spare) -> Bool {
  runs_with(watch, spare.sizes.map((dimension, size) => (dimension, Int(size))))
}

// The best route for someone who knows every size.
fn best_route(watch: Watch, off: Dimension, finish: Finish, spares: [Spare]) -> Route? {
  deepest = match finish {
    :soft => 100
    :hardened => 15
    :plated => 0
  }

  direction = if off == :roller_shoulder { 1 } else { -1 }
  cuts = List.filled_by(deepest, depth => watch[off] + direction * (depth + 1))
  good_cuts = cuts.filter(size => runs_with(watch, [(off, size)]))
  if good_cuts.any(size => off.low <= size <= off.high) { return :rework }
  if runs(watch) { return :as_is }
  if spares.any(spare => runs_with_spare(watch, spare)) { return :pair }
  if good_cuts.is_empty() { none } else { :part_way }
}

// `spares` has the spares' true sizes, and `drawer` only those that have been written down.
data Scene { watch: Watch, case: Case, spares: List<Spare>, drawer: List<Spare> }

// A watch that's made to its drawing but for one dimension, and spares that are up to 12 µm out.
fn random_scene(seed: u32) -> Scene {
  var rng = random.new(seed)
  var watch: Watch = Map.of(Dimension.all, d => (d, d.low + rng.below(d.high - d.low + 1)))
  off = Part.staff.dimensions()[rng.below(8)]
  excess = 1 + rng.below(if rng.below(2) == 0 { 12 } else { 45 })
  watch[off] = if rng.below(2) == 0 { off.high + excess } else { off.low - excess }

  spares = List.filled_by(rng.below(12), id => {
    part = Part.all[1 + rng.below(Part.all.size - 1)]
    spare(id, part, part.dimensions().map(d => (d, d.low - 12 + rng.below(d.high - d.low + 25))))
  })

  case = staff(off, watch[off], Finish.all[rng.below(3)])
  Scene { watch, case, spares, drawer: spares }
}

// The same with a few more spares of each kind, in which most sizes are as drawn and left blank.
// A part that's as drawn can only make up for a near miss, and a rework needs no spare, so the
// staff is close to its drawing and usually plated.
fn scene_with_blanks(seed: u32) -> Scene {
  var scene = random_scene(seed), rng = random.new(u64(seed) + 1)
  off = scene.case.dimension
  excess = (off.high - off.low) / 2 + rng.below(2 * (off.high - off.low))
  scene.watch[off] = if rng.below(2) == 0 { off.high + excess } else { off.low - excess }
  finish = if rng.below(4) == 0 { scene.case.finish } else { :plated }
  scene.case = staff(off, scene.watch[off], finish)

  for part in Part.all[1..] {
    for _ in 0..rng.below(4) {
      var actual = spare(scene.spares.size, part, []), written = copy actual
      for d in part.dimensions() {
        if rng.below(4) == 0 {
          actual.sizes[d] = d.low - 12 + rng.below(d.high - d.low + 25)
          written.sizes[d] = actual.sizes[d]
        } else {
          actual.sizes[d] = d.low + rng.below(d.high - d.low + 1)
        }
      }

      scene.spares.push(actual)
      scene.drawer.push(written)
    }
  }

  scene
}

fn answered(take scene: Scene, question: Question, answer: Answer) -> Scene {
  dimension = question.dimension
  match (question.spare, answer) {
    (none, _) => scene.case.answers[dimension] = answer
    (some(spare), :measured(size)) => scene.drawer[spare.id].sizes[dimension] = size
    (some(spare), :skipped) => scene.case.skipped_blanks.push(SpareSize { id: spare.id, dimension })
  }

  scene
}

fn truth(scene: Scene, question: Question) -> Answer {
  spare = question.spare else return :measured(scene.watch[question.dimension])
  :measured(scene.spares[spare.id].sizes[question.dimension])
}

test "truthful answers lead to the route that someone who knew every size would take" (seed: u32) {
  expect_best_route(random_scene(seed))
}

test "so they do when the drawer has blanks" (seed: u32) {
  expect_best_route(scene_with_blanks(seed))
}

fn expect_best_route(take scene: Scene) {
  while advise(scene.case, scene.drawer) is :ask(_, question) {
    scene = answered(scene, question, truth(scene, question))
  }

  Scene { watch, case, spares, drawer } = scene
  expected = best_route(watch, case.dimension, case.finish, spares)
  :save(route, verdict) = advise(case, drawer) else {
    expect expected is none
    return
  }

  expect expected == route
  match verdict {
    :rework(target) => for size in target.low..=target.high {
      expect runs_with(watch, [(case.dimension, size)])
    }
    :pair(spare) => expect runs_with_spare(watch, spares[spare.id])
    else => expect runs(watch)
  }
}

test "every question has an answer that keeps its route alive, even after skips" (seed: u32) {
  expect_useful_questions(random_scene(seed), seed)
  expect_useful_questions(scene_with_blanks(seed), seed)
}

// An answer about a spare has to keep that very spare in the running.
fn expect_useful_questions(take scene: Scene, seed: u32) {
  var rng = random.new(seed)
  while advise(scene.case, scene.drawer) is :ask(route, question) {
    asked = question.dimension
    expect List.filled_by(asked.high - asked.low + 1, i => asked.low + i).any(size => {
      later = answered(scene, question, :measured(size))
      spares =
        later.drawer.filter(spare => question.spare is none or question.spare?.id == spare.id)
      standing(later.case, spares, route) is not :closed(_)
    })

    answer = if rng.below(4) == 0 { :skipped } else { truth(scene, question) }
    scene = answered(scene, question, answer)
  }
}

test "the random scenes reach every route, and the scrap bin" {
  best = List.filled_by(400, seed => {
    Scene { watch, case, spares, .. } = random_scene(u32(seed))
    best_route(watch, case.dimension, case.finish, spares)
  })

  // The last resort takes a faulty movement, which own_limits.tests has.
  expect Route.all.all(route => best.has(route) == (route != :rework_anyway)) and best.has(none)
}

test "many of the scenes with blanks come to a question about a spare" {
  asked = List.filled_by(400, seed => {
    var scene = scene_with_blanks(u32(seed))
    while advise(scene.case, scene.drawer) is :ask(_, question) {
      if question.spare is not none { return true }
      scene = answered(scene, question, truth(scene, question))
    }

    false
  })

  expect asked.count(is_asked => is_asked) >= 40
}

// Whether some readings within the limits make the verdict work, found by trying them in turn.
fn can_be_made_to_work(scene: Scene, tried: Verdict) -> Bool {
  verdict: Verdict = if tried is :pair(spare) { :pair(scene.drawer[spare.id]) } else { tried }
  dimension = questions.next_question(scene.case, verdict) else return scene.case.works(verdict)
  limits = scene.case.drawing.limits(dimension)
  List.filled_by(limits.width() + 1, i => limits.low + i).any(size => {
    can_be_made_to_work(
      answered(scene, question_about(verdict, dimension), :measured(size)),
      verdict,
    )
  })
}

test "a size is asked for only if readings could make its verdict work" (seed: u32) {
  expect_hopeful_questions(seed)
}

test "so it is in a fixed set of interviews, since few have chains that clash" {
  set_time_limit(120s)
  for seed in 0..3000 { expect_hopeful_questions(u32(seed)) }
}

test "so it is in some rare ones, where any two chains could hold together but three can't" {
  expect_hopeful_questions(each(11_617, 17_469, 79_346, 353_201))
}

fn expect_hopeful_questions(seed: u32) {
  // Tighter clearances make the chains that share a dimension pull against each other.
  var scene = scene_with_blanks(seed), rng = random.new(seed)
  for clearance in Clearance.all {
    width = clearance.high - clearance.low
    low = clearance.low + rng.below(width / 2)
    scene.case.drawing.clearances[clearance] = Span { low, high: low + rng.below(width) }
  }

  while advise(scene.case, scene.drawer) is :ask(route, question) {
    expect standing(scene.case, scene.drawer, route) is :open(verdict, dimension)
      and question == question_about(verdict, dimension)
      and can_be_made_to_work(scene, verdict)
    answer = if rng.below(4) == 0 { :skipped } else { truth(scene, question) }
    scene = answered(scene, question, answer)
  }
}

test "what has been lapped off already counts against the allowance, whichever way a cut goes" {
  pivot = Case { ..staff(:upper_pivot, 95, :hardened), made: 105 }
  expect advise(pivot, []) == :save(:rework, :rework(Span { low: 90, high: 92 }))
  shoulder = Case { ..staff(:roller_shoulder, 1390, :hardened), made: 1380 }
  expect advise(shoulder, []) == :save(:rework, :rework(Span { low: 1392, high: 1395 }))
  expect advise(Case { ..pivot, finish: :soft }, [])
    == :save(:rework, :rework(Span { low: 88, high: 92 }))
}

test "after a refusal, nothing that needs approval is advised, asked about or open to choice" {
  chosen: Route? = each(none, :as_is, :part_way)
  for case in [staff(:upper_pivot, 93, :plated), staff(:upper_pivot, 110, :hardened)] {
    expect advise(case, []) != :scrap
    expect advise(Case { ..case, is_refused: true }, [], chosen: chosen) == :scrap
  }

  // A cut to the drawing would leave this one's shoulder off size.
  long = given(staff(:length, 3018, :soft), [(:wheel_shoulder, 1709)])
  expect advise(long, []) is :save(:rework, _)
  expect advise(Case { ..long, is_refused: true }, [], chosen: chosen) == :scrap
}

test "a refusal isn't got round by a spare that has nothing to do with the fault" {
  refused = Case { ..staff(:upper_pivot, 93, :plated), is_refused: true }
  expect advise(refused, [spare(1, :fork, [(:fork_height, 430)])]) == :scrap
  expect advise(refused, [spare(1, :upper_jewel, [(:upper_hole, 108)])]) is :save(:pair, _)
}
