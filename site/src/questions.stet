// Whether more measuring could save a verdict that fails at its worst case, and what to measure.
// guarantees/question_lemmas.stet proves that nothing is given up too soon.
import ./case { Case, Scope, Spare, SpareSize, Verdict }
import ./movement { Allowance, Clearance, Dimension, Link }

// A measurement to take: of a spare in the drawer, or if there's none, of the movement.
pub data Question { dimension: Dimension, spare: Spare? = none }

// A dimension is measured on the part that would end up in the watch.
pub fn question_about(verdict: Verdict, dimension: Dimension) -> Question {
  if verdict is :pair(spare) and verdict.replaces(dimension) {
    Question { dimension, spare }
  } else {
    Question { dimension }
  }
}

// Whether the question has been neither answered nor skipped.
pub fn can_ask(case: Case, verdict: Verdict, dimension: Dimension) -> Bool {
  if verdict is :pair(spare) and verdict.replaces(dimension) {
    not spare.sizes.has(dimension)
      and not case.skipped_blanks.has(SpareSize { id: spare.id, dimension })
  } else {
    dimension != case.dimension and not case.answers.has(dimension)
  }
}

// Whether the clearance would hold if the measurements that are left all came out well.
pub fn could_hold(case: Case, verdict: Verdict, clearance: Clearance) -> Bool {
  // A measurement can move either end of the gap inward, by as much as the doubt that it removes.
  play = play_in(case, verdict, clearance)
  gap = case.gap(verdict, clearance)
  needs = case.drawing.needs(clearance)
  gap.low + play >= needs.low
    and gap.high - play <= needs.high
    and gap.width() - play <= needs.width()
}

fn play_in(case: Case, verdict: Verdict, clearance: Clearance) -> Int {
  claim 0 <= result <= 5 * 99_999  // This keeps a leeway far from overflowing.

  clearance.chain().sum(link => doubt(case, verdict, link.dimension))
}

// The microns of uncertainty that measuring a dimension would remove.
internal fn doubt(case: Case, verdict: Verdict, dimension: Dimension) -> Allowance {
  if can_ask(case, verdict, dimension) { case.drawing.limits(dimension).width() } else { 0 }
}

// One of the two limits that a clearance has to keep.
internal data End { clearance: Clearance, is_low: Bool }

// The microns by which the readings could fall short of their best for one end of the gap.
internal fn leeway(case: Case, verdict: Verdict, end: End) -> Int {
  (gap, needs) = (case.gap(verdict, end.clearance), case.drawing.needs(end.clearance))
  room = if end.is_low { gap.low - needs.low } else { needs.high - gap.high }
  room + play_in(case, verdict, end.clearance)
}

// Whether a high reading of the dimension is best for this end, or else a low one.
fn End.wants(self, dimension: Dimension, is_high: Bool) -> Bool {
  @clearance.chain().has(Link { dimension, is_added: is_high == @is_low })
}

// If one end wants a dimension high and another wants it low, they share the loss of all its doubt.
internal fn loss(case: Case, verdict: Verdict, ends: [End], dimension: Dimension) -> Allowance {
  is_contested =
    ends.any(end => end.wants(dimension, true)) and ends.any(end => end.wants(dimension, false))
  if is_contested { doubt(case, verdict, dimension) } else { 0 }
}

// Whether these ends lose more between them than they have to spare. For just two, `c` is `b`.
internal fn clash(case: Case, verdict: Verdict, a: End, b: End, c: End) -> Bool {
  third = if c == b { 0 } else { leeway(case, verdict, c) }
  leeway(case, verdict, a) + leeway(case, verdict, b) + third
    < Dimension.all.sum(dimension => loss(case, verdict, [a, b, c], dimension))
}

fn failing_ends(case: Case, verdict: Verdict, scope: Scope) -> List<End> {
  claim every end in result { case.is_failing(verdict, end.clearance, scope: scope) }

  var ends = List<End>()
  for clearance in Clearance.all {
    if not case.is_failing(verdict, clearance, scope: scope) { continue }
    ends.push(End { clearance, is_low: true })
    ends.push(End { clearance, is_low: false })
  }

  ends
}

// The chains of this movement meet at only three places, so no clash takes more than three of them.
internal fn has_clash(case: Case, verdict: Verdict, scope: Scope) -> Bool {
  ends = failing_ends(case, verdict, scope)
  ends.any(a => ends.any(b => {
    Int(a.clearance) < Int(b.clearance) and ends.any(c => {
      (c == b or Int(b.clearance) < Int(c.clearance)) and clash(case, verdict, a, b, c)
    })
  }))
}

pub fn could_work(case: Case, verdict: Verdict, scope: Scope = :all_at_stake) -> Bool {
  each_could_hold = Clearance.all.all(clearance => {
    not case.must_hold(verdict, clearance, scope) or could_hold(case, verdict, clearance)
  })

  // Nobody should be sent to measure for chains that can't hold together.
  each_could_hold and not has_clash(case, verdict, scope)
}

// A proof knows nothing about a call that may not return, so this also says that the call did.
pub spec fn is_given_up(case: Case, verdict: Verdict, scope: Scope) -> Bool {
  could_work(case, verdict, scope: scope) returns _ and not could_work(case, verdict, scope: scope)
}

// Whether the dimension is unknown, and is in a chain that the verdict doesn't yet satisfy.
pub fn is_worth_asking(case: Case, verdict: Verdict, dimension: Dimension, scope: Scope) -> Bool {
  doubt(case, verdict, dimension) > 0 and Clearance.all.any(clearance => {
    clearance.involves(dimension) and case.is_failing(verdict, clearance, scope: scope)
  })
}

// What to measure next, or none if the verdict is already settled. It's the widest tolerance in the
// first chain that fails, since that measurement says the most.
pub fn next_question(case: Case, verdict: Verdict, scope: Scope = :all_at_stake) -> Dimension? {
  claim (result is none) == (case.works(verdict, scope: scope) or is_given_up(case, verdict, scope))
  claim if result is some(dimension) { is_worth_asking(case, verdict, dimension, scope) }

  if not could_work(case, verdict, scope: scope) { return none }
  failing =
    try Clearance.all.first_where(clearance => case.is_failing(verdict, clearance, scope: scope))
  proof hope_needs_doubt(case, verdict, failing)
  failing.chain().max_by(link => doubt(case, verdict, link.dimension))?.dimension
}

proof fn hope_needs_doubt(case: Case, verdict: Verdict, clearance: Clearance) {
  claim if could_hold(case, verdict, clearance) and not case.holds(verdict, clearance) {
    any link in clearance.chain() { doubt(case, verdict, link.dimension) > 0 }
  }
}
