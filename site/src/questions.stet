// Whether more measuring could save a verdict that fails at its worst case, and what to measure.
import ./case { Case, Scope, Spare, SpareSize, Verdict }
import ./chains { least, most }
import ./movement { Allowance, Clearance, Dimension, Link }

// A measurement to take: of a spare in the drawer, or if there's none, of the movement.
pub data Question { dimension: Dimension, spare: Spare? = none }

// A dimension is measured on the part that would end up in the watch.
pub fn question_about(verdict: Verdict, dimension: Dimension) -> Question {
  if verdict is :pair(spare) and verdict.replaces(dimension) {
    Question { dimension, spare }
  } else {
    Question { dimension }
  }
}

// Whether the question has been neither answered nor skipped.
pub fn can_ask(case: Case, verdict: Verdict, dimension: Dimension) -> Bool {
  if verdict is :pair(spare) and verdict.replaces(dimension) {
    not spare.sizes.has(dimension)
      and not case.skipped_blanks.has(SpareSize { id: spare.id, dimension })
  } else {
    dimension != case.dimension and not case.answers.has(dimension)
  }
}

// Whether the clearance would hold if the measurements that are left all came out well.
pub fn could_hold(case: Case, verdict: Verdict, clearance: Clearance) -> Bool {
  // A measurement can move either end of the gap inward, by as much as the doubt that it removes.
  play = play_in(case, verdict, clearance)
  gap = case.gap(verdict, clearance)
  needs = case.drawing.needs(clearance)
  gap.low + play >= needs.low
    and gap.high - play <= needs.high
    and gap.width() - play <= needs.width()
}

fn play_in(case: Case, verdict: Verdict, clearance: Clearance) -> Int {
  claim 0 <= result <= 5 * 99_999  // This keeps a leeway far from overflowing.

  clearance.chain().sum(link => doubt(case, verdict, link.dimension))
}

// The microns of uncertainty that measuring a dimension would remove.
fn doubt(case: Case, verdict: Verdict, dimension: Dimension) -> Allowance {
  if can_ask(case, verdict, dimension) { case.drawing.limits(dimension).width() } else { 0 }
}

// One of the two limits that a clearance has to keep.
data End { clearance: Clearance, is_low: Bool }

// The microns by which the readings could fall short of their best for one end of the gap.
fn leeway(case: Case, verdict: Verdict, end: End) -> Int {
  (gap, needs) = (case.gap(verdict, end.clearance), case.drawing.needs(end.clearance))
  room = if end.is_low { gap.low - needs.low } else { needs.high - gap.high }
  room + play_in(case, verdict, end.clearance)
}

// Whether a high reading of the dimension is best for this end, or else a low one.
fn End.wants(self, dimension: Dimension, is_high: Bool) -> Bool {
  @clearance.chain().has(Link { dimension, is_added: is_high == @is_low })
}

// If one end wants a dimension high and another wants it low, they share the loss of all its doubt.
fn loss(case: Case, verdict: Verdict, ends: [End], dimension: Dimension) -> Allowance {
  is_contested =
    ends.any(end => end.wants(dimension, true)) and ends.any(end => end.wants(dimension, false))
  if is_contested { doubt(case, verdict, dimension) } else { 0 }
}

// Whether these ends lose more between them than they have to spare. For just two, `c` is `b`.
fn clash(case: Case, verdict: Verdict, a: End, b: End, c: End) -> Bool {
  third = if c == b { 0 } else { leeway(case, verdict, c) }
  leeway(case, verdict, a) + leeway(case, verdict, b) + third
    < Dimension.all.sum(dimension => loss(case, verdict, [a, b, c], dimension))
}

fn failing_ends(case: Case, verdict: Verdict, scope: Scope) -> List<End> {
  claim every end in result { case.is_failing(verdict, end.clearance, scope: scope) }

  var ends = List<End>()
  for clearance in Clearance.all {
    if not case.is_failing(verdict, clearance, scope: scope) { continue }
    ends.push(End { clearance, is_low: true })
    ends.push(End { clearance, is_low: false })
  }

  ends
}

// The chains of this movement meet at only three places, so no clash takes more than three of them.
fn has_clash(case: Case, verdict: Verdict, scope: Scope) -> Bool {
  ends = failing_ends(case, verdict, scope)
  ends.any(a => ends.any(b => {
    Int(a.clearance) < Int(b.clearance) and ends.any(c => {
      (c == b or Int(b.clearance) < Int(c.clearance)) and clash(case, verdict, a, b, c)
    })
  }))
}

pub fn could_work(case: Case, verdict: Verdict, scope: Scope = :all_at_stake) -> Bool {
  each_could_hold = Clearance.all.all(clearance => {
    not case.must_hold(verdict, clearance, scope) or could_hold(case, verdict, clearance)
  })

  // Nobody should be sent to measure for chains that can't hold together.
  each_could_hold and not has_clash(case, verdict, scope)
}

// A proof knows nothing about a call that may not return, so this also says that the call did.
pub spec fn is_given_up(case: Case, verdict: Verdict, scope: Scope) -> Bool {
  could_work(case, verdict, scope: scope) returns _ and not could_work(case, verdict, scope: scope)
}

// Whether the dimension is unknown, and is in a chain that the verdict doesn't yet satisfy.
pub fn is_worth_asking(case: Case, verdict: Verdict, dimension: Dimension, scope: Scope) -> Bool {
  doubt(case, verdict, dimension) > 0 and Clearance.all.any(clearance => {
    clearance.involves(dimension) and case.is_failing(verdict, clearance, scope: scope)
  })
}

// What to measure next, or none if the verdict is already settled. It's the widest tolerance in the
// first chain that fails, since that measurement says the most.
pub fn next_question(case: Case, verdict: Verdict, scope: Scope = :all_at_stake) -> Dimension? {
  claim (result is none) == (case.works(verdict, scope: scope) or is_given_up(case, verdict, scope))
  claim if result is some(dimension) { is_worth_asking(case, verdict, dimension, scope) }

  if not could_work(case, verdict, scope: scope) { return none }
  failing =
    try Clearance.all.first_where(clearance => case.is_failing(verdict, clearance, scope: scope))
  proof hope_needs_doubt(case, verdict, failing)
  failing.chain().max_by(link => doubt(case, verdict, link.dimension))?.dimension
}

proof fn hope_needs_doubt(case: Case, verdict: Verdict, clearance: Clearance) {
  claim if could_hold(case, verdict, clearance) and not case.holds(verdict, clearance) {
    any link in clearance.chain() { doubt(case, verdict, link.dimension) > 0 }
  }
}

// Whether `later` is the same case after more questions, with any new readings within their limits.
pub spec fn follows(later: Case, case: Case) -> Bool {
  identical(later, Case { ..case, answers: later.answers }) and every d: Dimension {
    if case.answers.has(d) {
      later.answers.get(d) == case.answers.get(d)
    } else if later.answers.get(d) is some(:measured(size)) {
      case.drawing.limits(d).has(size)
    }
  }
}

// Whether `later` could be this spare after more questions: it keeps the sizes that it had, and any
// new one wasn't skipped and is within its limits.
pub spec fn could_measure_as(case: Case, spare: Spare, later: Spare) -> Bool {
  later.id == spare.id and later.part == spare.part and every d: Dimension {
    if spare.sizes.has(d) or case.skipped_blanks.has(SpareSize { id: spare.id, dimension: d }) {
      later.sizes.get(d) == spare.sizes.get(d)
    } else if later.sizes.get(d) is some(size) {
      case.drawing.limits(d).low <= size <= case.drawing.limits(d).high
    }
  }
}

// Whether `outcome` is the same verdict, apart from what has since been measured of its spare.
pub spec fn becomes(case: Case, verdict: Verdict, outcome: Verdict) -> Bool {
  if verdict is :pair(spare) {
    outcome is :pair(measured) and could_measure_as(case, spare, measured)
  } else {
    identical(outcome, verdict)
  }
}

// Once a verdict is given up, no further answers can make it work.
pub proof fn hopeless_stays_hopeless(
  case: Case,
  later: Case,
  verdict: Verdict,
  outcome: Verdict,
  scope: Scope,
) {
  require follows(later, case)
    and becomes(case, verdict, outcome)
    and is_given_up(case, verdict, scope)
  claim not later.works(outcome, scope: scope)

  prove every c: Clearance {
    (if later.holds(outcome, c) { could_hold(case, verdict, c) })
      and (if case.is_at_stake(verdict, c) { later.is_at_stake(outcome, c) })
  } by {
    answers_only_narrow_a_gap(case, later, verdict, outcome, c)
  }

  prove every a: End {
    every b: End {
      every c: End {
        if later.holds(outcome, a.clearance)
            and later.holds(outcome, b.clearance)
            and later.holds(outcome, c.clearance) {
          if clash(case, verdict, a, b, c) returns is_clash { not is_clash }
        }
      }
    }
  } by {
    chains_that_hold_never_clashed(case, later, verdict, outcome, a, b, c)
  }

  prove if later.works(outcome, scope: scope) {
    every c: Clearance {
      if case.must_hold(verdict, c, scope) { later.holds(outcome, c) }
    }
  }

  prove if later.works(outcome, scope: scope) {
    if has_clash(case, verdict, scope) returns is_clash { not is_clash }
  }
}

// Readings within their limits can't make a chain fail that didn't.
pub proof fn answers_never_break_a_chain(case: Case, later: Case, c: Clearance) {
  require follows(later, case)
  claim if later.is_failing(:as_is, c) { case.is_failing(:as_is, c) }

  links_narrow(case, later, :as_is, :as_is, c.chain())
}

proof fn answers_only_narrow_a_gap(
  case: Case,
  later: Case,
  verdict: Verdict,
  outcome: Verdict,
  c: Clearance,
) {
  require follows(later, case) and becomes(case, verdict, outcome)
  claim if later.holds(outcome, c) { could_hold(case, verdict, c) }
  claim if case.is_at_stake(verdict, c) { later.is_at_stake(outcome, c) }

  links_narrow(case, later, verdict, outcome, c.chain())
  prove every d: Dimension { case.span(verdict, d).covers(later.span(outcome, d)) } by {
    span_narrows(case, later, verdict, outcome, d)
  }
}

// How far a dimension's reading fell short of the highest that it could have been, or the lowest.
spec fn shortfall(
  case: Case,
  later: Case,
  verdict: Verdict,
  outcome: Verdict,
  d: Dimension,
  is_high: Bool,
) -> Int {
  (was, now) = (case.span(verdict, d), later.span(outcome, d))
  doubt(case, verdict, d) - if is_high { now.low - was.low } else { was.high - now.high }
}

// What that cost one end of a chain.
spec fn cost(
  case: Case,
  later: Case,
  verdict: Verdict,
  outcome: Verdict,
  chain: [Link],
  is_low: Bool,
  d: Dimension,
) -> Int {
  (if chain.has(Link { dimension: d, is_added: is_low }) {
    shortfall(case, later, verdict, outcome, d, true)
  } else {
    0
  })
    + (if chain.has(Link { dimension: d, is_added: not is_low }) {
      shortfall(case, later, verdict, outcome, d, false)
    } else {
      0
    })
}

proof fn chains_that_hold_never_clashed(
  case: Case,
  later: Case,
  verdict: Verdict,
  outcome: Verdict,
  a: End,
  b: End,
  c: End,
) {
  require follows(later, case) and becomes(case, verdict, outcome)
  claim if later.holds(outcome, a.clearance)
      and later.holds(outcome, b.clearance)
      and later.holds(outcome, c.clearance) {
    if clash(case, verdict, a, b, c) returns is_clash { not is_clash }
  }

  // Each end's costs are within its leeway, and between them those costs cover the loss.
  readings_keep_within_leeway(case, later, verdict, outcome, a)
  readings_keep_within_leeway(case, later, verdict, outcome, b)
  readings_keep_within_leeway(case, later, verdict, outcome, c)  // This may be `b` again.
  a_loss_is_shared(case, later, verdict, outcome, a, b, c, Dimension.all)
}

proof fn a_loss_is_shared(
  case: Case,
  later: Case,
  verdict: Verdict,
  outcome: Verdict,
  a: End,
  b: End,
  c: End,
  dimensions: [Dimension],
) {
  require follows(later, case) and becomes(case, verdict, outcome)
  claim dimensions.sum(d => loss(case, verdict, [a, b, c], d))
    <= dimensions.sum(d => cost(case, later, verdict, outcome, a.clearance.chain(), a.is_low, d))
      + dimensions.sum(d => cost(case, later, verdict, outcome, b.clearance.chain(), b.is_low, d))
      + (if c == b {
        0
      } else {
        dimensions.sum(d => cost(case, later, verdict, outcome, c.clearance.chain(), c.is_low, d))
      })

  if dimensions.size > 0 {
    a_loss_is_shared(case, later, verdict, outcome, a, b, c, dimensions[..dimensions.size - 1])
    span_narrows(case, later, verdict, outcome, dimensions[dimensions.size - 1])
  }
}

// If a chain comes to hold, its readings together cost an end no more than its leeway.
proof fn readings_keep_within_leeway(
  case: Case,
  later: Case,
  verdict: Verdict,
  outcome: Verdict,
  end: End,
) {
  require follows(later, case) and becomes(case, verdict, outcome)
  claim if later.holds(outcome, end.clearance) {
    Dimension.all.sum(
      d => cost(case, later, verdict, outcome, end.clearance.chain(), end.is_low, d)
    ) <= leeway(case, verdict, end)
  }

  costs_add_up(case, later, verdict, outcome, end.clearance.chain(), end.is_low)
}

// An end of a gap moves inward by no more than the doubt that there was, less what the readings
// cost.
proof fn costs_add_up(
  case: Case,
  later: Case,
  verdict: Verdict,
  outcome: Verdict,
  chain: [Link],
  is_low: Bool,
) {
  require follows(later, case) and becomes(case, verdict, outcome)

  spec moved = if is_low {
    chain.sum(link => least(link, later.span(outcome, link.dimension)))
      - chain.sum(link => least(link, case.span(verdict, link.dimension)))
  } else {
    chain.sum(link => most(link, case.span(verdict, link.dimension)))
      - chain.sum(link => most(link, later.span(outcome, link.dimension)))
  }

  claim moved + Dimension.all.sum(d => cost(case, later, verdict, outcome, chain, is_low, d))
    <= chain.sum(link => doubt(case, verdict, link.dimension))

  if chain.size > 0 {
    (rest, last) = (chain[..chain.size - 1], chain[chain.size - 1])
    extra = shortfall(case, later, verdict, outcome, last.dimension, last.is_added == is_low)
    costs_add_up(case, later, verdict, outcome, rest, is_low)
    span_narrows(case, later, verdict, outcome, last.dimension)
    a_link_costs_its_shortfall(case, later, verdict, outcome, chain, is_low, Dimension.all.size)
    prove Dimension.all.sum(d => cost(case, later, verdict, outcome, chain, is_low, d))
      <= Dimension.all.sum(d => cost(case, later, verdict, outcome, rest, is_low, d)) + extra
  }
}

proof fn a_link_costs_its_shortfall(
  case: Case,
  later: Case,
  verdict: Verdict,
  outcome: Verdict,
  chain: [Link],
  is_low: Bool,
  count: Size,
) {
  require follows(later, case) and becomes(case, verdict, outcome)
  require chain.size > 0 and count <= Dimension.all.size

  spec last = chain[chain.size - 1]
  spec extra = shortfall(case, later, verdict, outcome, last.dimension, last.is_added == is_low)
  claim Dimension.all[..count].sum(d => cost(case, later, verdict, outcome, chain, is_low, d))
    <= Dimension.all[..count].sum(
      d => cost(case, later, verdict, outcome, chain[..chain.size - 1], is_low, d)
    ) + (if Int(last.dimension) < count { extra } else { 0 })

  if count > 0 {
    a_link_costs_its_shortfall(case, later, verdict, outcome, chain, is_low, count - 1)
    span_narrows(case, later, verdict, outcome, last.dimension)
  }
}

// The ends of a gap move inward, and together by no more than the doubt that there was.
proof fn links_narrow(case: Case, later: Case, verdict: Verdict, outcome: Verdict, chain: [Link]) {
  require follows(later, case) and becomes(case, verdict, outcome)

  spec raised = chain.sum(link => least(link, later.span(outcome, link.dimension)))
    - chain.sum(link => least(link, case.span(verdict, link.dimension)))
  spec lowered = chain.sum(link => most(link, case.span(verdict, link.dimension)))
    - chain.sum(link => most(link, later.span(outcome, link.dimension)))
  spec play = chain.sum(link => doubt(case, verdict, link.dimension))
  claim raised >= 0 and lowered >= 0
  claim raised + lowered <= play

  if chain.size > 0 {
    links_narrow(case, later, verdict, outcome, chain[..chain.size - 1])
    span_narrows(case, later, verdict, outcome, chain[chain.size - 1].dimension)
  }
}

proof fn span_narrows(case: Case, later: Case, verdict: Verdict, outcome: Verdict, d: Dimension) {
  require follows(later, case) and becomes(case, verdict, outcome)

  spec was = case.span(verdict, d)
  spec now = later.span(outcome, d)
  claim was.covers(now) and was.width() - now.width() <= doubt(case, verdict, d)
}
