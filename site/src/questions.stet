// Whether more measuring could save a verdict that fails at its worst case, and what to measure.
import ./case { Case, SpareSize, StockPart, Verdict }
import ./chains { least, most }
import ./movement { Allowance, Clearance, Dimension, Link }

// A measurement to take: of a spare in the drawer, or if there's none, of the movement.
pub data Question { dimension: Dimension, spare: StockPart? = none }

// A dimension is measured on the part that would end up in the watch.
pub fn question_about(verdict: Verdict, dimension: Dimension) -> Question {
  if verdict is :pair(spare) and verdict.replaces(dimension) {
    Question { dimension, spare }
  } else {
    Question { dimension }
  }
}

// Whether the question has been neither answered nor skipped.
pub fn can_ask(case: Case, verdict: Verdict, dimension: Dimension) -> Bool {
  if verdict is :pair(spare) and verdict.replaces(dimension) {
    not spare.sizes.has(dimension)
      and not case.skipped_blanks.has(SpareSize { id: spare.id, dimension })
  } else {
    dimension != case.dimension and not case.answers.has(dimension)
  }
}

// Whether the clearance would hold if the measurements that are left all came out well.
pub fn could_hold(case: Case, verdict: Verdict, clearance: Clearance) -> Bool {
  // A measurement can move either end of the gap inward, by as much as the doubt that it removes.
  play = play_in(case, verdict, clearance)
  gap = case.gap(verdict, clearance)
  needs = case.drawing.needs(clearance)
  gap.low + play >= needs.low
    and gap.high - play <= needs.high
    and gap.width() - play <= needs.width()
}

fn play_in(case: Case, verdict: Verdict, clearance: Clearance) -> Int {
  claim 0 <= result <= 5 * 99_999  // This keeps a leeway far from overflowing.

  clearance.chain().sum(link => doubt(case, verdict, link.dimension))
}

// The microns of uncertainty that measuring a dimension would remove.
fn doubt(case: Case, verdict: Verdict, dimension: Dimension) -> Allowance {
  if can_ask(case, verdict, dimension) { case.drawing.limits(dimension).width() } else { 0 }
}

// The microns by which the readings could fall short of their best for one end of the gap.
fn leeway(case: Case, verdict: Verdict, clearance: Clearance, is_low_end: Bool) -> Int {
  (gap, needs) = (case.gap(verdict, clearance), case.drawing.needs(clearance))
  room = if is_low_end { gap.low - needs.low } else { needs.high - gap.high }
  room + play_in(case, verdict, clearance)
}

// Whether one chain needs a dimension to read higher than the other can allow.
fn clash(case: Case, verdict: Verdict, one: Clearance, other: Clearance) -> Bool {
  one.chain().any(link => other.chain().any(shared => {
    link.dimension == shared.dimension and {
      below_top = leeway(case, verdict, one, link.is_added)
      above_bottom = leeway(case, verdict, other, not shared.is_added)
      below_top + above_bottom < doubt(case, verdict, link.dimension)
    }
  }))
}

fn has_clash(case: Case, verdict: Verdict) -> Bool {
  Clearance.all.any(
    one => case.is_failing(verdict, one) and Clearance.all.any(other => {
      other != one and case.is_failing(verdict, other) and clash(case, verdict, one, other)
    })
  )
}

fn has_blank(case: Case, verdict: Verdict) -> Bool {
  verdict is :pair(spare) and spare.part.dimensions().any(d => can_ask(case, verdict, d))
}

pub fn could_work(case: Case, verdict: Verdict) -> Bool {
  each_could_hold = Clearance.all.all(clearance => {
    not case.is_at_stake(verdict, clearance) or could_hold(case, verdict, clearance)
  })

  // Nobody should fetch a spare and measure it for chains that can't hold together.
  each_could_hold and not (has_blank(case, verdict) and has_clash(case, verdict))
}

// A proof knows nothing about a call that may not return, so this also says that the call did.
pub spec fn is_given_up(case: Case, verdict: Verdict) -> Bool {
  could_work(case, verdict) returns _ and not could_work(case, verdict)
}

// Whether the dimension is unknown, and is in a chain that the verdict doesn't yet satisfy.
pub fn is_worth_asking(case: Case, verdict: Verdict, dimension: Dimension) -> Bool {
  doubt(case, verdict, dimension) > 0 and Clearance.all.any(clearance => {
    clearance.involves(dimension) and case.is_failing(verdict, clearance)
  })
}

// What to measure next, or none if the verdict is already settled. It's the widest tolerance in the
// first chain that fails, since that measurement says the most.
pub fn next_question(case: Case, verdict: Verdict) -> Dimension? {
  claim (result is none) == (case.works(verdict) or is_given_up(case, verdict))
  claim if result is some(dimension) { is_worth_asking(case, verdict, dimension) }

  if not could_work(case, verdict) { return none }
  failing = try Clearance.all.first_where(clearance => case.is_failing(verdict, clearance))
  proof hope_needs_doubt(case, verdict, failing)
  failing.chain().max_by(link => doubt(case, verdict, link.dimension))?.dimension
}

proof fn hope_needs_doubt(case: Case, verdict: Verdict, clearance: Clearance) {
  claim if could_hold(case, verdict, clearance) and not case.holds(verdict, clearance) {
    any link in clearance.chain() { doubt(case, verdict, link.dimension) > 0 }
  }
}

// Whether `later` is the same case after more questions, with any new readings within their limits.
pub spec fn follows(later: Case, case: Case) -> Bool {
  identical(later, Case { ..case, answers: later.answers }) and every d: Dimension {
    if case.answers.has(d) {
      later.answers.get(d) == case.answers.get(d)
    } else if later.answers.get(d) is some(:measured(size)) {
      case.drawing.limits(d).has(size)
    }
  }
}

// Whether `later` could be this spare after more questions: it keeps the sizes that it had, and any
// new one wasn't skipped and is within its limits.
pub spec fn could_measure_as(case: Case, spare: StockPart, later: StockPart) -> Bool {
  later.id == spare.id and later.part == spare.part and every d: Dimension {
    if spare.sizes.has(d) or case.skipped_blanks.has(SpareSize { id: spare.id, dimension: d }) {
      later.sizes.get(d) == spare.sizes.get(d)
    } else if later.sizes.get(d) is some(size) {
      case.drawing.limits(d).low <= size <= case.drawing.limits(d).high
    }
  }
}

// Whether `outcome` is the same verdict, apart from what has since been measured of its spare.
pub spec fn becomes(case: Case, verdict: Verdict, outcome: Verdict) -> Bool {
  if verdict is :pair(spare) {
    outcome is :pair(measured) and could_measure_as(case, spare, measured)
  } else {
    identical(outcome, verdict)
  }
}

// Once a verdict is given up, no further answers can make it work.
pub proof fn hopeless_stays_hopeless(case: Case, later: Case, verdict: Verdict, outcome: Verdict) {
  require follows(later, case) and becomes(case, verdict, outcome) and is_given_up(case, verdict)
  claim not later.works(outcome)

  prove every c: Clearance {
    (if later.holds(outcome, c) { could_hold(case, verdict, c) })
      and (if case.is_at_stake(verdict, c) { later.is_at_stake(outcome, c) })
  } by {
    answers_only_narrow_a_gap(case, later, verdict, outcome, c)
  }

  prove every one: Clearance {
    every other: Clearance {
      if later.holds(outcome, one) and later.holds(outcome, other) {
        if clash(case, verdict, one, other) returns is_clash { not is_clash }
      }
    }
  } by {
    chains_that_hold_never_clashed(case, later, verdict, outcome, one, other)
  }

  prove if later.works(outcome) {
    every c: Clearance {
      if case.is_at_stake(verdict, c) { later.holds(outcome, c) }
    }
  }

  prove if later.works(outcome) {
    if has_clash(case, verdict) returns is_clash { not is_clash }
  }
}

// Readings within their limits can't make a chain fail that didn't.
pub proof fn answers_never_break_a_chain(case: Case, later: Case, c: Clearance) {
  require follows(later, case)
  claim if later.is_failing(:as_is, c) { case.is_failing(:as_is, c) }

  links_narrow(case, later, :as_is, :as_is, c.chain())
  prove every d: Dimension { case.span(:as_is, d).covers(later.span(:as_is, d)) }
}

proof fn answers_only_narrow_a_gap(
  case: Case,
  later: Case,
  verdict: Verdict,
  outcome: Verdict,
  c: Clearance,
) {
  require follows(later, case) and becomes(case, verdict, outcome)
  claim if later.holds(outcome, c) { could_hold(case, verdict, c) }
  claim if case.is_at_stake(verdict, c) { later.is_at_stake(outcome, c) }

  links_narrow(case, later, verdict, outcome, c.chain())
  prove every d: Dimension { case.span(verdict, d).covers(later.span(outcome, d)) } by {
    span_narrows(case, later, verdict, outcome, d)
  }
}

proof fn chains_that_hold_never_clashed(
  case: Case,
  later: Case,
  verdict: Verdict,
  outcome: Verdict,
  one: Clearance,
  other: Clearance,
) {
  require follows(later, case) and becomes(case, verdict, outcome)
  claim if later.holds(outcome, one) and later.holds(outcome, other) {
    if clash(case, verdict, one, other) returns is_clash { not is_clash }
  }

  readings_keep_within_leeway(case, later, verdict, outcome, one)
  readings_keep_within_leeway(case, later, verdict, outcome, other)
  prove every d: Dimension {
    case.span(verdict, d).width() - later.span(outcome, d).width() <= doubt(case, verdict, d)
  } by {
    span_narrows(case, later, verdict, outcome, d)
  }
}

// If a chain comes to hold, none of its readings fell short of its best by more than the leeway.
proof fn readings_keep_within_leeway(
  case: Case,
  later: Case,
  verdict: Verdict,
  outcome: Verdict,
  c: Clearance,
) {
  require follows(later, case) and becomes(case, verdict, outcome)
  claim if later.holds(outcome, c) {
    every link in c.chain() {
      was = case.span(verdict, link.dimension)
      now = later.span(outcome, link.dimension)
      best = doubt(case, verdict, link.dimension)
      best - (now.low - was.low) <= leeway(case, verdict, c, link.is_added)
        and best - (was.high - now.high) <= leeway(case, verdict, c, not link.is_added)
    }
  }

  links_narrow(case, later, verdict, outcome, c.chain())
}

// The ends of a gap move inward, and together by no more than the doubt that there was. What one
// link leaves unused of its doubt, no other can make up.
proof fn links_narrow(case: Case, later: Case, verdict: Verdict, outcome: Verdict, chain: [Link]) {
  require follows(later, case) and becomes(case, verdict, outcome)

  spec raised = chain.sum(link => least(link, later.span(outcome, link.dimension)))
    - chain.sum(link => least(link, case.span(verdict, link.dimension)))
  spec lowered = chain.sum(link => most(link, case.span(verdict, link.dimension)))
    - chain.sum(link => most(link, later.span(outcome, link.dimension)))
  spec play = chain.sum(link => doubt(case, verdict, link.dimension))
  claim raised >= 0 and lowered >= 0
  claim raised + lowered <= play
  claim every link in chain {
    was = case.span(verdict, link.dimension)
    now = later.span(outcome, link.dimension)
    best = doubt(case, verdict, link.dimension)
    best - (least(link, now) - least(link, was)) <= play - raised
      and best - (most(link, was) - most(link, now)) <= play - lowered
  }

  if chain.size > 0 {
    links_narrow(case, later, verdict, outcome, chain[..chain.size - 1])
    span_narrows(case, later, verdict, outcome, chain[chain.size - 1].dimension)
  }
}

proof fn span_narrows(case: Case, later: Case, verdict: Verdict, outcome: Verdict, d: Dimension) {
  require follows(later, case) and becomes(case, verdict, outcome)

  spec was = case.span(verdict, d)
  spec now = later.span(outcome, d)
  claim was.covers(now) and was.width() - now.width() <= doubt(case, verdict, d)
}
