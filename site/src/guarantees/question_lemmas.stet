// The proof that a verdict is given up only if no more answers could make it work.
import ../case { Case, Scope, Verdict }
import ../chains { least, most }
import ../movement { Clearance, Dimension, Link }
import ../questions { End, clash, could_hold, doubt, has_clash, is_given_up, leeway, loss }
import ./definitions { becomes, follows }

// Once a verdict is given up, no further answers can make it work.
pub proof fn hopeless_stays_hopeless(
  case: Case,
  later: Case,
  verdict: Verdict,
  outcome: Verdict,
  scope: Scope,
) {
  require follows(later, case)
    and becomes(case, verdict, outcome)
    and is_given_up(case, verdict, scope)
  claim not later.works(outcome, scope: scope)

  prove every c: Clearance {
    (if later.holds(outcome, c) { could_hold(case, verdict, c) })
      and (if case.is_at_stake(verdict, c) { later.is_at_stake(outcome, c) })
  } by {
    answers_only_narrow_a_gap(case, later, verdict, outcome, c)
  }

  prove every a: End {
    every b: End {
      every c: End {
        if later.holds(outcome, a.clearance)
            and later.holds(outcome, b.clearance)
            and later.holds(outcome, c.clearance) {
          if clash(case, verdict, a, b, c) returns is_clash { not is_clash }
        }
      }
    }
  } by {
    chains_that_hold_never_clashed(case, later, verdict, outcome, a, b, c)
  }

  prove if later.works(outcome, scope: scope) {
    every c: Clearance {
      if case.must_hold(verdict, c, scope) { later.holds(outcome, c) }
    }
  }

  prove if later.works(outcome, scope: scope) {
    if has_clash(case, verdict, scope) returns is_clash { not is_clash }
  }
}

// Readings within their limits can't make a chain fail that didn't.
pub proof fn answers_never_break_a_chain(case: Case, later: Case, c: Clearance) {
  require follows(later, case)
  claim if later.is_failing(:as_is, c) { case.is_failing(:as_is, c) }

  links_narrow(case, later, :as_is, :as_is, c.chain())
}

proof fn answers_only_narrow_a_gap(
  case: Case,
  later: Case,
  verdict: Verdict,
  outcome: Verdict,
  c: Clearance,
) {
  require follows(later, case) and becomes(case, verdict, outcome)
  claim if later.holds(outcome, c) { could_hold(case, verdict, c) }
  claim if case.is_at_stake(verdict, c) { later.is_at_stake(outcome, c) }

  links_narrow(case, later, verdict, outcome, c.chain())
  prove every d: Dimension { case.span(verdict, d).covers(later.span(outcome, d)) } by {
    span_narrows(case, later, verdict, outcome, d)
  }
}

// How far a dimension's reading fell short of the highest that it could have been, or the lowest.
spec fn shortfall(
  case: Case,
  later: Case,
  verdict: Verdict,
  outcome: Verdict,
  d: Dimension,
  is_high: Bool,
) -> Int {
  (was, now) = (case.span(verdict, d), later.span(outcome, d))
  doubt(case, verdict, d) - if is_high { now.low - was.low } else { was.high - now.high }
}

// What that cost one end of a chain.
spec fn cost(
  case: Case,
  later: Case,
  verdict: Verdict,
  outcome: Verdict,
  chain: [Link],
  is_low: Bool,
  d: Dimension,
) -> Int {
  (if chain.has(Link { dimension: d, is_added: is_low }) {
    shortfall(case, later, verdict, outcome, d, true)
  } else {
    0
  })
    + (if chain.has(Link { dimension: d, is_added: not is_low }) {
      shortfall(case, later, verdict, outcome, d, false)
    } else {
      0
    })
}

proof fn chains_that_hold_never_clashed(
  case: Case,
  later: Case,
  verdict: Verdict,
  outcome: Verdict,
  a: End,
  b: End,
  c: End,
) {
  require follows(later, case) and becomes(case, verdict, outcome)
  claim if later.holds(outcome, a.clearance)
      and later.holds(outcome, b.clearance)
      and later.holds(outcome, c.clearance) {
    if clash(case, verdict, a, b, c) returns is_clash { not is_clash }
  }

  // Each end's costs are within its leeway, and between them those costs cover the loss.
  readings_keep_within_leeway(case, later, verdict, outcome, a)
  readings_keep_within_leeway(case, later, verdict, outcome, b)
  readings_keep_within_leeway(case, later, verdict, outcome, c)  // This may be `b` again.
  a_loss_is_shared(case, later, verdict, outcome, a, b, c, Dimension.all)
}

proof fn a_loss_is_shared(
  case: Case,
  later: Case,
  verdict: Verdict,
  outcome: Verdict,
  a: End,
  b: End,
  c: End,
  dimensions: [Dimension],
) {
  require follows(later, case) and becomes(case, verdict, outcome)
  claim dimensions.sum(d => loss(case, verdict, [a, b, c], d))
    <= dimensions.sum(d => cost(case, later, verdict, outcome, a.clearance.chain(), a.is_low, d))
      + dimensions.sum(d => cost(case, later, verdict, outcome, b.clearance.chain(), b.is_low, d))
      + (if c == b {
        0
      } else {
        dimensions.sum(d => cost(case, later, verdict, outcome, c.clearance.chain(), c.is_low, d))
      })

  if dimensions.size > 0 {
    a_loss_is_shared(case, later, verdict, outcome, a, b, c, dimensions[..dimensions.size - 1])
    span_narrows(case, later, verdict, outcome, dimensions[dimensions.size - 1])
  }
}

// If a chain comes to hold, its readings together cost an end no more than its leeway.
proof fn readings_keep_within_leeway(
  case: Case,
  later: Case,
  verdict: Verdict,
  outcome: Verdict,
  end: End,
) {
  require follows(later, case) and becomes(case, verdict, outcome)
  claim if later.holds(outcome, end.clearance) {
    Dimension.all.sum(
      d => cost(case, later, verdict, outcome, end.clearance.chain(), end.is_low, d)
    ) <= leeway(case, verdict, end)
  }

  costs_add_up(case, later, verdict, outcome, end.clearance.chain(), end.is_low)
}

// An end of a gap moves inward by no more than the doubt that there was, less what the readings
// cost.
proof fn costs_add_up(
  case: Case,
  later: Case,
  verdict: Verdict,
  outcome: Verdict,
  chain: [Link],
  is_low: Bool,
) {
  require follows(later, case) and becomes(case, verdict, outcome)

  spec moved = if is_low {
    chain.sum(link => least(link, later.span(outcome, link.dimension)))
      - chain.sum(link => least(link, case.span(verdict, link.dimension)))
  } else {
    chain.sum(link => most(link, case.span(verdict, link.dimension)))
      - chain.sum(link => most(link, later.span(outcome, link.dimension)))
  }

  claim moved + Dimension.all.sum(d => cost(case, later, verdict, outcome, chain, is_low, d))
    <= chain.sum(link => doubt(case, verdict, link.dimension))

  if chain.size > 0 {
    (rest, last) = (chain[..chain.size - 1], chain[chain.size - 1])
    extra = shortfall(case, later, verdict, outcome, last.dimension, last.is_added == is_low)
    costs_add_up(case, later, verdict, outcome, rest, is_low)
    span_narrows(case, later, verdict, outcome, last.dimension)
    a_link_costs_its_shortfall(case, later, verdict, outcome, chain, is_low, Dimension.all.size)
    prove Dimension.all.sum(d => cost(case, later, verdict, outcome, chain, is_low, d))
      <= Dimension.all.sum(d => cost(case, later, verdict, outcome, rest, is_low, d)) + extra
  }
}

proof fn a_link_costs_its_shortfall(
  case: Case,
  later: Case,
  verdict: Verdict,
  outcome: Verdict,
  chain: [Link],
  is_low: Bool,
  count: Size,
) {
  require follows(later, case) and becomes(case, verdict, outcome)
  require chain.size > 0 and count <= Dimension.all.size

  spec last = chain[chain.size - 1]
  spec extra = shortfall(case, later, verdict, outcome, last.dimension, last.is_added == is_low)
  claim Dimension.all[..count].sum(d => cost(case, later, verdict, outcome, chain, is_low, d))
    <= Dimension.all[..count].sum(
      d => cost(case, later, verdict, outcome, chain[..chain.size - 1], is_low, d)
    ) + (if Int(last.dimension) < count { extra } else { 0 })

  if count > 0 {
    a_link_costs_its_shortfall(case, later, verdict, outcome, chain, is_low, count - 1)
    span_narrows(case, later, verdict, outcome, last.dimension)
  }
}

// The ends of a gap move inward, and together by no more than the doubt that there was.
proof fn links_narrow(case: Case, later: Case, verdict: Verdict, outcome: Verdict, chain: [Link]) {
  require follows(later, case) and becomes(case, verdict, outcome)

  spec raised = chain.sum(link => least(link, later.span(outcome, link.dimension)))
    - chain.sum(link => least(link, case.span(verdict, link.dimension)))
  spec lowered = chain.sum(link => most(link, case.span(verdict, link.dimension)))
    - chain.sum(link => most(link, later.span(outcome, link.dimension)))
  spec play = chain.sum(link => doubt(case, verdict, link.dimension))
  claim raised >= 0 and lowered >= 0
  claim raised + lowered <= play

  if chain.size > 0 {
    links_narrow(case, later, verdict, outcome, chain[..chain.size - 1])
    span_narrows(case, later, verdict, outcome, chain[chain.size - 1].dimension)
  }
}

proof fn span_narrows(case: Case, later: Case, verdict: Verdict, outcome: Verdict, d: Dimension) {
  require follows(later, case) and becomes(case, verdict, outcome)

  spec was = case.span(verdict, d)
  spec now = later.span(outcome, d)
  claim was.covers(now) and was.width() - now.width() <= doubt(case, verdict, d)
}
