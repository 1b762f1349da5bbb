// The steps behind about_advice.stet. Nothing here is promised to a workshop by itself.
import ../advice { advise, is_hopeless }
import ../case { Case, Scope, Spare, Verdict }
import ../chains { least, most }
import ../microns { Microns, exactly }
import ../movement { Clearance, Dimension }
import ../questions { is_given_up }
import ../routes { Route, is_mate }
import ../warnings { blanks_in }
import ./definitions {
  Watch, becomes, could_be, follows, is_affected, is_as_drawn, is_misfit, is_on_offer, preference,
  share, size_in,
}
import ./question_lemmas { answers_never_break_a_chain, hopeless_stays_hopeless }

internal proof fn a_watch_is_within_the_gap(
  case: Case,
  verdict: Verdict,
  watch: Watch,
  clearance: Clearance,
) {
  require every d: Dimension { could_be(case, verdict, d, size_in(watch, d)) }

  spec chain = clearance.chain()
  spec gap = case.gap(verdict, clearance)
  claim gap.low <= chain.sum(link => share(watch, link)) <= gap.high
  claim if is_affected(case, watch, clearance) { case.is_at_stake(verdict, clearance) }

  prove every d: Dimension {
    case.span(verdict, d).low <= size_in(watch, d) <= case.span(verdict, d).high
  }

  // Each link's share lies between its least and its most, so their sum does too.
  sum_le(chain, link => least(link, case.span(verdict, link.dimension)), link => share(watch, link))
  sum_le(chain, link => share(watch, link), link => most(link, case.span(verdict, link.dimension)))
}

internal proof fn only_a_standard_staff_is_left_in_doubt(
  case: Case,
  spares: [Spare],
  chosen: Route?,
  verdict: Verdict,
  watch: Watch,
  clearance: Clearance,
) {
  require advise(case, spares, chosen: chosen) is :save(_, advised) and identical(advised, verdict)
  require every d: Dimension { could_be(case, verdict, d, size_in(watch, d)) }
  require case.is_failing(verdict, clearance)
  claim verdict is :rework(_) and case.in_doubt(verdict).has(clearance)
  claim every link in clearance.chain() { link.dimension != case.dimension }
  claim every d: Dimension {
    if d.part == :staff { is_as_drawn(case, d, size_in(watch, d)) }
  }

  // Only the last resort leaves a clearance in doubt, and its targets all make a standard staff.
  prove advise(case, spares, chosen: chosen) is :save(:rework_anyway, _)
  prove routes.is_target(case, :rework_anyway, size_in(watch, case.dimension))

  // Its other sizes are as drawn too, or the cut would need approval.
  prove every d: Dimension {
    if d.part == :staff and d != case.dimension {
      case.drawing.limits(d).covers(case.span(verdict, d))
    }
  }

  prove not clearance.involves(case.dimension)
}

internal proof fn a_failing_clearance_has_a_misfit(
  case: Case,
  verdict: Verdict,
  clearance: Clearance,
  scope: Scope,
) {
  require case.is_failing(verdict, clearance, scope: scope)
  claim any watch: Watch { is_misfit(case, verdict, watch, clearance) }

  is_tight = case.gap(verdict, clearance).low < case.drawing.needs(clearance).low
  watch = extreme_watch(case, verdict, clearance, is_tight)
  a_gap_is_reached(case, verdict, watch, clearance, is_tight)
  what_is_at_stake_is_affected(case, verdict, watch, clearance)
}

fn is_added_in(clearance: Clearance, dimension: Dimension) -> Bool {
  clearance.chain().any(link => link.dimension == dimension and link.is_added)
}

// The watch in which each unknown size makes this clearance as tight as it could be, or as loose.
fn extreme_watch(case: Case, verdict: Verdict, clearance: Clearance, is_tight: Bool) -> Watch {
  Map.of(Dimension.all, d => {
    span = case.span(verdict, d)
    (d, Microns(if is_added_in(clearance, d) == is_tight { span.low } else { span.high }))
  })
}

proof fn what_is_at_stake_is_affected(case: Case, verdict: Verdict, watch: Watch, c: Clearance) {
  require every d: Dimension { could_be(case, verdict, d, size_in(watch, d)) }
  claim if case.is_at_stake(verdict, c) { is_affected(case, watch, c) }

  prove every d: Dimension {
    if d != case.dimension and is_as_drawn(case, d, size_in(watch, d)) {
      case.drawing.limits(d).covers(case.span(verdict, d))
    }
  }
}

proof fn a_gap_is_reached(
  case: Case,
  verdict: Verdict,
  watch: Watch,
  clearance: Clearance,
  is_tight: Bool,
) {
  require identical(watch, extreme_watch(case, verdict, clearance, is_tight))

  spec chain = clearance.chain()
  spec gap = case.gap(verdict, clearance)
  claim every d: Dimension { could_be(case, verdict, d, size_in(watch, d)) }
  claim chain.sum(link => share(watch, link)) == if is_tight { gap.low } else { gap.high }

  prove every d: Dimension {
    span = case.span(verdict, d)
    size_in(watch, d) == if is_added_in(clearance, d) == is_tight { span.low } else { span.high }
  }

  if is_tight {
    sum_same(
      chain,
      link => share(watch, link),
      link => least(link, case.span(verdict, link.dimension)),
    )
  } else {
    sum_same(
      chain,
      link => share(watch, link),
      link => most(link, case.span(verdict, link.dimension)),
    )
  }
}

internal proof fn a_span_is_wholly_in_or_out(
  case: Case,
  spares: [Spare],
  route: Route,
  verdict: Verdict,
  watch: Watch,
) {
  require routes.is_possible(case, spares, route, verdict)
  require every d: Dimension { could_be(case, verdict, d, size_in(watch, d)) }
  claim every d: Dimension {
    case.drawing.limits(d).covers(case.span(verdict, d)) == is_as_drawn(case, d, size_in(watch, d))
  }

  // A target is all on one route, so it's wholly within the drawing or wholly outside.
  prove if verdict is :rework(target) {
    routes.is_target(case, route, target.low)
      and routes.is_target(case, route, size_in(watch, case.dimension))
      and routes.is_target(case, route, target.high)
  }
}

internal proof fn only_standard_cuts_are_left(
  case: Case,
  spares: [Spare],
  route: Route,
  verdict: Verdict,
) {
  require case.is_refused
  claim if routes.is_possible(case, spares, route, verdict) { not case.needs_approval(verdict) }

  // Neither end of the target needs approval, so nothing between them does.
  if verdict is :rework(target) and routes.is_possible(case, spares, route, verdict) {
    prove routes.is_target(case, route, target.low) and routes.is_target(case, route, target.high)
    prove every d: Dimension {
      if d.part == :staff {
        case.drawing.limits(d).covers(case.span(:rework(exactly(target.low)), d))
          and case.drawing.limits(d).covers(case.span(:rework(exactly(target.high)), d))
      }
    }
  }
}

internal proof fn only_a_blank_can_mend_a_spare(case: Case, spare: Spare, measured: Spare) {
  require measured.part == spare.part and every d: Dimension {
    if spare.sizes.has(d) { measured.sizes.get(d) == spare.sizes.get(d) }
  }

  require case.works(:pair(measured)) and not case.works(:pair(spare))
  claim any d: Dimension { blanks_in(spare, case.at_stake(:pair(spare))).has(d) }

  // The spare fails some chain that it would pass once measured, so that chain has a blank.
  if Clearance.all.first_where(c => case.is_failing(:pair(spare), c)) is some(clearance) {
    the_same_spans_fail_alike(case, :pair(spare), :pair(measured), clearance)
    prove any link in clearance.chain() {
      link.dimension.part == spare.part and not spare.sizes.has(link.dimension)
    }

    prove case.at_stake(:pair(spare)).has(clearance)
  }
}

internal proof fn routes_are_in_order(case: Case, spares: [Spare], route: Route, verdict: Verdict) {
  require routes.is_possible(case, spares, route, verdict)
  claim preference(case, verdict) == if route == :rework_anyway { 1 } else { Int(route) + 1 }
}

internal proof fn closed_routes_stay_closed(
  case: Case,
  later: Case,
  spares: [Spare],
  verdict: Verdict,
  outcome: Verdict,
  size: Microns,
) {
  require follows(later, case) and becomes(case, verdict, outcome)
  require is_on_offer(case, spares, verdict, size)
  require is_hopeless(case, spares, :rework)
  require if preference(case, verdict) >= 2 { is_hopeless(case, spares, :as_is) }
  require if preference(case, verdict) >= 3 { is_hopeless(case, spares, :pair) }
  require if preference(case, verdict) >= 4 { is_hopeless(case, spares, :part_way) }
  claim not later.works(outcome)

  prove if verdict is :rework(_) {
    route: Route = if is_as_drawn(case, case.dimension, size) { :rework } else { :part_way }
    routes.is_target(case, route, size)
  }

  if verdict is :pair(spare) and not is_mate(case, spare.part) {
    only_a_mate_can_help(case, later, spare, outcome)
    hopeless_stays_hopeless(case, later, :as_is, :as_is, :all_at_stake)
  } else {
    prove is_given_up(case, verdict, :all_at_stake) by { cases verdict }
    hopeless_stays_hopeless(case, later, verdict, outcome, :all_at_stake)
  }
}

// If a spare that's no mate comes to work, the staff works without it.
proof fn only_a_mate_can_help(case: Case, later: Case, spare: Spare, outcome: Verdict) {
  require follows(later, case) and becomes(case, :pair(spare), outcome)
  require not is_mate(case, spare.part)
  claim if later.works(outcome) { later.works(:as_is) }

  prove every c: Clearance {
    if later.is_failing(:as_is, c) { later.is_failing(outcome, c) }
  } by {
    answers_never_break_a_chain(case, later, c)

    // A chain that fails has none of this spare's sizes, or the spare would be a mate.
    prove if later.is_failing(:as_is, c) {
      every link in c.chain() { link.dimension.part != spare.part }
    }

    the_same_spans_fail_alike(later, outcome, :as_is, c)
  }
}

proof fn the_same_spans_fail_alike(case: Case, one: Verdict, other: Verdict, c: Clearance) {
  spec chain = c.chain()
  spec are_same = every link in chain {
    case.span(one, link.dimension) == case.span(other, link.dimension)
  }

  claim if are_same { case.is_failing(one, c) == case.is_failing(other, c) }

  // The same spans add up to the same gap, at each of its ends.
  if are_same {
    prove chain.sum(link => least(link, case.span(one, link.dimension)))
      == chain.sum(link => least(link, case.span(other, link.dimension)))
    prove chain.sum(link => most(link, case.span(one, link.dimension)))
      == chain.sum(link => most(link, case.span(other, link.dimension)))
  }
}
