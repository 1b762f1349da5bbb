// What a workshop can rely on in the advice, in the order of README.md. None of this runs.
//
// A guarantee is its `require` and `claim` lines, whose terms are in definitions.stet. What comes
// after its last claim is only proof.
import ../advice { advise }
import ../case { Case, Scope, Spare, Verdict }
import ../microns { Microns, exactly }
import ../movement { Clearance, Dimension }
import ../routes { Route, is_mate }
import ../warnings { unmeasured_spares }
import ./advice_lemmas {
  a_failing_clearance_has_a_misfit, a_span_is_wholly_in_or_out, a_watch_is_within_the_gap,
  closed_routes_stay_closed, only_a_blank_can_mend_a_spare, only_a_standard_staff_is_left_in_doubt,
  only_standard_cuts_are_left, routes_are_in_order,
}
import ./definitions {
  Watch, becomes, could_be, follows, is_affected, is_as_drawn, is_fair_cut, is_misfit, is_on_offer,
  is_otherwise_as_drawn, preference, share, size_in,
}
import ./question_lemmas { hopeless_stays_hopeless }

// If the staff is saved, then whatever the unmeasured parts turn out to be, a clearance is within
// its limits if its chain has the off-size dimension, or any other that's outside the drawing.
// Only a cut that leaves a standard staff is let off, and only for a clearance that doesn't share
// the dimension and is among those that its warning is made from.
pub proof fn a_saved_staff_fits(
  case: Case,
  spares: [Spare],
  chosen: Route?,
  verdict: Verdict,
  watch: Watch,
  clearance: Clearance,
) {
  require advise(case, spares, chosen: chosen) is :save(_, advised) and identical(advised, verdict)
  require every d: Dimension { could_be(case, verdict, d, size_in(watch, d)) }
  require is_affected(case, watch, clearance)

  spec chain = clearance.chain()
  spec needs = case.drawing.needs(clearance)
  spec is_let_off = verdict is :rework(_)
    and (every d: Dimension {
      if d.part == :staff { is_as_drawn(case, d, size_in(watch, d)) }
    })
    and (every link in chain { link.dimension != case.dimension })
    and case.in_doubt(verdict).has(clearance)
  claim is_let_off or needs.low <= chain.sum(link => share(watch, link)) <= needs.high

  a_watch_is_within_the_gap(case, verdict, watch, clearance)
  if not case.holds(verdict, clearance) {
    only_a_standard_staff_is_left_in_doubt(case, spares, chosen, verdict, watch, clearance)
  }
}

// The pass is no stricter than the worst case. A verdict fails only if some watch really would.
pub proof fn a_verdict_fails_only_if_a_watch_could(case: Case, verdict: Verdict, scope: Scope) {
  claim case.works(verdict, scope: scope) or any clearance: Clearance {
    (scope == :all_at_stake or clearance.involves(case.dimension))
      and any watch: Watch { is_misfit(case, verdict, watch, clearance) }
  }

  if Clearance.all.first_where(c => case.is_failing(verdict, c, scope: scope)) is some(clearance) {
    a_failing_clearance_has_a_misfit(case, verdict, clearance, scope)
  }
}

// Every size that a rework may end at takes metal off, and no more than the finish allows, since
// the staff was made. Only the roller's shoulder, which faces down, measures more after a cut.
pub proof fn a_rework_only_removes_metal(case: Case, spares: [Spare], chosen: Route?, size: Int) {
  require advise(case, spares, chosen: chosen) is :save(_, :rework(target))
    and target.low <= size <= target.high
  claim if case.dimension == :roller_shoulder { size > case.size } else { size < case.size }
  claim case.finish != :plated
  claim if case.finish == :hardened {
    (size - case.size).abs() <= case.drawing.lapping_allowance
      and (size - (case.made else case.size)).abs() <= case.drawing.lapping_allowance
  }

  // Each size in the target was offered by the route that's advised.
  if advise(case, spares, chosen: chosen) is :save(route, _) {
    prove routes.is_target(case, route, size)
  }
}

// Unless it's paired, a staff needs approval just if any of its sizes would end up outside its
// drawing, on either side. That may be one that was only measured along the way.
pub proof fn no_off_size_staff_goes_in_unapproved(
  case: Case,
  spares: [Spare],
  chosen: Route?,
  route: Route,
  verdict: Verdict,
  watch: Watch,
) {
  require not is_as_drawn(case, case.dimension, case.size)
  require advise(case, spares, chosen: chosen) is :save(taken, advised)
    and taken == route
    and identical(advised, verdict)
  require every d: Dimension { could_be(case, verdict, d, size_in(watch, d)) }

  spec is_off_size = any d: Dimension {
    d.part == :staff and not is_as_drawn(case, d, size_in(watch, d))
  }

  claim case.needs_approval(verdict) == (verdict is not :pair(_) and is_off_size)
  claim if route is :as_is | :part_way { case.needs_approval(verdict) }

  a_span_is_wholly_in_or_out(case, spares, route, verdict, watch)
}

// Once approval has been refused, a staff is saved only by a pairing, or by a cut that leaves every
// size of it within its drawing. Nor is anyone sent to measure for anything else.
pub proof fn a_refusal_stands(case: Case, spares: [Spare], chosen: Route?) {
  require case.is_refused
  claim match advise(case, spares, chosen: chosen) {
    :save(_, verdict) => not case.needs_approval(verdict)
    :ask(route, _) =>
      route == :pair or (route is :rework | :rework_anyway and is_otherwise_as_drawn(case))
    :scrap => true
  }

  if advise(case, spares, chosen: chosen) is :save(route, verdict) {
    only_standard_cuts_are_left(case, spares, route, verdict)
  }
}

// Scrapping is advised only if no unskipped measurements, of the movement or of a spare, could save
// the staff: not as it is, nor with any spare in the drawer, nor by any cut toward its drawing.
pub proof fn nothing_usable_is_scrapped(
  case: Case,
  later: Case,
  spares: [Spare],
  chosen: Route?,
  verdict: Verdict,
  outcome: Verdict,
  size: Microns,
) {
  require advise(case, spares, chosen: chosen) == :scrap
  require follows(later, case) and becomes(case, verdict, outcome)
  require is_on_offer(case, spares, verdict, size)
  claim not later.works(outcome)

  closed_routes_stay_closed(case, later, spares, verdict, outcome, size)
}

// That takes a blank to be within its limits. If a spare would save a scrapped staff once its
// blanks were filled in with any sizes at all, it's among those that the scrap's warning is made
// from.
pub proof fn no_unmeasured_spare_is_overlooked(
  case: Case,
  spares: [Spare],
  chosen: Route?,
  spare: Spare,
  measured: Spare,
) {
  require advise(case, spares, chosen: chosen) == :scrap
  require (any kept in spares { identical(kept, spare) }) and is_mate(case, spare.part)
  require measured.part == spare.part and every d: Dimension {
    if spare.sizes.has(d) { measured.sizes.get(d) == spare.sizes.get(d) }
  }

  require case.works(:pair(measured))
  claim unmeasured_spares(case, spares).has(spare)

  hopeless_stays_hopeless(case, case, :pair(spare), :pair(spare), :all_at_stake)
  only_a_blank_can_mend_a_spare(case, spare, measured)
}

// If a cut could make a standard staff of it, it's scrapped only for a clearance that shares the
// dimension, and that no unskipped measurements could show to hold along with the others that do.
pub proof fn no_staff_is_scrapped_for_another_parts_fault(
  case: Case,
  later: Case,
  spares: [Spare],
  chosen: Route?,
  size: Microns,
) {
  require advise(case, spares, chosen: chosen) == :scrap and follows(later, case)
  require is_fair_cut(case, size) and is_as_drawn(case, case.dimension, size)
  require is_otherwise_as_drawn(case)
  claim any clearance: Clearance {
    clearance.involves(case.dimension) and not later.holds(:rework(exactly(size)), clearance)
  }

  cut = Verdict.rework(exactly(size))
  prove routes.is_target(case, :rework_anyway, size)
  hopeless_stays_hopeless(case, later, cut, cut, :shared_only)
}

// A staff is saved with a clearance in doubt only where it would otherwise be scrapped, whatever
// route the machinist has chosen.
pub proof fn a_doubt_is_left_only_in_place_of_scrap(
  case: Case,
  later: Case,
  spares: [Spare],
  chosen: Route?,
  verdict: Verdict,
  outcome: Verdict,
  size: Microns,
) {
  require advise(case, spares, chosen: chosen) is :save(_, advised) and not case.works(advised)
  require follows(later, case) and becomes(case, verdict, outcome)
  require is_on_offer(case, spares, verdict, size)
  claim not later.works(outcome)

  closed_routes_stay_closed(case, later, spares, verdict, outcome, size)
}

// Unless the machinist chooses otherwise, a staff is saved one way only if no unskipped
// measurements could save it in a better one.
pub proof fn no_better_way_is_passed_over(
  case: Case,
  later: Case,
  spares: [Spare],
  route: Route,
  advised: Verdict,
  verdict: Verdict,
  outcome: Verdict,
  size: Microns,
) {
  require advise(case, spares) is :save(taken, saving)
    and taken == route
    and identical(saving, advised)
  require follows(later, case) and becomes(case, verdict, outcome)
  require is_on_offer(case, spares, verdict, size)
  require preference(case, verdict) < preference(case, advised)
  claim not later.works(outcome)

  routes_are_in_order(case, spares, route, advised)
  closed_routes_stay_closed(case, later, spares, verdict, outcome, size)
}
