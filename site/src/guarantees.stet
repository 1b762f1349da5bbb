// What a workshop can rely on, stated about real parts and not about spans. None of this runs.
import ./advice { advise, is_hopeless }
import ./case { Case, Scope, Spare, Verdict }
import ./chains { least, most }
import ./microns { Microns, exactly }
import ./movement { Clearance, Dimension, Link }
import ./questions {
  answers_never_break_a_chain, becomes, is_given_up, follows, hopeless_stays_hopeless,
}
import ./routes { Route, is_mate }
import ./ticket { Ticket }
import ./warnings { blanks_in, unmeasured_spares }
import ./workshop { Workshop }

// A real watch, in which every dimension has just one size.
pub type Watch = Map<Dimension, Microns>

spec fn size_in(watch: Watch, dimension: Dimension) -> Int { watch.get(dimension) else 0 }

spec fn share(watch: Watch, link: Link) -> Int {
  if link.is_added { size_in(watch, link.dimension) } else { -size_in(watch, link.dimension) }
}

spec fn is_as_drawn(case: Case, dimension: Dimension, size: Int) -> Bool {
  case.drawing.limits(dimension).low <= size <= case.drawing.limits(dimension).high
}

// Whether a dimension could have this size in the finished watch: it's what was measured or cut,
// and otherwise anything that the drawing allows.
spec fn could_be(case: Case, verdict: Verdict, dimension: Dimension, size: Int) -> Bool {
  if dimension == case.dimension {
    if verdict is :rework(target) { target.low <= size <= target.high } else { size == case.size }
  } else if verdict is :pair(spare) and spare.part == dimension.part {
    if spare.sizes.get(dimension) is some(read) {
      size == read
    } else {
      is_as_drawn(case, dimension, size)
    }
  } else if case.answers.get(dimension) is some(:measured(read)) {
    size == read
  } else {
    is_as_drawn(case, dimension, size)
  }
}

spec fn is_affected(case: Case, watch: Watch, clearance: Clearance) -> Bool {
  any link in clearance.chain() {
    link.dimension == case.dimension
      or not is_as_drawn(case, link.dimension, size_in(watch, link.dimension))
  }
}

// If the staff is saved, then whatever the unmeasured parts turn out to be, a clearance is within
// its limits if its chain has the off-size dimension, or any other that's outside the drawing.
// Only a cut that leaves a standard staff is let off, and only for a clearance that doesn't share
// the dimension and is among those that its warning is made from.
pub proof fn a_saved_staff_fits(
  case: Case,
  spares: [Spare],
  chosen: Route?,
  verdict: Verdict,
  watch: Watch,
  clearance: Clearance,
) {
  require advise(case, spares, chosen: chosen) is :save(_, advised) and identical(advised, verdict)
  require every d: Dimension { could_be(case, verdict, d, size_in(watch, d)) }
  require is_affected(case, watch, clearance)

  spec chain = clearance.chain()
  spec needs = case.drawing.needs(clearance)
  spec is_let_off = verdict is :rework(_)
    and (every d: Dimension {
      if d.part == :staff { is_as_drawn(case, d, size_in(watch, d)) }
    })
    and (every link in chain { link.dimension != case.dimension })
    and case.in_doubt(verdict).has(clearance)
  claim is_let_off or needs.low <= chain.sum(link => share(watch, link)) <= needs.high

  prove every d: Dimension {
    case.span(verdict, d).low <= size_in(watch, d) <= case.span(verdict, d).high
  }

  prove case.is_at_stake(verdict, clearance)

  // Only the last resort leaves a clearance in doubt, and its targets all make a standard staff.
  if not case.holds(verdict, clearance) {
    prove advise(case, spares, chosen: chosen) is :save(:rework_anyway, _)
    prove routes.is_target(case, :rework_anyway, size_in(watch, case.dimension))

    // Its other sizes are as drawn too, or the cut would need approval.
    prove every d: Dimension {
      if d.part == :staff and d != case.dimension {
        case.drawing.limits(d).covers(case.span(verdict, d))
      }
    }

    prove not clearance.involves(case.dimension)
    prove case.in_doubt(verdict).has(clearance)
    prove is_let_off
  }

  sum_le(chain, link => least(link, case.span(verdict, link.dimension)), link => share(watch, link))
  sum_le(chain, link => share(watch, link), link => most(link, case.span(verdict, link.dimension)))
}

fn is_added_in(clearance: Clearance, dimension: Dimension) -> Bool {
  clearance.chain().any(link => link.dimension == dimension and link.is_added)
}

// The watch in which each unknown size makes this clearance as tight as it could be, or as loose.
fn extreme_watch(case: Case, verdict: Verdict, clearance: Clearance, is_tight: Bool) -> Watch {
  Map.of(Dimension.all, d => {
    span = case.span(verdict, d)
    (d, Microns(if is_added_in(clearance, d) == is_tight { span.low } else { span.high }))
  })
}

// Whether the watch agrees with all that's known, and has a clearance that's affected and is
// outside its limits.
spec fn is_misfit(case: Case, verdict: Verdict, watch: Watch, clearance: Clearance) -> Bool {
  needs = case.drawing.needs(clearance)
  (every d: Dimension { could_be(case, verdict, d, size_in(watch, d)) })
    and is_affected(case, watch, clearance)
    and not needs.low <= clearance.chain().sum(link => share(watch, link)) <= needs.high
}

// The pass is no stricter than the worst case. A verdict fails only if some watch really would.
pub proof fn a_verdict_fails_only_if_a_watch_could(case: Case, verdict: Verdict, scope: Scope) {
  claim case.works(verdict, scope: scope) or any clearance: Clearance {
    (scope == :all_at_stake or clearance.involves(case.dimension))
      and any watch: Watch { is_misfit(case, verdict, watch, clearance) }
  }

  if Clearance.all.first_where(c => case.is_failing(verdict, c, scope: scope)) is some(clearance) {
    is_tight = case.gap(verdict, clearance).low < case.drawing.needs(clearance).low
    watch = extreme_watch(case, verdict, clearance, is_tight)
    a_gap_is_reached(case, verdict, watch, clearance, is_tight)
    what_is_at_stake_is_affected(case, verdict, watch, clearance)
    prove is_misfit(case, verdict, watch, clearance)
  }
}

proof fn what_is_at_stake_is_affected(case: Case, verdict: Verdict, watch: Watch, c: Clearance) {
  require every d: Dimension { could_be(case, verdict, d, size_in(watch, d)) }
  claim if case.is_at_stake(verdict, c) { is_affected(case, watch, c) }

  prove every d: Dimension {
    if d != case.dimension and is_as_drawn(case, d, size_in(watch, d)) {
      case.drawing.limits(d).covers(case.span(verdict, d))
    }
  }
}

proof fn a_gap_is_reached(
  case: Case,
  verdict: Verdict,
  watch: Watch,
  clearance: Clearance,
  is_tight: Bool,
) {
  require identical(watch, extreme_watch(case, verdict, clearance, is_tight))

  spec chain = clearance.chain()
  spec gap = case.gap(verdict, clearance)
  claim every d: Dimension { could_be(case, verdict, d, size_in(watch, d)) }
  claim chain.sum(link => share(watch, link)) == if is_tight { gap.low } else { gap.high }

  prove every d: Dimension {
    span = case.span(verdict, d)
    size_in(watch, d) == if is_added_in(clearance, d) == is_tight { span.low } else { span.high }
  }

  if is_tight {
    sum_same(
      chain,
      link => share(watch, link),
      link => least(link, case.span(verdict, link.dimension)),
    )
  } else {
    sum_same(
      chain,
      link => share(watch, link),
      link => most(link, case.span(verdict, link.dimension)),
    )
  }
}

// Every size that a rework may end at takes metal off, and no more than the finish allows, since
// the staff was made. Only the roller's shoulder, which faces down, measures more after a cut.
pub proof fn a_rework_only_removes_metal(case: Case, spares: [Spare], chosen: Route?, size: Int) {
  require advise(case, spares, chosen: chosen) is :save(_, :rework(target))
    and target.low <= size <= target.high
  claim if case.dimension == :roller_shoulder { size > case.size } else { size < case.size }
  claim case.finish != :plated
  claim if case.finish == :hardened {
    (size - case.size).abs() <= case.drawing.lapping_allowance
      and (size - (case.made else case.size)).abs() <= case.drawing.lapping_allowance
  }

  // Each size in the target was offered by the route that's advised.
  if advise(case, spares, chosen: chosen) is :save(route, _) {
    prove routes.is_target(case, route, size)
  }
}

// Unless it's paired, a staff needs approval just if any of its sizes would end up outside its
// drawing, on either side. That may be one that was only measured along the way.
pub proof fn no_off_size_staff_goes_in_unapproved(
  case: Case,
  spares: [Spare],
  chosen: Route?,
  route: Route,
  verdict: Verdict,
  watch: Watch,
) {
  require not is_as_drawn(case, case.dimension, case.size)
  require advise(case, spares, chosen: chosen) is :save(taken, advised)
    and taken == route
    and identical(advised, verdict)
  require every d: Dimension { could_be(case, verdict, d, size_in(watch, d)) }

  spec is_off_size = any d: Dimension {
    d.part == :staff and not is_as_drawn(case, d, size_in(watch, d))
  }

  claim case.needs_approval(verdict) == (verdict is not :pair(_) and is_off_size)
  claim if route is :as_is | :part_way { case.needs_approval(verdict) }

  // A target is all on one route, so it's wholly within the drawing or wholly outside.
  prove if verdict is :rework(target) {
    routes.is_target(case, route, target.low)
      and routes.is_target(case, route, size_in(watch, case.dimension))
      and routes.is_target(case, route, target.high)
  }

  prove every d: Dimension {
    case.drawing.limits(d).covers(case.span(verdict, d)) == is_as_drawn(case, d, size_in(watch, d))
  }
}

// Once approval has been refused, a staff is saved only by a pairing, or by a cut that leaves every
// size of it within its drawing. Nor is anyone sent to measure for anything else.
pub proof fn a_refusal_stands(case: Case, spares: [Spare], chosen: Route?) {
  require case.is_refused
  claim match advise(case, spares, chosen: chosen) {
    :save(_, verdict) => not case.needs_approval(verdict)
    :ask(route, _) =>
      route == :pair or (route is :rework | :rework_anyway and is_otherwise_as_drawn(case))
    :scrap => true
  }

  if advise(case, spares, chosen: chosen) is :save(route, verdict) {
    only_standard_cuts_are_left(case, spares, route, verdict)
  }
}

proof fn only_standard_cuts_are_left(case: Case, spares: [Spare], route: Route, verdict: Verdict) {
  require case.is_refused
  claim if routes.is_possible(case, spares, route, verdict) { not case.needs_approval(verdict) }

  // Neither end of the target needs approval, so nothing between them does.
  if verdict is :rework(target) and routes.is_possible(case, spares, route, verdict) {
    prove routes.is_target(case, route, target.low) and routes.is_target(case, route, target.high)
    prove every d: Dimension {
      if d.part == :staff {
        case.drawing.limits(d).covers(case.span(:rework(exactly(target.low)), d))
          and case.drawing.limits(d).covers(case.span(:rework(exactly(target.high)), d))
      }
    }
  }
}

// Whether the finish allows a cut to this size, and it stops at or before the drawing's far limit.
spec fn is_fair_cut(case: Case, size: Int) -> Bool {
  drawn = case.drawing.limits(case.dimension)
  is_toward_drawing = if case.dimension == :roller_shoulder {
    case.size < size <= drawn.high
  } else {
    drawn.low <= size < case.size
  }

  is_toward_drawing and match case.finish {
    :soft => true
    :hardened => ((case.made else case.size) - case.size).abs() + (size - case.size).abs()
      <= case.drawing.lapping_allowance
    :plated => false
  }
}

// Whether the verdict is one of the ways to save a staff. A cut is to exactly `size`. After a
// refusal, a spare that's no mate would only be a way to use the staff as it is.
spec fn is_on_offer(case: Case, spares: [Spare], verdict: Verdict, size: Microns) -> Bool {
  match verdict {
    :as_is => not case.is_refused
    :pair(spare) => (any kept in spares { identical(kept, spare) })
      and (if case.is_refused { is_mate(case, spare.part) })
    :rework(target) => target == exactly(size)
      and is_fair_cut(case, size)
      and (if case.is_refused {
        is_as_drawn(case, case.dimension, size) and is_otherwise_as_drawn(case)
      })
    :scrap => false
  }
}

// Scrapping is advised only if no unskipped measurements, of the movement or of a spare, could save
// the staff: not as it is, nor with any spare in the drawer, nor by any cut toward its drawing.
pub proof fn nothing_usable_is_scrapped(
  case: Case,
  later: Case,
  spares: [Spare],
  chosen: Route?,
  verdict: Verdict,
  outcome: Verdict,
  size: Microns,
) {
  require advise(case, spares, chosen: chosen) == :scrap
  require follows(later, case) and becomes(case, verdict, outcome)
  require is_on_offer(case, spares, verdict, size)
  claim not later.works(outcome)

  closed_routes_stay_closed(case, later, spares, verdict, outcome, size)
}

// That takes a blank to be within its limits. If a spare would save a scrapped staff once its
// blanks were filled in with any sizes at all, it's among those that the scrap's warning is made
// from.
pub proof fn no_unmeasured_spare_is_overlooked(
  case: Case,
  spares: [Spare],
  chosen: Route?,
  spare: Spare,
  measured: Spare,
) {
  require advise(case, spares, chosen: chosen) == :scrap
  require (any kept in spares { identical(kept, spare) }) and is_mate(case, spare.part)
  require measured.part == spare.part and every d: Dimension {
    if spare.sizes.has(d) { measured.sizes.get(d) == spare.sizes.get(d) }
  }

  require case.works(:pair(measured))
  claim unmeasured_spares(case, spares).has(spare)

  // The spare fails some chain that it would pass once measured, so that chain has a blank.
  hopeless_stays_hopeless(case, case, :pair(spare), :pair(spare), :all_at_stake)
  if Clearance.all.first_where(c => case.is_failing(:pair(spare), c)) is some(clearance) {
    the_same_spans_fail_alike(case, :pair(spare), :pair(measured), clearance)
    prove any link in clearance.chain() {
      link.dimension.part == spare.part and not spare.sizes.has(link.dimension)
    }

    prove case.at_stake(:pair(spare)).has(clearance)
    prove any d: Dimension { blanks_in(spare, case.at_stake(:pair(spare))).has(d) }
  }
}

// Whether every other size of the staff that was measured is within the drawing.
spec fn is_otherwise_as_drawn(case: Case) -> Bool {
  every d: Dimension {
    if d.part == :staff and d != case.dimension and case.answers.get(d) is some(:measured(read)) {
      is_as_drawn(case, d, read)
    }
  }
}

// If a cut could make a standard staff of it, it's scrapped only for a clearance that shares the
// dimension, and that no unskipped measurements could show to hold along with the others that do.
pub proof fn no_staff_is_scrapped_for_another_parts_fault(
  case: Case,
  later: Case,
  spares: [Spare],
  chosen: Route?,
  size: Microns,
) {
  require advise(case, spares, chosen: chosen) == :scrap and follows(later, case)
  require is_fair_cut(case, size) and is_as_drawn(case, case.dimension, size)
  require is_otherwise_as_drawn(case)
  claim any clearance: Clearance {
    clearance.involves(case.dimension) and not later.holds(:rework(exactly(size)), clearance)
  }

  cut = Verdict.rework(exactly(size))
  prove routes.is_target(case, :rework_anyway, size)
  hopeless_stays_hopeless(case, later, cut, cut, :shared_only)
}

// A staff is saved with a clearance in doubt only where it would otherwise be scrapped, whatever
// route the machinist has chosen.
pub proof fn a_doubt_is_left_only_in_place_of_scrap(
  case: Case,
  later: Case,
  spares: [Spare],
  chosen: Route?,
  verdict: Verdict,
  outcome: Verdict,
  size: Microns,
) {
  require advise(case, spares, chosen: chosen) is :save(_, advised) and not case.works(advised)
  require follows(later, case) and becomes(case, verdict, outcome)
  require is_on_offer(case, spares, verdict, size)
  claim not later.works(outcome)

  closed_routes_stay_closed(case, later, spares, verdict, outcome, size)
}

// The order of preference, from the best. It goes by what's done to the staff, and not by its
// route.
spec fn preference(case: Case, verdict: Verdict) -> Int {
  match verdict {
    :rework(target) => if is_as_drawn(case, case.dimension, target.low) { 1 } else { 4 }
    :as_is => 2
    :pair(_) => 3
    :scrap => 5
  }
}

// Unless the machinist chooses otherwise, a staff is saved one way only if no unskipped
// measurements could save it in a better one.
pub proof fn no_better_way_is_passed_over(
  case: Case,
  later: Case,
  spares: [Spare],
  route: Route,
  advised: Verdict,
  verdict: Verdict,
  outcome: Verdict,
  size: Microns,
) {
  require advise(case, spares) is :save(taken, saving)
    and taken == route
    and identical(saving, advised)
  require follows(later, case) and becomes(case, verdict, outcome)
  require is_on_offer(case, spares, verdict, size)
  require preference(case, verdict) < preference(case, advised)
  claim not later.works(outcome)

  routes_are_in_order(case, spares, route, advised)
  closed_routes_stay_closed(case, later, spares, verdict, outcome, size)
}

proof fn routes_are_in_order(case: Case, spares: [Spare], route: Route, verdict: Verdict) {
  require routes.is_possible(case, spares, route, verdict)
  claim preference(case, verdict) == if route == :rework_anyway { 1 } else { Int(route) + 1 }
}

proof fn closed_routes_stay_closed(
  case: Case,
  later: Case,
  spares: [Spare],
  verdict: Verdict,
  outcome: Verdict,
  size: Microns,
) {
  require follows(later, case) and becomes(case, verdict, outcome)
  require is_on_offer(case, spares, verdict, size)
  require is_hopeless(case, spares, :rework)
  require if preference(case, verdict) >= 2 { is_hopeless(case, spares, :as_is) }
  require if preference(case, verdict) >= 3 { is_hopeless(case, spares, :pair) }
  require if preference(case, verdict) >= 4 { is_hopeless(case, spares, :part_way) }
  claim not later.works(outcome)

  prove if verdict is :rework(_) {
    route: Route = if is_as_drawn(case, case.dimension, size) { :rework } else { :part_way }
    routes.is_target(case, route, size)
  }

  if verdict is :pair(spare) and not is_mate(case, spare.part) {
    only_a_mate_can_help(case, later, spare, outcome)
    hopeless_stays_hopeless(case, later, :as_is, :as_is, :all_at_stake)
  } else {
    prove is_given_up(case, verdict, :all_at_stake) by { cases verdict }
    hopeless_stays_hopeless(case, later, verdict, outcome, :all_at_stake)
  }
}

// If a spare that's no mate comes to work, the staff works without it.
proof fn only_a_mate_can_help(case: Case, later: Case, spare: Spare, outcome: Verdict) {
  require follows(later, case) and becomes(case, :pair(spare), outcome)
  require not is_mate(case, spare.part)
  claim if later.works(outcome) { later.works(:as_is) }

  prove every c: Clearance {
    if later.is_failing(:as_is, c) { later.is_failing(outcome, c) }
  } by {
    answers_never_break_a_chain(case, later, c)

    // A chain that fails has none of this spare's sizes, or the spare would be a mate.
    prove if later.is_failing(:as_is, c) {
      every link in c.chain() { link.dimension.part != spare.part }
    }

    the_same_spans_fail_alike(later, outcome, :as_is, c)
  }
}

proof fn the_same_spans_fail_alike(case: Case, one: Verdict, other: Verdict, c: Clearance) {
  spec chain = c.chain()
  spec are_same = every link in chain {
    case.span(one, link.dimension) == case.span(other, link.dimension)
  }

  claim if are_same { case.is_failing(one, c) == case.is_failing(other, c) }

  // The same spans add up to the same gap, at each of its ends.
  if are_same {
    prove chain.sum(link => least(link, case.span(one, link.dimension)))
      == chain.sum(link => least(link, case.span(other, link.dimension)))
    prove chain.sum(link => most(link, case.span(one, link.dimension)))
      == chain.sum(link => most(link, case.span(other, link.dimension)))
  }
}

// Of all the tickets of any one staff, there's just one that isn't Replaced.
pub proof fn a_staff_has_one_live_ticket(workshop: Workshop, ticket: Ticket) {
  require workshop.tickets.has(ticket)

  spec tickets = workshop.tickets
  claim any at in 0..tickets.size { is_live_for(workshop, ticket, at) }
  claim every one in 0..tickets.size {
    every other in 0..one {
      not (is_live_for(workshop, ticket, one) and is_live_for(workshop, ticket, other))
    }
  }

  if tickets.filter(it => it.staff() == ticket.staff()).max_by(it => it.number) is some(latest) {
    prove workshop.state(latest) != :replaced
  }
}

spec fn is_live_for(workshop: Workshop, ticket: Ticket, at: Int) -> Bool {
  0 <= at < workshop.tickets.size
    and workshop.tickets[at].staff() == ticket.staff()
    and workshop.state(workshop.tickets[at]) != :replaced
}

// If a ticket has the verdict that was advised for its case, its cut keeps within the allowance,
// counted from the size on its staff's first ticket. And it needs no approval if any earlier ticket
// of that staff's was refused it.
pub proof fn later_tickets_keep_to_earlier_ones(
  workshop: Workshop,
  earlier: Ticket,
  later: Ticket,
  spares: [Spare],
  chosen: Route?,
  size: Int,
) {
  require any ticket in workshop.tickets { identical(ticket, earlier) }
  require any ticket in workshop.tickets { identical(ticket, later) }
  require later.staff() == earlier.staff() and later.number > earlier.number
  require advise(later.case, spares, chosen: chosen) is :save(_, advised)
    and identical(advised, later.verdict)
  claim if earlier.case.finish == :hardened
      and earlier.case.made is none
      and later.verdict is :rework(target)
      and target.has(size) {
    (size - earlier.case.size).abs() <= later.case.drawing.lapping_allowance
  }

  claim if any step in earlier.steps { step.event is :refused(_) } {
    not later.case.needs_approval(later.verdict)
  }

  if later.verdict is :rework(target) and target.has(size) {
    a_rework_only_removes_metal(later.case, spares, chosen, size)
  }

  if later.case.is_refused { a_refusal_stands(later.case, spares, chosen) }
}

// No interview can be offered a spare that has been fitted.
pub proof fn a_fitted_spare_is_gone(workshop: Workshop, ticket: Ticket, id: Int) {
  require (any logged in workshop.tickets { identical(logged, ticket) })
    and ticket.is_fitted()
    and ticket.promises(id)
  claim every spare in workshop.spares { spare.id != id }
  claim every spare in workshop.free_spares() { spare.id != id }
}
