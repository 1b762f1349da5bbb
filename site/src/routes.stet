// The ways to save a staff, and how each of them stands on what's known so far.
import ./case { Case, Scope, Spare, Verdict }
import ./microns { Microns, Span, exactly }
import ./movement { Clearance, Dimension, Part, SizeLimits }
import ./questions { could_work, is_given_up, is_worth_asking, next_question }
import ./samples { is_sample }

// What's done with the staff, as the page's tabs and forecasts name it.
pub table Way | label: Str {
  rework      | "Rework"
  as_is       | "As is"
  pair        | "Pair"
  part_way    | "Part way"
}

// The best comes first. A rework leaves a standard part, approval uses up nothing, and a pairing
// uses up a spare. A cut that stops short of the drawing needs both the work and the approval.
//
// `rework_anyway` is the last resort: to make a standard staff for a faulty movement, which has to
// be put right. So it answers only for the clearances that the cut affects, and has to wait until
// every other route is ruled out. An interview saves its chosen route by these names.
pub table Route | way: Way  | scope: Scope  | can_be_chosen: Bool {
  rework        | :rework   | :all_at_stake | true
  as_is         | :as_is    | :all_at_stake | true
  pair          | :pair     | :all_at_stake | true
  part_way      | :part_way | :all_at_stake | true
  rework_anyway | :rework   | :shared_only  | false
}

// A closed route has its nearest miss, if there was anything to try.
pub type Standing = works(Verdict) | open(Verdict, question: Dimension) | closed(nearest: Verdict?)

// The verdict whose sums show why the route stands as it does.
pub fn Standing.verdict(self) -> Verdict? {
  match self {
    :works(verdict) | :open(verdict, _) => verdict
    :closed(nearest) => nearest
  }
}

// Whether the route may leave the staff at this size.
pub fn is_target(case: Case, route: Route, size: Int) -> Bool {
  limits = case.drawing.limits(case.dimension)
  target = Microns.of(size) else return false
  case.can_cut_to(target) and not case.is_barred(:rework(exactly(target))) and match route {
    :rework => limits.has(size)
    :part_way => limits.high < size < case.size or case.size < size < limits.low
    :rework_anyway => limits.has(size) and not case.needs_approval(:rework(exactly(target)))
    :as_is | :pair => false
  }
}

// The route by which a verdict was reached, which its ticket doesn't keep.
pub fn route_of(case: Case, verdict: Verdict) -> Route? {
  match verdict {
    :rework(target) => {
      if not case.drawing.limits(case.dimension).covers(target) { return :part_way }
      if case.works(verdict) { :rework } else { :rework_anyway }
    }
    :as_is => :as_is
    :pair(_) => :pair
    :scrap => none
  }
}

// Whether changing the part could help. It has to share a chain with the off-size dimension, or be
// in one that fails because another size is outside the drawing too.
pub fn is_mate(case: Case, part: Part) -> Bool {
  Clearance.all.any(clearance => {
    clearance.chain().any(link => link.dimension.part == part)
      and (clearance.involves(case.dimension) or case.is_failing(:as_is, clearance))
  })
}

// Whether the workshop could carry out the verdict by this route, leaving the clearances aside.
pub spec fn is_possible(case: Case, spares: [Spare], route: Route, verdict: Verdict) -> Bool {
  match verdict {
    :rework(target) => every size in target.low..=target.high { is_target(case, route, size) }
    :as_is => route == :as_is and not case.is_refused
    :pair(spare) => route == :pair and spares.has(spare) and is_mate(case, spare.part)
    :scrap => false
  }
}

// Everything that the route could try, with a rework for each single size.
pub fn candidates(case: Case, spares: [Spare], route: Route) -> List<Verdict> {
  claim every verdict in result { is_possible(case, spares, route, verdict) }
  claim if route == :as_is and not case.is_refused { result.has(:as_is) }
  claim every spare in spares {
    if route == :pair and is_mate(case, spare.part) {
      any verdict in result { identical(verdict, Verdict.pair(spare)) }
    }
  }

  claim every size: Microns {
    if is_target(case, route, size) { result.has(:rework(exactly(size))) }
  }

  match route {
    :as_is => if case.is_barred(:as_is) { [] } else { [:as_is] }
    :pair => {
      mates = Part.all.filter(part => is_mate(case, part))
      spares.filter(spare => mates.has(spare.part)).map(spare => Verdict.pair(spare))
    }
    :rework | :part_way | :rework_anyway => cuts(case, route)
  }
}

fn cuts(case: Case, route: Route) -> List<Verdict> {
  limits = case.drawing.limits(case.dimension)
  var found = List<Verdict>()
  for size in min(limits.low, case.size)..=max(limits.high, case.size) {
    if is_target(case, route, size) { found.push(:rework(exactly(size))) }
  }

  found
}

// The microns to spare in the tightest clearance. A cut can only change those that the off-size
// dimension is in, but a spare is judged by all that are at stake.
pub fn margin(case: Case, verdict: Verdict) -> Int {
  claim if verdict is :pair(_) and case.works(verdict) { result >= 0 }

  weighed = if verdict is :pair(_) {
    case.at_stake(verdict)
  } else {
    Clearance.all.filter(clearance => clearance.involves(case.dimension))
  }

  margins = weighed.map(clearance => {
    (gap, needs) = (case.gap(verdict, clearance), case.drawing.needs(clearance))
    min(gap.low - needs.low, needs.high - gap.high)
  })

  margins.min() else never  // Every dimension is in some chain.
}

// Stretches a rework's target as far as it can go each way, since nobody can cut to one micron.
fn widened(case: Case, route: Route, take target: SizeLimits) -> SizeLimits {
  while is_target(case, route, target.low - 1) {
    wider = Span { ..target, low: target.low - 1 }
    if not case.works(:rework(wider), scope: route.scope) { break }
    target = wider
  }

  while is_target(case, route, target.high + 1) {
    wider = Span { ..target, high: target.high + 1 }
    if not case.works(:rework(wider), scope: route.scope) { break }
    target = wider
  }

  target
}

// The order in which a route's candidates are taken, asked about, or named as its nearest miss: the
// most room first, and of equals the spare that was added first. A sample is made up, so one that
// works goes last, behind any of the workshop's own spares that does.
fn rank(case: Case, verdict: Verdict) -> (Bool, Int) {
  room = margin(case, verdict)
  is_working_sample = room >= 0 and verdict is :pair(spare) and is_sample(spare)
  (is_working_sample, -room)
}

pub fn standing(case: Case, spares: [Spare], route: Route) -> Standing {
  claim match result {
    :works(verdict) =>
      is_possible(case, spares, route, verdict) and case.works(verdict, scope: route.scope)
    :open(verdict, question) => is_possible(case, spares, route, verdict)
      and could_work(case, verdict, scope: route.scope)
      and is_worth_asking(case, verdict, question, route.scope)
    :closed(_) => every verdict in candidates(case, spares, route) {
      is_given_up(case, verdict, route.scope)
    }
  }

  claim if result is :works(:pair(spare)) and is_sample(spare) {
    every verdict in candidates(case, spares, route) {
      if verdict is :pair(own) and not is_sample(own) { not case.works(verdict) }
    }
  }

  var ranked = candidates(case, spares, route)
  ranked.sort_by(verdict => rank(case, verdict))

  // Only samples that work come after one that does.
  prove every later in 0..ranked.size {
    every earlier in 0..later {
      if rank(case, ranked[earlier]).0 { rank(case, ranked[later]).0 }
    }
  }

  if ranked.first_where(verdict => case.works(verdict, scope: route.scope)) is some(best) {
    :rework(target) = best else return :works(best)
    return :works(:rework(widened(case, route, target)))
  }

  for verdict in ranked {
    if next_question(case, verdict, scope: route.scope) is some(question) {
      return :open(verdict, question)
    }
  }

  :closed(ranked.first())
}
