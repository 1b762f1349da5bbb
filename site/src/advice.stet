// The next thing to tell the machinist: a measurement to take, or a verdict.
import ./case { Case, Spare, SpareSize, Verdict }
import ./questions { Question, is_given_up, question_about }
import ./routes { Route, candidates, is_mate, is_possible, standing }
import ./samples { is_sample }

// `route` is what the measurement could open up, or how the verdict is carried out.
pub type Advice = ask(route: Route, Question) | save(route: Route, Verdict) | scrap

// The route whose sums explain the advice. A staff is scrapped because it doesn't work as it is.
pub fn Advice.route(self) -> Route {
  match self {
    :ask(route, _) | :save(route, _) => route
    :scrap => :as_is
  }
}

pub spec fn is_hopeless(case: Case, spares: [Spare], route: Route) -> Bool {
  every verdict in candidates(case, spares, route) { is_given_up(case, verdict, route.scope) }
}

// Follows the best route that isn't closed, unless the machinist has chosen another that works.
pub fn advise(case: Case, spares: [Spare], chosen: Route? = none) -> Advice {
  claim never panics
  claim terminates

  claim match result {
    :ask(route, Question { dimension, spare: some(spare) }) => route == :pair
      and spares.has(spare)
      and dimension.part == spare.part
      and not spare.sizes.has(dimension)
      and not case.skipped_blanks.has(SpareSize { id: spare.id, dimension })
    :ask(_, Question { dimension, spare: none }) =>
      not case.answers.has(dimension) and dimension != case.dimension
    :save(route, verdict) =>
      is_possible(case, spares, route, verdict) and case.works(verdict, scope: route.scope)
    :scrap => true
  }

  // Nobody is sent to measure for a route that has nothing to try.
  claim if result is :ask(route, _) {
    any verdict: Verdict { is_possible(case, spares, route, verdict) }
  }

  // A made-up spare is never chosen over one of the workshop's own that works.
  claim if result is :save(_, :pair(spare)) and is_sample(spare) {
    every own in spares {
      is_sample(own) or not is_mate(case, own.part) or not case.works(:pair(own))
    }
  }

  // No route is passed over while it could still work, except for the machinist's choice, which
  // can't be the last resort.
  claim every better: Route {
    is_hopeless(case, spares, better) or match result {
      :ask(route, _) => Int(route) <= Int(better)
      :save(route, _) => Int(route) <= Int(better) or (chosen == route and route != :rework_anyway)
      :scrap => false
    }
  }

  if chosen is some(route)
      and route.can_be_chosen
      and standing(case, spares, route) is :works(verdict) {
    return :save(route, verdict)
  }

  for route in Route.all {
    match standing(case, spares, route) {
      :works(verdict) => return :save(route, verdict)
      :open(verdict, dimension) => return :ask(route, question_about(verdict, dimension))
      :closed(_) => {}
    }
  }

  :scrap
}
