// The two ways in which a staff's earlier tickets narrow its advice, and when each is to blame.
import ./case { Case, Verdict }
import ./routes { Route, route_of, standing }

pub type Restriction = lapping | refusal

fn is_restricted(case: Case, restriction: Restriction) -> Bool {
  match restriction {
    :lapping => case.finish == :hardened and case.lost() > 0
    :refusal => case.is_refused
  }
}

fn without(case: Case, restriction: Restriction) -> Case {
  match restriction {
    :lapping => Case { ..case, made: none }
    :refusal => Case { ..case, is_refused: false }
  }
}

// Those without which the outcome would be different. It may take lifting both to change it.
pub fn to_blame<T: Equal>(case: Case, outcome: pure fn(Case) -> T) -> List<Restriction> {
  present = Restriction.all.filter(restriction => is_restricted(case, restriction))
  if present.is_empty() { return [] }
  actual = outcome(case)
  alone = present.filter(restriction => outcome(without(case, restriction)) != actual)
  if not alone.is_empty() or present.size == 1 { return alone }
  if outcome(without(without(case, :lapping), :refusal)) != actual { present } else { [] }
}

// How a route stands, apart from its nearest miss or its next question.
type Prospect = works(Verdict) | open | closed

fn prospect(case: Case, route: Route) -> Prospect {
  // Neither restriction touches a pairing, so the drawer doesn't matter.
  match standing(case, [], route) {
    :works(verdict) => :works(verdict)
    :open(_, _) => :open
    :closed(_) => :closed
  }
}

pub fn behind_route(case: Case, route: Route) -> List<Restriction> {
  to_blame(case, tried => prospect(tried, route))
}

// Those that narrowed the verdict's own cut, or closed a better route. A ticket doesn't keep the
// drawer, so this goes by the case alone, and is the same on the ticket as in the interview.
pub fn behind_verdict(case: Case, verdict: Verdict) -> List<Restriction> {
  own = route_of(case, verdict)
  found = Route.all.flat_map(route => {
    if own is some(taken) and Int(route) >= Int(taken) {
      return if route == taken { behind_route(case, route) } else { [] }
    }

    to_blame(case, tried => prospect(tried, route) == :closed)
  })

  Restriction.all.filter(restriction => found.has(restriction))
}
