// Says how each route stands, and why.
import ./case { Case }
import ./questions { question_about }
import ./restrictions { behind_route }
import ./routes { Route, Standing }
import ./words { asked_for, capitalized, headline, notes, restriction_note, spare_name }

pub fn reason(case: Case, route: Route, standing: Standing) -> Text {
  said = plain_reason(case, route, standing)

  // These have said already what's to blame.
  if standing == :closed(none) and route != :part_way { return said }
  ([said] + notes(case, behind_route(case, route))).join(" ")
}

// What has to be said of a route that works, or might, besides its verdict.
table proviso(route: Route) -> Str {
  :rework or :as_is or :pair or :part_way => ""
  :rework_anyway                          => " The movement would still have to be put right, so this is advised only if no other route works."
}

fn plain_reason(case: Case, route: Route, standing: Standing) -> Text {
  match standing {
    :works(verdict) => "{headline(case, verdict)}.{proviso(route)}"
    :open(verdict, dimension) => {
      subject = match verdict {
        :rework(target) => "A cut to {target.label()}"
        :pair(spare) => capitalized(spare_name(spare))
        :as_is | :scrap => "The staff as it is"
      }

      "{subject} might work. The {asked_for(question_about(verdict, dimension))} would help to tell.{proviso(route)}"
    }
    :closed(some(:rework(target))) => {
      reach = if route == :part_way { "short of" } else { "to within" }
      "No cut {reach} the drawing is sure to satisfy every clearance. The nearest miss is {target.label()}."
    }
    :closed(some(:pair(spare))) =>
      "No free spare is sure to work. The nearest miss is {spare_name(spare)}."
    :closed(some(_)) => "No measurement that's left could show that every clearance holds."
    :closed(none) if route == :pair =>
      "The drawer has no free spare that shares a chain with this dimension."
    :closed(none) if route == :as_is => restriction_note(case, :refusal)
    :closed(none) if route == :part_way => "No cut short of the drawing is allowed."
    :closed(none) => why_no_cut(case)
  }
}

fn why_no_cut(case: Case) -> Text {
  nearest = case.size - case.drawing.limits(case.dimension).excess(case.size)
  depth = case.depth_of_cut(nearest)
  if depth < 0 {
    return "It's short of metal by {-depth} µm, and cutting can't add any."
  }

  if case.finish == :plated {
    return "It's plated, and a cut would break through the plating."
  }

  if case.can_cut_to(nearest) {
    return "Another of its sizes is outside the drawing too. {restriction_note(case, :refusal)}"
  }

  if case.lost() > 0 {
    return "It's hardened, and it takes {depth} µm to reach the drawing. {restriction_note(case, :lapping)}"
  }

  "It's hardened, so only {case.drawing.lapping_allowance} µm can come off, and it takes {depth} µm to reach the drawing."
}
