// The terms in which the guarantees are stated. They're about real parts and not about spans, and
// some look like copies of the code. Keep them apart from it, or one slip would change both.
import ../case { Case, Spare, SpareSize, Verdict }
import ../microns { Microns, exactly }
import ../movement { Clearance, Dimension, Link }
import ../routes { is_mate }

// A real watch, in which every dimension has just one size.
pub type Watch = Map<Dimension, Microns>

pub spec fn size_in(watch: Watch, dimension: Dimension) -> Int { watch.get(dimension) else 0 }

pub spec fn share(watch: Watch, link: Link) -> Int {
  if link.is_added { size_in(watch, link.dimension) } else { -size_in(watch, link.dimension) }
}

pub spec fn is_as_drawn(case: Case, dimension: Dimension, size: Int) -> Bool {
  case.drawing.limits(dimension).low <= size <= case.drawing.limits(dimension).high
}

// Whether every other size of the staff that was measured is within the drawing.
pub spec fn is_otherwise_as_drawn(case: Case) -> Bool {
  every d: Dimension {
    if d.part == :staff and d != case.dimension and case.answers.get(d) is some(:measured(read)) {
      is_as_drawn(case, d, read)
    }
  }
}

// Whether a dimension could have this size in the finished watch: it's what was measured or cut,
// and otherwise anything that the drawing allows.
pub spec fn could_be(case: Case, verdict: Verdict, dimension: Dimension, size: Int) -> Bool {
  if dimension == case.dimension {
    if verdict is :rework(target) { target.low <= size <= target.high } else { size == case.size }
  } else if verdict is :pair(spare) and spare.part == dimension.part {
    if spare.sizes.get(dimension) is some(read) {
      size == read
    } else {
      is_as_drawn(case, dimension, size)
    }
  } else if case.answers.get(dimension) is some(:measured(read)) {
    size == read
  } else {
    is_as_drawn(case, dimension, size)
  }
}

pub spec fn is_affected(case: Case, watch: Watch, clearance: Clearance) -> Bool {
  any link in clearance.chain() {
    link.dimension == case.dimension
      or not is_as_drawn(case, link.dimension, size_in(watch, link.dimension))
  }
}

// Whether the watch agrees with all that's known, and has a clearance that's affected and is
// outside its limits.
pub spec fn is_misfit(case: Case, verdict: Verdict, watch: Watch, clearance: Clearance) -> Bool {
  needs = case.drawing.needs(clearance)
  (every d: Dimension { could_be(case, verdict, d, size_in(watch, d)) })
    and is_affected(case, watch, clearance)
    and not needs.low <= clearance.chain().sum(link => share(watch, link)) <= needs.high
}

// Whether `later` is the same case after more questions, with any new readings within their limits.
pub spec fn follows(later: Case, case: Case) -> Bool {
  identical(later, Case { ..case, answers: later.answers }) and every d: Dimension {
    if case.answers.has(d) {
      later.answers.get(d) == case.answers.get(d)
    } else if later.answers.get(d) is some(:measured(size)) {
      case.drawing.limits(d).has(size)
    }
  }
}

// Whether `later` could be this spare after more questions: it keeps the sizes that it had, and any
// new one wasn't skipped and is within its limits.
pub spec fn could_measure_as(case: Case, spare: Spare, later: Spare) -> Bool {
  later.id == spare.id and later.part == spare.part and every d: Dimension {
    if spare.sizes.has(d) or case.skipped_blanks.has(SpareSize { id: spare.id, dimension: d }) {
      later.sizes.get(d) == spare.sizes.get(d)
    } else if later.sizes.get(d) is some(size) {
      case.drawing.limits(d).low <= size <= case.drawing.limits(d).high
    }
  }
}

// Whether `outcome` is the same verdict, apart from what has since been measured of its spare.
pub spec fn becomes(case: Case, verdict: Verdict, outcome: Verdict) -> Bool {
  if verdict is :pair(spare) {
    outcome is :pair(measured) and could_measure_as(case, spare, measured)
  } else {
    identical(outcome, verdict)
  }
}

// Whether the finish allows a cut to this size, and it stops at or before the drawing's far limit.
pub spec fn is_fair_cut(case: Case, size: Int) -> Bool {
  drawn = case.drawing.limits(case.dimension)
  is_toward_drawing = if case.dimension == :roller_shoulder {
    case.size < size <= drawn.high
  } else {
    drawn.low <= size < case.size
  }

  is_toward_drawing and match case.finish {
    :soft => true
    :hardened => ((case.made else case.size) - case.size).abs() + (size - case.size).abs()
      <= case.drawing.lapping_allowance
    :plated => false
  }
}

// Whether the verdict is one of the ways to save a staff. A cut is to exactly `size`. After a
// refusal, a spare that's no mate would only be a way to use the staff as it is.
pub spec fn is_on_offer(case: Case, spares: [Spare], verdict: Verdict, size: Microns) -> Bool {
  match verdict {
    :as_is => not case.is_refused
    :pair(spare) => (any kept in spares { identical(kept, spare) })
      and (if case.is_refused { is_mate(case, spare.part) })
    :rework(target) => target == exactly(size)
      and is_fair_cut(case, size)
      and (if case.is_refused {
        is_as_drawn(case, case.dimension, size) and is_otherwise_as_drawn(case)
      })
    :scrap => false
  }
}

// The order of preference, from the best. It goes by what's done to the staff, and not by its
// route.
pub spec fn preference(case: Case, verdict: Verdict) -> Int {
  match verdict {
    :rework(target) => if is_as_drawn(case, case.dimension, target.low) { 1 } else { 4 }
    :as_is => 2
    :pair(_) => 3
    :scrap => 5
  }
}
