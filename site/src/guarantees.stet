// What a workshop can rely on, stated about real parts and not about spans. None of this runs.
import ./advice { advise, is_hopeless }
import ./case { Case, StockPart, Verdict }
import ./chains { least, most }
import ./microns { Microns, exactly }
import ./movement { Clearance, Dimension, Link }
import ./questions {
  answers_never_break_a_chain, becomes, is_given_up, follows, hopeless_stays_hopeless,
}
import ./routes { Route, is_mate }

// A real watch, in which every dimension has just one size.
pub type Watch = Map<Dimension, Microns>

spec fn size_in(watch: Watch, dimension: Dimension) -> Int { watch.get(dimension) else 0 }

spec fn share(watch: Watch, link: Link) -> Int {
  if link.is_added { size_in(watch, link.dimension) } else { -size_in(watch, link.dimension) }
}

spec fn is_as_drawn(case: Case, dimension: Dimension, size: Int) -> Bool {
  case.drawing.limits(dimension).low <= size <= case.drawing.limits(dimension).high
}

// Whether a dimension could have this size in the finished watch: it's what was measured or cut,
// and otherwise anything that the drawing allows.
spec fn could_be(case: Case, verdict: Verdict, dimension: Dimension, size: Int) -> Bool {
  if dimension == case.dimension {
    if verdict is :rework(target) { target.low <= size <= target.high } else { size == case.size }
  } else if verdict is :pair(spare) and spare.part == dimension.part {
    if spare.sizes.get(dimension) is some(read) {
      size == read
    } else {
      is_as_drawn(case, dimension, size)
    }
  } else if case.answers.get(dimension) is some(:measured(read)) {
    size == read
  } else {
    is_as_drawn(case, dimension, size)
  }
}

// If the staff is saved, then whatever the unmeasured parts turn out to be, a clearance is within
// its limits if its chain has the off-size dimension, or any other that's outside the drawing.
pub proof fn a_saved_staff_fits(
  case: Case,
  stock: [StockPart],
  chosen: Route?,
  verdict: Verdict,
  watch: Watch,
  clearance: Clearance,
) {
  require advise(case, stock, chosen: chosen) is :save(_, advised) and identical(advised, verdict)
  require every d: Dimension { could_be(case, verdict, d, size_in(watch, d)) }
  require any link in clearance.chain() {
    link.dimension == case.dimension
      or not is_as_drawn(case, link.dimension, size_in(watch, link.dimension))
  }

  spec chain = clearance.chain()
  spec needs = case.drawing.needs(clearance)
  claim needs.low <= chain.sum(link => share(watch, link)) <= needs.high

  prove every d: Dimension {
    case.span(verdict, d).low <= size_in(watch, d) <= case.span(verdict, d).high
  }

  prove case.is_at_stake(verdict, clearance)
  prove case.holds(verdict, clearance)
  sum_le(chain, link => least(link, case.span(verdict, link.dimension)), link => share(watch, link))
  sum_le(chain, link => share(watch, link), link => most(link, case.span(verdict, link.dimension)))
}

// Every size that a rework may end at takes metal off, and no more than the finish allows. Only the
// roller's shoulder, which faces down, measures more after a cut.
pub proof fn a_rework_only_removes_metal(
  case: Case,
  stock: [StockPart],
  chosen: Route?,
  size: Int,
) {
  require advise(case, stock, chosen: chosen) is :save(_, :rework(target))
    and target.low <= size <= target.high
  claim if case.dimension == :roller_shoulder { size > case.size } else { size < case.size }
  claim case.finish != :plated
  claim if case.finish == :hardened { (size - case.size).abs() <= case.drawing.lapping_allowance }
}

// Unless it's paired, a staff that would end up outside its drawing needs approval, whichever side
// it's on. One that's cut to within its drawing doesn't.
pub proof fn no_off_size_staff_goes_in_unapproved(
  case: Case,
  stock: [StockPart],
  chosen: Route?,
  route: Route,
  verdict: Verdict,
  size: Int,
) {
  require not is_as_drawn(case, case.dimension, case.size)
  require advise(case, stock, chosen: chosen) is :save(taken, advised)
    and taken == route
    and identical(advised, verdict)
  require could_be(case, verdict, case.dimension, size)
  claim case.needs_approval(verdict)
    == (verdict is not :pair(_) and not is_as_drawn(case, case.dimension, size))
  claim case.needs_approval(verdict) == (route is :as_is | :part_way)
}

// Whether the finish allows a cut to this size, and it stops at or before the drawing's far limit.
spec fn is_fair_cut(case: Case, size: Int) -> Bool {
  drawn = case.drawing.limits(case.dimension)
  is_toward_drawing = if case.dimension == :roller_shoulder {
    case.size < size <= drawn.high
  } else {
    drawn.low <= size < case.size
  }

  is_toward_drawing and match case.finish {
    :soft => true
    :hardened => (size - case.size).abs() <= case.drawing.lapping_allowance
    :plated => false
  }
}

// Scrapping is advised only if no unskipped measurements, of the movement or of a spare, could save
// the staff: not as it is, nor with any spare in the drawer, nor by any cut toward its drawing.
pub proof fn nothing_usable_is_scrapped(
  case: Case,
  later: Case,
  stock: [StockPart],
  chosen: Route?,
  verdict: Verdict,
  outcome: Verdict,
  size: Microns,
) {
  require advise(case, stock, chosen: chosen) == :scrap
  require follows(later, case) and becomes(case, verdict, outcome)
  require match verdict {
    :as_is => true
    :pair(spare) => any part in stock { identical(part, spare) }
    :rework(target) => target == exactly(size) and is_fair_cut(case, size)
    :scrap => false
  }

  claim not later.works(outcome)

  prove is_hopeless(case, stock, :as_is)
  prove is_hopeless(case, stock, :pair)
  prove is_hopeless(case, stock, :rework)
  prove is_hopeless(case, stock, :part_way)
  prove if is_fair_cut(case, size) {
    routes.is_target(case, :rework, size) or routes.is_target(case, :part_way, size)
  }

  if verdict is :pair(spare) and not is_mate(case, spare.part) {
    only_a_mate_can_help(case, later, spare, outcome)
    hopeless_stays_hopeless(case, later, :as_is, :as_is)
  } else {
    prove is_given_up(case, verdict) by { cases verdict }
    hopeless_stays_hopeless(case, later, verdict, outcome)
  }
}

// If a spare that's no mate comes to work, the staff works without it.
proof fn only_a_mate_can_help(case: Case, later: Case, spare: StockPart, outcome: Verdict) {
  require follows(later, case) and becomes(case, :pair(spare), outcome)
  require not is_mate(case, spare.part)
  claim if later.works(outcome) { later.works(:as_is) }

  prove every c: Clearance {
    if later.is_failing(:as_is, c) { later.is_failing(outcome, c) }
  } by {
    answers_never_break_a_chain(case, later, c)
    prove if later.is_failing(:as_is, c) {
      every link in c.chain() { link.dimension.part != spare.part }
    }

    if outcome is :pair(measured) { a_spare_changes_only_its_own_chains(later, measured, c) }
  }
}

proof fn a_spare_changes_only_its_own_chains(case: Case, spare: StockPart, c: Clearance) {
  spec chain = c.chain()
  claim if every link in chain { link.dimension.part != spare.part } {
    case.is_failing(:pair(spare), c) == case.is_failing(:as_is, c)
  }

  if every link in chain { link.dimension.part != spare.part } {
    prove every link in chain {
      case.span(:pair(spare), link.dimension) == case.span(:as_is, link.dimension)
    }

    prove chain.sum(link => least(link, case.span(:pair(spare), link.dimension)))
      == chain.sum(link => least(link, case.span(:as_is, link.dimension)))
    prove chain.sum(link => most(link, case.span(:pair(spare), link.dimension)))
      == chain.sum(link => most(link, case.span(:as_is, link.dimension)))
    prove case.is_at_stake(:pair(spare), c) == case.is_at_stake(:as_is, c)
  }
}
