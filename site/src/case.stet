// What's known about one off-size staff, and what each verdict on it would do to the clearances.
import ./chains { least, most }
import ./microns { Microns, SmallSpan, Span, exactly }
import ./movement { Clearance, Dimension, Drawing, Part, SizeLimits, StaffDimension }

pub type Finish = soft | hardened | plated

pub type Answer = measured(Microns) | skipped

pub type MatingPart = Part where it != :staff

// One of the spares in the drawer. A size that's missing from `sizes` was never measured.
pub data Spare {
  key id: Int,
  tag: Text,
  // Its kind, which is the part of the movement that it can stand in for.
  part: MatingPart,
  sizes: Map<Dimension, Microns>,
  // The sizes that each correction changed, which is none of them if it changed only the tag.
  corrections: List<List<Dimension>> = [],
}

pub fn Spare.times_corrected(self, dimension: Dimension) -> Int {
  @corrections.count(changed => changed.has(dimension))
}

pub fn Spare.correct(edit self, tag: Str, sizes: Map<Dimension, Microns>) {
  claim @id == old @id and @part == old @part and @tag == tag and identical(@sizes, sizes)
  claim every d: Dimension {
    is_changed = sizes.get(d) != (old @sizes).get(d)
    @times_corrected(d) == (old self).times_corrected(d) + if is_changed { 1 } else { 0 }
  }

  changed = Dimension.all.filter(dimension => sizes.get(dimension) != @sizes.get(dimension))
  prove every d: Dimension { changed.has(d) == (sizes.get(d) != @sizes.get(d)) }
  @corrections.push(changed)
  (@tag, @sizes) = (tag, sizes)
}

// One dimension of the spare that has this id.
pub data SpareSize { id: Int, dimension: Dimension }

// A rework says the sizes between which the cut has to end.
pub type Verdict = rework(SizeLimits) | as_is | pair(Spare) | scrap

// The clearances that a verdict has to satisfy: all that are at stake, or only those that share the
// off-size dimension.
pub type Scope = all_at_stake | shared_only

pub data Case {
  drawing: Drawing,
  dimension: StaffDimension,
  size: Microns,
  finish: Finish,
  // These are about the movement. A spare's readings are in the drawer, so only its skips are here.
  answers: Map<Dimension, Answer> = Map(),
  skipped_blanks: List<SpareSize> = [],
  // The size that it was made to, if this isn't its first interview.
  made: Microns? = none,
  // Whether approval has been refused on any of this staff's earlier tickets.
  is_refused: Bool = false,
}

pub fn Case.first_size(self) -> Microns { @made else @size }

// All the metal that has come off this dimension so far.
pub fn Case.lost(self) -> Int { (@first_size() - @size).abs() }

// Whether the verdict puts a spare in place of the part that has this dimension.
pub fn Verdict.replaces(self, dimension: Dimension) -> Bool {
  self is :pair(spare) and spare.part == dimension.part
}

// The measured size of a dimension, on the part that would end up in the watch.
pub fn Case.reading(self, verdict: Verdict, dimension: Dimension) -> Microns? {
  if verdict is :pair(spare) and spare.part == dimension.part { return spare.sizes.get(dimension) }

  if @answers.get(dimension) is some(:measured(size)) { size } else { none }
}

// The sizes that a dimension could have once the verdict is carried out. One that wasn't measured
// could be anywhere within its limits.
pub fn Case.span(self, verdict: Verdict, dimension: Dimension) -> SizeLimits {
  if dimension == @dimension {
    return if verdict is :rework(target) { target } else { exactly(@size) }
  }

  if @reading(verdict, dimension) is some(size) {
    exactly(size)
  } else {
    @drawing.limits(dimension)
  }
}

pub fn Case.gap(self, verdict: Verdict, clearance: Clearance) -> SmallSpan {
  spec chain = clearance.chain()
  claim result.low == chain.sum(link => least(link, @span(verdict, link.dimension)))
  claim result.high == chain.sum(link => most(link, @span(verdict, link.dimension)))
  claim -5 * 99_999 <= result.low and result.high <= 5 * 99_999

  chains.worst_case(clearance, dimension => @span(verdict, dimension))
}

pub fn Case.holds(self, verdict: Verdict, clearance: Clearance) -> Bool {
  @drawing.needs(clearance).covers(@gap(verdict, clearance))
}

// A clearance is at stake if its chain has the off-size dimension, or any other size that's outside
// the drawing. The rest are no different from those in any other watch.
pub fn Case.is_at_stake(self, verdict: Verdict, clearance: Clearance) -> Bool {
  clearance.chain().any(link => {
    link.dimension == @dimension
      or not @drawing.limits(link.dimension).covers(@span(verdict, link.dimension))
  })
}

pub fn Case.at_stake(self, verdict: Verdict) -> List<Clearance> {
  Clearance.all.filter(clearance => @is_at_stake(verdict, clearance))
}

pub fn Case.must_hold(self, verdict: Verdict, clearance: Clearance, scope: Scope) -> Bool {
  match scope {
    :all_at_stake => @is_at_stake(verdict, clearance)
    :shared_only => clearance.involves(@dimension)
  }
}

pub fn Case.is_failing(
  self,
  verdict: Verdict,
  clearance: Clearance,
  scope: Scope = :all_at_stake,
) -> Bool {
  @must_hold(verdict, clearance, scope) and not @holds(verdict, clearance)
}

pub fn Case.works(self, verdict: Verdict, scope: Scope = :all_at_stake) -> Bool {
  not Clearance.all.any(clearance => @is_failing(verdict, clearance, scope: scope))
}

// The clearances in the verdict's sums that aren't sure to hold.
pub fn Case.in_doubt(self, verdict: Verdict) -> List<Clearance> {
  Clearance.all.filter(clearance => @is_failing(verdict, clearance))
}

// The metal that has to come off to bring the staff to `target`. It's negative if that would take
// more metal than there is.
pub fn Case.depth_of_cut(self, target: Microns) -> Int {
  match @dimension.cutting {
    :shrinks => @size - target
    :grows => target - @size
  }
}

// The least and the most that can come off for a cut to end within `target`.
pub fn Case.depths_of_cut(self, target: SizeLimits) -> SmallSpan {
  (one, other) = (@depth_of_cut(target.low), @depth_of_cut(target.high))
  Span { low: min(one, other), high: max(one, other) }
}

// What's left of the allowance, for a hardened staff. It's negative if too much has come off.
pub fn Case.allowance_left(self) -> Int { @drawing.lapping_allowance - @lost() }

// Soft steel can be turned, hard steel can only be lapped a little, and any cut ruins plating.
pub fn Case.can_cut_to(self, target: Microns) -> Bool {
  depth = @depth_of_cut(target)
  match @finish {
    :soft => depth > 0
    :hardened => 0 < depth <= @allowance_left()
    :plated => false
  }
}

// Whether the staff would go into its own movement while any of its sizes is outside its drawing.
pub fn Case.needs_approval(self, verdict: Verdict) -> Bool {
  match verdict {
    :rework(_) => Dimension.all.any(dimension => {
      dimension.part == :staff and not @drawing.limits(dimension).covers(@span(verdict, dimension))
    })
    :as_is => true
    :pair(_) | :scrap => false
  }
}

// Approval isn't sought again for a staff that has been refused it.
pub fn Case.is_barred(self, verdict: Verdict) -> Bool { @is_refused and @needs_approval(verdict) }
