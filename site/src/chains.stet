// Adds up a chain of dimensions, when all that's known of each is a span.
import ./microns { Span }
import ./movement { Clearance, Dimension, Link, SizeLimits }

// The least and the most that a link adds to its chain, if its dimension is somewhere in `span`.
pub fn least(link: Link, span: SizeLimits) -> Int {
  if link.is_added { span.low } else { -span.high }
}

pub fn most(link: Link, span: SizeLimits) -> Int {
  if link.is_added { span.high } else { -span.low }
}

// The clearance in a real watch, in which every dimension has just one size.
pub spec fn real_gap(clearance: Clearance, size_of: fn(Dimension) -> Int) -> Int {
  clearance.chain().sum(link => size_of(link.dimension) * if link.is_added { 1 } else { -1 })
}

// From the tightest that the clearance could be to the loosest.
pub fn worst_case(clearance: Clearance, span_of: pure fn(Dimension) -> SizeLimits) -> Span {
  chain = clearance.chain()
  Span {
    low: chain.sum(link => least(link, span_of(link.dimension))),
    high: chain.sum(link => most(link, span_of(link.dimension))),
  }
}

// Whatever sizes the parts really have, the clearance is within its worst case.
pub proof fn worst_case_covers_reality(
  clearance: Clearance,
  span_of: pure fn(Dimension) -> SizeLimits,
  size_of: pure fn(Dimension) -> Int,
) {
  require every d: Dimension { span_of(d).low <= size_of(d) <= span_of(d).high }

  spec worst = worst_case(clearance, span_of)
  claim worst.low <= real_gap(clearance, size_of) <= worst.high
}
