// Adds up a chain of dimensions, when all that's known of each is a span.
import ./microns { SmallSpan, Span }
import ./movement { Clearance, Dimension, Link, SizeLimits }

// The least and the most that a link adds to its chain, if its dimension is somewhere in `span`.
pub fn least(link: Link, span: SizeLimits) -> Int {
  if link.is_added { span.low } else { -span.high }
}

pub fn most(link: Link, span: SizeLimits) -> Int {
  if link.is_added { span.high } else { -span.low }
}

// From the tightest that the clearance could be to the loosest.
pub fn worst_case(clearance: Clearance, span_of: pure fn(Dimension) -> SizeLimits) -> SmallSpan {
  chain = clearance.chain()
  Span {
    low: chain.sum(link => least(link, span_of(link.dimension))),
    high: chain.sum(link => most(link, span_of(link.dimension))),
  }
}
