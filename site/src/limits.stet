// Changes to the drawing's limits, one pair at a time.
import ./chains { worst_case }
import ./microns { SmallSpan, Span }
import ./movement { Clearance, ClearanceLimits, Dimension, Drawing, SizeLimits }

// Something that has limits on the drawing.
pub type Subject = size(Dimension) | clearance(Clearance)

// A rework is tried at every size within its limits, so they can't be endlessly far apart.
const widest_tolerance = 1000

pub table BadLimits | message: Str {
  backward          | "The least can't be more than the most."
  out_of_range      | "A size has to be from 1 to 99999 µm, and a clearance no larger than that."
  too_loose         | "A dimension's limits can be at most 1000 µm apart."
}

pub fn Subject.label(self) -> Str {
  match self {
    :size(dimension) => dimension.label
    :clearance(clearance) => clearance.label
  }
}

pub fn Subject.limits(self, drawing: Drawing) -> Span {
  match self {
    :size(dimension) => drawing.limits(dimension)
    :clearance(clearance) => drawing.needs(clearance)
  }
}

// Limits that are the standard ones are left out, so that two equal drawings compare as equal.
pub fn set_limits(edit drawing: Drawing, subject: Subject, low: Int, high: Int) {
  claim if fails {
    identical(drawing, old drawing)
  } else {
    subject.limits(drawing) == Span { low, high }
  }

  claim drawing.lapping_allowance == old drawing.lapping_allowance
  claim every other: Subject {
    other == subject or other.limits(drawing) == other.limits(old drawing)
  }

  if low > high { fail BadLimits.backward }
  span = Span { low, high }
  is_standard = span == subject.limits(Drawing {})
  match subject {
    :size(dimension) => {
      limits = SizeLimits.of(span) else fail BadLimits.out_of_range
      if limits.width() > widest_tolerance { fail BadLimits.too_loose }
      if is_standard {
        drawing.sizes.swap_remove(dimension)
      } else {
        drawing.sizes[dimension] = limits
      }
    }
    :clearance(clearance) => {
      limits = ClearanceLimits.of(span) else fail BadLimits.out_of_range
      if is_standard {
        drawing.clearances.swap_remove(clearance)
      } else {
        drawing.clearances[clearance] = limits
      }
    }
  }
}

// The clearance among parts that are all within the drawing.
pub fn as_drawn(drawing: Drawing, clearance: Clearance) -> SmallSpan {
  worst_case(clearance, dimension => drawing.limits(dimension))
}

test "limits that make no sense are rejected, but a clearance may be negative" {
  var drawing = Drawing {}
  expect set_limits(edit drawing, :size(:length), 3001, 3000) fails :backward
  expect set_limits(edit drawing, :size(:length), 0, 10) fails :out_of_range
  expect set_limits(edit drawing, :size(:length), 2000, 3001) fails :too_loose
  expect set_limits(edit drawing, :clearance(:endshake), Int.min_value(), 9) fails :out_of_range
  set_limits(edit drawing, :clearance(:wheel_fit), -2, 9)
  expect drawing.needs(:wheel_fit) == Span { low: -2, high: 9 }
  set_limits(edit drawing, :clearance(:wheel_fit), 1, 13)
  expect drawing == Drawing {}
}

test "a size's limits can be as far apart as the widest tolerance, and can be put back" {
  var drawing = Drawing {}
  set_limits(edit drawing, :size(:length), 2000, 3000)
  expect drawing.limits(:length) == Span { low: 2000, high: 3000 }
  set_limits(edit drawing, :size(:length), 2995, 3005)
  expect drawing == Drawing {}
}
