// How a measurement's readings are grouped by where they lead.
import ./microns { Span }
import ./rule_helpers { staff }

test "the readings are grouped by where they lead" {
  expect forecast(staff(:upper_pivot, 97, :plated), [], Question { dimension: :upper_hole }, none)
    == [
      Band { readings: Span { low: 98, high: 101 }, outlook: :scrap },
      Band { readings: Span { low: 102, high: 104 }, outlook: :settled(:as_is) },
    ]
}

test "a very loose tolerance has no forecast" {
  var case = staff(:length, 3018, :plated)
  case.drawing.sizes[:cock_height] = Span { low: 2000, high: 2101 }
  expect forecast(case, [], Question { dimension: :cock_height }, none).is_empty()
}
