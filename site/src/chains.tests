// The chains of the standard drawing.
import ./movement { Clearance, Drawing }

fn as_drawn(clearance: Clearance) -> Span {
  worst_case(clearance, dimension => Drawing {}.limits(dimension))
}

test "each chain adds up to what was worked out by hand" {
  expect Clearance.all.map(clearance => as_drawn(clearance).label()) == [
    "6–16 µm", "6–16 µm", "20–60 µm", "75–145 µm", "57–103 µm", "39–101 µm", "2–12 µm", "12–26 µm",
    "4–14 µm",
  ]
}

test "any parts that are made to the standard drawing work together" (clearance: Clearance) {
  expect Drawing {}.needs(clearance).covers(as_drawn(clearance))
}

// If one did, the worst case would take it to be large and small at once.
test "no dimension is in a chain twice" (clearance: Clearance, dimension: Dimension) {
  expect clearance.chain().count(link => link.dimension == dimension) <= 1
}

test "every dimension is in some chain" (dimension: Dimension) {
  expect Clearance.all.any(clearance => clearance.involves(dimension))
}
