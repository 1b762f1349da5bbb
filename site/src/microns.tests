// Reading and writing sizes.

test "a size can be typed in microns or in millimeters" {
  for typed in ["94", " 94 ", "0.094", "0,094", ".094", "0.0940", "94 µm", "94um", "0.094 MM"] {
    expect parse(typed) == 94
  }

  expect parse("3.01") == 3010
  expect parse("3 mm") == 3000
  expect parse("94.0 µm") == 94
}

test "a fraction of a micron is rejected, and not rounded" {
  expect parse("0.0945") fails :finer_than_micron
  expect parse("94.5 µm") fails :finer_than_micron
}

test "what isn't a size is rejected" {
  for typed in [
    "",
    ".",
    "mm",
    "0",
    "-94",
    "+94",
    "9 4",
    "1e2",
    "0.09.4",
    "100000",
    "9".repeat(30),
  ] {
    expect parse(typed) fails :not_a_size
  }
}

test "a size reads back from either way of writing it" (size: Microns) {
  expect parse(in_millimeters(size)) == size
  expect parse(exactly(size).label()) == size
}

test "no text makes the reader panic" (typed: Text) {
  _ = parse(typed) catch _ { 1 }
}

test "a slipped decimal point is caught" {
  limits = Span { low: 88, high: 92 }
  expect parse_near("0.94", limits) fails :far_from_drawing
  expect parse_near("43", limits) fails :far_from_drawing
  expect parse_near("185", limits) fails :far_from_drawing
  expect parse_near("44", limits) == 44 and parse_near("184", limits) == 184
}

expect Span { low: 88, high: 92 }.label() == "88–92 µm"
expect Span { low: -3, high: 4 }.label() == "−3 to 4 µm"
expect [87, 88, 92, 95].map(size => Span { low: 88, high: 92 }.excess(size)) == [-1, 0, 0, 3]
