// Sizes, which are always whole microns, and how they're read and written.

// No part of a watch movement comes near 100 mm.
pub type Microns = Int where 1 <= it <= 99_999

// The sizes from `low` to `high`, including both. A clearance can be negative, so these are Ints.
pub data Span { low: Int, high: Int } where low <= high

// No size or clearance comes near a meter, which keeps their sums far from overflowing.
pub fn Span.is_small(self) -> Bool { -1_000_000 <= @low and @high <= 1_000_000 }

pub type SmallSpan = Span where it.is_small()

pub fn exactly(size: Int) -> Span { Span { low: size, high: size } }

pub fn Span.has(self, size: Int) -> Bool { @low <= size <= @high }

pub fn Span.covers(self, other: Span) -> Bool { @low <= other.low and other.high <= @high }

pub fn Span.width(self) -> Int {
  require @is_small()

  @high - @low
}

// How far `size` is above the span, or as a negative number how far below. It's 0 inside.
pub fn Span.excess(self, size: Microns) -> Int {
  require @is_small()
  claim (result == 0) == @has(size)
  claim @has(size - result)

  size - size.clamp(@low, @high)
}

// A number with a true minus sign, and no commas, which could be taken for a decimal mark.
pub fn figure(number: Int) -> Text {
  if number < 0 { "−{-i128(number)}" } else { "{number}" }
}

pub fn Span.label(self) -> Text {
  if @low == @high { return "{figure(@low)} µm" }
  if @low < 0 { "{figure(@low)} to {figure(@high)} µm" } else { "{@low}–{@high} µm" }
}

pub fn in_millimeters(size: Microns) -> Text { "{size / 1000}.{(size % 1000).zero_pad(3)} mm" }

pub table Misreading | message: Str {
  not_a_size         | "Give a size in microns, such as 94, or in millimeters, such as 0.094."
  finer_than_micron  | "Sizes are in whole microns, so that has too many decimal places."
  far_from_drawing   | "That's nowhere near the size on the drawing. Check the decimal point."
}

// Reads what's on a micrometer. A number is in millimeters if it has a decimal mark, and otherwise
// in microns, unless a unit follows it. Nothing is ever rounded.
pub fn parse(typed: Str) -> Microns {
  text = typed.trim().lower_ascii().replace(",", ".")
  if text.strip_suffix("mm") is some(number) { return parse_decimal(number.trim(), places: 3) }
  for unit in ["µm", "μm", "um"] {
    if text.strip_suffix(unit) is some(number) { return parse_decimal(number.trim(), places: 0) }
  }

  parse_decimal(text, places: if text.has('.') { 3 } else { 0 })
}

// Reads a number, and moves its decimal point right by `places`.
fn parse_decimal(text: Str, places: Size = 0) -> Microns {
  (whole, after_point) = text.cut('.')
  fraction = (after_point else "").pad_end(places, fill: '0')
  if not "{whole}{fraction}".bytes.all(c => c.is_digit()) { fail Misreading.not_a_size }
  if fraction.bytes[places..].any(c => c != '0') { fail Misreading.finer_than_micron }

  number = "{whole}{fraction.first_bytes(places)}".to_int() else fail Misreading.not_a_size
  Microns.of(number) else fail Misreading.not_a_size
}

// Reads the size of something that should be within `limits`. Half or double that is a slip of the
// keyboard, and a good part mustn't be scrapped for one.
pub fn parse_near(typed: Str, limits: SmallSpan) -> Microns {
  size = parse(typed)
  if size * 2 < limits.low or size > limits.high * 2 { fail Misreading.far_from_drawing }
  size
}
