// The balance staff, the parts that it works with, and the chains of dimensions that make each
// clearance between them. Heights are measured up from the staff's lower tip or the plate's face.
import ./microns { Microns, Span }

// A kind of part, of which a movement has one each. One that's kept in the drawer is a Spare.
pub table Part | label: Str {
  staff        | "balance staff"
  upper_jewel  | "upper jewel"
  lower_jewel  | "lower jewel"
  wheel        | "balance wheel"
  collet       | "collet"
  roller       | "roller"
  cock         | "balance cock"
  bridge       | "pallet bridge"
  fork         | "pallet fork"
  plate        | "main plate"
}

// What taking metal off does to a dimension. A pivot gets thinner, but a hole gets wider, and a
// shoulder that faces down gets higher.
pub type Cutting = shrinks | grows

// `low` and `high` are the limits on the standard drawing.
pub table Dimension | label: Str               | part: Part   | cutting: Cutting | low: Microns | high: Microns {
  upper_pivot       | "Upper pivot diameter"   | :staff       | :shrinks         | 88           | 92
  collet_seat       | "Collet seat diameter"   | :staff       | :shrinks         | 498          | 502
  wheel_seat        | "Wheel seat diameter"    | :staff       | :shrinks         | 896          | 900
  roller_seat       | "Roller seat diameter"   | :staff       | :shrinks         | 398          | 402
  lower_pivot       | "Lower pivot diameter"   | :staff       | :shrinks         | 88           | 92
  length            | "Overall length"         | :staff       | :shrinks         | 2995         | 3005
  wheel_shoulder    | "Wheel shoulder height"  | :staff       | :shrinks         | 1692         | 1708
  roller_shoulder   | "Roller shoulder height" | :staff       | :grows           | 1392         | 1408
  upper_hole        | "Upper jewel hole"       | :upper_jewel | :grows           | 98           | 104
  lower_hole        | "Lower jewel hole"       | :lower_jewel | :grows           | 98           | 104
  wheel_bore        | "Wheel bore"             | :wheel       | :grows           | 902          | 908
  wheel_thickness   | "Wheel thickness"        | :wheel       | :shrinks         | 292          | 308
  collet_bore       | "Collet bore"            | :collet      | :grows           | 476          | 486
  collet_height     | "Collet height"          | :collet      | :shrinks         | 490          | 510
  roller_bore       | "Roller bore"            | :roller      | :grows           | 388          | 394
  roller_thickness  | "Roller thickness"       | :roller      | :shrinks         | 292          | 308
  cock_height       | "Cock height"            | :cock        | :shrinks         | 2044         | 2056
  upper_recess      | "Upper endstone depth"   | :cock        | :shrinks         | 386          | 394
  bridge_height     | "Pallet bridge height"   | :bridge      | :shrinks         | 1010         | 1030
  fork_height       | "Pallet fork height"     | :fork        | :shrinks         | 420          | 440
  lower_recess      | "Lower endstone depth"   | :plate       | :shrinks         | 595          | 605
}

pub type StaffDimension = Dimension where it.part == :staff

pub const staff_dimensions: List<StaffDimension> =
  Dimension.all.filter_map(d => StaffDimension.of(d))

pub fn Part.dimensions(self) -> List<Dimension> {
  Dimension.all.filter(dimension => dimension.part == self)
}

// A grip is the overlap of a press fit. It has two limits like any clearance, and is treated as
// one.
pub table Clearance | label: Str           | low: Int | high: Int {
  upper_shake       | "Upper side shake"   | 5        | 17
  lower_shake       | "Lower side shake"   | 5        | 17
  endshake          | "Endshake"           | 20       | 60
  spring_to_cock    | "Hairspring to cock" | 70       | 150
  wheel_to_bridge   | "Wheel to bridge"    | 55       | 105
  roller_to_fork    | "Roller to fork"     | 35       | 105
  wheel_fit         | "Wheel fit"          | 1        | 13
  collet_grip       | "Collet grip"        | 10       | 28
  roller_grip       | "Roller grip"        | 3        | 15
}

// One step of a chain: a dimension that widens the clearance, or one that narrows it.
pub data Link { dimension: Dimension, is_added: Bool }

fn plus(dimension: Dimension) -> Link { Link { dimension, is_added: true } }

fn minus(dimension: Dimension) -> Link { Link { dimension, is_added: false } }

// Each chain is taken with the watch the way up that makes its gap smallest. So the staff rests on
// the upper endstone for the hairspring, and on the lower one for the wheel and the roller.
pub fn Clearance.chain(self) -> List<Link> {
  claim result.size <= 5  // This keeps a chain's sum far from overflowing.

  match self {
    :upper_shake => [plus(:upper_hole), minus(:upper_pivot)]
    :lower_shake => [plus(:lower_hole), minus(:lower_pivot)]
    :endshake => [plus(:lower_recess), plus(:cock_height), plus(:upper_recess), minus(:length)]
    :spring_to_cock => [
      plus(:length), minus(:wheel_shoulder), minus(:wheel_thickness), minus(:collet_height),
      minus(:upper_recess),
    ]
    :wheel_to_bridge => [plus(:wheel_shoulder), minus(:lower_recess), minus(:bridge_height)]
    :roller_to_fork => [
      plus(:roller_shoulder), minus(:roller_thickness), minus(:lower_recess), minus(:fork_height),
    ]
    :wheel_fit => [plus(:wheel_bore), minus(:wheel_seat)]
    :collet_grip => [plus(:collet_seat), minus(:collet_bore)]
    :roller_grip => [plus(:roller_seat), minus(:roller_bore)]
  }
}

pub fn Clearance.involves(self, dimension: Dimension) -> Bool {
  @chain().any(link => link.dimension == dimension)
}

// The limits that a workshop makes its parts to. It holds only those that aren't the standard ones.
pub data Drawing {
  sizes: Map<Dimension, SizeLimits> = Map(),
  clearances: Map<Clearance, ClearanceLimits> = Map(),
  // The most that can be lapped off a staff once it's hardened.
  lapping_allowance: Allowance = 15,
}

pub type SizeLimits = Span where 1 <= it.low and it.high <= 99_999
pub type ClearanceLimits = Span where -99_999 <= it.low and it.high <= 99_999
pub type Allowance = Int where 0 <= it <= 99_999, "Give a whole number from 0 to 99999."

pub fn Drawing.limits(self, dimension: Dimension) -> SizeLimits {
  @sizes.get(dimension) else Span { low: dimension.low, high: dimension.high }
}

pub fn Drawing.needs(self, clearance: Clearance) -> ClearanceLimits {
  @clearances.get(clearance) else Span { low: clearance.low, high: clearance.high }
}
