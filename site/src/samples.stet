// What a first visit starts with, so that there's something to try.
import ./case { Finish, MatingPart, Spare }
import ./microns { Microns }
import ./movement { StaffDimension }
import ./workshop { Workshop }

// Nothing that's saved marks a sample but its id. They were added first, so in every saved workshop
// they have the ids up to this one, and the next is a real spare's. So this can never change.
const last_sample_id = 13

// Each has its kind, its tag, and its sizes in the order of its part's dimensions.
type Samples = List<(MatingPart, Text, List<Microns>)> where it.size == last_sample_id

const samples: Samples = [
  (:upper_jewel, "UJ-1", [94]),
  (:upper_jewel, "UJ-2", [108]),
  (:lower_jewel, "LJ-1", [95]),
  (:lower_jewel, "LJ-2", [110]),
  (:wheel, "BW-1", [893, 302]),
  (:wheel, "BW-2", [915, 299]),
  (:collet, "CO-1", [468, 500]),
  (:roller, "RO-1", [382, 301]),
  (:roller, "RO-2", [401, 298]),
  (:cock, "BC-1", [2028, 390]),
  (:cock, "BC-2", [2072, 391]),
  (:bridge, "PB-1", [998]),
  (:fork, "PF-1", [408]),
]

pub fn sample_workshop() -> Workshop {
  var workshop = Workshop()
  for (part, tag, sizes) in samples {
    dimensions = part.dimensions()
    measured = Map.of_pairs(List.filled_by(sizes.size, i => (dimensions[i], sizes[i])))
    workshop.add_spare(part, tag, measured) catch _ { panic("two samples have the same tag") }
  }

  workshop
}

// A sample that's been corrected is the workshop's own.
pub fn is_sample(spare: Spare) -> Bool {
  spare.id <= last_sample_id and spare.corrections.is_empty()
}

// A sample that's been promised stays, as any other spare does.
pub fn remove_samples(edit workshop: Workshop) {
  for spare in workshop.free_spares().filter(is_sample) { workshop.remove_spare(spare.id) }
}

pub table Example | label: Str                   | dimension: StaffDimension | size: Microns | finish: Finish {
  fat_pivot       | "A fat pivot, still soft"    | :upper_pivot              | 97            | :soft
  long_staff      | "A plated staff, too long"   | :length                   | 3018          | :plated
  thin_pivot      | "A pivot polished too thin"  | :lower_pivot              | 83            | :hardened
  loose_roller    | "A roller seat cut too deep" | :roller_seat              | 380           | :soft
}

expect sample_workshop().spares.all(spare => spare.sizes.keys() == spare.part.dimensions())
