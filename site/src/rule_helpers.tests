// What the tests of the rules share: short ways to build a case or a spare.
import ./case { Answer, Case, Finish, MatingPart, Spare }
import ./microns { Microns }
import ./movement { Dimension, Drawing, StaffDimension }

pub fn staff(dimension: StaffDimension, size: Microns, finish: Finish) -> Case {
  Case { drawing: Drawing {}, dimension, size, finish }
}

pub fn given(take case: Case, readings: [(Dimension, Microns)]) -> Case {
  for (dimension, size) in readings { case.answers[dimension] = Answer.measured(size) }
  case
}

pub fn spare(id: Int, part: MatingPart, sizes: List<(Dimension, Microns)>) -> Spare {
  Spare { id, tag: "S{id}", part, sizes: Map.of_pairs(sizes) }
}
