// The sums for one staff, the cuts that its finish allows, and what needs approval.
import ./microns { Span }
import ./rule_helpers { given, spare, staff }

test "an unmeasured jewel is taken at its worst, and a measured one at its size" {
  case = staff(:upper_pivot, 95, :plated)
  expect case.gap(:as_is, :upper_shake) == Span { low: 3, high: 9 }
  expect not case.works(:as_is)

  measured = given(case, [(:upper_hole, 100)])
  expect measured.gap(:as_is, :upper_shake) == exactly(5)
  expect measured.works(:as_is)
  expect not given(case, [(:upper_hole, 99)]).works(:as_is)
}

test "a part that couldn't be measured is taken at its worst too" {
  var case = staff(:upper_pivot, 95, :plated)
  case.answers[:upper_hole] = :skipped
  expect case.gap(:as_is, :upper_shake) == Span { low: 3, high: 9 }
}

test "a rework has to suit both clearances that share the length" {
  case = given(staff(:length, 3030, :soft), [(:wheel_shoulder, 1708), (:collet_height, 528)])
  expect case.at_stake(:as_is) == [:endshake, :spring_to_cock]
  expect case.holds(:rework(exactly(3000)), :endshake)
  expect case.gap(:rework(exactly(3000)), :spring_to_cock) == Span { low: 62, high: 86 }
  expect not case.works(:rework(exactly(3000)))
}

test "a spare brings its own sizes, and none of those of the part that it replaces" {
  case = given(staff(:wheel_seat, 905, :plated), [(:wheel_bore, 902), (:wheel_thickness, 300)])
  wheel = Verdict.pair(spare(1, :wheel, [(:wheel_bore, 911)]))
  expect case.gap(wheel, :wheel_fit) == exactly(6)
  expect case.span(wheel, :wheel_thickness) == Span { low: 292, high: 308 }
  expect case.works(wheel)
}

test "a spare that mends one clearance mustn't spoil another" {
  case = staff(:wheel_seat, 905, :plated)
  thick = Verdict.pair(spare(1, :wheel, [(:wheel_bore, 911), (:wheel_thickness, 330)]))
  expect case.at_stake(thick) == [:spring_to_cock, :wheel_fit]
  expect case.holds(thick, :wheel_fit) and not case.works(thick)
}

test "a cut makes a pivot thinner, and the roller's shoulder higher" {
  pivot = staff(:upper_pivot, 86, :soft)
  expect pivot.can_cut_to(85) and not pivot.can_cut_to(86) and not pivot.can_cut_to(88)
  shoulder = staff(:roller_shoulder, 1380, :soft)
  expect shoulder.can_cut_to(1400) and not shoulder.can_cut_to(1379)
}

test "a hardened staff loses only its lapping allowance, and a plated one nothing" {
  hardened = staff(:length, 3020, :hardened)
  expect hardened.can_cut_to(3005) and not hardened.can_cut_to(3004)
  expect not staff(:length, 3006, :plated).can_cut_to(3005)
}

test "a cut needs approval if any of its target is outside the drawing, above it or below" {
  shoulder = staff(:roller_shoulder, 1370, :soft)
  for (low, high, is_needed) in [
    (1385, 1391, true), (1391, 1392, true), (1392, 1408, false), (1408, 1409, true),
  ] {
    expect shoulder.needs_approval(:rework(Span { low, high })) == is_needed
  }
}
