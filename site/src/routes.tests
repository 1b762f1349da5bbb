// How each route stands, with the target of its cut or its choice of spare.
import ./case { SpareSize }
import ./rule_helpers { given, spare, staff }

fn cut(low: Int, high: Int) -> Standing { :works(:rework(Span { low, high })) }

test "a soft staff with metal to spare can be cut to anywhere on its drawing" {
  expect standing(staff(:upper_pivot, 120, :soft), [], :rework) == cut(88, 92)
  expect standing(staff(:roller_shoulder, 1380, :soft), [], :rework) == cut(1392, 1408)
}

test "there's no cut to try on a staff that has too little metal" {
  for case in [staff(:upper_pivot, 87, :soft), staff(:roller_shoulder, 1409, :soft)] {
    expect standing(case, [], :rework) == :closed(none)
    expect standing(case, [], :part_way) == :closed(none)
  }
}

test "the lapping allowance narrows the target" {
  expect standing(staff(:upper_pivot, 105, :hardened), [], :rework) == cut(90, 92)
  expect standing(staff(:upper_pivot, 108, :hardened), [], :rework) == :closed(none)
}

test "the target is narrowed from each side by a different clearance" {
  // The endshake is at least 3021 less the length, and the hairspring has the length less 2928.
  case = given(staff(:length, 3030, :soft), [
    (:cock_height, 2040), (:wheel_shoulder, 1708), (:collet_height, 518),
  ])
  expect standing(case, [], :rework) == cut(2998, 3001)
}

test "a hardened staff can be lapped part of the way, once its jewel is known" {
  case = staff(:upper_pivot, 110, :hardened)
  expect standing(case, [], :part_way) == :open(:rework(exactly(95)), :upper_hole)
  expect standing(given(case, [(:upper_hole, 102)]), [], :part_way) == cut(95, 97)
  expect standing(given(case, [(:upper_hole, 99)]), [], :part_way) is :closed(some(_))
}

test "of the spares that would do, the one with the most room on both sides is chosen" {
  spares = [105, 111, 116, 118].map(hole => spare(hole, :upper_jewel, [(:upper_hole, hole)]))
  expect standing(staff(:upper_pivot, 100, :plated), spares, :pair) == :works(:pair(spares[1]))
  expect standing(staff(:upper_pivot, 120, :plated), spares, :pair) == :closed(:pair(spares[3]))
}

test "a spare's tightest clearance may be one that only its own size affects" {
  // The first has 6 µm to spare in its fit, but none under the cock. The second has 3 in its fit.
  spares = [(1, 912, 313), (2, 909, 300)].map(((id, bore, thickness)) => spare(id, :wheel, [
    (:wheel_bore, bore),
    (:wheel_thickness, thickness),
  ]))
  expect standing(staff(:wheel_seat, 905, :plated), spares[..1], :pair) == :works(:pair(spares[0]))
  expect standing(staff(:wheel_seat, 905, :plated), spares, :pair) == :works(:pair(spares[1]))
}

test "a spare from another chain is never offered" {
  spares = [spare(1, :lower_jewel, [(:lower_hole, 101)])]
  expect standing(staff(:upper_pivot, 93, :plated), spares, :pair) == :closed(none)
}

// The wheel clears the bridge, but the deep endstone leaves the roller 32 µm above the fork, of 35.
fn with_deep_endstone() -> Case {
  given(staff(:wheel_shoulder, 1712, :plated), [
    (:bridge_height, 1010), (:lower_recess, 612), (:cock_height, 2044), (:roller_shoulder, 1392),
    (:roller_thickness, 308), (:fork_height, 440),
  ])
}

test "unless a mating part that's outside its drawing has made that chain fail" {
  spares = [spare(1, :lower_jewel, [(:lower_hole, 101)]), spare(2, :fork, [(:fork_height, 420)])]
  expect standing(with_deep_endstone(), spares, :as_is) == :closed(:as_is)
  expect standing(with_deep_endstone(), spares, :pair) == :works(:pair(spares[1]))
  expect standing(with_deep_endstone(), spares[..1], :pair) == :closed(none)
}

test "blank spares are tried from the nearest miss, and equals in the order that they were added" {
  // The endshake is at least the cock's height less 2031, and it has to be 20.
  var case = staff(:length, 3012, :plated)
  case.answers[:lower_recess] = :skipped
  spares = [(1, 2044), (2, 2047), (3, 2047)].map(((id, height)) => spare(id, :cock, [
    (:cock_height, height),
  ]))
  for next in [spares[1], spares[2], spares[0]] {
    expect standing(case, spares, :pair) == :open(:pair(next), :upper_recess)
    case.skipped_blanks.push(SpareSize { id: next.id, dimension: :upper_recess })
  }

  expect standing(case, spares, :pair) is :closed(_)
}
