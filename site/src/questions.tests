// Which measurement is asked for next, and when none is.
import ./microns { Span }
import ./rule_helpers { given, spare, staff }

test "the jewel is asked about only while some hole within its limits would do" {
  expect next_question(staff(:upper_pivot, 93, :plated), :as_is) is none
  expect next_question(staff(:upper_pivot, 94, :plated), :as_is) == :upper_hole
  expect next_question(staff(:upper_pivot, 99, :plated), :as_is) == :upper_hole
  expect next_question(staff(:upper_pivot, 100, :plated), :as_is) is none
  expect next_question(staff(:lower_pivot, 81, :plated), :as_is) == :lower_hole
  expect next_question(staff(:lower_pivot, 80, :plated), :as_is) is none
}

test "the widest tolerance in a failing chain comes first" {
  // At 3009 the hairspring is clear whatever its parts measure, so only the endshake's are asked.
  case = staff(:length, 3009, :plated)
  expect next_question(case, :as_is) == :cock_height
  expect next_question(given(case, [(:cock_height, 2044)]), :as_is) == :lower_recess
  expect next_question(given(case, [(:cock_height, 2048)]), :as_is) is none
}

test "nothing is asked once a skipped measurement has left too much doubt" {
  var case = staff(:length, 3030, :plated)
  expect could_work(case, :as_is)
  case.answers[:cock_height] = :skipped
  expect not could_work(case, :as_is)
}

test "nothing is asked if what was skipped is wider than the clearance allows" {
  var case = staff(:length, 3009, :plated)
  case.drawing.clearances[:endshake] = Span { low: 26, high: 36 }
  expect could_work(case, :as_is)
  case.answers[:cock_height] = :skipped
  expect not could_work(case, :as_is)
}

test "a spare's blank and the movement's own part are skipped separately" {
  jewel = Verdict.pair(spare(1, :upper_jewel, []))
  var case = staff(:upper_pivot, 95, :plated)
  case.skipped_blanks.push(SpareSize { id: 1, dimension: :upper_hole })
  expect next_question(case, jewel) is none and next_question(case, :as_is) == :upper_hole

  case.skipped_blanks.clear()
  case.answers[:upper_hole] = :skipped
  expect next_question(case, jewel) == :upper_hole and next_question(case, :as_is) is none
}

test "a part that would be replaced isn't measured" {
  cock = spare(1, :cock, [(:cock_height, 2060), (:upper_recess, 390)])
  expect next_question(staff(:length, 3029, :plated), :pair(cock)) == :lower_recess
  expect not can_ask(staff(:length, 3029, :plated), :pair(cock), :cock_height)
}

test "a blank isn't asked about if two chains need opposite things of it" {
  // The hairspring needs an upper endstone depth of 392 or more. The endshake allows up to 2533
  // less the cock's height.
  case = staff(:length, 3068, :plated)
  expect could_work(case, :pair(spare(1, :cock, [(:cock_height, 2141)])))
  expect not could_work(case, :pair(spare(1, :cock, [(:cock_height, 2142)])))
}

test "the movement isn't measured either, if two chains need opposite things of it" {
  // The endshake takes an upper endstone depth of 394, and the hairspring one of 386.
  var case = staff(:length, 3009, :plated)
  case.drawing.clearances[:endshake] = Span { low: 46, high: 60 }
  case.drawing.clearances[:spring_to_cock] = Span { low: 149, high: 160 }
  expect next_question(case, :as_is) is none

  case.drawing.clearances[:spring_to_cock] = Span { low: 141, high: 160 }
  expect next_question(case, :as_is) == :cock_height
}
