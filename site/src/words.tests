// The sentences that explain a verdict.
import ./microns { Span }
import ./rule_helpers { given, spare, staff }

test "a rework says how much comes off, whichever way the cut moves the size" {
  shoulder = staff(:roller_shoulder, 1380, :soft)
  verdict = Verdict.rework(Span { low: 1392, high: 1408 })
  expect headline(shoulder, verdict) == "Turn the roller shoulder height to 1392–1408 µm"
  expect explanation(shoulder, verdict).starts_with("Take off 12–28 µm. That brings it within")
}

test "a cut that stops short of the drawing also calls for approval" {
  case = given(staff(:length, 3025, :hardened), [(:cock_height, 2056)])
  verdict = Verdict.rework(Span { low: 3010, high: 3011 })
  expect headline(case, verdict) == "Lap the overall length to 3010–3011 µm"
  expect explanation(case, verdict).starts_with("Take off 14–15 µm at the upper tip.")
  expect explanation(case, verdict, has_reading: true)
    .starts_with("Take off 14–15 µm at the upper tip in all, from 3025 µm.")
  expect explanation(case, verdict)
    .ends_with("approval too. Keep it with the movement that you measured.")
}

expect [87, 88, 95].map(size => deviation(size, Span { low: 88, high: 92 }))
  == ["1 µm under", "within the drawing", "3 µm over"]

test "a staff is tied to its movement only by a measured part that stays in it" {
  case = given(staff(:lower_pivot, 83, :hardened), [(:lower_hole, 100)])
  jewel = spare(1, :lower_jewel, [(:lower_hole, 95)])
  expect explanation(case, :as_is).contains("Keep it with the movement")
  expect not explanation(case, :pair(jewel)).contains("Keep it with the movement")
}
