// The sentences that the page says about dimensions and verdicts.
import ./case { Case, Finish, Spare, Verdict }
import ./microns { Microns, SmallSpan }
import ./movement { Dimension, SizeLimits, StaffDimension }
import ./questions { Question }
import ./restrictions { Restriction, behind_verdict }

pub table how_to_measure(dimension: Dimension) -> Str {
  :upper_pivot or :lower_pivot                => "Across the straight part of the pivot, clear of the cone."
  :collet_seat                                => "Across the step that the hairspring's collet grips."
  :wheel_seat                                 => "Across the step that the balance wheel is riveted to."
  :roller_seat                                => "Across the step below the hub, where the roller is pressed on."
  :length                                     => "From the tip of one pivot to the tip of the other."
  :wheel_shoulder                             => "From the staff's lower tip up to the face that the wheel sits on."
  :roller_shoulder                            => "From the staff's lower tip up to the underside of its hub."
  :upper_hole or :lower_hole                  => "Find the largest pin gauge that passes through the jewel."
  :wheel_bore or :collet_bore or :roller_bore => "Find the largest pin gauge that passes through it."
  :wheel_thickness                            => "From face to face, beside the bore."
  :collet_height                              => "From its foot to the top of the hairspring."
  :roller_thickness                           => "From face to face, clear of the impulse jewel."
  :cock_height                                => "From the foot of the cock up to the underside of its arm."
  :upper_recess                               => "From the underside of the cock's arm up to the endstone."
  :bridge_height                              => "From the face of the main plate up to the top of the bridge."
  :fork_height                                => "From the face of the main plate up to the top of the fork."
  :lower_recess                               => "From the face of the main plate down to the endstone."
}

pub table finish_label(finish: Finish) -> Str {
  :soft     => "Still soft"
  :hardened => "Hardened"
  :plated   => "Plated"
}

pub fn capitalized(text: Str) -> Text {
  first = text.first_bytes(1)
  first.upper_ascii() + text[first.size..]
}

// A dimension's name, for the middle of a sentence.
pub fn noun(dimension: Dimension) -> Text { dimension.label.lower_ascii() }

// What a question asks for, for the middle of a sentence.
pub fn asked_for(question: Question) -> Text {
  name = noun(question.dimension)
  if question.spare is some(spare) { "{name} of spare {spare.tag}" } else { name }
}

// The letter by which the picture knows a dimension of the staff.
pub fn letter(dimension: StaffDimension) -> Text { "{Char(u8(65 + Int(dimension)))}" }

// Such as "3 µm over", counted from the nearer limit.
pub fn deviation(size: Microns, limits: SmallSpan) -> Text {
  excess = limits.excess(size)
  if excess == 0 { return "within the drawing" }
  if excess > 0 { "{excess} µm over" } else { "{-excess} µm under" }
}

pub fn spare_name(spare: Spare) -> Text { "{spare.part.label} {spare.tag}" }

pub table stamp(verdict: Verdict) -> Str {
  :rework(_) => "Rework"
  :as_is     => "As is"
  :pair(_)   => "Pair"
  :scrap     => "Scrap"
}

pub fn headline(case: Case, verdict: Verdict) -> Text {
  match verdict {
    :rework(target) => {
      verb = if case.finish == :soft { "Turn" } else { "Lap" }
      "{verb} the {noun(case.dimension)} to {target.label()}"
    }
    :as_is => "Seek approval to use it as it is"
    :pair(spare) => "Pair it with {spare_name(spare)}"
    :scrap => "Scrap this staff"
  }
}

pub fn restriction_note(case: Case, restriction: Restriction) -> Text {
  match restriction {
    :lapping => {
      left = if case.allowance_left() > 0 { "only {case.allowance_left()} µm" } else { "nothing" }
      "{case.lost()} µm has already been lapped off, which leaves {left} of the {case.drawing.lapping_allowance} µm allowance."
    }
    :refusal => "Since approval was refused for this staff, nothing that needs it can be advised."
  }
}

pub fn notes(case: Case, blamed: [Restriction]) -> List<Text> {
  blamed.map(restriction => restriction_note(case, restriction))
}

// Once a cut has a reading, the amount to take off could be mistaken for what's left of it.
pub fn explanation(case: Case, verdict: Verdict, has_reading: Bool = false) -> Text {
  blamed = behind_verdict(case, verdict)
  holds = "every clearance that's affected holds, even at the worst case."
  reason = match verdict {
    :rework(target) => rework_explanation(case, target, has_reading)
    :as_is => "It's outside its drawing, but {holds}"
    :pair(spare) => "With that {spare.part.label} from the drawer, {holds}"
    :scrap => return (notes(case, blamed) + [scrap_explanation(case.finish, blamed)]).join(" ")
  }

  is_matched = case.answers.any(
    (dimension, answer) => answer is :measured(_) and not verdict.replaces(dimension)
  )
  advice = if is_matched { "{reason} Keep it with the movement that you measured." } else { reason }
  ([advice] + notes(case, blamed)).join(" ")
}

fn scrap_explanation(finish: Finish, blamed: [Restriction]) -> Text {
  ways = if blamed.has(:refusal) {
    "after a cut that needs no approval"
  } else {
    "as it is, after a cut toward its drawing"
  }

  tried = "It can't be shown to work {ways}, or with any one free spare."
  if finish == :plated { return tried }
  "{tried} A cut past the drawing, or a cut together with a spare, wasn't tried."
}

fn rework_explanation(case: Case, target: SizeLimits, has_reading: Bool) -> Text {
  metal = case.depths_of_cut(target)
  place = if case.dimension == :length { " at the upper tip" } else { "" }
  start = if has_reading { " in all, from {case.size} µm" } else { "" }
  outcome = if not case.needs_approval(:rework(target)) {
    "That brings it within its drawing, and every clearance that shares the dimension holds."
  } else {
    "Every clearance that shares the dimension then holds, but the staff is still outside its drawing, so seek approval too."
  }

  "Take off {metal.label()}{place}{start}. {outcome}"
}
