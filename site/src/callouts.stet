// Where each dimension is marked on the picture of the movement, and what its label says.
import ./advice { Advice }
import ./case { Case, Verdict }
import ./movement { Dimension }

// The staff's axis, in the picture's own units.
pub const axis = 300

// A diameter is marked across the axis. A height is marked on an upright line at `x`, with a thin
// line to each of its two faces, which are at `top_x` and `bottom_x`.
pub type Line =
  | across(y: Int, radius: Size)
  | upright(x: Int, top: Int, bottom: Int, top_x: Int, bottom_x: Int)

pub data Callout { line: Line, label_x: Int, label_y: Int }

fn across(y: Int, radius: Size, label_x: Int) -> Callout {
  Callout { line: :across(y, radius), label_x, label_y: y }
}

fn upright(x: Int, top: (Int, Int), bottom: (Int, Int), label_y: Int) -> Callout {
  Callout { line: :upright(x, top.1, bottom.1, top.0, bottom.0), label_x: x, label_y }
}

pub fn callout(dimension: Dimension) -> Callout {
  match dimension {
    :upper_pivot => across(112, 7, 222)
    :collet_seat => across(228, 22, 204)
    :wheel_seat => across(270, 38, 196)
    :roller_seat => across(360, 19, 206)
    :lower_pivot => across(532, 7, 222)
    :length => upright(42, (300, 96), (300, 550), 200)
    :wheel_shoulder => upright(104, (244, 293), (300, 550), 376)
    :roller_shoulder => upright(156, (244, 338), (300, 550), 426)
    :upper_hole => across(112, 11, 378)
    :lower_hole => across(532, 11, 378)
    :wheel_bore => across(278, 38, 404)
    :wheel_thickness => upright(120, (238, 248), (238, 293), 232)
    :collet_bore => across(228, 22, 396)
    :collet_height => upright(150, (256, 172), (256, 248), 158)
    :roller_bore => across(352, 19, 410)
    :roller_thickness => upright(232, (244, 338), (244, 382), 400)
    :cock_height => upright(558, (540, 149), (540, 459), 210)
    :upper_recess => upright(460, (300, 90), (460, 149), 76)
    :bridge_height => upright(484, (484, 305), (484, 459), 376)
    :fork_height => upright(396, (396, 394), (396, 459), 432)
    :lower_recess => upright(460, (460, 459), (300, 550), 504)
  }
}

pub type Tone = offered | off | asked | known | changed

pub data Mark { key dimension: Dimension, text: Text, tone: Tone }

// The off-size dimension, and every size that's been measured, once the verdict is carried out.
pub fn marks(case: Case, verdict: Verdict) -> List<Mark> {
  Dimension.all.filter_map(dimension => {
    text = case.span(verdict, dimension).label()
    if dimension == case.dimension {
      return Mark { dimension, text, tone: if verdict is :rework(_) { :changed } else { :off } }
    }

    _ = try case.reading(verdict, dimension)
    Mark { dimension, text, tone: if verdict.replaces(dimension) { :changed } else { :known } }
  })
}

pub fn advice_marks(case: Case, advice: Advice) -> List<Mark> {
  match advice {
    :ask(_, question) => {
      verdict: Verdict = if question.spare is some(spare) { :pair(spare) } else { :as_is }
      marks(case, verdict) + [Mark { dimension: question.dimension, text: "?", tone: :asked }]
    }
    :save(_, verdict) => marks(case, verdict)
    :scrap => marks(case, :scrap)
  }
}
