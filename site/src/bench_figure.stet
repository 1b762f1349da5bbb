// The picture beside the interview, which follows its questions.
import ./bench
import ./callouts { Mark, advice_marks }
import ./figure { Figure }
import ./movement { Dimension, StaffDimension, staff_dimensions }
import ./words { letter, noun }

pub view BenchFigure() {
  fn pick(dimension: Dimension) {
    if bench.stage is :which_dimension and StaffDimension.of(dimension) is some(chosen) {
      bench.choose_dimension(chosen)
    }
  }

  <Figure marks={@marks} caption={@caption} on.pick={pick(value)} on.point={bench.point_at(value)}/>
}

live marks: List<Mark> = match bench.stage {
  :which_dimension => staff_dimensions.map(dimension => Mark {
    dimension,
    text: letter(dimension),
    tone: if bench.pointed_at == dimension { :asked } else { :offered },
  })
  :what_size(dimension) => [Mark { dimension, text: "?", tone: :asked }]
  :within_drawing(dimension, size) => [Mark { dimension, text: "{size} µm", tone: :known }]
  :what_finish(dimension, size) => [Mark { dimension, text: "{size} µm", tone: :off }]
  :weighing(case) => advice_marks(case, bench.advice else :scrap)
}

live caption: Text = if bench.stage is :which_dimension {
  bench.pointed_at?.label else "The balance staff, in section and not to scale."
} else if @marks.first_where(mark => mark.tone == :asked) is some(mark) {
  "Where to measure the {noun(mark.dimension)}."
} else if @marks.any(mark => mark.tone == :changed) {
  "The new sizes are marked in green."
} else {
  "The sizes that you've measured."
}
