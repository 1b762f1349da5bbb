// The answers so far. Any of them can be taken back, and is asked again if it still matters.
import icons { Icon }
import ./bench
import ./reasons { route_label }
import ./shop
import ./words { deviation, finish_label, noun }

pub view Transcript() {
  <section class="transcript" aria-label="Your answers">
    <ol>
      if bench.interview.dimension is some(dimension) {
        <Line label="Off size" about="the dimension" on.undo={bench.take_back_dimension()}>
          {dimension.label}
        </Line>
        if bench.interview.size is some(size) {
          <Line label="Measures" about="the size" on.undo={bench.set_size(none)}>
            "{size} µm "
            <small>{deviation(size, shop.drawing.limits(dimension))}</small>
          </Line>
        }
      }
      if bench.interview.finish is some(finish) {
        <Line label="Finish" about="the finish" on.undo={bench.set_finish(none)}>
          {finish_label(finish)}
        </Line>
      }
      for dimension, answer in bench.interview.answers {
        <Line
          label={dimension.label}
          about="the {noun(dimension)}"
          on.undo={bench.take_back_answer(dimension)}
        >
          match answer {
            :measured(size) => {
              "{size} µm "
              if not shop.drawing.limits(dimension).has(size) {
                <small>{deviation(size, shop.drawing.limits(dimension))}</small>
              }
            }
            :skipped => "Not measured"
          }
        </Line>
      }
      if bench.interview.chosen is some(route) {
        <Line label="Your choice" about="your choice" on.undo={bench.choose_route(none)}>
          {route_label(route)}
        </Line>
      }
    </ol>
    <button class="ghost small" on.click={bench.start_over()}>
      <Icon name={icons.rotate_ccw}/>
      "Start over"
    </button>
  </section>
}

view Line(label: Str, about: Str, children: view(), on.undo) {
  <li>
    <span class="asked">{label}</span>
    <span class="answered">children()</span>
    <button
      class="ghost icon small"
      aria-label="Take back {about}"
      title="Take back {about}"
      on.click={on.undo()}
    >
      <Icon name={icons.x}/>
    </button>
  </li>
}
