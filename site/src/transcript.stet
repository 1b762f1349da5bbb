// The answers so far. Any of them can be taken back, and is asked again if it still matters, except
// for those that describe a staff that's being decided again.
import icons { Icon }
import ./bench
import ./case { Answer }
import ./questions { Question }
import ./rejection_toast { show_rejection }
import ./shop
import ./ticket { Ticket }
import ./words { asked_for, capitalized, deviation, finish_label }

// A verdict has a field for the job, which then needs no line here.
pub view Transcript(shows_job: Bool = true) {
  if bench.interview.is_fresh() { return }

  is_fixed = bench.interview.replacing is not none

  <section class="transcript" aria-label="Your answers">
    if bench.interview.replacing is some(ticket) { <Replacing ticket={ticket}/> }
    if bench.interview.dimension is none {
      <p class="held">"These answers still count. If this is another staff, start over."</p>
    }
    <ol>
      if bench.interview.dimension is some(dimension) {
        <Line
          label="Off size"
          about="the dimension"
          is_fixed={is_fixed}
          on.undo={bench.take_back_dimension()}
        >
          {dimension.label}
        </Line>
        if bench.interview.size is some(size) {
          <Line
            label="Measures"
            about="the size"
            is_fixed={is_fixed}
            on.undo={bench.set_size(none)}
          >
            "{size} µm "
            <small>{deviation(size, shop.drawing.limits(dimension))}</small>
          </Line>
        }
      }
      if bench.interview.finish is some(finish) {
        <Line
          label="Finish"
          about="the finish"
          is_fixed={is_fixed}
          on.undo={bench.set_finish(none)}
        >
          {finish_label(finish)}
        </Line>
      }
      for dimension, answer in bench.interview.answers {
        <AnswerLine
          question={Question { dimension }}
          answer={answer}
          on.undo={bench.take_back_answer(dimension)}
        />
      }
      for size, answer in bench.interview.spare_answers {
        spare = shop.spare(size.id) else continue
        <AnswerLine
          question={Question { dimension: size.dimension, spare }}
          answer={answer}
          on.undo={bench.take_back_spare_answer(size) catch rejection { show_rejection(rejection) }}
        />
      }
      if bench.interview.chosen is some(route) {
        <Line label="Your choice" about="your choice" on.undo={bench.choose_route(none)}>
          {route.way.label}
        </Line>
      }
      if shows_job and bench.interview.has_job() {
        <Line label="Job" about="the job" on.undo={bench.set_job("")}>{bench.interview.job}</Line>
      }
    </ol>
    <button class="ghost small" on.click={bench.start_over()}>
      <Icon name={icons.rotate_ccw}/>
      "Start over"
    </button>
  </section>
}

view Replacing(ticket: Ticket) {
  link = "ticket {ticket.number}"

  if shop.change_since(ticket) is some(rejection) {
    <p class="alert danger replacing" role="alert">
      <span>
        "{rejection.message()} This interview can't be logged. "
        <a href="/log/{ticket.number}">"See {link}"</a> "."
      </span>
    </p>
  } else {
    <p class="replacing">
      "Deciding again on "
      <a href="/log/{ticket.number}">{link}</a>
      ", which stays as it is until this is logged."
    </p>
  }
}

view AnswerLine(question: Question, answer: Answer, on.undo) {
  name = asked_for(question)
  limits = shop.drawing.limits(question.dimension)

  <Line label={capitalized(name)} about="the {name}" on.undo={on.undo()}>
    match answer {
      :measured(size) => {
        "{size} µm "
        if not limits.has(size) { <small>{deviation(size, limits)}</small> }
      }
      :skipped => "Not measured"
    }
  </Line>
}

view Line(label: Str, about: Str, children: view(), on.undo, is_fixed: Bool = false) {
  <li>
    <span class="asked">{label}</span>
    <span class="answered">children()</span>
    if not is_fixed {
      <button
        class="ghost icon small"
        aria-label="Take back {about}"
        data-tip="Take back {about}"
        on.click={on.undo()}
      >
        <Icon name={icons.x}/>
      </button>
    }
  </li>
}
