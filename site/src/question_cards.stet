// A card for each question of the interview.
import icons { Icon }
import ./bench
import ./case { Answer, Case, Finish }
import ./forecast_strip { ForecastStrip }
import ./microns { Microns }
import ./movement { StaffDimension, staff_dimensions }
import ./questions { Question }
import ./rejection_toast { show_rejection_briefly }
import ./samples { Example }
import ./shop
import ./size_form { SizeForm }
import ./words { asked_for, finish_label, how_to_measure, letter, noun }

pub view DimensionCard() {
  <hgroup class="welcome">
    <h1>"A few microns out. Can it be saved?"</h1>
    <p>
      "A balance staff is an afternoon's work. Say what's wrong with yours, measure a part or two "
      "if you're asked, and find out whether to rework it, pair it, have it approved or scrap it."
    </p>
  </hgroup>
  <section class="sheet question after-picture">
    <h2>"Which dimension is off?"</h2>
    <div class="choices">
      for dimension in staff_dimensions {
        <button
          class="plain choice"
          aria-label={dimension.label}
          class.pointed={bench.pointed_at == dimension}
          on.click={bench.choose_dimension(dimension)}
          on.pointerenter={bench.point_at(dimension)}
          on.pointerleave={bench.point_at(none)}
          on.focus={bench.point_at(dimension)}
          on.blur={bench.point_at(none)}
        >
          <span class="letter">{letter(dimension)}</span>
          <strong>{dimension.label}</strong>
          <small>{shop.drawing.limits(dimension).label()}</small>
        </button>
      }
    </div>
  </section>
  <section class="examples after-picture">
    <h2>"No staff to hand? Try one of these"</h2>
    for example in Example.all {
      <button class="small" on.click={bench.load(example)}>{example.label}</button>
    }
  </section>
}

pub view SizeCard(dimension: StaffDimension) {
  <section class="sheet question">
    <h1>"What does the {noun(dimension)} measure?"</h1>
    <p>{how_to_measure(dimension)}</p>
    <SizeForm limits={shop.drawing.limits(dimension)} on.size={bench.set_size(value)}/>
  </section>
}

pub view WithinDrawingCard(dimension: StaffDimension, size: Microns) {
  <section class="sheet question">
    <h1 tabindex="-1" autofocus>"There's nothing to decide"</h1>
    <p>
      "The drawing allows {shop.drawing.limits(dimension).label()}, so {size} µm is a good size."
    </p>
    if bench.interview.replacing is some(ticket) {
      <p>
        "Deciding again on " <a href="/log/{ticket.number}">"its ticket"</a> " will now close it."
      </p>
    }
    <button class="primary" on.click={bench.start_over()}>"Check another staff"</button>
  </section>
}

pub view FinishCard() {
  <section class="sheet question">
    <h1 tabindex="-1" autofocus>"Is it already hardened or plated?"</h1>
    <div class="choices finishes">
      for finish in Finish.all {
        <button
          class="plain choice"
          aria-label={finish_label(finish)}
          on.click={bench.set_finish(finish)}
        >
          <span class="swatch {finish.name}"></span>
          <strong>{finish_label(finish)}</strong>
          <small>
            match finish {
              :soft => "It can go back in the lathe."
              :hardened => "Up to {shop.drawing.lapping_allowance} µm can be lapped off."
              :plated => "Hard or soft, a cut would break through the plating."
            }
          </small>
        </button>
      }
    </div>
  </section>
}

pub view MateCard(case: Case, question: Question) {
  fn reply(answer: Answer) {
    bench.answer(question, answer) catch rejection { show_rejection_briefly(rejection) }
  }

  <section class="sheet question">
    <h1>"Measure the {asked_for(question)}"</h1>
    <p>{how_to_measure(question.dimension)}</p>
    <SizeForm limits={case.drawing.limits(question.dimension)} on.size={reply(:measured(value))}>
      <button type="button" class="ghost" on.click={reply(:skipped)}>
        <Icon name={icons.skip_forward}/>
        "I can't measure it"
      </button>
    </SizeForm>
    <ForecastStrip case={case} question={question}/>
  </section>
}
