// The answers that have been given so far, and the question that they lead to.
import json { Json }
import unicode
import ./case { Answer, Case, Finish, Spare, SpareSize }
import ./microns { Microns }
import ./movement { Dimension, Drawing, StaffDimension }
import ./routes { Route }
import ./ticket { Ticket }

pub data Interview {
  dimension: StaffDimension? = none,
  size: Microns? = none,
  finish: Finish? = none,
  answers: Map<Dimension, Answer> = Map(),
  // A reading here is only a record of what was answered. The advice goes by the drawer.
  spare_answers: Map<SpareSize, Answer> = Map(),
  // How many times each of those sizes had been corrected when it was answered.
  corrections_seen: Map<SpareSize, Int> = Map(),
  // A route that the machinist would rather take than the one that's advised.
  chosen: Route? = none,
  // The job or serial number, as far as it's been typed.
  job: Text = "",
  // The ticket that's being decided again, as it was when this interview began.
  replacing: Ticket? = none,
}

pub Interview is Json

pub fn Interview.has_job(self) -> Bool { not unicode.trim(@job).is_empty() }

// Whether it holds nothing that the next staff could inherit.
pub fn Interview.is_fresh(self) -> Bool {
  not @has_job() and Interview { ..self, job: "" } == Interview {}
}

// The ticket's readings are still true, but a skip lasts for one interview.
pub fn deciding_again(ticket: Ticket) -> Interview {
  claim every drawing: Drawing {
    match result.stage(drawing) {
      :weighing(case) => ticket.leads_to(case)
      else => ticket.is_within(drawing)
    }
  }

  var answers = copy ticket.case.answers
  answers.retain((_, answer) => answer != :skipped)
  Interview {
    dimension: ticket.case.dimension,
    size: ticket.size(),
    finish: ticket.case.finish,
    answers,
    job: ticket.job,
    replacing: ticket,
  }
}

pub type Stage =
  | which_dimension
  | what_size(StaffDimension)
  | within_drawing(StaffDimension, Microns)
  | what_finish(StaffDimension, Microns)
  | weighing(Case)

// The stage is worked out and never stored, so any answer can be taken back at any time.
pub fn Interview.stage(self, drawing: Drawing) -> Stage {
  // A staff that's within its drawing is never put on trial.
  claim if result is :weighing(case) { not drawing.limits(case.dimension).has(case.size) }

  // Any other is, once it's been described.
  claim (result is :weighing(_))
    == (@dimension is some(off)
      and @size is some(made)
      and @finish is not none
      and not drawing.limits(off).low <= made <= drawing.limits(off).high)

  // It's judged on just what was answered and skipped in this interview.
  claim if result is :weighing(case) {
    identical(case.drawing, drawing)
      and @dimension == case.dimension
      and @size == case.size
      and @finish == case.finish
      and identical(case.answers, @answers)
      and every blank: SpareSize {
        case.skipped_blanks.has(blank) == (@spare_answers.get(blank) == :skipped)
      }
  }

  // A first interview starts afresh, and a later one forgets neither a cut nor a refusal.
  claim if result is :weighing(case) {
    if @replacing is some(ticket) {
      case.first_size() == ticket.case.first_size() and case.is_refused == ticket.is_refused()
    } else {
      case.made is none and not case.is_refused
    }
  }

  dimension = @dimension else return :which_dimension
  size = @size else return :what_size(dimension)
  if drawing.limits(dimension).has(size) { return :within_drawing(dimension, size) }
  finish = @finish else return :what_finish(dimension, size)
  skipped_blanks = @spare_answers.filter_map((blank, answer) => {
    if answer == :skipped { blank } else { none }
  })

  made = @replacing?.case.first_size()
  is_refused = @replacing?.is_refused() else false
  :weighing(Case {
    drawing,
    dimension,
    size,
    finish,
    answers: @answers,
    skipped_blanks,
    made,
    is_refused,
  })
}

// The size and the choice of route go with their dimension. The other measurements are still true.
pub fn Interview.take_back_dimension(edit self) {
  claim identical(self, Interview { ..old self, dimension: none, size: none, chosen: none })

  (@dimension, @size, @chosen) = (none, none, none)
}

// A dimension that was measured as part of a chain may turn out to be the one that's off.
pub fn Interview.choose_dimension(edit self, dimension: StaffDimension) {
  claim identical(self, Interview { ..old self, dimension, size: none, answers: @answers })
  claim every d: Dimension {
    @answers.get(d) == if d == dimension { none } else { (old @answers).get(d) }
  }

  (@dimension, @size) = (dimension, none)
  @take_back_answer(dimension)
}

pub fn Interview.take_back_answer(edit self, dimension: Dimension) {
  claim identical(self, Interview { ..old self, answers: @answers })
  claim every d: Dimension {
    @answers.get(d) == if d == dimension { none } else { (old @answers).get(d) }
  }

  @answers.retain((answered, _) => answered != dimension)
}

spec fn Interview.differs_only_in_spare_answers(self, other: Interview) -> Bool {
  identical(self, Interview {
    ..other,
    spare_answers: @spare_answers,
    corrections_seen: @corrections_seen,
  })
}

pub fn Interview.take_back_spare_answer(edit self, size: SpareSize) {
  claim @differs_only_in_spare_answers(old self)
  claim every other: SpareSize {
    @corrections_seen.get(other)
      == if other == size { none } else { (old @corrections_seen).get(other) }
  }

  claim every other: SpareSize {
    @spare_answers.get(other) == if other == size { none } else { (old @spare_answers).get(other) }
  }

  @spare_answers.retain((answered, _) => answered != size)
  @corrections_seen.retain((answered, _) => answered != size)
}

// An earlier answer that a correction has dropped doesn't lend this one its place in the order.
pub fn Interview.answer_about(edit self, spare: Spare, dimension: Dimension, answer: Answer) {
  spec asked = SpareSize { id: spare.id, dimension }
  claim @differs_only_in_spare_answers(old self)
    and @corrections_seen.get(asked) == spare.times_corrected(dimension)
  claim @spare_answers.get(asked) == answer
  claim every other: SpareSize {
    if other != asked {
      @spare_answers.get(other) == (old @spare_answers).get(other)
        and @corrections_seen.get(other) == (old @corrections_seen).get(other)
    }
  }

  size = SpareSize { id: spare.id, dimension }
  @take_back_spare_answer(size)
  @spare_answers[size] = answer
  @corrections_seen[size] = spare.times_corrected(dimension)
}

// An answer is dropped once its size is corrected, or its spare leaves the drawer. Comparing sizes
// wouldn't do, since one may have been corrected back, or filled in and cleared.
fn Interview.is_dropped(self, size: SpareSize, spares: [Spare]) -> Bool {
  seen = @corrections_seen.get(size) else 0  // There were none before they were counted.
  not spares.any(spare => spare.id == size.id)
    or spares.any(spare => spare.id == size.id and spare.times_corrected(size.dimension) != seen)
}

// This is worked out and never stored, since a tab that corrects or removes a spare can't reach
// another tab's interview.
pub fn Interview.without_dropped_answers(self, spares: [Spare]) -> Interview {
  claim result.differs_only_in_spare_answers(self)
  claim every size: SpareSize {
    is_corrected = any spare in spares {
      spare.id == size.id
        and spare.times_corrected(size.dimension) != (@corrections_seen.get(size) else 0)
    }

    is_gone = every spare in spares { spare.id != size.id }
    result.spare_answers.get(size)
      == if is_corrected or is_gone { none } else { @spare_answers.get(size) }
  }

  var current = copy self
  current.spare_answers.retain((size, _) => not @is_dropped(size, spares))
  current.corrections_seen.retain((size, _) => not @is_dropped(size, spares))
  current
}

test "the questions come in order, and a size within the drawing ends them" {
  var interview = Interview {}
  expect interview.stage(Drawing {}) == :which_dimension
  interview.choose_dimension(:length)
  expect interview.stage(Drawing {}) == :what_size(:length)
  interview.size = 3005
  expect interview.stage(Drawing {}) == :within_drawing(:length, 3005)
  interview.size = 3006
  expect interview.stage(Drawing {}) == :what_finish(:length, 3006)
  interview.finish = :soft
  expect interview.stage(Drawing {}) is :weighing(Case { size: 3006, finish: :soft, .. })
}

test "another dimension inherits neither the size nor its own earlier reading" {
  var interview = Interview { dimension: :length, size: 3020, finish: :plated }
  interview.answers[:cock_height] = :measured(2050)
  interview.answers[:wheel_shoulder] = :measured(1720)
  interview.take_back_dimension()
  interview.choose_dimension(:wheel_shoulder)
  expect interview.size is none and interview.answers.keys() == [:cock_height]
}
