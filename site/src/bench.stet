// The staff that's on the bench now. Each tab has its own, which survives a reload.
import storage
import ./advice { advise }
import ./case { Answer, Finish, SpareSize }
import ./interview { Interview, deciding_again }
import ./microns { Microns }
import ./movement { Dimension, StaffDimension }
import ./questions { Question }
import ./routes { Route }
import ./samples { Example }
import ./saving
import ./shop
import ./ticket { Ticket }

live store = storage.slot("interview", Interview {}, area: :session)

pub live interview = @store.value.without_dropped_answers(shop.spares)
pub live stage = @interview.stage(shop.drawing)

pub live advice = if @stage is :weighing(case) {
  some(advise(case, shop.free_spares, chosen: @interview.chosen))
} else {
  none
}

// The dimension that's under the pointer, in the picture or in the list beside it.
pub var pointed_at: Dimension? = none

pub fn point_at(dimension: Dimension?) { @pointed_at = dimension }

pub fn start_over() { @store.set(Interview {}) }

// Answers that were given while storage was full are only in memory, until they're saved again.
pub fn save_again() { @store.set(@store.value) }

task keep_for_reload {
  run while saving.is_out_of_date

  while @store.has_failed {
    save_again()
    await sleep(1s)
  }
}

pub fn load(example: Example) {
  @store.set(Interview { dimension: example.dimension, size: example.size, finish: example.finish })
}

// Whether deciding this ticket again would throw away the answers of an unfinished interview.
pub fn is_in_the_way_of(ticket: Ticket) -> Bool {
  @interview != Interview {}
    and @interview != deciding_again(ticket)
    and @stage is not :within_drawing(_, _)
}

pub fn decide_again(ticket: Ticket) { @store.set(deciding_again(ticket)) }

pub fn choose_dimension(dimension: StaffDimension) {
  @pointed_at = none
  @store.change(it => it.choose_dimension(dimension))
}

pub fn take_back_dimension() { @store.change(it => it.take_back_dimension()) }

pub fn set_size(size: Microns?) { @store.change(it => it.size = size) }

pub fn set_finish(finish: Finish?) { @store.change(it => it.finish = finish) }

pub fn set_job(job: Str) { @store.change(it => it.job = job) }

pub fn choose_route(route: Route?) { @store.change(it => it.chosen = route) }

// A spare's reading goes into the drawer, where it outlasts the interview.
pub fn answer(question: Question, answer: Answer) {
  dimension = question.dimension
  spare = question.spare else return @store.change(it => it.answers[dimension] = answer)
  if answer is :measured(reading) {
    shop.fill_blank(SpareSize { id: spare.id, dimension }, reading)
  }

  // Saving the reading may have brought in a correction that this tab hadn't heard of.
  latest = shop.spare(spare.id) else spare
  @store.change(it => it.answer_about(latest, dimension, answer))
}

pub fn take_back_answer(dimension: Dimension) {
  @store.change(it => it.take_back_answer(dimension))
}

pub fn take_back_spare_answer(size: SpareSize) {
  if @interview.spare_answers.get(size) is some(:measured(reading)) {
    shop.take_back_reading(size, reading)
  }

  @store.change(it => it.take_back_spare_answer(size))
}
