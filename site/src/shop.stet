// What the screens read of the workshop, and each change that they can make to it.
import locale
import time
import ./case { Case, MatingPart, Spare, SpareSize, Verdict }
import ./limits { Subject }
import ./microns { Microns }
import ./movement { Allowance, Dimension, Drawing }
import ./rejected_change { RejectedChange }
import ./samples
import ./saving
import ./ticket { Event, Step, Ticket }
import ./workshop { Workshop }

pub live workshop = saving.workshop
pub live drawing = @workshop.drawing
pub live spares = @workshop.spares
pub live free_spares = @workshop.free_spares()
pub live tickets = @workshop.tickets

pub fn ticket(number: Int) -> Ticket? { @tickets.first_where(ticket => ticket.number == number) }

pub fn spare(id: Int) -> Spare? { @spares.first_where(spare => spare.id == id) }

// What has become of a ticket, if it's no longer as it was seen.
pub fn change_since(seen: Ticket) -> RejectedChange? {
  _ = @workshop.place_of(seen) catch rejection { return rejection }
  none
}

fn today() -> time.Date {
  now = Clock.now()
  locale.local_date(now) else time.date(now)
}

// A ticket that can't be saved is undone by withdrawing it, so its number stays used up.
pub fn log(case: Case, verdict: Verdict, job: Str, replacing: Ticket?) -> Int {
  day = today()
  saving.change_or_undo(
    :ticket_not_saved,
    (edit workshop) => workshop.log(case, verdict, job, day, replacing: replacing),
    (edit workshop, number) => workshop.withdraw(number),
  )
}

// A fitting or a correction has no opposite, so a step or a correction that can't be saved is
// undone by restoring a copy of the whole workshop, which leaves no trace of it.
fn change_or_restore(unsaved: RejectedChange, make: pure fn(edit Workshop) fails RejectedChange) {
  _ = saving.change_or_undo(
    unsaved,
    (edit workshop) => {
      before = copy workshop
      make(edit workshop)
      (before, copy workshop)
    },
    (edit workshop, (before, after)) => if workshop == after { workshop = copy before },
  )
}

pub fn record(seen: Ticket, event: Event) {
  step = Step { day: today(), event }
  change_or_restore(:step_not_saved, (edit workshop) => workshop.record(seen, step))
}

pub fn take_back_step(seen: Ticket) {
  change_or_restore(:step_not_saved, (edit workshop) => workshop.take_back_step(seen))
}

pub fn correct_spare(seen: Spare, tag: Str, sizes: Map<Dimension, Microns>) {
  change_or_restore(
    :correction_not_saved,
    (edit workshop) => workshop.correct_spare(seen, tag, sizes),
  )
}

// The changes from here on aren't undone if they can't be saved, and go with the tab's next save.

pub fn withdraw(number: Int) { saving.change(workshop => workshop.withdraw(number)) }

pub fn add_spare(part: MatingPart, tag: Str, sizes: Map<Dimension, Microns>) {
  saving.change(workshop => workshop.add_spare(part, tag, sizes))
}

pub fn remove_spare(id: Int) { saving.change(workshop => workshop.remove_spare(id)) }

pub fn fill_blank(blank: SpareSize, reading: Microns) {
  saving.change(workshop => workshop.fill_blank(blank, reading))
}

pub fn take_back_reading(size: SpareSize, reading: Microns) {
  saving.change(workshop => workshop.take_back_reading(size, reading))
}

pub fn set_limits(subject: Subject, low: Int, high: Int) {
  saving.change(workshop => limits.set_limits(edit workshop.drawing, subject, low, high))
}

pub fn set_lapping_allowance(allowance: Allowance) {
  saving.change(workshop => workshop.drawing.lapping_allowance = allowance)
}

pub fn restore_drawing() { saving.change(workshop => workshop.drawing = Drawing {}) }

pub fn remove_samples() {
  saving.change(workshop => samples.remove_samples(edit workshop))
}
