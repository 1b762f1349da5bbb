// The workshop, as it's saved in the browser and shared by every tab.
import locale
import storage
import time
import ./case { Case, MatingPart, SpareSize, StockPart, Verdict }
import ./limits { Subject }
import ./microns { Microns }
import ./movement { Allowance, Dimension, Drawing }
import ./refusal { Refusal }
import ./samples { sample_workshop }
import ./ticket { Event, State, Step, Ticket }
import ./workshop { Workshop }

// Earlier versions saved it here. That copy is only read, and stands in until the first change.
live earlier = storage.slot("workshop", sample_workshop())

// In any other area, a browser that's killed can lose a minute of saves, and a promise with them.
live store = storage.slot("workshop", @earlier.value, area: :unsent)

// The next save replaces a workshop that couldn't be read, but its limits and promises are still
// unknown.
live loss = storage.slot("unchecked loss", false)

task remember_loss {
  run while @is_unreadable

  @loss.set(true)
}

// After a failed save, the slot keeps its own copy and takes no other tab's. So once what's saved
// is no longer the text that this copy began from, only a reload can bring it up to date. `set`
// would write over whatever the other tab had just saved.
pub var is_out_of_date = false
var base: Text? = none
live other_tabs = storage.watch("workshop", on.outside_change: compare_with_saved())

fn compare_with_saved() {
  saved = Storage.get(:unsent, "workshop")
  if not @store.has_failed { @base = saved } else if saved != @base { @is_out_of_date = true }
}

// Every change goes through here, since a tab may not have heard of another's save.
fn update<R: Owned, E>(change: pure fn(edit Workshop) -> R fails E) -> R fails E | Refusal {
  compare_with_saved()
  if @is_out_of_date { fail Refusal.out_of_date }
  @store.change(change)
}

pub live has_unchecked_loss = @is_unreadable or @loss.value
pub live is_unreadable = @store.is_unreadable or (@store.found is none and @earlier.is_unreadable)
pub live drawing = @store.value.drawing
pub live stock = @store.value.stock
pub live free_stock = @store.value.free_stock()
pub live tickets = @store.value.tickets

pub fn mark_loss_checked() { @loss.set(false) }

pub fn ticket(number: Int) -> Ticket? { @tickets.first_where(ticket => ticket.number == number) }

pub fn spare(id: Int) -> StockPart? { @stock.first_where(part => part.id == id) }

pub fn ticket_holding(id: Int) -> Ticket? { @store.value.ticket_holding(id) }

pub fn state(ticket: Ticket) -> State { @store.value.state(ticket) }

pub fn ticket_before(ticket: Ticket) -> Ticket? { @store.value.ticket_before(ticket) }

pub fn ticket_after(ticket: Ticket) -> Ticket? { @store.value.ticket_after(ticket) }

// What has become of a ticket, if it's no longer as it was seen.
pub fn change_since(seen: Ticket) -> Refusal? {
  _ = @store.value.place_of(seen) catch refusal { return refusal }
  none
}

fn today() -> time.Date {
  now = Clock.now()
  locale.local_date(now) else time.date(now)
}

pub fn file(case: Case, verdict: Verdict, name: Str, replacing: Ticket?) -> Int {
  day = today()
  number = update(workshop => workshop.file(case, verdict, name, day, replacing: replacing))

  // A promise that only this tab knows of could be made again, so it's taken back.
  if @store.has_failed {
    update(workshop => workshop.withdraw(number))
    fail Refusal.not_saved
  }

  number
}

// A step or a correction that only this tab knows of could clash with another tab's, so it's undone
// as a ticket is.
fn save_or_undo(unsaved: Refusal, change: pure fn(edit Workshop) fails Refusal) {
  (before, after) = update(workshop => {
    was = copy workshop
    change(edit workshop)
    (was, copy workshop)
  })

  if @store.has_failed {
    update(workshop => if workshop == after { workshop = copy before })
    fail unsaved
  }
}

pub fn record(seen: Ticket, event: Event) {
  step = Step { day: today(), event }
  save_or_undo(:step_not_saved, (edit workshop) => workshop.record(seen, step))
}

pub fn take_back_step(seen: Ticket) {
  save_or_undo(:step_not_saved, (edit workshop) => workshop.take_back_step(seen))
}

pub fn withdraw(number: Int) { update(workshop => workshop.withdraw(number)) }

pub fn add_part(part: MatingPart, tag: Str, sizes: Map<Dimension, Microns>) {
  update(workshop => workshop.add_part(part, tag, sizes))
}

pub fn correct_part(seen: StockPart, tag: Str, sizes: Map<Dimension, Microns>) {
  save_or_undo(:correction_not_saved, (edit workshop) => workshop.correct_part(seen, tag, sizes))
}

pub fn remove_part(id: Int) { update(workshop => workshop.remove_part(id)) }

pub fn fill_blank(blank: SpareSize, reading: Microns) {
  update(workshop => workshop.fill_blank(blank, reading))
}

pub fn take_back_reading(size: SpareSize, reading: Microns) {
  update(workshop => workshop.take_back_reading(size, reading))
}

pub fn set_limits(subject: Subject, low: Int, high: Int) {
  update(workshop => limits.set_limits(edit workshop.drawing, subject, low, high))
}

pub fn set_lapping_allowance(allowance: Allowance) {
  update(workshop => workshop.drawing.lapping_allowance = allowance)
}

pub fn restore_drawing() { update(workshop => workshop.drawing = Drawing {}) }

pub fn remove_samples() { update(workshop => samples.remove_samples(edit workshop)) }
