// The workshop, as it's saved in the browser and shared by every tab.
import locale
import storage
import time
import ./case { Case, Verdict }
import ./samples { sample_workshop }
import ./workshop { Refusal, Ticket }

live store = storage.slot("workshop", sample_workshop())

pub live drawing = @store.value.drawing
pub live free_stock = @store.value.free_stock()
pub live tickets = @store.value.tickets

pub fn ticket(number: Int) -> Ticket? { @tickets.first_where(ticket => ticket.number == number) }

pub fn file(case: Case, verdict: Verdict, name: Str) -> Int {
  now = Clock.now()
  today = locale.local_date(now) else time.date(now)
  number = @store.change(workshop => workshop.file(case, verdict, name, today))

  // A promise that only this tab knows of could be made again, so it's taken back.
  if @store.has_failed {
    withdraw(number)
    fail Refusal.not_saved
  }

  number
}

pub fn withdraw(number: Int) { @store.change(workshop => workshop.withdraw(number)) }
