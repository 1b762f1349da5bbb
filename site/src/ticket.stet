// One logged verdict, and how far its staff has got.
import json { Json }
import time
import ./case { Case, Verdict }

pub table State | label: Str {
  to_approve    | "To approve"
  to_cut        | "To cut"
  to_fit        | "To fit"
  scrapped      | "Scrapped"
}

// It keeps the whole case, so a later change to the drawing can't alter it.
pub data Ticket { key number: Int, name: Text, day: time.Date, case: Case, verdict: Verdict }

pub Ticket is Json

// A promise isn't stored apart from its ticket, so the two can never disagree.
pub fn Ticket.promises(self, id: Int) -> Bool { @verdict is :pair(spare) and spare.id == id }

// The state is worked out and never stored.
pub fn Ticket.progress(self) -> State {
  match @verdict {
    :rework(_) => if @case.needs_approval(@verdict) { :to_approve } else { :to_cut }
    :as_is => :to_approve
    :pair(_) => :to_fit
    :scrap => :scrapped
  }
}
