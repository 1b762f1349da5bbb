// One logged verdict, and how far its staff has got.
import json { Json }
import time
import unicode
import ./case { Case, Verdict }
import ./microns { Microns }
import ./movement { Drawing }
import ./rejected_change { RejectedChange }

pub table State | label: Str {
  to_approve    | "To approve"
  to_cut        | "To cut"
  to_fit        | "To fit"
  to_decide     | "To decide"
  done          | "Done"
  scrapped      | "Scrapped"
  replaced      | "Replaced"
}

// A ticket is closed if its staff is within the drawing of that day, which the step keeps.
pub type Event =
  | approved(name: Text)
  | refused(name: Text)
  | measured(Microns)
  | fitted
  | closed(Drawing)

pub data Step { day: time.Date, event: Event }

// It keeps the whole case, so a later change to the drawing can't alter it.
pub type Ticket {
  pub readonly key number: Int,
  // The job or serial number, which may be empty.
  pub readonly job: Text,
  pub readonly day: time.Date,
  pub readonly case: Case,
  pub readonly verdict: Verdict,
  pub readonly steps: List<Step> = [],
  // The number of this staff's first ticket, if that's another.
  pub readonly first_ticket: Int? = none,
}
  // No step is out of its place, and a cut that needs approval is read only after it has had it.
  claim every at, step in @steps {
    match step.event {
      :approved(_) | :refused(_) => at == 0
      :measured(_) => @verdict is :rework(_)
        and (if @case.needs_approval(@verdict) { @steps[0].event is :approved(_) })
      :fitted => @steps.size == 1 and @verdict is :pair(_)
      :closed(_) => at == @steps.size - 1
    }
  }

// The job was first saved as "name", and keeps that name so that every release can read it.
pub Ticket is Json { job as "name" }

pub fn Ticket.new(
  number: Int,
  job: Str,
  day: time.Date,
  case: Case,
  verdict: Verdict,
  first_ticket: Int?,
) -> Ticket {
  Ticket { number, job: unicode.trim(job), day, case, verdict, first_ticket }
}

// A staff is known by the number of its first ticket.
pub fn Ticket.staff(self) -> Int { @first_ticket else @number }

pub fn Ticket.comes_after(self, other: Ticket) -> Bool {
  @staff() == other.staff() and @number > other.number
}

// Whether the two are the same ticket, with the same verdict and sums, whatever their steps.
pub spec fn Ticket.is_written_as(self, other: Ticket) -> Bool {
  identical(self, Ticket { ..other, steps: @steps })
}

// A promise isn't stored apart from its ticket, so the two can never disagree.
pub fn Ticket.promises(self, id: Int) -> Bool { @verdict is :pair(spare) and spare.id == id }

pub fn Ticket.is_fitted(self) -> Bool { @steps.last()?.event == :fitted }

pub fn Ticket.has_reading(self) -> Bool { @steps.any(step => step.event is :measured(_)) }

// What the dimension measured when it was last read.
pub fn Ticket.size(self) -> Microns {
  for step in reverse @steps {
    if step.event is :measured(size) { return size }
  }

  @case.size
}

// Whether approval has been refused, on this ticket or an earlier one of its staff's.
pub fn Ticket.is_refused(self) -> Bool {
  @case.is_refused or @steps.any(step => step.event is :refused(_))
}

// The staff as it is now, by the ticket's own drawing.
pub fn Ticket.now(self) -> Case {
  Case { ..@case, size: @size(), made: @case.first_size(), is_refused: @is_refused() }
}

// Whether the case is about this staff as it is now, and forgets nothing that has happened to it.
pub fn Ticket.leads_to(self, case: Case) -> Bool {
  case.dimension == @case.dimension
    and case.finish == @case.finish
    and case.size == @size()
    and case.first_size() == @case.first_size()
    and case.is_refused == @is_refused()
}

// The state is worked out and never stored. Only the log can tell whether it's Replaced instead.
pub fn Ticket.progress(self) -> State {
  latest = @steps.last() else return match @verdict {
    :rework(_) => if @case.needs_approval(@verdict) { :to_approve } else { :to_cut }
    :as_is => :to_approve
    :pair(_) => :to_fit
    :scrap => :scrapped
  }

  match latest.event {
    :approved(_) => if @verdict is :rework(_) { :to_cut } else { :done }
    :refused(_) => :to_decide
    :fitted | :closed(_) => :done
    :measured(size) => {
      :rework(target) = @verdict else return :to_decide
      if target.has(size) { return :done }
      if @case.depth_of_cut(size) < @case.depths_of_cut(target).low { :to_cut } else { :to_decide }
    }
  }
}

// Whether it's To decide, or its cut has stopped short.
pub fn Ticket.can_decide_again(self) -> Bool {
  @progress() == :to_decide
    or (@progress() == :to_cut and @steps.last()?.event is some(:measured(_)))
}

pub fn Ticket.is_within(self, drawing: Drawing) -> Bool {
  drawing.limits(@case.dimension).has(@size())
}

pub fn Ticket.record(edit self, take step: Step) {
  claim @is_written_as(old self)
  claim identical(@steps, if fails { old @steps } else { old @steps + [old step] })

  // No reading shows metal put back. Only the roller's shoulder measures more after a cut.
  claim if succeeds and (old step).event is :measured(size) {
    if @case.dimension == :roller_shoulder { size > old @size() } else { size < old @size() }
  }

  match step.event {
    :approved(name) | :refused(name) => {
      if @progress() != :to_approve { fail RejectedChange.not_next_step }
      if unicode.trim(name).is_empty() { fail RejectedChange.name_is_blank }
    }
    :measured(size) => {
      if @progress() != :to_cut { fail RejectedChange.not_next_step }
      if @now().depth_of_cut(size) <= 0 { fail RejectedChange.no_metal_off(@size()) }
    }
    :fitted => if @progress() != :to_fit { fail RejectedChange.not_next_step }
    :closed(drawing) => if not (@can_decide_again() and @is_within(drawing)) {
      fail RejectedChange.not_next_step
    }
  }

  @steps.push(step)
}

// Drops the latest step. A fitting is final.
pub fn Ticket.take_back(edit self) {
  claim @is_written_as(old self)
  claim fails == (old @steps.is_empty() or old @is_fitted())
  claim identical(@steps, if fails { old @steps } else { (old @steps)[..old @steps.size - 1] })

  if @steps.is_empty() or @is_fitted() { fail RejectedChange.nothing_to_take_back }
  _ = @steps.pop()
}
