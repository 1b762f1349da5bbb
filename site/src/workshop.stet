// What a workshop keeps: its drawing, its drawer of spares, and the log of its verdicts.
import json { Json }
import time
import unicode
import ./case { Case, MatingPart, Spare, SpareSize, Verdict }
import ./microns { Microns }
import ./movement { Dimension, Drawing }
import ./rejected_change { RejectedChange }
import ./ticket { State, Step, Ticket }

pub type Workshop {
  pub drawing: Drawing = Drawing {},
  pub readonly spares: List<Spare> = [],
  pub readonly tickets: List<Ticket> = [],
  next_id: Int = 1,
  next_number: Int = 1,
}
  // A spare is promised to only one pairing.
  // allow(slow-guard): a workshop logs hundreds of tickets, and not millions.
  claim every later in 0..@tickets.size {
    every earlier in 0..later {
      if @tickets[later].verdict is :pair(spare) { not @tickets[earlier].promises(spare.id) }
    }
  }
  // A spare that's promised is in the drawer until it's fitted, and then its id never comes back.
  // allow(slow-guard): the same goes for the drawer.
  claim every ticket in @tickets {
    if ticket.verdict is :pair(promised) {
      promised.id < @next_id
        and ticket.is_fitted() != any spare in @spares { spare.id == promised.id }
    }
  }
  // No two spares have the same id.
  // allow(slow-guard): as above.
  claim every later in 0..@spares.size {
    @spares[later].id < @next_id
      and every earlier in 0..later { @spares[earlier].id != @spares[later].id }
  }
  // No two tickets have the same number, and a withdrawn ticket's is never given out again.
  // allow(slow-guard): as above.
  claim every later in 0..@tickets.size {
    @tickets[later].number < @next_number
      and every earlier in 0..later { @tickets[earlier].number != @tickets[later].number }
  }
  // A staff's later tickets forget neither the size that it was made to, nor a refusal.
  // allow(slow-guard): as above.
  claim every later in @tickets {
    later.staff() <= later.number
      and (later.first_ticket is none or every earlier in @tickets {
        if later.comes_after(earlier) {
          earlier.can_decide_again()
            and later.case.dimension == earlier.case.dimension
            and later.case.finish == earlier.case.finish
            and later.case.first_size() == earlier.case.first_size()
            and (if earlier.is_refused() { later.case.is_refused })
        }
      })
  }
  claim every method {
    @next_number >= old @next_number and @next_id >= old @next_id
  }
  // Only withdrawing takes a ticket out of the log, and nothing rewrites its verdict or its sums.
  claim every method except [withdraw] {
    @tickets.size >= old @tickets.size
      and every at in 0..old @tickets.size { @tickets[at].is_written_as((old @tickets)[at]) }
  }
  // Nothing else touches a ticket's steps.
  claim every method except [withdraw, record, take_back_step] {
    every at in 0..old @tickets.size { identical(@tickets[at], (old @tickets)[at]) }
  }
  // A fitting is final, and a ticket stays as it is for as long as it's replaced.
  claim every method {
    every ticket in old @tickets {
      if ticket.is_fitted() or (old @tickets).any(other => other.comes_after(ticket)) {
        any kept in @tickets { identical(kept, ticket) }
      }
    }
  }
  // A promised spare's sizes never change, and only its fitting takes it out of the drawer.
  claim every method {
    every spare in old @spares {
      if (old @tickets).any(ticket => ticket.promises(spare.id)) {
        (any kept in @spares { identical(kept, spare) })
          or any ticket in @tickets { ticket.promises(spare.id) and ticket.is_fitted() }
      }
    }
  }
  // No two spares come to have the same tag. As a rule about changes, this isn't checked on
  // reading.
  claim every method {
    if tags_differ(old @spares) { tags_differ(@spares) }
  }

spec fn tags_differ(spares: [Spare]) -> Bool {
  every later in 0..spares.size {
    every earlier in 0..later {
      unicode.name_key(spares[earlier].tag) != unicode.name_key(spares[later].tag)
    }
  }
}

// The drawer was first saved as "stock", and keeps that name so that every release can read it.
pub Workshop is Json { spares as "stock" }

pub fn Workshop.new() -> Workshop { Workshop {} }

pub fn Workshop.ticket_holding(self, id: Int) -> Ticket? {
  claim (result is not none) == @is_promised(id)
  claim if result is some(ticket) { @tickets.has(ticket) and ticket.promises(id) }

  @tickets.first_where(ticket => ticket.promises(id))
}

pub fn Workshop.is_promised(self, id: Int) -> Bool {
  claim result == any ticket in @tickets { ticket.verdict is :pair(spare) and spare.id == id }

  @tickets.any(ticket => ticket.promises(id))
}

// The ticket that took this one's place. That isn't stored, so withdrawing it puts this one back.
pub fn Workshop.ticket_after(self, ticket: Ticket) -> Ticket? {
  @tickets.first_where(other => other.comes_after(ticket))
}

pub fn Workshop.ticket_before(self, ticket: Ticket) -> Ticket? {
  @tickets.last_where(other => ticket.comes_after(other))
}

pub fn Workshop.state(self, ticket: Ticket) -> State {
  claim (result == :replaced) == any other in @tickets { other.comes_after(ticket) }

  if @tickets.any(other => other.comes_after(ticket)) { :replaced } else { ticket.progress() }
}

// The spares that a new pairing can have.
pub fn Workshop.free_spares(self) -> List<Spare> {
  claim every spare in result {
    every ticket in @tickets {
      not (ticket.verdict is :pair(promised) and promised.id == spare.id)
    }
  }

  claim every spare in @spares { @is_promised(spare.id) or result.has(spare) }
  claim every spare in result { @spares.has(spare) }

  @spares.filter(spare => not @is_promised(spare.id))
}

// The tag as it will be kept, so long as the spare with this id can have it.
fn Workshop.checked_tag(self, tag: Str, id: Int) -> Text {
  name = unicode.trim(tag)
  if name.is_empty() { fail RejectedChange.tag_is_blank }
  if @spares.any(
    other => other.id != id and unicode.name_key(other.tag) == unicode.name_key(name)
  ) {
    fail RejectedChange.tag_is_taken
  }

  name
}

pub fn Workshop.add_spare(
  edit self,
  part: MatingPart,
  tag: Str,
  take sizes: Map<Dimension, Microns>,
) {
  claim if fails {
    identical(self, old self)
  } else {
    added = @spares[@spares.size - 1]
    identical(@spares, old @spares + [added])
      and added.part == part
      and identical(added.sizes, old sizes)
      and not @is_promised(added.id)
  }

  @spares.push(Spare { id: @next_id, tag: @checked_tag(tag, @next_id), part, sizes })
  @next_id += 1
}

// Gives a spare this tag and just these sizes. Another tab may have changed it since it was seen.
pub fn Workshop.correct_spare(edit self, seen: Spare, tag: Str, sizes: Map<Dimension, Microns>) {
  spec trimmed = unicode.trim(tag)
  spec is_change = trimmed != seen.tag or sizes != seen.sizes
  spec is_taken = any other in old @spares {
    other.id != seen.id and unicode.name_key(other.tag) == unicode.name_key(trimmed)
  }

  claim succeeds
    == (old @spares.has(seen)
      and not trimmed.is_empty()
      and not is_taken
      and not (is_change and old @is_promised(seen.id)))

  claim if fails or not is_change { identical(self, old self) }
  claim identical(self, Workshop { ..old self, spares: @spares })

  // Every spare keeps its place, and no other changes.
  claim @spares.size == old @spares.size and every at, was in old @spares {
    now = @spares[at]
    if succeeds and was.id == seen.id {
      now.id == was.id and now.part == was.part and now.tag == trimmed and now.sizes == sizes
    } else {
      identical(now, was)
    }
  }

  // A size counts as corrected just when it's changed, which is how an interview hears of it.
  claim every at, was in old @spares {
    every d: Dimension {
      is_changed = @spares[at].sizes.get(d) != was.sizes.get(d)
      @spares[at].times_corrected(d) == was.times_corrected(d) + if is_changed { 1 } else { 0 }
    }
  }

  at = @spares.find_where(spare => spare.id == seen.id) else fail RejectedChange.spare_is_gone
  if @spares[at] != seen { fail RejectedChange.spare_changed }
  name = @checked_tag(tag, seen.id)
  if name == seen.tag and sizes == seen.sizes { return }
  if @is_promised(seen.id) { fail RejectedChange.spare_is_needed }

  @spares[at].correct(name, sizes)
}

pub fn Workshop.remove_spare(edit self, id: Int) {
  claim fails == old @is_promised(id)
  claim identical(self, Workshop { ..old self, spares: @spares })
  claim identical(@spares, (old @spares).filter(spare => fails or spare.id != id))

  if @is_promised(id) { fail RejectedChange.spare_is_needed }
  _ = @spares.remove(@spares.find_where(spare => spare.id == id) else return)
}

// Whether one size of one spare now has this reading, and the rest of the drawer is as it was.
spec fn changes_only(was: Workshop, now: Workshop, size: SpareSize, reading: Microns?) -> Bool {
  now.spares.size == was.spares.size and every at in 0..was.spares.size {
    (before, after) = (was.spares[at], now.spares[at])
    identical(after, Spare { ..before, sizes: after.sizes }) and every d: Dimension {
      is_changed = before.id == size.id and d == size.dimension
      after.sizes.get(d) == if is_changed { reading } else { before.sizes.get(d) }
    }
  }
}

// Writes down a size that a free spare was missing. The question may be older than another tab's
// changes, so what it relied on is checked again.
pub fn Workshop.fill_blank(edit self, blank: SpareSize, reading: Microns) {
  spec is_blank = any spare in old @spares {
    spare.id == blank.id and not spare.sizes.has(blank.dimension)
  }

  claim succeeds == (is_blank and not old @is_promised(blank.id))
  claim if fails { identical(self, old self) } else { changes_only(old self, self, blank, reading) }

  at = @spares.find_where(spare => spare.id == blank.id) else fail RejectedChange.spare_is_taken
  if @is_promised(blank.id) { fail RejectedChange.spare_is_taken }
  if @spares[at].sizes.has(blank.dimension) { fail RejectedChange.size_is_known }
  @spares[at].sizes[blank.dimension] = reading
}

// Undoes `fill_blank`, unless a ticket now relies on the reading or another has taken its place.
pub fn Workshop.take_back_reading(edit self, size: SpareSize, reading: Microns) {
  spec is_standing = any spare in old @spares {
    spare.id == size.id and spare.sizes.get(size.dimension) == reading
  }

  claim if is_standing and not old @is_promised(size.id) {
    changes_only(old self, self, size, none)
  } else {
    identical(self, old self)
  }

  at = @spares.find_where(spare => spare.id == size.id) else return
  if @is_promised(size.id) or @spares[at].sizes.get(size.dimension) != reading { return }
  _ = @spares[at].sizes.swap_remove(size.dimension)
}

// Logs a verdict, and returns its ticket's number. The advice may be older than another tab's
// changes, so what it relied on is checked again.
pub fn Workshop.log(
  edit self,
  case: Case,
  verdict: Verdict,
  job: Str,
  day: time.Date,
  replacing: Ticket? = none,
) -> Int {
  spec is_current = if replacing is some(seen) {
    old @tickets.has(seen)
      and (old self).state(seen) != :replaced
      and seen.can_decide_again()
      and seen.leads_to(case)
  }

  spec is_free = if verdict is :pair(spare) {
    old @spares.has(spare) and not old @is_promised(spare.id)
  }

  claim succeeds == (is_current and is_free and case.drawing == old @drawing)
  claim if fails { identical(self, old self) }
  claim if succeeds {
    ticket = @tickets[@tickets.size - 1]
    @tickets.size == old @tickets.size + 1
      and ticket.number == result
      and result >= old @next_number
      and identical(ticket.case, case)
      and identical(ticket.verdict, verdict)
      and ticket.steps.is_empty()
      and ticket.staff() == (replacing?.staff() else result)
  }

  claim identical(@spares, old @spares) and identical(@drawing, old @drawing)

  if replacing is some(seen) {
    _ = @place_of(seen)
    if not (seen.can_decide_again() and seen.leads_to(case)) { fail RejectedChange.not_next_step }
  }

  if case.drawing != @drawing { fail RejectedChange.drawing_changed }
  if verdict is :pair(spare) and (not @spares.has(spare) or @is_promised(spare.id)) {
    fail RejectedChange.spare_is_taken
  }

  number = @next_number
  @tickets.push(Ticket(number, job, day, case, verdict, replacing?.staff()))
  @next_number += 1
  number
}

// Where a ticket is in the log, so long as it's still as it was when someone saw it.
pub fn Workshop.place_of(self, seen: Ticket) -> Int {
  claim succeeds == (@tickets.has(seen) and @state(seen) != :replaced)
  claim if succeeds { 0 <= result < @tickets.size and @tickets[result] == seen }

  if @ticket_after(seen) is some(next) {
    fail RejectedChange.ticket_replaced(seen.number, next.number)
  }

  at = @tickets.find_where(ticket => ticket.number == seen.number)
    else fail RejectedChange.ticket_withdrawn(seen.number)
  if @tickets[at] != seen { fail RejectedChange.ticket_changed(seen.number) }
  at
}

// Adds the next step to a ticket, which another tab may have changed since it was seen.
pub fn Workshop.record(edit self, seen: Ticket, step: Step) {
  claim if fails { identical(self, old self) } else { (old @tickets).has(seen) }
  claim @tickets.size == old @tickets.size and every at, was in old @tickets {
    is_changed = succeeds and was.number == seen.number
    identical(@tickets[at].steps, if is_changed { was.steps + [step] } else { was.steps })
  }

  claim identical(
    @spares,
    (old @spares).filter(spare => fails or step.event != :fitted or not seen.promises(spare.id)),
  )

  at = @place_of(seen)
  if step.event is :closed(drawing) and drawing != @drawing { fail RejectedChange.drawing_changed }
  @tickets[at].record(step)
  if step.event == :fitted { @spares.retain(spare => not seen.promises(spare.id)) }
}

pub fn Workshop.take_back_step(edit self, seen: Ticket) {
  claim if fails { identical(self, old self) } else { (old @tickets).has(seen) }
  claim identical(self, Workshop { ..old self, tickets: @tickets })
  claim @tickets.size == old @tickets.size and every at, was in old @tickets {
    is_changed = succeeds and was.number == seen.number
    identical(@tickets[at].steps, was.steps[..was.steps.size - if is_changed { 1 } else { 0 }])
  }

  at = @place_of(seen)
  @tickets[at].take_back()
}

// Takes a ticket that has no steps out of the log, which frees any spare that it had.
pub fn Workshop.withdraw(edit self, number: Int) {
  claim fails == any ticket in old @tickets { ticket.number == number and ticket.steps.size > 0 }
  claim identical(self, Workshop { ..old self, tickets: @tickets })
  claim identical(@tickets, (old @tickets).filter(ticket => fails or ticket.number != number))

  // No other staff loses its spare.
  claim every ticket in old @tickets {
    if ticket.verdict is :pair(spare) {
      @is_promised(spare.id) == (fails or ticket.number != number)
    }
  }

  at = @tickets.find_where(ticket => ticket.number == number) else return
  if not @tickets[at].steps.is_empty() { fail RejectedChange.has_steps(number) }
  _ = @tickets.remove(at)
}
