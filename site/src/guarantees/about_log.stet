// What a workshop can rely on in its log, beyond the claims on Workshop and Ticket themselves.
// None of this runs.
import ../advice { advise }
import ../case { Spare }
import ../routes { Route }
import ../ticket { Ticket }
import ../workshop { Workshop }
import ./about_advice { a_refusal_stands, a_rework_only_removes_metal }

spec fn is_live_for(workshop: Workshop, ticket: Ticket, at: Int) -> Bool {
  0 <= at < workshop.tickets.size
    and workshop.tickets[at].staff() == ticket.staff()
    and workshop.state(workshop.tickets[at]) != :replaced
}

// Of all the tickets of any one staff, there's just one that isn't Replaced.
pub proof fn a_staff_has_one_live_ticket(workshop: Workshop, ticket: Ticket) {
  require workshop.tickets.has(ticket)

  spec tickets = workshop.tickets
  claim any at in 0..tickets.size { is_live_for(workshop, ticket, at) }
  claim every one in 0..tickets.size {
    every other in 0..one {
      not (is_live_for(workshop, ticket, one) and is_live_for(workshop, ticket, other))
    }
  }

  if tickets.filter(it => it.staff() == ticket.staff()).max_by(it => it.number) is some(latest) {
    prove workshop.state(latest) != :replaced
  }
}

// If a ticket has the verdict that was advised for its case, its cut keeps within the allowance,
// counted from the size on its staff's first ticket. And it needs no approval if any earlier ticket
// of that staff's was refused it.
pub proof fn later_tickets_keep_to_earlier_ones(
  workshop: Workshop,
  earlier: Ticket,
  later: Ticket,
  spares: [Spare],
  chosen: Route?,
  size: Int,
) {
  require any ticket in workshop.tickets { identical(ticket, earlier) }
  require any ticket in workshop.tickets { identical(ticket, later) }
  require later.staff() == earlier.staff() and later.number > earlier.number
  require advise(later.case, spares, chosen: chosen) is :save(_, advised)
    and identical(advised, later.verdict)
  claim if earlier.case.finish == :hardened
      and earlier.case.made is none
      and later.verdict is :rework(target)
      and target.has(size) {
    (size - earlier.case.size).abs() <= later.case.drawing.lapping_allowance
  }

  claim if any step in earlier.steps { step.event is :refused(_) } {
    not later.case.needs_approval(later.verdict)
  }

  if later.verdict is :rework(target) and target.has(size) {
    a_rework_only_removes_metal(later.case, spares, chosen, size)
  }

  if later.case.is_refused { a_refusal_stands(later.case, spares, chosen) }
}

// No interview can be offered a spare that has been fitted.
pub proof fn a_fitted_spare_is_gone(workshop: Workshop, ticket: Ticket, id: Int) {
  require (any logged in workshop.tickets { identical(logged, ticket) })
    and ticket.is_fitted()
    and ticket.promises(id)
  claim every spare in workshop.spares { spare.id != id }
  claim every spare in workshop.free_spares() { spare.id != id }
}
