// The steps that have been recorded on a ticket.
import locale
import ./ticket { Event, Ticket }

fn event_label(event: Event) -> Text {
  match event {
    :approved(name) => "Approved by {name}"
    :refused(name) => "Approval refused by {name}"
  }
}

pub view StepList(ticket: Ticket) {
  if ticket.steps.is_empty() { return }
  <ol class="steps" aria-label="Steps">
    for at, step in ticket.steps key at {
      <li>
        <span class="day">{locale.date(step.day)}</span>
        <strong>{event_label(step.event)}</strong>
      </li>
    }
  </ol>
}
