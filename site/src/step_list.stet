// The steps that have been recorded on a ticket.
import icons { Icon }
import locale
import widgets/dialog
import ./case { Case }
import ./rejection_toast { show_rejection }
import ./shop
import ./ticket { Event, Ticket }
import ./words { spare_name }

fn event_label(ticket: Ticket, event: Event) -> Text {
  match event {
    :approved(name) => "Approved by {name}"
    :refused(name) => "Approval refused by {name}"
    :measured(size) => {
      :rework(target) = ticket.verdict else return "Measured {size} µm"
      left = Case { ..ticket.case, size }.depths_of_cut(target)
      if left.low > 0 { return "Measured {size} µm, with {left.label()} to come off" }
      if left.high < 0 { return "Measured {size} µm, {-left.high} µm past the target" }
      "Measured {size} µm, within the target"
    }
    :closed(drawing) => "Closed, since {ticket.size()} µm is within the drawing ({drawing.limits(ticket.case.dimension).label()})"
    :fitted => if ticket.verdict is :pair(spare) {
      "Fitted with {spare_name(spare)}"
    } else {
      "Fitted"
    }
  }
}

pub view StepList(ticket: Ticket) {
  fn take_back(event: Event) {
    seen = copy ticket
    if await dialog.confirm(
      "Take back the latest step?",
      detail: "“{event_label(seen, event)}” will be removed from ticket {seen.number}.",
      accept: "Take it back",
      is_destructive: true,
    ) {
      shop.take_back_step(seen) catch rejection { show_rejection(rejection) }
    }
  }

  if ticket.steps.is_empty() { return }
  <ol class="steps" aria-label="Steps">
    for at, step in ticket.steps key at {
      <li>
        <span class="day">{locale.date(step.day)}</span>
        <strong>{event_label(ticket, step.event)}</strong>
        if at == ticket.steps.size - 1
            and not ticket.is_fitted()
            and shop.workshop.state(ticket) != :replaced {
          <button class="ghost small end screen-only" on.click={await take_back(step.event)}>
            <Icon name={icons.undo_2}/>"Take back"
          </button>
        }
      </li>
    }
  </ol>
}
