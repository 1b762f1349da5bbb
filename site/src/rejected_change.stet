// Why the workshop wouldn't make a change, and what the page then says. A change is *rejected*, and
// only approval is *refused*.
import ./microns { Microns }

pub type RejectedChange =
  | tag_is_blank
  | tag_is_taken
  | spare_is_taken
  | spare_is_needed
  | spare_changed
  | spare_is_gone
  | size_is_known
  | drawing_changed
  | out_of_date
  | ticket_not_saved
  | step_not_saved
  | correction_not_saved
  | name_is_blank
  | not_next_step
  | nothing_to_take_back
  | no_metal_off(last: Microns)
  | has_steps(ticket: Int)
  | ticket_changed(ticket: Int)
  | ticket_replaced(ticket: Int, by: Int)
  | ticket_withdrawn(ticket: Int)

pub fn RejectedChange.message(self) -> Text {
  remedy = "If its storage is full, free some and try again. If that doesn't help, reload the page"
  match self {
    :tag_is_blank => "Give the part a tag, so that it can be found in the drawer."
    :tag_is_taken => "Another part in the drawer has that tag."
    :spare_is_taken =>
      "That part has been promised to another staff, or has changed or left the drawer."
    :spare_is_needed => "That part is promised to a staff. Withdraw its ticket first."
    :spare_changed => "That spare has been changed in the meantime. Cancel, and look at it again before you correct it."
    :spare_is_gone => "That spare has left the drawer in the meantime."
    :size_is_known => "That size has just been measured at another bench."
    :drawing_changed => "The drawing has changed since this advice was given."
    :out_of_date => "This tab is out of date, so nothing has been changed. Reload the page first."
    :ticket_not_saved => "This browser couldn't save the ticket, so nothing has been logged or promised. {remedy} and log it again."
    :step_not_saved =>
      "This browser couldn't save that, so the ticket is as it was. {remedy} first."
    :correction_not_saved =>
      "This browser couldn't save that, so the spare is as it was. {remedy} first."
    :name_is_blank => "Give the name of whoever approved or refused it."
    :not_next_step => "That isn't this ticket's next step."
    :nothing_to_take_back => "This ticket has no step that can be taken back."
    :no_metal_off(last) =>
      "That shows no metal taken off since the last reading, which was {last} µm."
    :has_steps(number) => "Ticket {number} has a step recorded, so it can't be withdrawn."
    :ticket_changed(number) =>
      "Ticket {number} has changed in the meantime. Look at it again before you go on."
    :ticket_replaced(number, by) => "Ticket {number} has been replaced by ticket {by}."
    :ticket_withdrawn(number) => "Ticket {number} has been withdrawn."
  }
}
