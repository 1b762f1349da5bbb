// The message that pops up when a change is rejected. A dialog shows it in its own form instead.
import widgets/toasts
import ./rejected_change { RejectedChange }

// This leaves time to read the longest messages, which say what to do about a save that failed.
pub fn show_rejection(rejection: RejectedChange) {
  toasts.show(rejection.message(), kind: :error, duration: 15s)
}

// This is for removing spares and for a spare's reading. Neither is undone if it can't be saved, so
// they never get one of the long messages.
pub fn show_rejection_briefly(rejection: RejectedChange) {
  toasts.show(rejection.message(), kind: :error, duration: 5s)
}
