// The message that pops up when a change is refused. A dialog shows it in its own form instead.
import widgets/toasts
import ./refusal { Refusal }

// This leaves time to read the longest messages, which say what to do about a save that failed.
pub fn explain(refusal: Refusal) { toasts.show(refusal.message(), kind: :error, duration: 15s) }

// This is for removing spares and for a spare's reading. Neither is undone if it can't be saved, so
// they never get one of the long messages.
pub fn explain_briefly(refusal: Refusal) {
  toasts.show(refusal.message(), kind: :error, duration: 5s)
}
