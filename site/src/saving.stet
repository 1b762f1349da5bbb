// Keeps the workshop in the browser, where every tab shares it, and deals with a save that fails.
import storage
import ./rejected_change { RejectedChange }
import ./samples { sample_workshop }
import ./workshop { Workshop }

const storage_key = "workshop"

// Earlier releases saved it here. That copy is only read, and stands in until the first change.
live old_slot = storage.slot(storage_key, sample_workshop())

// In any other area, a browser that's killed can lose a minute of saves, and a promise with them.
live slot = storage.slot(storage_key, @old_slot.value, area: :unsent)

pub live workshop = @slot.value
pub live is_unreadable = @slot.is_unreadable or (@slot.found is none and @old_slot.is_unreadable)

// If the save fails, the change stays in this tab and goes with its next save. Every change comes
// through here, since a tab may not have heard of another's save.
pub fn change<R: Owned, E>(make: pure fn(edit Workshop) -> R fails E) -> R
    fails E | RejectedChange {
  check_if_out_of_date()
  if @is_out_of_date { fail RejectedChange.out_of_date }
  @slot.change(make)
}

// This is for a change that could clash with another tab's if only this one knew of it, as a
// promise could. If the save fails, `undo` is given what `make` returned, and the call fails with
// `unsaved`.
pub fn change_or_undo<R: Owned>(
  unsaved: RejectedChange,
  make: pure fn(edit Workshop) -> R fails RejectedChange,
  undo: pure fn(edit Workshop, R) fails RejectedChange,
) -> R {
  made = change(make)
  if @slot.has_failed {
    change(workshop => undo(edit workshop, made))
    fail unsaved
  }

  made
}

// After a failed save, the slot keeps its own copy and takes no other tab's. If another tab then
// saves, this one is out of date: its copy lacks that change, and saving it would erase the change.
// Only a reload mends that.
pub var is_out_of_date = false

// What was saved when this tab last looked, before any save of its own had failed.
var text_before_failure: Text? = none

live other_tabs = storage.watch(storage_key, on.outside_change: check_if_out_of_date())

fn check_if_out_of_date() {
  text_now = Storage.get(:unsent, storage_key)
  if @slot.has_failed {
    // This tab's saves aren't getting through, so any difference is another tab's.
    if text_now != @text_before_failure { @is_out_of_date = true }
  } else {
    @text_before_failure = text_now
  }
}
