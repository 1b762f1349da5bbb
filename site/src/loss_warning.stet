// The warning that a saved workshop couldn't be read, which is on every screen until it's
// dismissed.
import storage
import ./saving

// The next save replaces a workshop that couldn't be read, but its limits and promises are still
// unknown. So the loss is saved too, until someone says that they've checked those.
live unchecked_loss = storage.slot("unchecked loss", false)

task remember_loss {
  run while saving.is_unreadable

  @unchecked_loss.set(true)
}

pub view LossWarning() {
  if saving.is_unreadable or @unchecked_loss.value {
    <p class="alert danger" role="alert">
      "The saved drawing, spares and tickets couldn't be read and have been lost, so these are "
      "made up or an old copy. Check the limits on Drawing before you follow any verdict, and "
      "your printed tickets before you promise a spare. "
      if not saving.is_unreadable {
        <button class="small" on.click={@unchecked_loss.set(false)}>"I've checked them"</button>
      }
    </p>
  }
}
