// The form that puts a spare in the drawer.
import widgets/dialog
import widgets/toasts
import ./case { MatingPart }
import ./microns { Microns, parse_near }
import ./movement { Dimension, Part }
import ./shop
import ./words { capitalized }

pub view SpareDialog(on.close) {
  var part: MatingPart = :upper_jewel
  var tag = ""
  var typed = Map<Dimension, Text>()
  var problem: Text? = none

  fn add() {
    var sizes = Map<Dimension, Microns>()
    for dimension in @part.dimensions() {
      text = @typed.get(dimension) else continue
      if text.is_blank() { continue }
      sizes[dimension] = parse_near(text, shop.drawing.limits(dimension)) catch misreading {
        @problem = "{dimension.label}: {misreading.message}"
        return
      }
    }

    shop.add_part(@part, @tag, sizes) catch refusal {
      @problem = refusal.message()
      return
    }

    toasts.show("{@tag.trim()} is in the drawer.", kind: :success)
    on.close()
  }

  <dialog.AlertDialog aria-label="Add a spare" on.close={on.close()}>
    <h2>"Add a spare"</h2>
    <form on.submit={add()} on.input={@problem = none}>
      <label>
        "Kind of part"
        <select value={edit @part}>
          for choice in Part.all if choice != :staff {
            <option value={choice.name}>{capitalized(choice.label)}</option>
          }
        </select>
      </label>
      <label>
        "Tag on its packet" <input maxlength="20" autocomplete="off" value={edit @tag}/>
      </label>
      for dimension in @part.dimensions() {
        <label>
          {dimension.label}
          <input
            aria-label={dimension.label}
            inputmode="decimal"
            autocomplete="off"
            placeholder="µm or mm"
            value={@typed.get(dimension) else ""}
            on.input={@typed[dimension] = value}
          />
          <small>
            "If it's left blank, it's taken as {shop.drawing.limits(dimension).label()} until an interview asks for it."
          </small>
        </label>
      }
      if @problem is some(message) { <p class="danger" role="alert">{message}</p> }
      <footer>
        <button type="button" on.click={on.close()}>"Cancel"</button>
        <button class="primary">"Add it"</button>
      </footer>
    </form>
  </dialog.AlertDialog>
}
