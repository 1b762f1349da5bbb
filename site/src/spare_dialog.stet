// The form that puts a spare in the drawer, or corrects one that's there.
import widgets/dialog
import widgets/toasts
import ./case { MatingPart, Spare }
import ./microns { Microns, parse_near }
import ./movement { Dimension, Part }
import ./shop
import ./words { capitalized }

fn as_typed(spare: Spare?) -> Map<Dimension, Text> {
  sizes = spare?.sizes else return Map()
  Map.of_pairs(sizes.map((dimension, size) => (dimension, "{size}")))
}

// `correcting` is the spare as it was when the form was opened.
pub view SpareDialog(on.close, correcting: Spare? = none) {
  var part: MatingPart = correcting?.part else :upper_jewel
  var tag: Text = correcting?.tag else ""
  var typed = as_typed(correcting)
  var problem: Text? = none

  live title = if correcting is none { "Add a spare" } else { "Correct a spare" }

  fn save() {
    var sizes = Map<Dimension, Microns>()
    for dimension in @part.dimensions() {
      text = @typed.get(dimension) else continue
      if text.is_blank() { continue }
      sizes[dimension] = parse_near(text, shop.drawing.limits(dimension)) catch misreading {
        @problem = "{dimension.label}: {misreading.message}"
        return
      }
    }

    {
      if correcting is some(seen) {
        shop.correct_spare(seen, @tag, sizes)
        toasts.show("{@tag.trim()} is saved.", kind: :success)
      } else {
        shop.add_spare(@part, @tag, sizes)
        toasts.show("{@tag.trim()} is in the drawer.", kind: :success)
      }
    } catch rejection {
      @problem = rejection.message()
      return
    }

    on.close()
  }

  <dialog.AlertDialog aria-label={@title} on.close={on.close()}>
    <h2>{@title}</h2>
    if correcting is some(spare) and shop.workshop.ticket_holding(spare.id) is some(ticket) {
      <p class="alert warning">
        "It's promised to ticket {ticket.number}, which relies on its tag and sizes. They can't be changed unless that ticket is withdrawn."
      </p>
    }
    <form on.submit={save()} on.input={@problem = none}>
      <label>
        "Kind of part"
        <select disabled={correcting is not none} value={edit @part}>
          for choice in Part.all if choice != :staff {
            <option value={choice.name}>{capitalized(choice.label)}</option>
          }
        </select>
      </label>
      <label>
        "Tag on its packet" <input maxlength="20" autocomplete="off" value={edit @tag}/>
      </label>
      for dimension in @part.dimensions() {
        <label>
          {dimension.label}
          <input
            aria-label={dimension.label}
            inputmode="decimal"
            autocomplete="off"
            placeholder="µm or mm"
            value={@typed.get(dimension) else ""}
            on.input={@typed[dimension] = value}
          />
          <small>
            "If it's left blank, it's taken as {shop.drawing.limits(dimension).label()} until an interview asks for it."
          </small>
        </label>
      }
      if @problem is some(message) { <p class="danger" role="alert">{message}</p> }
      <footer>
        <button type="button" on.click={on.close()}>"Cancel"</button>
        <button class="primary">
          if correcting is none { "Add it" } else { "Save" }
        </button>
      </footer>
    </form>
  </dialog.AlertDialog>
}
