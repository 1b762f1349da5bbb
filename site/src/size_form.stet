// The field in which a measurement is typed. It reads the size back before it's used.
import ./microns { Microns, SmallSpan, in_millimeters, parse_near }
import ./words { deviation }

pub view SizeForm(
  limits: SmallSpan,
  on.size: Microns,
  accept: Str = "Next",
  takes_focus: Bool = true,
  children: view() = view() {},
) {
  var typed = ""
  var problem: Text? = none

  live size: Microns? = parse_near(@typed, limits) catch _ { none }

  fn submit() {
    reading = parse_near(@typed, limits) catch misreading {
      @problem = misreading.message
      return
    }

    on.size(reading)
  }

  <form class="size-form" on.submit={submit()}>
    <label for="reading">"Your reading"</label>
    <div class="row">
      <input
        id="reading"
        inputmode="decimal"
        autocomplete="off"
        autofocus={takes_focus}
        placeholder="µm or mm"
        aria-describedby="reading-note"
        aria-invalid={@problem is not none}
        value={edit @typed}
        on.input={@problem = none}
      />
      <button class="primary">{accept}</button>
      children()
    </div>
    <p id="reading-note" class="reading-note" class.danger={@problem is not none} role="status">
      if @problem is some(message) {
        {message}
      } else if @size is some(size) {
        "{size} µm, or {in_millimeters(size)}: {deviation(size, limits)}"
      } else {
        "The drawing says {limits.label()}."
      }
    </p>
  </form>
}
