// The drawing's limits, set out chain by chain, which a workshop can change to suit its own watch.
import widgets/dialog
import ./app { Layout }
import ./callouts { Mark }
import ./figure { Figure }
import ./gauge { Gauge }
import ./limits { Subject, as_drawn }
import ./limits_dialog { LimitsDialog }
import ./movement { Allowance, Clearance, Drawing }
import ./rejection_toast { show_rejection }
import ./shop

fn chain_marks(drawing: Drawing, clearance: Clearance) -> List<Mark> {
  clearance.chain().map(link => Mark {
    dimension: link.dimension,
    text: drawing.limits(link.dimension).label(),
    tone: if link.is_added { :changed } else { :off },
  })
}

action restore() {
  skip if running

  if await dialog.confirm(
    "Go back to the standard drawing?",
    detail: "Your own limits will be lost. Tickets keep the ones that they were written with.",
    accept: "Go back",
    is_destructive: true,
  ) {
    shop.restore_drawing() catch rejection { show_rejection(rejection) }
  }
}

view DrawingScreen() at "/drawing" in Layout {
  var shown = Clearance.endshake
  var editing: Subject? = none

  <title>"Drawing · Rework, Pair or Scrap"</title>
  <main class="bench">
    <div class="conversation">
      <header class="row">
        <hgroup>
          <h1>"Drawing"</h1>
          <p>"Press any limits to change them to those of your own movement."</p>
        </hgroup>
        <button class="end" disabled={shop.drawing == Drawing {}} on.click={restore()}>
          "Restore the standard"
        </button>
      </header>
      for clearance in Clearance.all {
        <section
          class="sheet clearance after-picture"
          class.shown={@shown == clearance}
          role="group"
          aria-label={clearance.label}
          on.pointerenter={@shown = clearance}
          on.focusin={@shown = clearance}
        >
          <Chain clearance={clearance} on.change={@editing = value}/>
        </section>
      }
      <AllowanceField/>
    </div>
    <aside>
      <Figure
        marks={chain_marks(shop.drawing, @shown)}
        caption="{@shown.label}: add the green sizes, and take away the red."
      />
    </aside>
    if @editing is some(subject) {
      <LimitsDialog subject={subject} on.close={@editing = none}/>
    }
  </main>
}

fn parse_allowance(typed: Str) -> Allowance? { Allowance.of(try typed.trim().to_int()) }

// It's saved as it's typed, since a field hears nothing of Back or a reload.
view AllowanceField() {
  var typed: Text? = none

  // This is put back if the text goes wrong, so that "0.005" doesn't leave the allowance at 0.
  var before: Allowance = shop.drawing.lapping_allowance

  live is_invalid = @typed is some(text) and parse_allowance(text) is none

  fn save(text: Str) {
    @typed = text
    shop.set_lapping_allowance(parse_allowance(text) else @before) catch rejection {
      show_rejection(rejection)
    }
  }

  <div class="sheet after-picture">
    <label>
      "The most that can be lapped off a hardened staff, in µm"
      <input
        inputmode="numeric"
        aria-invalid={@is_invalid}
        value={@typed else "{shop.drawing.lapping_allowance}"}
        on.focus={@before = shop.drawing.lapping_allowance}
        on.input={save(value)}
        on.blur={if not @is_invalid { @typed = none }}
      />
    </label>
    if @is_invalid {
      <p class="danger" role="alert">
        "Give a whole number from 0 to 99999. It's still {shop.drawing.lapping_allowance} µm."
      </p>
    }
  </div>
}

view Chain(clearance: Clearance, on.change: Subject) {
  live gap = as_drawn(shop.drawing, clearance)
  live is_sure = shop.drawing.needs(clearance).covers(@gap)

  <div class="row">
    <h2>{clearance.label}</h2>
    <LimitsButton
      class="end"
      subject={:clearance(clearance)}
      label="Needs"
      on.click={on.change(:clearance(clearance))}
    />
  </div>
  <div class="row terms">
    for i, link in clearance.chain() key link.dimension {
      if i > 0 {
        <span class="sign">
          if link.is_added { "+" } else { "−" }
        </span>
      }
      <LimitsButton
        subject={:size(link.dimension)}
        label={link.dimension.label}
        on.click={on.change(:size(link.dimension))}
      />
    }
  </div>
  <div class={if @is_sure { "as-is" } else { "scrap" }}>
    <Gauge limits={shop.drawing.needs(clearance)} gap={@gap}/>
    <p class="total">
      "Parts made to the drawing give {@gap.label()}"
      if @is_sure { "." } else { ", so even good ones may not fit." }
    </p>
  </div>
}

view LimitsButton(subject: Subject, label: Str, ...button) {
  live limits = subject.limits(shop.drawing)

  <button
    class="plain limits-button"
    class.own={@limits != subject.limits(Drawing {})}
    data-tip="Change these limits"
    ...
  >
    <small>"{label} "</small>
    <strong>{@limits.label()}</strong>
  </button>
}
