// A section through the balance, with dimensions marked on it. It isn't to scale, since the pivots
// would be too small to see.
import ./callouts { Line, Mark, axis, callout }
import ./movement { Dimension, Part }
import ./words { capitalized }

// The parts that have a mark stay bright, unless the marks are only on offer.
pub view Figure(marks: List<Mark>, caption: Str, on.pick: Dimension, on.point: Dimension?) {
  // A part's own title shows only under a pointer, so it can be picked out by name too.
  var sought: Part? = none

  fn is_faded(part: Part) -> Bool {
    if @sought is not none { return @sought != part }
    marks.all(mark => mark.tone != :offered and mark.dimension.part != part) and part != :staff
  }

  <figure>
    <svg viewBox="0 40 600 570" role="img" aria-label="A section through the balance. {caption}">
      <Metals/>
      <line class="axis" x1={axis} y1="50" x2={axis} y2="600"/>
      for part in Part.all.reversed() {
        <g class="part {part.name}" class.faded={is_faded(part)}>
          <title>{capitalized(part.label)}</title>
          <Shape part={part}/>
        </g>
      }
      for mark in marks {
        <DimensionLine line={callout(mark.dimension).line} mark={mark}/>
      }
      for mark in marks {
        place = callout(mark.dimension)
        half_width = 10 + mark.text.char_count() * 4
        center = max(place.label_x, half_width + 1)
        <g
          class="mark {mark.tone.name}"
          role="presentation"
          data-dimension={mark.dimension.name}
          on.click={on.pick(mark.dimension)}
          on.pointerenter={on.point(mark.dimension)}
          on.pointerleave={on.point(none)}
        >
          <rect
            x={center - half_width}
            y={place.label_y - 13}
            width={half_width * 2}
            height="26"
            rx="13"
          />
          <text x={center} y={place.label_y + 5}>{mark.text}</text>
        </g>
      }
    </svg>
    <figcaption>
      <span>{caption}</span>
      <select aria-label="Find a part" value={edit @sought} on.blur={@sought = none}>
        <option value="">"Find a part…"</option>
        for part in Part.all {
          <option value={part.name}>{capitalized(part.label)}</option>
        }
      </select>
    </figcaption>
  </figure>
}

view DimensionLine(line: Line, mark: Mark) {
  <g class="dimension {mark.tone.name}">
    match line {
      :across(y, radius) => {
        <line class="thin" x1={callout(mark.dimension).label_x} y1={y} x2={axis} y2={y}/>
        <line class="measure" x1={axis - radius} y1={y} x2={axis + radius} y2={y}/>
      }
      :upright(x, top, bottom, top_x, bottom_x) => {
        <line class="thin" x1={x} y1={top} x2={top_x} y2={top}/>
        <line class="thin" x1={x} y1={bottom} x2={bottom_x} y2={bottom}/>
        <line class="measure" x1={x} y1={top} x2={x} y2={bottom}/>
      }
    }
  </g>
}

view Metals() {
  <defs>
    <linearGradient id="steel">
      <stop offset="0" stop-color="#76828f"/>
      <stop offset="0.38" stop-color="#f4f8fb"/>
      <stop offset="1" stop-color="#6b7784"/>
    </linearGradient>
    <pattern
      id="hatch"
      width="7"
      height="7"
      patternUnits="userSpaceOnUse"
      patternTransform="rotate(45)"
    >
      <rect width="7" height="7" fill="#3a3a36"/>
      <line x1="0" y1="0" x2="0" y2="7" stroke="#9c8650" stroke-width="1.4"/>
    </pattern>
    <marker id="tick" markerWidth="2" markerHeight="7" refX="1" refY="3.5" orient="auto">
      <line x1="1" y1="0" x2="1" y2="7" stroke="context-stroke"/>
    </marker>
  </defs>
}

view Shape(part: Part) {
  match part {
    :staff => <path d="M293 101 Q300 91 307 101 V126 Q308 146 318 152 V168 L322 172 V246 H338 V293 H356 V320 L346 338 H319 V470 L316 496 Q308 502 307 520 V545 Q300 555 293 545 V520 Q292 502 284 496 L281 470 V338 H254 L244 320 V293 H262 V246 H278 V172 L282 168 V152 Q292 146 293 126 Z"/>
    :upper_jewel => <path d="M258 100 H284 Q289 102 289 110 V120 Q278 122 274 132 H258 Z M342 100 H316 Q311 102 311 110 V120 Q322 122 326 132 H342 Z"/>
    :lower_jewel => <path d="M258 544 H284 Q289 542 289 534 V524 Q278 522 274 512 H258 Z M342 544 H316 Q311 542 311 534 V524 Q322 522 326 512 H342 Z"/>
    :wheel => <path d="M262 248 H238 V277 H112 V248 H80 V293 H262 Z M338 248 H362 V277 H488 V248 H520 V293 H338 Z"/>
    :collet => {
      <path d="M256 172 H278 V248 H256 Z M344 172 H322 V248 H344 Z"/>
      <path
        class="spring"
        d="M244 172 v24 m-14 0 v-24 m-14 0 v24 m-14 0 v-24 m-14 0 v24 m-14 0 v-24 M351 172 v24 m14 0 v-24 m14 0 v24 m14 0 v-24 m14 0 v24 m14 0 v-24 m14 0 v24"
      />
    }
    :roller => {
      <path d="M244 338 H281 V420 H268 V382 H244 Z M356 338 H319 V420 H332 V382 H356 Z"/>
      <path class="ruby" d="M342 360 H351 V408 H342 Z"/>
    }
    :cock => {
      <path d="M206 149 V84 L222 64 H262 V98 H258 V149 Z M338 64 H560 Q586 64 586 90 V459 H534 V163 Q534 149 520 149 H342 V98 H338 Z"/>
      <path class="ruby" d="M262 90 V78 Q300 56 338 78 V90 Z"/>
    }
    :bridge => <path d="M424 305 H512 V459 H462 V334 H424 Z"/>
    :fork => <path d="M355 394 H436 V334 H444 V394 H456 V410 H444 V459 H436 V410 H355 Z"/>
    :plate => {
      <path d="M70 459 H238 L258 490 V546 H262 V584 H70 Z M586 459 H362 L342 490 V546 H338 V584 H586 Z"/>
      <path class="ruby" d="M262 550 V562 Q300 584 338 562 V550 Z"/>
    }
  }
}
