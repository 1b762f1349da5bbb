// A ruler that shows where a gap lies against the limits that it has to keep.
import ./microns { SmallSpan, Span, figure }

// The ruler has room for both spans, and a little more at each end.
fn ruler(limits: SmallSpan, gap: SmallSpan) -> Span {
  (low, high) = (min(limits.low, gap.low), max(limits.high, gap.high))
  room = max(1, (high - low) / 8)
  Span { low: low - room, high: high + room }
}

fn percent_along(ruler: Span, size: Int) -> F64 {
  (F64(size) - F64(ruler.low)) * 100.0 / (F64(ruler.high) - F64(ruler.low))
}

pub view Gauge(limits: SmallSpan, gap: SmallSpan) {
  live scale = ruler(limits, gap)

  <div class="gauge" role="img" aria-label="{gap.label()}, against limits of {limits.label()}">
    <Bar class="limits" scale={@scale} span={limits}>
      <span>{figure(limits.low)}</span>
      <span>{figure(limits.high)}</span>
    </Bar>
    <Bar class="gap" class.exact={gap.width() == 0} scale={@scale} span={gap}/>
  </div>
}

view Bar(scale: Span, span: Span, children: view() = view() {}, ...div) {
  <div
    style.left="{percent_along(scale, span.low)}%"
    style.right="{100.0 - percent_along(scale, span.high)}%"
    ...
  >
    children()
  </div>
}
