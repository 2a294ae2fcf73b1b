// Pictures of a result. They use floats, but only to draw: no verdict comes from here.
import ../rules/amount { Exact }
import ../rules/finding { Finding, PositionFinding, SizeFinding }

const strip_width = 200.0
const low_x = 50.0
const high_x = 150.0
const target_radius = 42.0

pub view Plot(finding: Finding) {
  match finding {
    :size(found) => <div data-verdict={finding.verdict()}><Strip found={found}/></div>
    :position(found) => <div data-verdict={finding.verdict()}><Target found={found}/></div>
    else => {}
  }
}

// Where a value falls along the strip. One that's far outside stops at the end.
fn strip_x(found: SizeFinding, value: Exact) -> F64 {
  // With only one limit, the scale is whatever shows the reading and the gauge's doubt.
  room = max(found.limits.margin(found.measured.value).abs() * 2, found.measured.uncertainty * 8)
  (anchor, anchor_x, width): (Exact, F64, Exact) = match found.limits {
    :between(span) => (span.low, low_x, max(span.high - span.low, 0.000001))
    :at_least(low) => (low, low_x, room)
    :at_most(high) => (high, high_x, room)
  }

  (anchor_x + (high_x - low_x) * F64(value - anchor) / F64(width)).clamp(0.0, strip_width)
}

view Strip(found: SizeFinding) {
  live from = found.limits.low().map(low => strip_x(found, low)) else 0.0
  live to = found.limits.high().map(high => strip_x(found, high)) else strip_width

  <svg class="strip" viewBox="0 0 200 52" role="img" aria-label="The reading against its limits">
    <rect data-verdict="failed" x="0" y="18" width={strip_width} height="14"/>
    <rect data-verdict="passed" x={@from} y="18" width={@to - @from} height="14"/>
    for at, side in [found.limits.low(), found.limits.high()] key at {
      limit = side else continue
      x = strip_x(found, limit)
      doubt_from = strip_x(found, limit - found.measured.uncertainty)
      doubt_to = strip_x(found, limit + found.measured.uncertainty)
      <rect
        data-verdict="too_close"
        x={tenths(doubt_from)}
        y="18"
        width={tenths(doubt_to - doubt_from)}
        height="14"
      />
      <line x1={x} x2={x} y1="15" y2="36"/>
      <text x={x} y="48" text-anchor="middle">{found.unit.digits(limit)}</text>
    }
    <circle class="dot" cx={tenths(strip_x(found, found.measured.value))} cy="25" r="4.5"/>
  </svg>
}

// The hole's center as seen from above, in the drawing's zone and the ring that its bonus adds.
view Target(found: PositionFinding) {
  live stated = F64(found.hole.zone.diameter)
  live allowed = @stated + F64(found.bonus().earned)
  live scale = 2.0 * target_radius / max(max(@allowed, F64(found.offset.position())), 0.000001)

  <svg
    class="target"
    viewBox="-50 -50 200 100"
    role="img"
    aria-label="The hole's center in its zone"
  >
    if @allowed > @stated {
      <circle class="bonus" r={tenths(@allowed * @scale / 2.0)}/>
      <rect class="bonus" x="62" y="13" width="9" height="9"/>
      <text x="77" y="21">"Bonus"</text>
    }
    <circle class="zone" r={tenths(@stated * @scale / 2.0)}/>
    <path d="M-49 0H49M0 -49V49"/>
    <circle
      class="dot center"
      cx={tenths(F64(found.offset.x) * @scale)}
      cy={tenths(-F64(found.offset.y) * @scale)}
      r="4"
    />
    <circle class="dot" cx="66.5" cy="-17.5" r="4"/>
    <text x="77" y="-14">"Hole center"</text>
    <rect class="zone" x="62" y="-4.5" width="9" height="9"/>
    <text x="77" y="3.5">"Drawing's zone"</text>
  </svg>
}

fn tenths(length: F64) -> F64 { (length * 10.0).round() / 10.0 }
