// The geometry of a part that turns on a hinge. Its path is cut into wedges, one for each degree.
// A wedge has straight sides, so it falls short of the true arc by 0.04 mm for each meter of
// radius.
import ./space { Axis, Block, Direction, Span }

// The hinge's line runs along `axis`. A shut door reaches from it toward `shut`, and at 90° it
// points toward `open`. `pivot` and `face` locate the line, as measured in those two directions.
pub data Hinge { axis: Axis, shut: Direction, open: Direction, pivot: Int, face: Int }

pub const right_angle = 90

// Where a part of the door is once it has turned that far.
pub fn Hinge.at_right_angle(self, part: Block) -> Block {
  radii = part.span_toward(@shut).shifted(-@pivot)
  projection = part.span_toward(@open).shifted(-@face)
  part
    .with_span_toward(@open, radii.shifted(@face))
    .with_span_toward(@shut, projection.mirrored().shifted(@pivot))
}

// Things that only touch mustn't collide because of a rounding error. This is in millimeters.
const tolerance = 0.000_001

// A coordinate for each Axis. The one along the hinge isn't used.
type Point = [F64; 3]

// The convex outline of what a part passes through in one degree, as seen along its hinge.
pub type Wedge { corners: [Point; 5] }

// Wedge n covers the turn from n degrees to the next.
pub fn Hinge.wedges(self, part: Block, degrees: Int) -> List<Wedge> {
  radii = part.span_toward(@shut).shifted(-@pivot)
  (inner, outer) = (F64(radii.low), F64(radii.high))
  projection = F64(part.span_toward(@open).high - @face)

  // The outline's inner side runs straight on from the part's own, as it stands after the turn. A
  // chord would cut inside the arc, and hit what a handle only touches.
  heel = min(inner / turns[1].cos, outer)
  List.filled_by(degrees, degree => {
    (from, to) = (turns[degree], turns[degree + 1])
    Wedge {
      corners: [
        @point(heel, 0.0, from),
        @point(outer, 0.0, from),
        @point(outer, projection, from),
        @point(outer, projection, to),
        @point(inner, projection, to),
      ],
    }
  })
}

data Turn { cos: F64, sin: F64 }

const turns: List<Turn> = List.filled_by(181, degree => {
  angle = F64(degree).to_radians()
  Turn { cos: angle.cos(), sin: angle.sin() }
})

// Where a point of the door is after a turn.
fn Hinge.point(self, radius: F64, out: F64, turn: Turn) -> Point {
  var point = [0.0; 3]
  point[Int(@shut.axis)] = signed(F64(@pivot) + radius * turn.cos - out * turn.sin, @shut)
  point[Int(@open.axis)] = signed(F64(@face) + radius * turn.sin + out * turn.cos, @open)
  point
}

fn signed(distance: F64, toward: Direction) -> F64 {
  if toward.is_positive { distance } else { -distance }
}

// A block that holds all of the part's path.
pub fn Hinge.reach(self, part: Block, wedges: [Wedge]) -> Block {
  part
    .with_span(@shut.axis, bounds(wedges, @shut.axis))
    .with_span(@open.axis, bounds(wedges, @open.axis))
}

fn bounds(wedges: [Wedge], axis: Axis) -> Span {
  var range = Range {}
  for wedge in wedges {
    for corner in wedge.corners { range.include(corner[Int(axis)]) }
  }

  Span {
    low: (range.low + tolerance).floor().to_int() else panic("a door opens at least a degree"),
    high: (range.high - tolerance).ceil().to_int() else panic("a door opens at least a degree"),
  }
}

// Whether the wedge overlaps the block, as seen along the hinge.
pub fn Wedge.meets_block(self, hinge: Hinge, block: Block) -> Bool {
  (across, along) = (hinge.shut.axis, hinge.open.axis)
  @range_within(across, block.span(across), along).overlaps(range_of(block.span(along)))
}

// Whether two wedges share any space. Each extends along its own hinge as far as its part does.
pub fn Wedge.meets_wedge(
  self,
  hinge: Hinge,
  part: Block,
  other: Wedge,
  other_hinge: Hinge,
  other_part: Block,
) -> Bool {
  (axis, other_axis) = (hinge.axis, other_hinge.axis)
  if axis == other_axis {
    return part.span(axis).overlaps(other_part.span(axis))
      and not @has_edge_apart_from(other, hinge)
      and not other.has_edge_apart_from(self, hinge)
  }

  // The hinges are at right angles. Each part cuts a strip from the other's wedge, and what's left
  // of the two can only be apart on the third axis.
  third = if hinge.shut.axis == other_axis { hinge.open.axis } else { hinge.shut.axis }
  @range_within(other_axis, other_part.span(other_axis), third)
    .overlaps(other.range_within(axis, part.span(axis), third))
}

// Two convex outlines are apart just when some edge of one of them separates them.
fn Wedge.has_edge_apart_from(self, other: Wedge, hinge: Hinge) -> Bool {
  (u, v) = (Int(hinge.shut.axis), Int(hinge.open.axis))
  for at, a in @corners {
    b = @corners[(at + 1) % 5]
    (du, dv) = (b[u] - a[u], b[v] - a[v])
    length = (du * du + dv * dv).sqrt()
    if length < tolerance { continue }  // A panel has no thickness, so its corners coincide.

    var own = Range {}, others = Range {}
    for point in @corners { own.include((point[u] * dv - point[v] * du) / length) }
    for point in other.corners { others.include((point[u] * dv - point[v] * du) / length) }
    if not own.overlaps(others) { return true }
  }

  false
}

// How far the wedge extends on the axis `along`, counting only what lies in a strip of `across`.
fn Wedge.range_within(self, across: Axis, strip: Span, along: Axis) -> Range {
  (u, v) = (Int(across), Int(along))
  (low, high) = (F64(strip.low) + tolerance, F64(strip.high) - tolerance)
  var range = Range {}
  for at, a in @corners {
    b = @corners[(at + 1) % 5]
    if low <= a[u] <= high { range.include(a[v]) }
    for side in [low, high] {
      if (a[u] < side) != (b[u] < side) {
        range.include(a[v] + (b[v] - a[v]) * (side - a[u]) / (b[u] - a[u]))
      }
    }
  }

  range
}

// A stretch of a line. It's empty until it includes a value.
data Range { low: F64 = F64.infinity(), high: F64 = -F64.infinity() }

fn range_of(span: Span) -> Range { Range { low: F64(span.low), high: F64(span.high) } }

fn Range.include(edit self, value: F64) {
  if value < @low { @low = value }
  if value > @high { @high = value }
}

fn Range.overlaps(self, other: Range) -> Bool {
  @low + tolerance < other.high and other.low + tolerance < @high
}
