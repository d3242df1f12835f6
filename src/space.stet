// Exact geometry in whole millimeters, for things that are square to the room. x runs east from the
// west wall, y runs south from the north wall, and z runs up from the floor.

pub type Axis = x | y | z

pub table Direction | axis: Axis | is_positive: Bool {
  east              | :x         | true
  west              | :x         | false
  south             | :y         | true
  north             | :y         | false
  up                | :z         | true
  down              | :z         | false
}

// The millimeters from `low` up to `high`, without `high` itself.
pub data Span { low: Int, high: Int }

pub fn Span.size(self) -> Int { @high - @low }

// Spans that only touch don't overlap.
pub fn Span.overlaps(self, other: Span) -> Bool { max(@low, other.low) < min(@high, other.high) }

// Whether they touch or overlap.
pub fn Span.touches(self, other: Span) -> Bool { @low <= other.high and other.low <= @high }

pub fn Span.shared_with(self, other: Span) -> Span {
  Span { low: max(@low, other.low), high: min(@high, other.high) }
}

// The least span that covers both.
pub fn Span.joined(self, other: Span) -> Span {
  Span { low: min(@low, other.low), high: max(@high, other.high) }
}

pub fn Span.covers(self, other: Span) -> Bool { @low <= other.low and other.high <= @high }
pub fn Span.shifted(self, step: Int) -> Span { Span { low: @low + step, high: @high + step } }
pub fn Span.mirrored(self) -> Span { Span { low: -@high, high: -@low } }

pub data Block { x: Span, y: Span, z: Span }

pub fn Block.span(self, axis: Axis) -> Span {
  match axis {
    :x => @x
    :y => @y
    :z => @z
  }
}

// Whether the cubic millimeter at this place is part of the block.
pub spec fn holds(block: Block, x: Int, y: Int, z: Int) -> Bool {
  block.x.low <= x < block.x.high
    and block.y.low <= y < block.y.high
    and block.z.low <= z < block.z.high
}

pub spec fn at_separate_heights(a: Block, b: Block) -> Bool {
  a.z.high <= b.z.low or b.z.high <= a.z.low
}

pub fn Block.overlaps(self, other: Block) -> Bool {
  claim result == any x: Int, y: Int, z: Int { holds(self, x, y, z) and holds(other, x, y, z) }
  claim if at_separate_heights(self, other) { not result }

  spec x = max(@x.low, other.x.low)
  spec y = max(@y.low, other.y.low)
  spec z = max(@z.low, other.z.low)
  overlaps = @x.overlaps(other.x) and @y.overlaps(other.y) and @z.overlaps(other.z)
  prove overlaps == (holds(self, x, y, z) and holds(other, x, y, z))
  overlaps
}

pub fn Block.covers(self, other: Block) -> Bool {
  @x.covers(other.x) and @y.covers(other.y) and @z.covers(other.z)
}

// How far two overlapping blocks run into each other, by the least of their three axes.
pub fn Block.overlap_depth(self, other: Block) -> Int {
  depth = min(@x.shared_with(other.x).size(), @y.shared_with(other.y).size())
  min(depth, @z.shared_with(other.z).size())
}

pub spec fn has_volume(block: Block) -> Bool {
  block.x.low < block.x.high and block.y.low < block.y.high and block.z.low < block.z.high
}

// The block's span as measured in a direction, so that `high` is always its leading face.
pub fn Block.span_toward(self, toward: Direction) -> Span {
  if toward.is_positive { @span(toward.axis) } else { @span(toward.axis).mirrored() }
}

pub fn Block.with_span(self, axis: Axis, span: Span) -> Block {
  match axis {
    :x => Block { ..self, x: span }
    :y => Block { ..self, y: span }
    :z => Block { ..self, z: span }
  }
}

// The space just outside one of the block's faces.
pub fn Block.beyond(self, toward: Direction, distance: Int) -> Block {
  face = @span_toward(toward).high
  @with_span_toward(toward, Span { low: face, high: face + distance })
}

// The layer just inside one of the block's faces.
pub fn Block.skin(self, toward: Direction, thickness: Int) -> Block {
  face = @span_toward(toward).high
  @with_span_toward(toward, Span { low: face - thickness, high: face })
}

pub fn Block.with_span_toward(self, toward: Direction, measured: Span) -> Block {
  @with_span(toward.axis, if toward.is_positive { measured } else { measured.mirrored() })
}

// The block together with the space beyond one of its faces.
pub fn Block.stretched(self, toward: Direction, distance: Int) -> Block {
  @with_span(toward.axis, @span(toward.axis).joined(@beyond(toward, distance).span(toward.axis)))
}

// The distance from one of the block's faces to the obstacle, or none if it's at least `limit`, or
// the obstacle isn't straight ahead.
pub fn Block.free_distance(self, obstacle: Block, toward: Direction, limit: Int) -> Int? {
  claim (result is not none) == is_within_clearance(obstacle, self, toward, limit)
  claim if result is some(free) {
    0 <= free < limit
      and is_within_clearance(obstacle, self, toward, free + 1)
      and not is_within_clearance(obstacle, self, toward, free)
  }

  if not @beyond(toward, limit).overlaps(obstacle) { return none }
  @distance_to(obstacle, toward)
}

// How far beyond one of the block's faces the obstacle begins, or 0 if it begins before that.
pub fn Block.distance_to(self, obstacle: Block, toward: Direction) -> Int {
  max(obstacle.span_toward(toward).low - @span_toward(toward).high, 0)
}

// Whether some of the obstacle is straight out from one face of a block, and nearer than
// `distance`.
pub spec fn is_within_clearance(
  obstacle: Block,
  block: Block,
  toward: Direction,
  distance: Int,
) -> Bool {
  level_in_x = spans_meet(block.x, 0, obstacle.x)
  level_in_y = spans_meet(block.y, 0, obstacle.y)
  level_in_z = spans_meet(block.z, 0, obstacle.z)
  match toward {
    :east => level_in_y and level_in_z and is_just_above(obstacle.x, block.x.high, distance)
    :west => level_in_y and level_in_z and is_just_below(obstacle.x, block.x.low, distance)
    :south => level_in_x and level_in_z and is_just_above(obstacle.y, block.y.high, distance)
    :north => level_in_x and level_in_z and is_just_below(obstacle.y, block.y.low, distance)
    :up => level_in_x and level_in_y and is_just_above(obstacle.z, block.z.high, distance)
    :down => level_in_x and level_in_y and is_just_below(obstacle.z, block.z.low, distance)
  }
}

spec fn is_just_above(span: Span, face: Int, distance: Int) -> Bool {
  max(span.low, face) < min(span.high, face + distance)
}

spec fn is_just_below(span: Span, face: Int, distance: Int) -> Bool {
  max(span.low, face - distance) < min(span.high, face)
}

// Whether a block that has slid some distance overlaps the obstacle. It's spelled out, so as to
// share no mistake with the code above.
pub spec fn meets_after(block: Block, toward: Direction, distance: Int, obstacle: Block) -> Bool {
  east = match toward {
    :east => distance
    :west => -distance
    else => 0
  }

  south = match toward {
    :south => distance
    :north => -distance
    else => 0
  }

  up = match toward {
    :up => distance
    :down => -distance
    else => 0
  }

  spans_meet(block.x, east, obstacle.x)
    and spans_meet(block.y, south, obstacle.y)
    and spans_meet(block.z, up, obstacle.z)
}

spec fn spans_meet(span: Span, shift: Int, other: Span) -> Bool {
  max(span.low + shift, other.low) < min(span.high + shift, other.high)
}

// Where a row stands: its back left corner, and the direction that its fronts look in.
pub data Frame { x: Int, y: Int, facing: Facing }

pub table Facing | front: Direction | back: Direction | left: Direction | right: Direction {
  south          | :south           | :north          | :west           | :east
  west           | :west            | :east           | :north          | :south
  north          | :north           | :south          | :east           | :west
  east           | :east            | :west           | :south          | :north
}

// Finds a block in the room from its place along the row and out from the row's back.
pub fn Frame.place(self, along: Span, out: Span, heights: Span) -> Block {
  claim result.z == heights

  (x, y) = match @facing {
    :south => (along, out)
    :west => (out.mirrored(), along)
    :north => (along.mirrored(), out.mirrored())
    :east => (out, along.mirrored())
  }

  Block { x: x.shifted(@x), y: y.shifted(@y), z: heights }
}
