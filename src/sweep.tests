// Compares the geometry with a model that works point by point, on parts that are a few millimeters
// across. The model says which cells a part surely passes through, and which it comes near.
import random
import ./space { Axis, Span }

type Cell = [Int; 3]

// A part that's `inner` to `outer` from its hinge and sticks out by `projection`. Its hinge starts
// at `origin`. If it slides, it does so toward `open`.
data Sample {
  origin: Cell,
  shut: Direction,
  open: Direction,
  length: Int,
  inner: Int,
  outer: Int,
  projection: Int,
  slides: Bool,
  extent: Int,
}

fn draw(edit rng: random.Rng) -> Sample {
  shut = Direction.all[rng.below(6)]
  open = Direction.all.filter(each => each.axis != shut.axis)[rng.below(4)]
  (slides, is_panel) = (rng.below(4) == 0, rng.below(2) == 0)
  inner = if is_panel { 0 } else { rng.below(8) }
  Sample {
    origin: [rng.below(10), rng.below(10), rng.below(10)],
    shut,
    open,
    length: 1 + rng.below(8),
    inner,
    outer: inner + 1 + rng.below(10),
    projection: if is_panel and not slides { 0 } else { 1 + rng.below(4) },
    slides,
    extent: 1 + rng.below(if slides { 10 } else { 180 }),
  }
}

fn sign(direction: Direction) -> Int {
  if direction.is_positive { 1 } else { -1 }
}

fn Sample.axis(self) -> Axis {
  Axis.all.first_where(axis => axis != @shut.axis and axis != @open.axis) else panic("three axes")
}

fn Sample.span(self, toward: Direction, from: Int, to: Int) -> Span {
  (a, b) = (sign(toward) * from, sign(toward) * to)
  Span { low: min(a, b), high: max(a, b) }.shifted(@origin[Int(toward.axis)])
}

fn Sample.block(self) -> Block {
  along = Span { low: 0, high: @length }.shifted(@origin[Int(@axis())])
  Block { x: along, y: along, z: along }
    .with_span(@shut.axis, @span(@shut, @inner, @outer))
    .with_span(@open.axis, @span(@open, if @projection == 0 { -1 } else { 0 }, @projection))
}

fn Sample.sweep(self) -> Sweep {
  pivot = sign(@shut) * @origin[Int(@shut.axis)]
  face = sign(@open) * @origin[Int(@open.axis)]
  hinge = Hinge { axis: @axis(), shut: @shut, open: @open, pivot, face }
  Sweep(@block(), if @slides { :slide(@open) } else { :swing(hinge) }, @extent)
}

// Whether the part passes over a point, which is given in the shut door's own terms.
fn Sample.passes(self, radial: F64, out: F64) -> Bool {
  (inner, outer, projection) = (F64(@inner), F64(@outer), F64(@projection))
  if @slides {
    return inner < radial < outer and 0.0 < out < projection + F64(@extent)
  }

  // The point's circle about the hinge crosses the shut part between two angles.
  radius = (radial * radial + out * out).sqrt()
  if radius <= inner + 0.01 or radius >= (outer * outer + projection * projection).sqrt() - 0.01 {
    return false
  }

  first = min(outer / radius, 1.0).acos()
  last = min((inner / radius).acos(), min(projection / radius, 1.0).asin())
  angle = out.atan2(radial) + if out < 0.0 { F64(360).to_radians() } else { 0.0 }
  first + 0.001 < angle < last + F64(@extent).to_radians() - 0.001
}

fn Sample.add_column(self, edit cells: Set<Cell>, radial: Int, out: Int) {
  var cell = @origin
  cell[Int(@shut.axis)] = @span(@shut, radial, radial + 1).low
  cell[Int(@open.axis)] = @span(@open, out, out + 1).low
  for _ in 0..@length {
    cells.add(cell)
    cell[Int(@axis())] += 1
  }
}

// The cells whose centers the part passes through.
fn Sample.sure_cells(self) -> Set<Cell> {
  var cells = Set<Cell>()
  for radial in -20..20 {
    for out in -20..20 {
      if @passes(F64(radial) + 0.5, F64(out) + 0.5) { @add_column(edit cells, radial, out) }
    }
  }

  cells
}

// The cells that some point of the part comes within a quarter of a millimeter of.
fn Sample.near_cells(self) -> Set<Cell> {
  if @slides { return @sure_cells() }
  var columns = Set<(Int, Int)>(), cells = Set<Cell>()
  for degree in 0..=@extent {
    (cos, sin) = (F64(degree).to_radians().cos(), F64(degree).to_radians().sin())
    for (radial, out) in @outline() {
      for (du, dv) in [(-0.25, -0.25), (-0.25, 0.25), (0.25, -0.25), (0.25, 0.25)] {
        columns.add(
          (cell_of(radial * cos - out * sin + du), cell_of(radial * sin + out * cos + dv))
        )
      }
    }
  }

  for (radial, out) in columns { @add_column(edit cells, radial, out) }
  cells.union(@sure_cells())
}

fn Sample.outline(self) -> List<(F64, F64)> {
  var points = List<(F64, F64)>()
  for step in 2 * @inner..=2 * @outer {
    for out in [0, @projection] { points.push((F64(step) / 2.0, F64(out))) }
  }

  for step in 0..2 * @projection {
    for radial in [@inner, @outer] { points.push((F64(radial), F64(step) / 2.0)) }
  }

  points
}

fn cell_of(value: F64) -> Int { value.floor().to_int() else panic("it's small") }

fn is_in(cell: Cell, block: Block) -> Bool {
  Axis.all.all(axis => block.span(axis).low <= cell[Int(axis)] < block.span(axis).high)
}

test "a door hits a block just when the model says so, and at the same angle" {
  var rng = random.new(each(0..4)), hits = 0
  for _ in 0..300 {
    door = draw(edit rng)
    block = Sample { ..draw(edit rng), projection: 1 + rng.below(9) }.block()
    if door.slides { continue }

    contact = door.sweep().first_contact(block)
    free = Sample { ..door, extent: contact else door.extent }
    if free.extent > 0 { expect not free.sure_cells().any(cell => is_in(cell, block)) }
    if contact is some(degrees) {
      expect Sample { ..door, extent: degrees + 1 }.near_cells().any(cell => is_in(cell, block))
      hits += 1
    }
  }

  expect hits >= 20
}

test "two paths cross just when the model says so" {
  var rng = random.new(each(0..4)), hits = 0
  for _ in 0..300 {
    (a, b) = (draw(edit rng), draw(edit rng))

    // Both could open further than they're asked to.
    wider_a = Sample { ..a, extent: min(a.extent + 20, 180) }.sweep()
    wider_b = Sample { ..b, extent: min(b.extent + 20, 180) }.sweep()
    crosses = wider_a.crosses(a.extent, wider_b, b.extent)
    expect crosses == wider_b.crosses(b.extent, wider_a, a.extent)
    if crosses {
      expect a.near_cells().has_any(b.near_cells())
      hits += 1
    } else {
      expect not a.sure_cells().has_any(b.sure_cells())
    }
  }

  expect hits >= 20
}
