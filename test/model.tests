// Places a kitchen straight from the entered numbers, as README.md and NOTES.md describe it. It
// uses none of the library's geometry, so that the two can't share a slip.
import /src/findings { Part }
import /src/plan { Appliance, Cabinet, Compass, Front, HingeSide, Item, Plan, Room, Row }

pub type Point = [Int; 3]

// From `low` up to `high`, on x, y and z.
pub data Box { low: Point, high: Point }

pub fn Box.depth_in(self, other: Box) -> Int {
  var depth = Int.max_value()
  for axis in 0..3 {
    depth = min(depth, min(@high[axis], other.high[axis]) - max(@low[axis], other.low[axis]))
  }

  depth
}

pub fn Box.meets(self, other: Box) -> Bool { @depth_in(other) > 0 }

fn Box.holds(self, other: Box) -> Bool {
  [0, 1, 2].all(axis => @low[axis] <= other.low[axis] and other.high[axis] <= @high[axis])
}

// A box as the carpenter measures it: along its row, out from the row's back, and up from the
// floor.
pub data Spot { left: Int, right: Int, back: Int, front: Int, bottom: Int, top: Int }

// A row's back left corner, and a step straight out from it.
pub data Site { x: Int, y: Int, dx: Int, dy: Int }

pub fn Site.point(self, along: Int, out: Int, up: Int) -> Point {
  [@x + along * @dy + out * @dx, @y - along * @dx + out * @dy, up]
}

pub fn Site.box(self, spot: Spot) -> Box {
  (a, b) = (@point(spot.left, spot.back, 0), @point(spot.right, spot.front, 0))
  Box {
    low: [min(a[0], b[0]), min(a[1], b[1]), spot.bottom],
    high: [max(a[0], b[0]), max(a[1], b[1]), spot.top],
  }
}

table step_toward(compass: Compass) -> (Int, Int) {
  :north => (0, -1)
  :east  => (1, 0)
  :south => (0, 1)
  :west  => (-1, 0)
}

// A row on a wall starts from the one corner at which it's inside the room.
fn site_of(row: Row, room: Room) -> Site {
  match row.at {
    :island(island) => {
      (dx, dy) = step_toward(island.facing)
      Site { x: island.x, y: island.y, dx, dy }
    }
    :wall(wall) => {
      (dx, dy) = step_toward(wall)
      corners: List<(Int, Int)> = [
        (0, 0),
        (room.width, 0),
        (0, room.depth),
        (room.width, room.depth),
      ]
      corners.map(((x, y)) => Site { x, y, dx: -dx, dy: -dy }).first_where(site => {
        inside = site.point(1, 1, 0)
        0 < inside[0] < room.width and 0 < inside[1] < room.depth
      }) else panic("a wall has a left end")
    }
  }
}

pub type Stuff = building | body | countertop | handle
pub data Thing { part: Part, stuff: Stuff, box: Box }

// A drawer, or one leaf of a door. Its face is at the `front` of `panel`.
pub data Leaf {
  part: Part,
  site: Site,
  front: Front,
  hinge: HingeSide?,
  panel: Spot,
  handle: Spot?,
}

// Where an item stands, or an appliance that's built into one. `housing` is then that cabinet.
pub data Unit { row: Row, site: Site, item: Item, spot: Spot, housing: (Cabinet, Spot)? = none }

pub fn Unit.name(self) -> Text { @item.name() else @row.name }
pub fn Unit.box(self) -> Box { @site.box(@spot) }

pub data Model { plan: Plan, units: List<Unit> = [], things: List<Thing>, leaves: List<Leaf> = [] }

pub const far = 1000

pub fn Model.new(plan: Plan) -> Model {
  room = plan.room
  var model = Model { plan, things: [] }
  shell: List<(Text, Point, Point)> = [
    ("north wall", [-far, -far, -far], [far, 0, far]),
    ("east wall", [room.width, -far, -far], [far, far, far]),
    ("south wall", [-far, room.depth, -far], [far, far, far]),
    ("west wall", [-far, -far, -far], [0, far, far]),
    ("floor", [-far, -far, -far], [far, far, 0]),
    ("ceiling", [-far, -far, room.height], [far, far, far]),
  ]

  for (name, low, high) in shell { model.add(name, "", :building, Box { low, high }) }

  for fixture in plan.fixtures {
    high: Point = [
      fixture.x + fixture.width,
      fixture.y + fixture.depth,
      fixture.top else room.height,
    ]
    model.add(fixture.name, "", :building, Box {
      low: [fixture.x, fixture.y, fixture.bottom],
      high,
    })
  }

  for row in plan.rows {
    var left = 0
    for item in row.items {
      right = left + item.width()
      slot = Spot { left, right, back: 0, front: row.depth, bottom: row.bottom, top: row.top }
      model.add_item(Unit { row, site: site_of(row, room), item, spot: spot_of(item, slot) })
      left = right
    }
  }

  model
}

fn spot_of(item: Item, usual: Spot) -> Spot {
  match item {
    :cabinet(it) => Spot {
      ..usual,
      front: it.depth else usual.front,
      bottom: it.bottom else usual.bottom,
      top: it.top else usual.top,
    }
    :appliance(it) => {
      left = (usual.left + usual.right - it.width) / 2
      Spot {
        left,
        right: left + it.width,
        back: it.setback,
        front: it.setback + (it.depth else usual.front),
        bottom: it.bottom else usual.bottom,
        top: it.top else usual.top,
      }
    }
    :doorway(it) => Spot { ..usual, front: 0, bottom: 0, top: it.top }
    :window(it) => Spot { ..usual, front: 0, bottom: it.bottom, top: it.top }
    :filler(_) | :gap(_) => usual
  }
}

fn Model.add(edit self, item: Str, detail: Str, stuff: Stuff, box: Box) {
  @things.push(Thing { part: Part { item, detail }, stuff, box })
}

fn Model.add_item(edit self, unit: Unit) {
  @units.push(unit)
  match unit.item {
    :cabinet(cabinet) => {
      @add(cabinet.name, "", :body, unit.box())
      @add_fronts(unit, cabinet.fronts)
      for appliance in cabinet.built_in {
        item = Item.appliance(appliance)
        @add_item(Unit {
          ..unit,
          item,
          spot: spot_of(item, unit.spot),
          housing: (cabinet, unit.spot),
        })
      }
    }
    :appliance(appliance) => {
      @add(appliance.name, "", :body, unit.box())
      @add_fronts(unit, appliance.fronts)
    }
    :doorway(doorway) => @add_fronts(unit, doorway.fronts)
    :window(window) => @add_fronts(unit, window.fronts)
    :filler(_) => @add(unit.row.name, "filler", :body, unit.box())
    :gap(_) => {}
  }

  if unit.housing is none and unit.countertop() is some(spot) {
    @add(unit.row.name, "countertop", :countertop, unit.site.box(spot))
  }
}

// The piece of countertop that's over it, or over its housing.
pub fn Unit.countertop(self) -> Spot? {
  surface = try @row.countertop
  spot = @housing?.1 else @spot
  (front, top) = (@row.depth + surface.overhang, @row.top + surface.thickness)
  is_bare = match @item {
    :appliance(appliance) if @housing is none => not appliance.covered or spot.top >= top
    :gap(gap) => not gap.covered
    :doorway(_) | :window(_) => true
    else => spot.top > @row.top
  }

  if is_bare { none } else { Spot { ..spot, back: 0, front, bottom: @row.top, top } }
}

fn Model.add_fronts(edit self, unit: Unit, fronts: [Front]) {
  whole = unit.housing?.1 else unit.spot
  first = @leaves.size
  for at, front in fronts {
    number = if fronts.size == 1 { "" } else { " {at + 1}" }
    left = whole.left + front.left
    panel = Spot {
      left,
      right: if front.width is some(width) { left + width } else { whole.right },
      back: unit.spot.front - 1,
      front: unit.spot.front,
      bottom: front.bottom else unit.spot.bottom,
      top: front.top else unit.spot.top,
    }

    middle = (panel.left + panel.right) / 2
    match front.opens {
      :drawer(_) => @add_leaf(unit, "drawer{number}", front, none, panel)
      :door(door) if door.hinge == :both => {
        @add_leaf(unit, "left door{number}", front, :left, Spot { ..panel, right: middle })
        @add_leaf(unit, "right door{number}", front, :right, Spot { ..panel, left: middle })
      }
      :door(door) => @add_leaf(unit, "door{number}", front, door.hinge, panel)
    }
  }

  if unit.housing is none { return }
  for leaf in copy @leaves[first..] {
    if unit.site.box(whole).holds(unit.site.box(leaf.panel)) { continue }
    for edge in [
      Spot { ..leaf.panel, right: min(leaf.panel.right, unit.spot.left) },
      Spot { ..leaf.panel, left: max(leaf.panel.left, unit.spot.right) },
    ] {
      if edge.left < edge.right {
        @add(unit.name(), leaf.part.detail, :body, unit.site.box(edge))
      }
    }
  }
}

fn Model.add_leaf(
  edit self,
  unit: Unit,
  detail: Str,
  front: Front,
  hinge: HingeSide?,
  panel: Spot,
) {
  handle = front.handle.map(grip => {
    inset = grip.inset else ((panel.right - panel.left - grip.width) / 2)
    left = if hinge == :left { panel.right - inset - grip.width } else { panel.left + inset }
    Spot {
      left,
      right: left + grip.width,
      back: panel.front,
      front: panel.front + grip.projection,
      bottom: grip.bottom,
      top: grip.top,
    }
  })

  part = Part { item: unit.name(), detail }
  @leaves.push(Leaf { part, site: unit.site, front, hinge, panel, handle })
  if handle is some(spot) {
    @add(part.item, "{detail} handle", :handle, unit.site.box(spot))
  }
}

// A wall is one boundary of an aisle with all that's along it, and an island is one with all that's
// in it.
pub fn Model.boundary_of(self, item: Str) -> Text {
  unit = @units.first_where(each => each.name() == item or each.row.name == item) else return item
  if unit.row.at is :wall(wall) { "{wall.name} wall" } else { unit.row.name }
}

// The lines that only one side has, so that a failure shows just those.
pub fn differences(actual: [Text], expected: [Text]) -> List<Text> {
  extra = actual.filter(line => not expected.has(line))
  extra.map(line => "extra: {line}")
    + expected.filter(line => not actual.has(line)).map(line => "missing: {line}")
}

// The worst shortfall that's been found of each trouble.
pub type Troubles { worst: Map<Text, Int> = Map() }

pub fn Troubles.new() -> Troubles { Troubles {} }

pub fn Troubles.note(edit self, trouble: Str, shortfall: Int) {
  @worst[trouble] = max(@worst.get(trouble) else 0, shortfall)
}

pub fn Troubles.lines(self) -> List<Text> {
  @worst.map((trouble, shortfall) => "{trouble} by {shortfall}")
}

// The layer that's `distance` out from one side of the spot, where 0 is the one that touches it.
pub fn Spot.layer(self, side: plan.Side, distance: Int) -> Spot {
  match side {
    :left => Spot { ..self, left: @left - distance - 1, right: @left - distance }
    :right => Spot { ..self, left: @right + distance, right: @right + distance + 1 }
    :back => Spot { ..self, back: @back - distance - 1, front: @back - distance }
    :front => Spot { ..self, back: @front + distance, front: @front + distance + 1 }
    :below => Spot { ..self, bottom: @bottom - distance - 1, top: @bottom - distance }
    :above => Spot { ..self, bottom: @top + distance, top: @top + distance + 1 }
  }
}

// How many layers are free between that side and the box, if that's fewer than `limit`.
pub fn Site.steps_to(self, box: Box, from: Spot, side: plan.Side, limit: Int) -> Int? {
  for distance in 0..limit {
    if @box(from.layer(side, distance)).meets(box) { return distance }
  }

  none
}
