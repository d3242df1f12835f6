// Works out where everything in a plan stands. The checks look only at the result.
part built_ins, fronts, units, proofs/layout, rules/fronts, rules/layout, rules/units

import ./findings { Part, Unit }
import ./plan {
  Appliance, Cabinet, Clearance, Compass, Distance, Door, Drawer, Fixture, Front, Handle, HingeSide,
  Item, Plan, Room, Row, Side, WorkArea,
}
import ./space { Axis, Block, Direction, Facing, Frame, Span }
import ./sweep { Motion, Sweep }
import ./swing { Hinge, right_angle }

// A plan that contradicts itself, and so can't be judged.
pub data Mistake { item: Text, problem: Problem }

pub table Problem    | message: Str {
  repeated_name      | "another item has this name"
  upside_down        | "a top must be above its bottom"
  outside_room       | "a fixture must be inside the room"
  no_guideline       | "no guideline says how much countertop its work area needs"
  wider_than_cabinet | "it's wider than the cabinet that it's built into"
  outside_cabinet    | "it doesn't touch the cabinet that it's built into, or that one's countertop"
  front_outside      | "a door or drawer must be within the item's face"
  fronts_overlap     | "two of its doors or drawers overlap"
  handle_outside     | "a handle must be within its door or drawer"
  box_outside        | "a box_top must be above its drawer's bottom, and no higher than its top"
}

Mistake is Shown {
  fn text(self) -> Text { "{@item}: {@problem.message}" }
}

// `building` is a wall, the floor, the ceiling or a fixture.
pub type Kind = building | body | countertop | handle

// Something that's in the way while every door and drawer is shut.
pub data Solid {
  part: Part,
  kind: Kind,
  block: Block,
  guests: List<Text> = [],  // the built-in appliances that it's hollowed or cut out for
}

pub fn Solid.makes_way_for(self, item: Str) -> Bool { @guests.any(name => name == item) }

// A clearance: the space within `distance` of one face of the block `from`.
pub data Zone {
  part: Part,
  from: Block,
  toward: Direction,
  distance: Int,
  // the panels, shut fronts and drawer boxes of the cabinet that it's in
  cabinet_parts: List<Solid>,
}

// A built-in appliance, its cabinet's drawer boxes, and the panels if it has to go between them.
pub data Housed { appliance: Solid, must_clear: List<Solid> }

// A built-in appliance's door or drawer, and the parts of its cabinet that it has to get past.
pub data Enclosed { mover: Mover, obstacles: List<Solid> }

// Something that a person stands in front of to use. The block is as wide as its fronts, and comes
// out as far as its countertop. The body is just the cabinet or the appliance.
pub data Station { name: Text, block: Block, body: Block, facing: Facing }

pub data Workplace { name: Text, area: WorkArea, block: Block, facing: Facing }

// The first millimeter of floor inside a doorway.
pub data Doorstep { name: Text, block: Block, facing: Facing }

// Where a filler and the piece of countertop over it are among the solids.
pub data FillerParts { body: Size, countertop: Size? }

pub data Layout {
  solids: List<Solid>,
  movers: List<Mover> = [],
  zones: List<Zone> = [],
  housed: List<Housed> = [],
  enclosed: List<Enclosed> = [],
  stations: List<Station> = [],
  workplaces: List<Workplace> = [],
  doorways: List<Doorstep> = [],
  fillers: Map<(Size, Size), FillerParts> = Map(),  // by row and position in it
  boundaries: Map<Text, Text> = Map(),  // the wall or island of each row and item, by name
}

// The boundary of an aisle that something is part of. A wall is one with all that's along it, and
// an island is one with all that's in it. A fixture is on its own.
pub fn Layout.boundary_of(self, item: Str) -> Text { @boundaries.get(item) else item }

pub fn lay_out(plan: Plan) -> Layout {
  claim if succeeds { is_laid_out(plan, result) }

  var layout = Layout { solids: shell(plan.room), boundaries: boundaries_of(plan.rows) }
  check_names(layout.solids.map(solid => solid.part.item) + plan.names())
  for at, fixture in plan.fixtures {
    invariant every done in plan.fixtures[..at] { has_fixture(layout, done, plan.room) }

    layout.add_fixture(fixture, plan.room)
  }

  for at, row in plan.rows {
    invariant has_room(layout, plan.room)
    invariant every fixture in plan.fixtures { has_fixture(layout, fixture, plan.room) }

    layout.add_row(at, row, frame_of(row, plan.room))
  }

  layout.join_countertops()
  for place in layout.workplaces {
    if not plan.guidelines.countertop.any(landing => landing.beside == place.area) {
      fail Mistake { item: place.name, problem: :no_guideline }
    }
  }

  layout
}

fn check_names(names: [Text]) {
  var seen = Set<Text>()
  for name in names {
    if seen.has(name) { fail Mistake { item: name, problem: :repeated_name } }
    seen.add(name)
  }
}

fn boundaries_of(rows: [Row]) -> Map<Text, Text> {
  claim every name, boundary in result {
    any row in rows { is_in_row(name, row) and is_boundary_of(boundary, row) }
  }

  var boundaries = Map<Text, Text>()
  for row in rows {
    boundary: Text = if row.at is :wall(wall) { "{wall.name} wall" } else { row.name }
    boundaries[row.name] = boundary
    for name in row.items.flat_map(item => item.names()) { boundaries[name] = boundary }
  }

  boundaries
}

// Walls are so thick that nothing can be placed beyond one.
const endless = 1 << 50

fn shell(room: Room) -> List<Solid> {
  all = Span { low: -endless, high: endless }
  before = Span { low: -endless, high: 0 }
  [
    building("north wall", Block { x: all, y: before, z: all }),
    building("east wall", Block { x: Span { low: room.width, high: endless }, y: all, z: all }),
    building("south wall", Block { x: all, y: Span { low: room.depth, high: endless }, z: all }),
    building("west wall", Block { x: before, y: all, z: all }),
    building("floor", Block { x: all, y: all, z: before }),
    building("ceiling", Block { x: all, y: all, z: Span { low: room.height, high: endless } }),
  ]
}

fn building(name: Str, block: Block) -> Solid {
  Solid { part: Part { item: name }, kind: :building, block }
}

fn span(start: Int, size: Int) -> Span { Span { low: start, high: start + size } }

fn heights(item: Str, bottom: Int, top: Int) -> Span {
  if top <= bottom { fail Mistake { item, problem: :upside_down } }
  Span { low: bottom, high: top }
}

fn Layout.add_fixture(edit self, fixture: Fixture, room: Room) {
  claim extends(self, old self)
  claim if succeeds { has_fixture(self, fixture, room) }

  block = Block {
    x: span(fixture.x, fixture.width),
    y: span(fixture.y, fixture.depth),
    z: heights(fixture.name, fixture.bottom, fixture.top else room.height),
  }

  if block.x.high > room.width or block.y.high > room.depth or block.z.high > room.height {
    fail Mistake { item: fixture.name, problem: :outside_room }
  }

  @solids.push(building(fixture.name, block))
}

fn frame_of(row: Row, room: Room) -> Frame {
  claim result == left_end(row, room)

  match row.at {
    :wall(:north) => Frame { x: 0, y: 0, facing: :south }
    :wall(:east) => Frame { x: room.width, y: 0, facing: :west }
    :wall(:south) => Frame { x: room.width, y: room.depth, facing: :north }
    :wall(:west) => Frame { x: 0, y: room.depth, facing: :east }
    :island(island) => Frame { x: island.x, y: island.y, facing: facing_of(island.facing) }
  }
}

table facing_of(compass: Compass) -> Facing {
  :north => :north
  :east  => :east
  :south => :south
  :west  => :west
}

// The stretch of its row that each item takes.
fn slots(items: [Item]) -> List<Span> {
  // Items stand edge to edge from the row's left end, each as wide as it was entered.
  claim result.size == items.size
  claim every at in 0..items.size {
    result[at].low == (if at == 0 { 0 } else { result[at - 1].high })
      and result[at].high == result[at].low + items[at].width()
  }

  claim every at in 0..items.size { result[at].low == width_before(items, at) }

  var spans = List<Span>()
  for item in items { spans.push(span(spans.last()?.high else 0, item.width())) }
  spans
}

// An item's place in its row.
data Slot { frame: Frame, along: Span }

fn Slot.face(self, owner: Owner, out: Int, levels: Span) -> Face {
  Face { owner, frame: @frame, along: @along, out, levels }
}

fn Layout.add_row(edit self, row_at: Size, row: Row, frame: Frame) {
  claim extends(self, old self)
  claim if succeeds { has_row(self, row, frame) }

  for at, along in slots(row.items) {
    invariant every done in 0..at {
      has_item(self, row.items[done], row, frame, width_before(row.items, done))
    }

    @fill_slot(row_at, at, row, Slot { frame, along })
  }
}

fn Layout.fill_slot(edit self, row_at: Size, at: Size, row: Row, slot: Slot) {
  proved require at < row.items.size and slot.along.high - slot.along.low == row.items[at].width()
  claim extends(self, old self)
  claim if succeeds {
    has_item(self, row.items[at], row, slot.frame, slot.along.low)
  }

  item = row.items[at]
  (first_solid, first_mover) = (@solids.size, @movers.size)
  @add_item(item, row, slot)
  countertop = @add_countertop(item, row, slot)
  if item is :filler(_) {
    @fillers[(row_at, at)] = FillerParts { body: first_solid, countertop }
  }

  if station_of(item, @solids[first_solid..], @movers[first_mover..], slot.frame.facing)
      is some(station) {
    @stations.push(station)
  }
}

fn Layout.add_item(edit self, item: Item, row: Row, slot: Slot) {
  proved require slot.along.high - slot.along.low == item.width()
  claim extends(self, old self)
  claim if succeeds {
    has_unit(self, item, row, slot.frame, slot_at(slot.along.low, item, row))
  }

  levels = Span { low: row.bottom, high: row.top }
  match item {
    :cabinet(cabinet) => @add_cabinet(cabinet, row, slot)
    :appliance(appliance) => {
      body = @add_appliance(appliance, :appliance, slot, slot.along, row.depth, levels)
      @add_zones(appliance, body.block, slot.frame.facing, cabinet_parts: [])
    }
    :filler(_) => {
      block = slot.frame.place(slot.along, span(0, row.depth), levels)
      @solids.push(Solid { part: Part { item: row.name, detail: "filler" }, kind: :body, block })
    }
    :gap(_) => {}
    :doorway(doorway) => {
      opening = heights(doorway.name, 0, doorway.top)
      @add_fronts(doorway.name, doorway.fronts, slot.face(:room, 0, opening))
      @doorways.push(Doorstep {
        name: doorway.name,
        block: slot.frame.place(slot.along, span(0, 1), opening),
        facing: slot.frame.facing,
      })
    }
    :window(window) => {
      opening = heights(window.name, window.bottom, window.top)
      @add_fronts(window.name, window.fronts, slot.face(:room, 0, opening))
    }
  }
}

// Returns its position among the solids, or none if the item is left bare.
fn Layout.add_countertop(edit self, item: Item, row: Row, slot: Slot) -> Size? {
  proved require slot.along.high - slot.along.low == item.width()
  claim extends(self, old self)
  claim has_countertop(self, item, row, slot.frame, slot_at(slot.along.low, item, row))

  countertop = try row.countertop
  (out, levels) = (span(0, row.depth + countertop.overhang), span(row.top, countertop.thickness))
  if not is_covered(item, row, levels.high) { return none }
  @solids.push(Solid {
    part: Part { item: row.name, detail: "countertop" },
    kind: :countertop,
    block: slot.frame.place(slot.along, out, levels),
    guests: set_into_countertop(item, levels.high),
  })

  @solids.size - 1
}

// Countertops that meet at one height are one surface, so a hob's cut-out may run on past a
// corner's joint. One across the aisle is in the hob's way like anything else.
fn Layout.join_countertops(edit self) {
  claim extends(self, old self)

  tops = @solids.filter(solid => solid.kind == :countertop)
  for cut in tops.filter(top => not top.guests.is_empty()) {
    own = tops.filter(top => top.part == cut.part)
    joined = tops.filter(top => own.any(each => meet(each.block, top.block))).map(top => top.part)
    for edit solid in @solids {
      if solid.kind == :countertop and joined.has(solid.part) { solid.guests += cut.guests }
    }
  }
}

fn meet(a: Block, b: Block) -> Bool { a.z == b.z and a.x.touches(b.x) and a.y.touches(b.y) }

// A countertop stops at a cabinet that's taller than its row, and at an appliance that reaches its
// surface. One that's any lower has to go under it.
fn is_covered(item: Item, row: Row, surface: Int) -> Bool {
  match item {
    :cabinet(cabinet) => (cabinet.top else row.top) <= row.top
    :appliance(appliance) => appliance.covered and (appliance.top else row.top) < surface
    :filler(_) => true
    :gap(gap) => gap.covered
    :doorway(_) | :window(_) => false
  }
}
