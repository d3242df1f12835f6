// What's been placed stays placed, as more is added to a layout.
part of layout

spec fn extends(after: Layout, before: Layout) -> Bool {
  before.solids.size <= after.solids.size
    and (every at in 0..before.solids.size { is_same_solid(before.solids[at], after.solids[at]) })
    and before.movers.size <= after.movers.size
    and (every at in 0..before.movers.size { is_same_mover(before.movers[at], after.movers[at]) })
    and starts_with(after.zones, before.zones)
    and starts_with(after.housed, before.housed)
    and starts_with(after.workplaces, before.workplaces)
    and starts_with(after.doorways, before.doorways)
}

spec fn starts_with<T: Exact>(after: [T], before: [T]) -> Bool {
  before.size <= after.size and every at in 0..before.size { identical(before[at], after[at]) }
}

// A countertop may still be cut out for more appliances.
spec fn is_same_solid(a: Solid, b: Solid) -> Bool {
  a.part == b.part
    and a.kind == b.kind
    and a.block == b.block
    and (a.kind == :countertop or a.guests == b.guests)
}

// It may still be put behind doors.
spec fn is_same_mover(a: Mover, b: Mover) -> Bool {
  a.part == b.part
    and a.handle == b.handle
    and a.owner == b.owner
    and a.opening == b.opening
    and identical(a.sweeps, b.sweeps)
}

spec fn spot_of(face: Face) -> Spot {
  Spot {
    left: face.along.low,
    right: face.along.high,
    back: face.out - 1,
    front: face.out,
    bottom: face.levels.low,
    top: face.levels.high,
  }
}

proof fn solid_stays(
  after: Layout,
  before: Layout,
  item: Str,
  kind: Kind,
  frame: Frame,
  spot: Spot,
  guests: [Appliance],
) {
  require extends(after, before), has_solid(before, item, kind, frame, spot, guests)

  about extends(after, before), has_solid(before, item, kind, frame, spot, guests)
  claim has_solid(after, item, kind, frame, spot, guests)
}

proof fn leaf_stays(
  after: Layout,
  before: Layout,
  item: Str,
  owner: Owner,
  frame: Frame,
  panel: Spot,
  front: Front,
  hinge: HingeSide?,
) {
  require extends(after, before), has_leaf(before, item, owner, frame, panel, front, hinge)

  about extends(after, before), has_leaf(before, item, owner, frame, panel, front, hinge)
  claim has_leaf(after, item, owner, frame, panel, front, hinge)
}

proof fn front_stays(
  after: Layout,
  before: Layout,
  item: Str,
  owner: Owner,
  frame: Frame,
  panel: Spot,
  front: Front,
) {
  require extends(after, before), has_front(before, item, owner, frame, panel, front)

  about extends(after, before), has_front(before, item, owner, frame, panel, front)
  claim has_front(after, item, owner, frame, panel, front)
}

proof fn face_stays(
  after: Layout,
  before: Layout,
  item: Str,
  owner: Owner,
  frame: Frame,
  whole: Spot,
  fronts: [Front],
) {
  require extends(after, before), has_fronts(before, item, owner, frame, whole, fronts)

  about extends(after, before), has_fronts(before, item, owner, frame, whole, fronts)
  claim has_fronts(after, item, owner, frame, whole, fronts)
}

proof fn zone_stays(
  after: Layout,
  before: Layout,
  name: Str,
  clearance: Clearance,
  frame: Frame,
  body: Spot,
  casing: Casing?,
) {
  require extends(after, before), has_zone(before, name, clearance, frame, body, casing)

  about extends(after, before), has_zone(before, name, clearance, frame, body, casing)
  claim has_zone(after, name, clearance, frame, body, casing)
}

proof fn appliance_stays(
  after: Layout,
  before: Layout,
  appliance: Appliance,
  owner: Owner,
  frame: Frame,
  around: Spot,
) {
  require extends(after, before), has_appliance(before, appliance, owner, frame, around)

  about extends(after, before), has_appliance(before, appliance, owner, frame, around)
  claim has_appliance(after, appliance, owner, frame, around)
}

proof fn built_in_stays(
  after: Layout,
  before: Layout,
  appliance: Appliance,
  frame: Frame,
  casing: Casing,
) {
  require extends(after, before), has_built_in(before, appliance, frame, casing)

  about extends(after, before), has_built_in(before, appliance, frame, casing)
  claim has_built_in(after, appliance, frame, casing)
}

proof fn cabinet_stays(after: Layout, before: Layout, frame: Frame, casing: Casing) {
  require extends(after, before), has_cabinet(before, frame, casing)

  about extends(after, before), has_cabinet(before, frame, casing)
  claim has_cabinet(after, frame, casing)
}

proof fn unit_stays(after: Layout, before: Layout, item: Item, row: Row, frame: Frame, slot: Spot) {
  require extends(after, before), has_unit(before, item, row, frame, slot)

  about extends(after, before), has_unit(before, item, row, frame, slot)
  claim has_unit(after, item, row, frame, slot)
}

proof fn item_stays(after: Layout, before: Layout, item: Item, row: Row, frame: Frame, left: Int) {
  require extends(after, before), has_item(before, item, row, frame, left)

  about extends(after, before), has_item(before, item, row, frame, left)
  claim has_item(after, item, row, frame, left)
}

proof fn row_stays(after: Layout, before: Layout, row: Row, frame: Frame) {
  require extends(after, before), has_row(before, row, frame)

  about extends(after, before), has_row(before, row, frame)
  claim has_row(after, row, frame)
}

proof fn building_stays(after: Layout, before: Layout, spot: Spot) {
  require extends(after, before), has_building(before, spot)

  about extends(after, before), has_building(before, spot)
  claim has_building(after, spot)
}

spec fn spot_in(slot: Slot, depth: Int, levels: Span) -> Spot {
  Spot {
    left: slot.along.low,
    right: slot.along.high,
    back: 0,
    front: depth,
    bottom: levels.low,
    top: levels.high,
  }
}

spec fn casing_in(housing: Housing) -> Casing {
  spot = spot_in(housing.slot, housing.depth, housing.body.block.z)
  Casing { cabinet: housing.cabinet, spot, surface: housing.surface }
}

// Whether the housing's body and drawer boxes are its cabinet's, and stand in its slot.
spec fn is_as_placed(housing: Housing) -> Bool {
  (cabinet, frame, spot) = (housing.cabinet, housing.slot.frame, casing_in(housing).spot)
  spot.right - spot.left == cabinet.width
    and spot.bottom < spot.top
    and (if housing.surface is some(height) { spot.top < height })
    and is_at(housing.body.block, frame, spot)
    and are_boxes(housing.boxes, cabinet, frame, spot)
}

spec fn has_skin(boards: [Solid], cabinet: Cabinet, block: Block, toward: Direction) -> Bool {
  any board in boards {
    board.part.item == cabinet.name
      and board.kind == :body
      and board.guests.is_empty()
      and board.block == block.skin(toward, cabinet.panel)
  }
}

spec fn has_zone_from(
  layout: Layout,
  name: Str,
  clearance: Clearance,
  body: Block,
  facing: Facing,
  cabinet_parts: [Solid],
) -> Bool {
  any zone in layout.zones {
    zone.part.item == name
      and zone.distance == clearance.distance
      and zone.from.x == body.x
      and zone.from.y == body.y
      and runs(
        zone.from.z,
        given_or(clearance.bottom, body.z.low),
        given_or(clearance.top, body.z.high),
      )
      and leads_out(zone.toward, clearance.side, facing)
      and zone.cabinet_parts == cabinet_parts
  }
}

pub proof fn built_in_is_placed(
  appliance: Appliance,
  cabinet: Cabinet,
  at: Size,
  row: Row,
  plan: Plan,
  layout: Layout,
) {
  require is_laid_out(plan, layout), is_built_in(appliance, cabinet, at, row, plan)
  claim has_built_in(layout, appliance, left_end(row, plan.room), casing_at(cabinet, at, row))
}
