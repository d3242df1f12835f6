// What's been placed stays placed, as more is added to a layout.
part of layout

spec fn extends(after: Layout, before: Layout) -> Bool {
  before.solids.size <= after.solids.size
    and (every at in 0..before.solids.size { is_same_solid(before.solids[at], after.solids[at]) })
    and starts_with(after.movers, before.movers)
    and starts_with(after.zones, before.zones)
    and starts_with(after.housed, before.housed)
    and starts_with(after.workplaces, before.workplaces)
    and starts_with(after.doorways, before.doorways)
}

spec fn starts_with<T: Exact>(after: [T], before: [T]) -> Bool {
  before.size <= after.size and every at in 0..before.size { identical(before[at], after[at]) }
}

// A countertop may still be cut out for more appliances.
spec fn is_same_solid(a: Solid, b: Solid) -> Bool {
  a.part == b.part
    and a.kind == b.kind
    and a.block == b.block
    and (a.kind == :countertop or a.let_in == b.let_in)
}

spec fn spot_of(face: Face) -> Spot {
  Spot {
    left: face.along.low,
    right: face.along.high,
    back: face.out - 1,
    front: face.out,
    bottom: face.levels.low,
    top: face.levels.high,
  }
}

proof fn solid_stays(
  after: Layout,
  before: Layout,
  item: Str,
  kind: Kind,
  frame: Frame,
  spot: Spot,
  guests: [Appliance],
) {
  require extends(after, before), has_solid(before, item, kind, frame, spot, guests)

  about extends(after, before), has_solid(before, item, kind, frame, spot, guests)
  claim has_solid(after, item, kind, frame, spot, guests)
}

proof fn leaf_stays(
  after: Layout,
  before: Layout,
  item: Str,
  owner: Owner,
  frame: Frame,
  panel: Spot,
  front: Front,
  hinge: HingeSide?,
) {
  require extends(after, before), has_leaf(before, item, owner, frame, panel, front, hinge)

  about extends(after, before), has_leaf(before, item, owner, frame, panel, front, hinge)
  claim has_leaf(after, item, owner, frame, panel, front, hinge)
}

proof fn front_stays(
  after: Layout,
  before: Layout,
  item: Str,
  owner: Owner,
  frame: Frame,
  panel: Spot,
  front: Front,
) {
  require extends(after, before), has_front(before, item, owner, frame, panel, front)

  about extends(after, before), has_front(before, item, owner, frame, panel, front)
  claim has_front(after, item, owner, frame, panel, front)
}
