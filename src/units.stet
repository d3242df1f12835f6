// Places cabinets and appliances, and the clearances around them.
part of layout

fn Layout.add_cabinet(edit self, cabinet: Cabinet, row: Row, slot: Slot) {
  proved require slot.along.high - slot.along.low == cabinet.width
  claim extends(self, old self)
  claim if succeeds {
    has_cabinet(
      self,
      slot.frame,
      casing_of(cabinet, row, slot_at(slot.along.low, :cabinet(cabinet), row)),
    )
  }

  levels = heights(cabinet.name, cabinet.bottom else row.bottom, cabinet.top else row.top)
  depth = cabinet.depth else row.depth
  block = slot.frame.place(slot.along, span(0, depth), levels)
  let_in = cabinet.built_in.map(appliance => Text(appliance.name))
  @solids.push(Solid { part: Part { item: cabinet.name }, kind: :body, block, let_in })
  @add_fronts(cabinet.name, cabinet.fronts, slot.face(:cabinet, depth, levels))
  @add_workplace(cabinet.name, cabinet.work_area, block, slot.frame.facing)

  surface = surface_over(cabinet, row)
  spec casing = Casing { cabinet, spot: spot_in(slot, depth, levels), surface }
  spec empty = self
  for at, appliance in cabinet.built_in {
    invariant extends(self, empty) and extends(self, old self)
    invariant every done in cabinet.built_in[..at] { has_built_in(self, done, slot.frame, casing) }

    @add_built_in(appliance, cabinet, slot, depth, levels, surface)
  }
}

// The height of the countertop's surface, if one lies over the cabinet.
fn surface_over(cabinet: Cabinet, row: Row) -> Int? {
  countertop = try row.countertop
  surface = row.top + countertop.thickness
  if is_covered(:cabinet(cabinet), row, surface) { surface } else { none }
}

// It may hang under the cabinet as a hood does, or lie on its countertop. `depth`, `levels` and
// `surface` are the cabinet's.
fn is_at_cabinet(appliance: Appliance, depth: Int, levels: Span, surface: Int?) -> Bool {
  own = Span { low: appliance.bottom else levels.low, high: appliance.top else levels.high }
  appliance.setback < depth and own.touches(Span { ..levels, high: surface else levels.high })
}

// `depth`, `levels` and `surface` are the cabinet's.
fn Layout.add_built_in(
  edit self,
  appliance: Appliance,
  cabinet: Cabinet,
  slot: Slot,
  depth: Int,
  levels: Span,
  surface: Int?,
) {
  spec casing = Casing { cabinet, spot: spot_in(slot, depth, levels), surface }
  proved require slot.along.high - slot.along.low == cabinet.width and levels.low < levels.high
  proved require if surface is some(height) { levels.high < height }
  claim extends(self, old self)
  claim if succeeds { has_built_in(self, appliance, slot.frame, casing) }

  if not is_at_cabinet(appliance, depth, levels, surface) {
    fail Mistake { item: appliance.name, problem: :outside_cabinet }
  }

  spare = cabinet.width - appliance.width
  if spare < 0 {
    fail Mistake { item: appliance.name, problem: :wider_than_cabinet }
  }

  (block, facing) = (slot.frame.place(slot.along, span(0, depth), levels), slot.frame.facing)
  along = span(slot.along.low + spare / 2, appliance.width)
  first_mover = @movers.size
  body = @add_appliance(appliance, :built_in(cabinet.name), slot, along, depth, levels)
  @solids += @movers[first_mover..].flat_map(
    mover => exposed_edges(mover, body.block, block, facing)
  )
  boards = panels(cabinet, block, facing, body.block)
  spec spot = appliance_spot(appliance, casing.spot)
  prove are_boards(boards, slot.frame, spot, casing)
  fronts = @movers.filter(mover => mover.part.item == cabinet.name)
  boxes = drawer_boxes(cabinet, slot.face(:cabinet, depth, levels))
  housing = boards + fronts.map(front => shut_over(front, body.block, facing)) + boxes
  prove are_boards(housing, slot.frame, spot, casing)
  prove are_boxes(housing, cabinet, slot.frame, casing.spot)
  @add_zones(appliance, body.block, facing, housing)
  prove has_zones(self, appliance, slot.frame, spot, casing)
  shares_height = levels.overlaps(body.block.z)
  around: List<Solid> = if shares_height and not is_hob(appliance, surface) { boards } else { [] }
  @housed.push(Housed { appliance: body, housing: around + boxes })
  prove is_housed(self, appliance, slot.frame, spot, casing)
  prove has_built_in(self, appliance, slot.frame, casing)
  if shares_height {
    @enclose(first_mover, fronts, around, facing)
  } else {
    // From above or below, the cabinet is as solid as any other.
    whole = Solid { part: Part { item: cabinet.name }, kind: :body, block }
    @enclose(first_mover, [], [whole], facing)
  }
}

// Has the movers from `first` on, which are an appliance's, get past these fronts and fixed parts
// of its cabinet.
fn Layout.enclose(edit self, first: Size, fronts: [Mover], fixed: [Solid], facing: Facing) {
  claim extends(self, old self)

  for edit mover in @movers[first..] {
    inner = mover.panel()
    open = doors_hiding(inner, fronts, facing).filter(door => door.opening.needs >= right_angle)
    mover.opened_first = open.flat_map(door => [door.part.detail, door.handle.detail])
    shut = fronts.filter(front => not mover.opens_after(front.part))
    housing = shut.map(front => shut_over(front, inner, facing)) + open.flat_map(standing_open)
    @enclosed.push(Enclosed { mover, housing: housing + fixed })
  }
}

// The doors that hide some of the block, if together they hide all of it. A gap between two that
// are side by side doesn't count.
fn doors_hiding(inner: Block, fronts: [Mover], facing: Facing) -> List<Mover> {
  across = facing.left.axis
  doors = fronts.filter(front => is_door_before(front, inner, facing))
  leaves = doors.map(door => door.panel())

  // The lowest height at which they fall short is the block's bottom, or the top of one of them.
  levels = [inner.z.low] + leaves.map(leaf => leaf.z.high).filter(top => top < inner.z.high)
  is_hidden = levels.all(level => {
    extent(leaves.filter(leaf => leaf.z.low <= level < leaf.z.high), across) is some(width)
      and width.covers(inner.span(across))
  })

  if is_hidden { doors } else { [] }
}

// Whether it's a door that's further out than the block, and in front of some of it.
fn is_door_before(front: Mover, inner: Block, facing: Facing) -> Bool {
  (panel, across) = (front.panel(), facing.left.axis)
  front.opening.motion is :swing(_)
    and panel.z.overlaps(inner.z)
    and panel.span(across).overlaps(inner.span(across))
    and panel.span_toward(facing.front).high > inner.span_toward(facing.front).high
}

// A door and its handle at a right angle. Both are bodies, since it's only the shut handle that's
// out of the way.
fn standing_open(door: Mover) -> List<Solid> {
  :swing(hinge) = door.opening.motion else panic("only a door is opened first")
  parts = [door.part, door.handle]
  List.filled_by(door.sweeps.size, at => {
    Solid { part: parts[at], kind: :body, block: hinge.at_right_angle(door.sweeps[at].part) }
  })
}

// A cabinet's shut front. Its thickness isn't entered, so it's taken to lie just over anything in
// the cabinet that's level with it.
fn shut_over(front: Mover, inner: Block, facing: Facing) -> Solid {
  panel = front.panel()
  block = if panel.overlaps(inner) { panel.beyond(facing.front, 1) } else { panel }
  Solid { part: front.part, kind: :body, block }
}

// A built-in appliance's front may be wider than its body. Where it also stands out of the cabinet,
// the edges that stick out beside the body are in the way by themselves.
fn exposed_edges(mover: Mover, body: Block, cabinet: Block, facing: Facing) -> List<Solid> {
  (panel, axis) = (mover.panel(), facing.left.axis)
  if cabinet.covers(panel) { return [] }
  (whole, inner) = (panel.span(axis), body.span(axis))
  [
    Span { ..whole, high: min(whole.high, inner.low) },
    Span { ..whole, low: max(whole.low, inner.high) },
  ]
    .filter(edge => edge.size() > 0)
    .map(edge => Solid { part: mover.part, kind: :body, block: panel.with_span(axis, edge) })
}

// The boards of a cabinet, which is hollow to an appliance inside it. Its back is taken as open,
// and so is a top or a bottom that the appliance sticks out of or is level with.
fn panels(cabinet: Cabinet, block: Block, facing: Facing, appliance: Block) -> List<Solid> {
  claim if is_inside(appliance, block, facing) {
    (every board in result { not appliance.overlaps(board.block) })
      == fits_opening(appliance, block, facing, cabinet.panel)
  }

  claim has_skin(result, cabinet, block, facing.left)
    and has_skin(result, cabinet, block, facing.right)
  claim appliance.z.high >= block.z.high or has_skin(result, cabinet, block, :up)
  claim appliance.z.low <= block.z.low or has_skin(result, cabinet, block, :down)

  var sides: List<Direction> = [facing.left, facing.right]
  if appliance.z.high < block.z.high { sides.push(:up) }
  if appliance.z.low > block.z.low { sides.push(:down) }
  part = Part { item: cabinet.name, detail: "panel" }
  sides.map(side => Solid { part, kind: :body, block: block.skin(side, cabinet.panel) })
}

// It may still stick out at the front, the top or the bottom.
spec fn is_inside(appliance: Block, cabinet: Block, facing: Facing) -> Bool {
  appliance.overlaps(cabinet)
    and cabinet.span(facing.left.axis).covers(appliance.span(facing.left.axis))
}

spec fn fits_opening(appliance: Block, cabinet: Block, facing: Facing, panel: Int) -> Bool {
  (inner, outer) = (appliance.span(facing.left.axis), cabinet.span(facing.left.axis))
  outer.low + panel <= inner.low
    and inner.high <= outer.high - panel
    and (appliance.z.low <= cabinet.z.low or cabinet.z.low + panel <= appliance.z.low)
    and (appliance.z.high >= cabinet.z.high or appliance.z.high <= cabinet.z.high - panel)
}

// The appliances that rise through the item's countertop, as a hob does.
fn set_into_countertop(item: Item, surface: Int) -> List<Text> {
  :cabinet(cabinet) = item else return []
  cabinet.built_in
    .filter(appliance => is_let_in(appliance, surface))
    .map(appliance => Text(appliance.name))
}

// A height that's left out is the cabinet's, and so is below the surface.
fn is_let_in(appliance: Appliance, surface: Int) -> Bool {
  (appliance.bottom else 0) < surface <= (appliance.top else 0)
}

fn is_hob(appliance: Appliance, surface: Int?) -> Bool {
  appliance.fronts.is_empty() and surface is some(height) and is_let_in(appliance, height)
}

// Returns the appliance's body. `depth` and `usual` heights apply where it gives none of its own.
fn Layout.add_appliance(
  edit self,
  appliance: Appliance,
  owner: Owner,
  slot: Slot,
  along: Span,
  depth: Int,
  usual: Span,
) -> Solid {
  spec around = spot_in(slot, depth, usual)
  proved require runs(
    along,
    appliance_spot(appliance, around).left,
    appliance_spot(appliance, around).right,
  )
  claim extends(self, old self)
  claim if succeeds {
    has_appliance(self, appliance, owner, slot.frame, around)
      and is_solid(result, appliance.name, :body, slot.frame, appliance_spot(appliance, around), [])
  }

  levels = heights(appliance.name, appliance.bottom else usual.low, appliance.top else usual.high)
  out = span(appliance.setback, appliance.depth else depth)
  block = slot.frame.place(along, out, levels)
  body = Solid { part: Part { item: appliance.name }, kind: :body, block }
  @solids.push(body)
  @add_fronts(appliance.name, appliance.fronts, slot.face(owner, out.high, levels))
  @add_workplace(appliance.name, appliance.work_area, block, slot.frame.facing)
  body
}

fn Layout.add_workplace(edit self, name: Str, work_area: WorkArea?, block: Block, facing: Facing) {
  if work_area is some(area) { @workplaces.push(Workplace { name, area, block, facing }) }
}

fn Layout.add_zones(
  edit self,
  appliance: Appliance,
  body: Block,
  facing: Facing,
  housing: [Solid],
) {
  claim extends(self, old self)
  claim if succeeds {
    every clearance in appliance.clearances {
      has_zone_from(self, appliance.name, clearance, body, facing, housing)
    }
  }

  for clearance in appliance.clearances {
    bottom = clearance.bottom else body.z.low
    @zones.push(Zone {
      part: Part { item: appliance.name, detail: clearance.side.name },
      from: Block { ..body, z: heights(appliance.name, bottom, clearance.top else body.z.high) },
      toward: direction_of(clearance.side, facing),
      distance: clearance.distance,
      housing: copy housing,
    })
  }
}

fn direction_of(side: Side, facing: Facing) -> Direction {
  claim leads_out(result, side, facing)

  match side {
    :left => facing.left
    :right => facing.right
    :back => facing.back
    :front => facing.front
    :above => :up
    :below => :down
  }
}

// `solids` and `movers` are the item's own, and its body comes first. A cabinet with nothing to
// open or use is no station, since it may be buried in a corner.
fn station_of(item: Item, solids: [Solid], movers: [Mover], facing: Facing) -> Station? {
  name = match item {
    :cabinet(cabinet) if is_used(cabinet) => cabinet.name
    :appliance(appliance) => appliance.name
    else => return none
  }

  (across, out) = (facing.left.axis, facing.front.axis)
  body = solids[0].block
  width = extent(movers.map(mover => mover.panel()), across) else body.span(across)
  fixed = solids.filter(solid => solid.kind != :handle).map(solid => solid.block)
  depth = extent(fixed, out) else panic("it has a body")
  Station { name, block: body.with_span(across, width).with_span(out, depth), body, facing }
}

fn is_used(cabinet: Cabinet) -> Bool {
  not cabinet.fronts.is_empty() or not cabinet.built_in.is_empty() or cabinet.work_area is not none
}

fn extent(blocks: [Block], axis: Axis) -> Span? {
  var whole = (try blocks.first()).span(axis)
  for block in blocks { whole = whole.joined(block.span(axis)) }
  whole
}
