// Places cabinets and appliances, and the clearances around them.
part of layout

fn Layout.add_cabinet(edit self, cabinet: Cabinet, row: Row, slot: Slot) {
  proved require slot.along.high - slot.along.low == cabinet.width
  claim extends(self, old self)
  claim if succeeds {
    has_cabinet(
      self,
      slot.frame,
      casing_of(cabinet, row, slot_at(slot.along.low, :cabinet(cabinet), row)),
    )
  }

  levels = heights(cabinet.name, cabinet.bottom else row.bottom, cabinet.top else row.top)
  depth = cabinet.depth else row.depth
  block = slot.frame.place(slot.along, span(0, depth), levels)
  body = Solid { part: Part { item: cabinet.name }, kind: :body, block }
  @solids.push(Solid { ..body, guests: cabinet.built_in.map(appliance => Text(appliance.name)) })
  (face, first_mover) = (slot.face(:cabinet, depth, levels), @movers.size)
  @add_fronts(cabinet.name, cabinet.fronts, face)
  @add_workplace(cabinet.name, cabinet.work_area, block, slot.frame.facing)
  if cabinet.built_in.is_empty() { return }

  housing = Housing {
    cabinet,
    slot,
    depth,
    body,
    surface: surface_over(cabinet, row),
    fronts: copy @movers[first_mover..],
    boxes: drawer_boxes(cabinet, face),
  }

  spec casing = casing_in(housing)
  spec empty = self
  for at, appliance in cabinet.built_in {
    invariant extends(self, empty) and extends(self, old self)
    invariant every done in cabinet.built_in[..at] { has_built_in(self, done, slot.frame, casing) }

    @add_built_in(appliance, housing)
  }
}

// The height of the countertop's surface, if one lies over the cabinet.
fn surface_over(cabinet: Cabinet, row: Row) -> Int? {
  countertop = try row.countertop
  surface = row.top + countertop.thickness
  if is_covered(:cabinet(cabinet), row, surface) { surface } else { none }
}

// The appliances that rise through the item's countertop, as a hob does.
fn set_into_countertop(item: Item, surface: Int) -> List<Text> {
  :cabinet(cabinet) = item else return []
  cabinet.built_in
    .filter(appliance => is_let_in(appliance, surface))
    .map(appliance => Text(appliance.name))
}

// A height that's left out is the cabinet's, and so is below the surface.
fn is_let_in(appliance: Appliance, surface: Int) -> Bool {
  (appliance.bottom else 0) < surface <= (appliance.top else 0)
}

// Returns the appliance's body. `depth` and `usual` heights apply where it gives none of its own.
fn Layout.add_appliance(
  edit self,
  appliance: Appliance,
  owner: Owner,
  slot: Slot,
  along: Span,
  depth: Int,
  usual: Span,
) -> Solid {
  spec around = spot_in(slot, depth, usual)
  proved require runs(
    along,
    appliance_spot(appliance, around).left,
    appliance_spot(appliance, around).right,
  )
  claim extends(self, old self)
  claim if succeeds {
    has_appliance(self, appliance, owner, slot.frame, around)
      and is_solid(result, appliance.name, :body, slot.frame, appliance_spot(appliance, around), [])
  }

  levels = heights(appliance.name, appliance.bottom else usual.low, appliance.top else usual.high)
  out = span(appliance.setback, appliance.depth else depth)
  block = slot.frame.place(along, out, levels)
  body = Solid { part: Part { item: appliance.name }, kind: :body, block }
  @solids.push(body)
  @add_fronts(appliance.name, appliance.fronts, slot.face(owner, out.high, levels))
  @add_workplace(appliance.name, appliance.work_area, block, slot.frame.facing)
  body
}

fn Layout.add_workplace(edit self, name: Str, work_area: WorkArea?, block: Block, facing: Facing) {
  if work_area is some(area) { @workplaces.push(Workplace { name, area, block, facing }) }
}

fn Layout.add_zones(
  edit self,
  appliance: Appliance,
  body: Block,
  facing: Facing,
  cabinet_parts: [Solid],
) {
  claim extends(self, old self)
  claim if succeeds {
    every clearance in appliance.clearances {
      has_zone_from(self, appliance.name, clearance, body, facing, cabinet_parts)
    }
  }

  for clearance in appliance.clearances {
    bottom = clearance.bottom else body.z.low
    @zones.push(Zone {
      part: Part { item: appliance.name, detail: clearance.side.name },
      from: Block { ..body, z: heights(appliance.name, bottom, clearance.top else body.z.high) },
      toward: direction_of(clearance.side, facing),
      distance: clearance.distance,
      cabinet_parts: copy cabinet_parts,
    })
  }
}

fn direction_of(side: Side, facing: Facing) -> Direction {
  claim leads_out(result, side, facing)

  match side {
    :left => facing.left
    :right => facing.right
    :back => facing.back
    :front => facing.front
    :above => :up
    :below => :down
  }
}

// `solids` and `movers` are the item's own, and its body comes first. A cabinet with nothing to
// open or use is no station, since it may be buried in a corner.
fn station_of(item: Item, solids: [Solid], movers: [Mover], facing: Facing) -> Station? {
  name = match item {
    :cabinet(cabinet) if is_used(cabinet) => cabinet.name
    :appliance(appliance) => appliance.name
    else => return none
  }

  (across, out) = (facing.left.axis, facing.front.axis)
  body = solids[0].block
  width = extent(movers.map(mover => mover.panel()), across) else body.span(across)
  fixed = solids.filter(solid => solid.kind != :handle).map(solid => solid.block)
  depth = extent(fixed, out) else panic("it has a body")
  Station { name, block: body.with_span(across, width).with_span(out, depth), body, facing }
}

fn is_used(cabinet: Cabinet) -> Bool {
  not cabinet.fronts.is_empty() or not cabinet.built_in.is_empty() or cabinet.work_area is not none
}

fn extent(blocks: [Block], axis: Axis) -> Span? {
  var whole = (try blocks.first()).span(axis)
  for block in blocks { whole = whole.joined(block.span(axis)) }
  whole
}
