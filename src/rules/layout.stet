// Where the entered numbers put each part, as the claims state it.
part of layout

// A box as the carpenter measures it: along its row, out from the row's back, and up from the
// floor.
pub spec data Spot { left: Int, right: Int, back: Int, front: Int, bottom: Int, top: Int }

spec fn runs(span: Span, low: Int, high: Int) -> Bool { span.low == low and span.high == high }

// Someone who faces a row that looks south has the west on his left, and so on around the room.
pub spec fn is_at(block: Block, frame: Frame, spot: Spot) -> Bool {
  (x, y) = (frame.x, frame.y)
  runs(block.z, spot.bottom, spot.top) and match frame.facing {
    :south =>
      runs(block.x, x + spot.left, x + spot.right) and runs(block.y, y + spot.back, y + spot.front)
    :west =>
      runs(block.y, y + spot.left, y + spot.right) and runs(block.x, x - spot.front, x - spot.back)
    :north =>
      runs(block.x, x - spot.right, x - spot.left) and runs(block.y, y - spot.front, y - spot.back)
    :east =>
      runs(block.y, y - spot.right, y - spot.left) and runs(block.x, x + spot.back, x + spot.front)
  }
}

pub spec fn spots_meet(a: Spot, b: Spot) -> Bool {
  max(a.left, b.left) < min(a.right, b.right)
    and max(a.back, b.back) < min(a.front, b.front)
    and max(a.bottom, b.bottom) < min(a.top, b.top)
}

// Unless it's a countertop, it makes way for no appliance but its `guests`.
pub spec fn has_solid(
  layout: Layout,
  item: Str,
  kind: Kind,
  frame: Frame,
  spot: Spot,
  guests: [Appliance],
) -> Bool {
  any solid in layout.solids { is_solid(solid, item, kind, frame, spot, guests) }
}

spec fn is_solid(
  solid: Solid,
  item: Str,
  kind: Kind,
  frame: Frame,
  spot: Spot,
  guests: [Appliance],
) -> Bool {
  solid.part.item == item
    and solid.kind == kind
    and is_at(solid.block, frame, spot)
    and (kind == :countertop or every name in solid.guests {
      any guest in guests { guest.name == name }
    })
}

// Whether all that the plan enters is in the layout, where its numbers say.
pub spec fn is_laid_out(plan: Plan, layout: Layout) -> Bool {
  has_room(layout, plan.room)
    and (every fixture in plan.fixtures { has_fixture(layout, fixture, plan.room) })
    and every row in plan.rows { has_row(layout, row, left_end(row, plan.room)) }
}

spec fn has_building(layout: Layout, spot: Spot) -> Bool {
  any solid in layout.solids {
    solid.kind == :building
      and solid.guests.is_empty()
      and runs(solid.block.x, spot.left, spot.right)
      and runs(solid.block.y, spot.back, spot.front)
      and runs(solid.block.z, spot.bottom, spot.top)
  }
}

// Everything outside the room is solid.
spec fn has_room(layout: Layout, room: Room) -> Bool {
  all = Spot {
    left: -endless,
    right: endless,
    back: -endless,
    front: endless,
    bottom: -endless,
    top: endless,
  }

  has_building(layout, Spot { ..all, right: 0 })
    and has_building(layout, Spot { ..all, left: room.width })
    and has_building(layout, Spot { ..all, front: 0 })
    and has_building(layout, Spot { ..all, back: room.depth })
    and has_building(layout, Spot { ..all, top: 0 })
    and has_building(layout, Spot { ..all, bottom: room.height })
}

spec fn has_fixture(layout: Layout, fixture: Fixture, room: Room) -> Bool {
  has_building(layout, Spot {
    left: fixture.x,
    right: fixture.x + fixture.width,
    back: fixture.y,
    front: fixture.y + fixture.depth,
    bottom: fixture.bottom,
    top: fixture.top else room.height,
  })
}

// A row on a wall has its back to that wall, and starts in the corner on the left.
pub spec fn left_end(row: Row, room: Room) -> Frame {
  match row.at {
    :wall(wall) => Frame {
      x: if wall is :east | :south { room.width } else { 0 },
      y: if wall is :south | :west { room.depth } else { 0 },
      facing: match wall {
        :north => :south
        :south => :north
        :east => :west
        :west => :east
      },
    }
    :island(island) => Frame {
      x: island.x,
      y: island.y,
      facing: match island.facing {
        :north => :north
        :south => :south
        :east => :east
        :west => :west
      },
    }
  }
}

spec fn is_in_row(name: Text, row: Row) -> Bool {
  name == row.name or any item in row.items { item.names().has(name) }
}

// Each island goes by its own name, and so never shares a boundary with another.
spec fn is_boundary_of(boundary: Text, row: Row) -> Bool {
  match row.at {
    :wall(wall) => boundary == "{wall.name} wall"
    :island(_) => boundary == row.name
  }
}

// Each item starts where those before it end.
spec fn has_row(layout: Layout, row: Row, frame: Frame) -> Bool {
  every at in 0..row.items.size {
    has_item(layout, row.items[at], row, frame, width_before(row.items, at))
  }
}

spec fn width_before(items: [Item], at: Int) -> Int {
  if 0 <= at <= items.size { items[..at].sum(item => Int(item.width())) } else { 0 }
}

spec fn has_item(layout: Layout, item: Item, row: Row, frame: Frame, left: Int) -> Bool {
  has_unit(layout, item, row, frame, slot_at(left, item, row))
    and has_countertop(layout, item, row, frame, slot_at(left, item, row))
}

spec fn slot_at(left: Int, item: Item, row: Row) -> Spot {
  Spot {
    left,
    right: left + item.width(),
    back: 0,
    front: row.depth,
    bottom: row.bottom,
    top: row.top,
  }
}

spec fn has_unit(layout: Layout, item: Item, row: Row, frame: Frame, slot: Spot) -> Bool {
  match item {
    :cabinet(cabinet) => has_cabinet(layout, frame, casing_of(cabinet, row, slot))
    :appliance(appliance) => has_appliance(layout, appliance, :appliance, frame, slot)
      and has_zones(layout, appliance, frame, appliance_spot(appliance, slot), none)
    :filler(_) => has_solid(layout, row.name, :body, frame, slot, [])
    :gap(_) => true
    :doorway(doorway) => has_fronts(
      layout,
      doorway.name,
      :room,
      frame,
      Spot { ..slot, front: 0, bottom: 0, top: doorway.top },
      doorway.fronts,
    )
      and has_doorstep(layout, doorway.name, frame, Spot {
        ..slot,
        front: 1,
        bottom: 0,
        top: doorway.top,
      })
    :window(window) => has_fronts(
      layout,
      window.name,
      :room,
      frame,
      Spot { ..slot, front: 0, bottom: window.bottom, top: window.top },
      window.fronts,
    )
  }
}

spec fn has_doorstep(layout: Layout, name: Str, frame: Frame, spot: Spot) -> Bool {
  any step in layout.doorways {
    step.name == name and step.facing == frame.facing and is_at(step.block, frame, spot)
  }
}

spec fn has_countertop(layout: Layout, item: Item, row: Row, frame: Frame, slot: Spot) -> Bool {
  countertop = row.countertop else return true
  (front, surface) = (row.depth + countertop.overhang, row.top + countertop.thickness)
  is_left_bare = match item {
    :cabinet(cabinet) => cabinet.top is some(top) and top > row.top
    :appliance(appliance) =>
      not appliance.covered or (appliance.top is some(top) and top >= surface)
    :filler(_) => false
    :gap(gap) => not gap.covered
    :doorway(_) | :window(_) => true
  }

  is_left_bare
    or has_solid(
      layout,
      row.name,
      :countertop,
      frame,
      Spot { ..slot, front, bottom: row.top, top: surface },
      [],
    )
}
