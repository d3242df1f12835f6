// Where the entered numbers put cabinets, appliances and their clearances.
part of layout

pub spec fn given_or(given: Distance?, usual: Int) -> Int {
  if given is some(it) { it } else { usual }
}

// A cabinet in its place. `surface` is the height of its countertop's, if it has one.
pub spec data Casing { cabinet: Cabinet, spot: Spot, surface: Int? }

spec fn casing_of(cabinet: Cabinet, row: Row, slot: Spot) -> Casing {
  spot = Spot {
    ..slot,
    front: given_or(cabinet.depth, slot.front),
    bottom: given_or(cabinet.bottom, slot.bottom),
    top: given_or(cabinet.top, slot.top),
  }

  surface: Int? = match row.countertop {
    some(countertop) if spot.top <= row.top => row.top + countertop.thickness
    else => none
  }

  Casing { cabinet, spot, surface }
}

// Whether the plan has the appliance in that cabinet, which is at position `at` of the row.
pub spec fn is_built_in(
  appliance: Appliance,
  cabinet: Cabinet,
  at: Size,
  row: Row,
  plan: Plan,
) -> Bool {
  plan.rows.has(row) and row.items.get(at) == :cabinet(cabinet) and cabinet.built_in.has(appliance)
}

pub spec fn casing_at(cabinet: Cabinet, at: Size, row: Row) -> Casing {
  casing_of(cabinet, row, slot_at(width_before(row.items, at), :cabinet(cabinet), row))
}

// `around` is its place in the row, or the cabinet that it's built into.
pub spec fn appliance_spot(appliance: Appliance, around: Spot) -> Spot {
  left = around.left + (around.right - around.left - appliance.width) / 2
  Spot {
    left,
    right: left + appliance.width,
    back: appliance.setback,
    front: appliance.setback + given_or(appliance.depth, around.front),
    bottom: given_or(appliance.bottom, around.bottom),
    top: given_or(appliance.top, around.top),
  }
}

spec fn has_cabinet(layout: Layout, frame: Frame, casing: Casing) -> Bool {
  (cabinet, spot) = (casing.cabinet, casing.spot)
  has_solid(layout, cabinet.name, :body, frame, spot, cabinet.built_in)
    and has_fronts(layout, cabinet.name, :cabinet, frame, spot, cabinet.fronts)
    and has_workplace(layout, cabinet.name, cabinet.work_area, frame, spot)
    and every appliance in cabinet.built_in { has_built_in(layout, appliance, frame, casing) }
}

pub spec fn has_built_in(
  layout: Layout,
  appliance: Appliance,
  frame: Frame,
  casing: Casing,
) -> Bool {
  body = appliance_spot(appliance, casing.spot)
  has_appliance(layout, appliance, :built_in(casing.cabinet.name), frame, casing.spot)
    and has_zones(layout, appliance, frame, body, casing)
    and is_at_casing(body, casing)
    and is_housed(layout, appliance, frame, body, casing)
}

// So an appliance can't get clear of the boards by being entered past them.
spec fn is_at_casing(body: Spot, casing: Casing) -> Bool {
  casing.spot.left <= body.left
    and body.right <= casing.spot.right
    and casing.spot.back <= body.back < casing.spot.front
    and body.bottom < body.top
    and casing.spot.bottom < casing.spot.top
}

// It shares some height with its cabinet, and isn't a hob.
pub spec fn must_fit(appliance: Appliance, body: Spot, casing: Casing) -> Bool {
  body.bottom < casing.spot.top
    and body.top > casing.spot.bottom
    and not (appliance.fronts.is_empty() and casing.surface is some(height) and body.top >= height)
}

spec fn is_housed(
  layout: Layout,
  appliance: Appliance,
  frame: Frame,
  body: Spot,
  casing: Casing,
) -> Bool {
  any housed in layout.housed {
    is_solid(housed.appliance, appliance.name, :body, frame, body, [])
      and (not must_fit(appliance, body, casing)
        or are_boards(housed.must_clear, frame, body, casing))
      and are_boxes(housed.must_clear, casing.cabinet, frame, casing.spot)
  }
}

// Its fronts are as wide as what's around it.
spec fn has_appliance(
  layout: Layout,
  appliance: Appliance,
  owner: Owner,
  frame: Frame,
  around: Spot,
) -> Bool {
  body = appliance_spot(appliance, around)
  has_solid(layout, appliance.name, :body, frame, body, [])
    and has_fronts(
      layout,
      appliance.name,
      owner,
      frame,
      Spot { ..body, left: around.left, right: around.right },
      appliance.fronts,
    )
    and has_workplace(layout, appliance.name, appliance.work_area, frame, body)
}

spec fn has_workplace(
  layout: Layout,
  name: Str,
  area: WorkArea?,
  frame: Frame,
  spot: Spot,
) -> Bool {
  area is none or any place in layout.workplaces {
    place.name == name
      and place.area == area
      and place.facing == frame.facing
      and is_at(place.block, frame, spot)
  }
}

// Both sides, and the top and the bottom wherever the appliance stops short of them.
spec fn are_boards(boards: [Solid], frame: Frame, body: Spot, casing: Casing) -> Bool {
  (outer, name, panel) = (casing.spot, casing.cabinet.name, casing.cabinet.panel)
  has_part(boards, name, frame, Spot { ..outer, right: outer.left + panel })
    and has_part(boards, name, frame, Spot { ..outer, left: outer.right - panel })
    and (body.top >= outer.top
      or has_part(boards, name, frame, Spot { ..outer, bottom: outer.top - panel }))
    and (body.bottom <= outer.bottom
      or has_part(boards, name, frame, Spot { ..outer, top: outer.bottom + panel }))
}

spec fn are_boxes(parts: [Solid], cabinet: Cabinet, frame: Frame, spot: Spot) -> Bool {
  every front in cabinet.fronts {
    if front.opens is :drawer(drawer) {
      has_part(parts, cabinet.name, frame, box_spot(front, drawer, spot))
    }
  }
}

spec fn has_part(parts: [Solid], name: Str, frame: Frame, spot: Spot) -> Bool {
  any part in parts { is_solid(part, name, :body, frame, spot, []) }
}

spec fn has_zones(
  layout: Layout,
  appliance: Appliance,
  frame: Frame,
  body: Spot,
  casing: Casing?,
) -> Bool {
  every clearance in appliance.clearances {
    has_zone(layout, appliance.name, clearance, frame, body, casing)
  }
}

pub spec fn has_zone(
  layout: Layout,
  name: Str,
  clearance: Clearance,
  frame: Frame,
  body: Spot,
  casing: Casing?,
) -> Bool {
  any zone in layout.zones {
    is_zone(zone, name, clearance, frame, body) and match casing {
      some(outer) => are_boards(zone.cabinet_parts, frame, body, outer)
        and are_boxes(zone.cabinet_parts, outer.cabinet, frame, outer.spot)
      none => true
    }
  }
}

spec fn is_zone(zone: Zone, name: Str, clearance: Clearance, frame: Frame, body: Spot) -> Bool {
  (bottom, top) = (given_or(clearance.bottom, body.bottom), given_or(clearance.top, body.top))
  zone.part.item == name
    and zone.distance == clearance.distance
    and is_at(zone.from, frame, Spot { ..body, bottom, top })
    and leads_out(zone.toward, clearance.side, frame.facing)
}

// The space that the clearance keeps empty.
pub spec fn air_space(clearance: Clearance, body: Spot) -> Spot {
  (bottom, top) = (given_or(clearance.bottom, body.bottom), given_or(clearance.top, body.top))
  (from, distance) = (Spot { ..body, bottom, top }, clearance.distance)
  match clearance.side {
    :left => Spot { ..from, left: from.left - distance, right: from.left }
    :right => Spot { ..from, left: from.right, right: from.right + distance }
    :back => Spot { ..from, back: from.back - distance, front: from.back }
    :front => Spot { ..from, back: from.front, front: from.front + distance }
    :below => Spot { ..from, bottom: from.bottom - distance, top: from.bottom }
    :above => Spot { ..from, bottom: from.top, top: from.top + distance }
  }
}

// Whether going that way leads out of that side of something with this facing.
pub spec fn leads_out(toward: Direction, side: Side, facing: Facing) -> Bool {
  quarter_turns = match facing {
    :south => 0
    :west => 1
    :north => 2
    :east => 3
  }

  clockwise: [Direction] = [:south, :west, :north, :east]
  toward == match side {
    :front => clockwise[quarter_turns]
    :left => clockwise[(quarter_turns + 1) % 4]
    :back => clockwise[(quarter_turns + 2) % 4]
    :right => clockwise[(quarter_turns + 3) % 4]
    :above => :up
    :below => :down
  }
}
