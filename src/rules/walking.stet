// The guidelines on room to stand and to walk, as the claims state them.
part of walking

// It needs none if its body is above another unit's body or a countertop.
spec fn needs_aisle(station: Station, layout: Layout) -> Bool {
  (every other in layout.stations { not is_under(other.body, station) })
    and every solid in layout.solids {
      solid.kind != :countertop or not is_under(solid.block, station)
    }
}

// Whether the block is under the part of the body that has fronts, for most of its own height.
spec fn is_under(block: Block, station: Station) -> Bool {
  used = if station.facing is :north | :south {
    Block { ..station.body, x: station.block.x }
  } else {
    Block { ..station.body, y: station.block.y }
  }

  bottom = used.z.low
  is_within_clearance(block, used, :down, bottom) and bottom - block.z.low > block.z.high - bottom
}

// It's the station from the floor to the headroom, without a quarter of its width at each end.
spec fn is_stance(block: Block, station: Station, headroom: Int) -> Bool {
  whole = station.block
  block.z.low == 0
    and block.z.high == headroom
    and if station.facing is :north | :south {
      block.y == whole.y and is_middle_half(block.x, whole.x)
    } else {
      block.x == whole.x and is_middle_half(block.y, whole.y)
    }
}

spec fn is_middle_half(part: Span, whole: Span) -> Bool {
  quarter = (whole.high - whole.low) / 4
  part.low == whole.low + quarter and part.high == whole.high - quarter
}

spec fn is_ahead(solid: Solid, station: Station, guidelines: Guidelines, distance: Int) -> Bool {
  is_within_clearance(
    solid.block,
    stance(station, guidelines.headroom),
    station.facing.front,
    distance,
  )
}

// Whether the finding says that the solid is in the station's aisle, and just how far away.
spec fn is_aisle_to(
  finding: Finding,
  station: Station,
  solid: Solid,
  layout: Layout,
  guidelines: Guidelines,
) -> Bool {
  finding.rule == :aisle
    and finding.subject == Part { item: station.name }
    and finding.other == solid.part
    and names_its_boundary(finding, layout)
    and finding.measure is some(measure)
    and measure.needed == guidelines.aisle
    and 0 <= measure.found < guidelines.aisle
    and is_ahead(solid, station, guidelines, measure.found + 1)
    and not is_ahead(solid, station, guidelines, measure.found)
}

// Whether it says so of one of the solids, and none in the same boundary is nearer.
spec fn names_the_nearest(
  finding: Finding,
  station: Station,
  solids: [Solid],
  layout: Layout,
  guidelines: Guidelines,
) -> Bool {
  (any solid in solids { is_aisle_to(finding, station, solid, layout, guidelines) })
    and finding.measure is some(measure)
    and every other in solids {
      finding.boundary != layout.boundary_of(other.part.item)
        or not is_ahead(other, station, guidelines, measure.found)
    }
}

spec fn names_its_boundary(finding: Finding, layout: Layout) -> Bool {
  finding.other is some(other) and finding.boundary == layout.boundary_of(other.item)
}

// Whether the station's aisle is reported to this boundary.
spec fn reports_boundary(findings: [Finding], station: Station, boundary: Text) -> Bool {
  reports(findings, :aisle, Part { item: station.name }, boundary)
}

spec fn reports_aisle(
  findings: [Finding],
  station: Station,
  solids: [Solid],
  layout: Layout,
  guidelines: Guidelines,
) -> Bool {
  every solid in solids {
    not is_ahead(solid, station, guidelines, guidelines.aisle)
      or reports_boundary(findings, station, layout.boundary_of(solid.part.item))
  }
}

spec fn narrows(solid: Solid, station: Station, guidelines: Guidelines) -> Bool {
  solid.kind != :handle and is_ahead(solid, station, guidelines, guidelines.aisle)
}

// Whatever narrows an aisle is reported, or something else in the same boundary is.
pub spec fn reports_every_aisle(
  findings: [Finding],
  layout: Layout,
  guidelines: Guidelines,
) -> Bool {
  every station in layout.stations {
    not needs_aisle(station, layout) or every solid in layout.solids {
      not narrows(solid, station, guidelines)
        or reports_boundary(findings, station, layout.boundary_of(solid.part.item))
    }
  }
}

// Whether the finding is about a unit that needs an aisle, and something that's in it.
pub spec fn is_narrow_aisle(finding: Finding, layout: Layout, guidelines: Guidelines) -> Bool {
  names_its_boundary(finding, layout) and any station in layout.stations {
    finding.subject.item == station.name
      and needs_aisle(station, layout)
      and any solid in layout.solids {
        finding.other == solid.part and narrows(solid, station, guidelines)
      }
  }
}

spec fn is_in_the_way(solid: Solid, guidelines: Guidelines) -> Bool {
  solid.kind != :handle and max(solid.block.z.low, 0) < min(solid.block.z.high, guidelines.headroom)
}

// Whether a square as wide as the passage can stand in the doorway, clear of everything.
spec fn is_usable(doorway: Doorstep, layout: Layout, guidelines: Guidelines) -> Bool {
  any x: Int, y: Int {
    is_in_doorway(x, y, guidelines.passage, doorway.block, doorway.facing)
      and every solid in layout.solids {
        not is_in_the_way(solid, guidelines) or not is_on(x, y, guidelines.passage, solid.block)
      }
  }
}

spec fn reports_way(findings: [Finding], from: Text, to: Text) -> Bool {
  reports(findings, :passage, Part { item: to }, if from == to { none } else { from })
}

pub spec fn reports_every_doorway(
  findings: [Finding],
  layout: Layout,
  guidelines: Guidelines,
) -> Bool {
  guidelines.passage == 0 or every doorway in layout.doorways {
    is_usable(doorway, layout, guidelines)
      or reports_way(findings, layout.doorways[0].name, doorway.name)
  }
}

spec fn is_empty(places: Places) -> Bool {
  places.x.high <= places.x.low or places.y.high <= places.y.low
}

spec fn leads_to(goal: Destination, doorway: Doorstep, size: Int) -> Bool {
  goal.name == doorway.name and not is_empty(goal.places) and every x: Int, y: Int {
    is_among(x, y, goal.places) == is_in_doorway(x, y, size, doorway.block, doorway.facing)
  }
}
