// Checks that there's room to stand and to walk.
part rules/walking

import ./findings { Finding, Measure, Part, are_all_guidelines, reports, worst_of }
import ./floor {
  Floor, Places, has_clear_place, is_among, is_in_doorway, is_on, open_places_are_clear,
  places_in_doorway, places_on,
}
import ./layout { Doorstep, Layout, Solid, Station }
import ./plan { Guidelines, Room }
import ./space { Block, Span, is_within_clearance }

pub fn check_walking(layout: Layout, room: Room, guidelines: Guidelines) -> List<Finding> {
  claim are_all_guidelines(result)
  claim reports_every_aisle(result, layout, guidelines)
  claim reports_every_doorway(result, layout, guidelines)
  claim every finding in result {
    finding.rule == :passage
      or (finding.rule == :aisle and is_narrow_aisle(finding, layout, guidelines))
  }

  person = Span { low: 0, high: guidelines.headroom }
  obstacles =
    layout.solids.filter(solid => solid.kind != :handle and solid.block.z.overlaps(person))
  stations = layout.stations.filter(station => not is_reached_over_something(station, layout))
  blocks = obstacles.map(solid => solid.block)
  goals = destinations(layout, stations, guidelines)
  findings = check_aisles(stations, obstacles, layout, guidelines)
    + check_passage(goals, blocks, room, guidelines.passage)

  // The walk leaves out nothing that's in a person's way.
  prove every solid in layout.solids {
    not is_in_the_way(solid, guidelines) or blocks.has(solid.block)
  }

  prove every at in 0..layout.doorways.size {
    not has_clear_place(goals[at].places, blocks, guidelines.passage)
      or is_usable(layout.doorways[at], layout, guidelines)
  }

  findings
}

// A station's aisle is reported to each boundary that narrows it, by the nearest part of that. So a
// waiver for a post doesn't pass the island behind it.
fn check_aisles(
  stations: [Station],
  obstacles: [Solid],
  layout: Layout,
  guidelines: Guidelines,
) -> List<Finding> {
  claim every station in stations {
    reports_aisle(result, station, obstacles, layout, guidelines)
  }

  claim every finding in result {
    any station in stations {
      names_the_nearest(finding, station, obstacles, layout, guidelines)
    }
  }

  stations.flat_map(station => worst_of(narrowings(station, obstacles, layout, guidelines)))
}

// A finding for each of the obstacles that's in the station's aisle.
pub fn narrowings(
  station: Station,
  obstacles: [Solid],
  layout: Layout,
  guidelines: Guidelines,
) -> List<Finding> {
  claim every solid in obstacles {
    not is_ahead(solid, station, guidelines, guidelines.aisle)
      or any finding in result { is_aisle_to(finding, station, solid, layout, guidelines) }
  }

  claim every finding in result {
    any solid in obstacles { is_aisle_to(finding, station, solid, layout, guidelines) }
  }

  from = stance(station, guidelines.headroom)
  aisle = from.beyond(station.facing.front, guidelines.aisle)
  obstacles.filter_map(solid => {
    if not aisle.overlaps(solid.block) { return none }
    found = from.distance_to(solid.block, station.facing.front)
    Finding {
      rule: :aisle,
      subject: Part { item: station.name },
      other: solid.part,
      measure: Measure { needed: guidelines.aisle, found },
      boundary: layout.boundary_of(solid.part.item),
    }
  })
}

// A wall cabinet is used from wherever one stands for the cabinet or the countertop below it.
fn is_reached_over_something(station: Station, layout: Layout) -> Bool {
  claim result == not needs_aisle(station, layout)

  across = station.facing.left.axis
  own = station.body.with_span(across, station.block.span(across))
  layout.stations.any(other => is_above(own, other.body))
    or layout.solids.any(solid => solid.kind == :countertop and is_above(own, solid.block))
}

// It may run into the other's upper half, as a wall cabinet that's hung too low does. One that's
// on a plinth and runs into its neighbor isn't above that.
fn is_above(block: Block, other: Block) -> Bool {
  block.beyond(:down, block.z.low).overlaps(other) and 2 * block.z.low > other.z.low + other.z.high
}

// Where someone stands to use it: before the middle half of its fronts. The ends are left out so
// that the edge of a countertop that turns a corner isn't taken for the far side of the aisle.
fn stance(station: Station, headroom: Int) -> Block {
  claim is_stance(result, station, headroom)

  axis = station.facing.left.axis
  whole = station.block.span(axis)
  middle = Span { low: whole.low + whole.size() / 4, high: whole.high - whole.size() / 4 }
  station.block.with_span(axis, middle).with_span(:z, Span { low: 0, high: headroom })
}

// A person has to be able to get to one of these places.
data Destination { name: Text, places: Places }

fn destinations(layout: Layout, stations: [Station], guidelines: Guidelines) -> List<Destination> {
  claim result.size >= layout.doorways.size
  claim every at in 0..layout.doorways.size {
    leads_to(result[at], layout.doorways[at], guidelines.passage)
  }

  size = guidelines.passage
  layout.doorways.map(doorway => Destination {
    name: doorway.name,
    places: places_in_doorway(doorway.block, doorway.facing, size),
  })
    + stations.map(station => Destination {
      name: station.name,
      places: places_on(
        stance(station, guidelines.headroom).beyond(station.facing.front, size),
        size,
      ),
    })
}

// Walks from the first goal to all of them.
fn check_passage(
  goals: [Destination],
  obstacles: [Block],
  room: Room,
  passage: Int,
) -> List<Finding> {
  claim every finding in result { finding.rule == :passage }
  claim passage == 0 or every goal in goals {
    is_empty(goal.places)
      or has_clear_place(goal.places, obstacles, passage)
      or reports_way(result, goals[0].name, goal.name)
  }

  if goals.is_empty() or passage == 0 { return [] }
  start = goals[0]
  floor = Floor(room.width, room.depth, passage, obstacles, start.places)
  prove every goal in goals {
    if floor.is_open_at(goal.places) and not is_empty(goal.places) {
      has_clear_place(goal.places, obstacles, passage)
    }
  } by {
    open_places_are_clear(floor, goal.places, obstacles, passage)
  }

  goals.filter(goal => not floor.reaches(goal.places)).map(goal => Finding {
    rule: :passage,
    subject: Part { item: goal.name },
    other: if goal.name == start.name { none } else { Part { item: start.name } },
  })
}
