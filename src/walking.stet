// Checks that there's room to stand and to walk.
import ./findings { Finding, Measure, Part }
import ./layout { Layout, Solid, Station }
import ./plan { Guidelines }
import ./space { Block, Span }

pub fn check_walking(layout: Layout, guidelines: Guidelines) -> List<Finding> {
  person = Span { low: 0, high: guidelines.headroom }
  obstacles =
    layout.solids.filter(solid => solid.kind != :handle and solid.block.z.overlaps(person))
  stations = layout.stations.filter(station => not is_reached_over_something(station, layout))
  stations.filter_map(station => check_aisle(station, obstacles, guidelines))
}

// A wall cabinet is used from wherever one stands for the cabinet or the countertop below it.
fn is_reached_over_something(station: Station, layout: Layout) -> Bool {
  below = station.block.beyond(:down, station.block.z.low)
  layout.stations.any(other => other.block.overlaps(below))
    or layout.solids.any(solid => solid.kind == :countertop and solid.block.overlaps(below))
}

// Where someone stands to use it: before the middle half of its fronts. The ends are left out so
// that the edge of a countertop that turns a corner isn't taken for the far side of the aisle.
fn stance(station: Station, headroom: Int) -> Block {
  axis = station.facing.left.axis
  whole = station.block.span(axis)
  middle = Span { low: whole.low + whole.size() / 4, high: whole.high - whole.size() / 4 }
  station.block.with_span(axis, middle).with_span(:z, Span { low: 0, high: headroom })
}

fn check_aisle(station: Station, obstacles: [Solid], guidelines: Guidelines) -> Finding? {
  from = stance(station, guidelines.headroom)
  ahead = obstacles.filter_map(solid => {
    (try from.free_distance(solid.block, station.facing.front, guidelines.aisle), solid.part)
  })

  (found, other) = try ahead.min_by(((distance, _)) => distance)
  measure = Measure { needed: guidelines.aisle, found }
  Finding { rule: :aisle, subject: Part { item: station.name }, other, measure }
}
