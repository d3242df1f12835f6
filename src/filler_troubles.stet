// Finds what a change gets fillers in the way of. A judgment can't show that, since it takes a
// row's fillers and its countertop for one item, and keeps only the worst finding about them.
import ./changes { Change }
import ./clearances { check_solid }
import ./collisions { check_contact, check_overlap }
import ./findings { Finding, is_new_or_worse }
import ./layout { Layout, Solid, lay_out }
import ./plan { Guidelines, Plan }
import ./walking { narrowings }

pub data FillerTroubles { at_fillers: List<Finding> = [], at_countertops: List<Finding> = [] }

// The troubles that each filler and the countertop over it have after the change, and that they
// didn't have as badly before.
pub fn new_filler_troubles(plan: Plan, change: Change) -> FillerTroubles {
  (before, after) = (lay_out(plan), lay_out(change.applied_to(plan)))
  var fresh = FillerTroubles {}
  for (row, at), filler in after.fillers {
    former = change.former_position(plan, row, at).map(position => before.fillers[(row, position)])
    fresh.at_fillers += new_troubles(former?.body, before, filler.body, after, plan.guidelines)
    if filler.countertop is some(top) {
      fresh.at_countertops += new_troubles(former?.countertop, before, top, after, plan.guidelines)
    }
  }

  fresh
}

// `was` and `now` are one part's positions among the solids. A new part has no `was`.
fn new_troubles(
  was: Size?,
  before: Layout,
  now: Size,
  after: Layout,
  guidelines: Guidelines,
) -> List<Finding> {
  earlier = if was is some(at) { collisions_with(before.solids[at], before) } else { [] }
  part = after.solids[now]

  // An aisle is one trouble, which passes to any filler that's left in it.
  collisions_with(part, after).filter(each => is_new_or_worse(each, earlier))
    + aisles_narrowed_by(part, after, guidelines)
}

// What the part overlaps, the fronts that hit it and the clearances that it's in.
fn collisions_with(part: Solid, layout: Layout) -> List<Finding> {
  layout.solids.filter_map(other => if other == part { none } else { check_overlap(part, other) })
    + layout.movers.filter_map(mover => check_contact(mover, part))
    + layout.zones.filter_map(zone => check_solid(part, zone))
}

fn aisles_narrowed_by(part: Solid, layout: Layout, guidelines: Guidelines) -> List<Finding> {
  alone = [part]
  layout.stations.flat_map(station => narrowings(station, alone, layout, guidelines))
}
