// Finds what a change gets fillers in the way of. A judgment can't show that, since it takes a
// row's fillers and its countertop for one item, and keeps only the worst finding about them.
import ./changes { Change }
import ./clearances { check_solid }
import ./collisions { check_contact, check_overlap }
import ./findings { Finding, is_new_or_worse }
import ./layout { Layout, Solid, lay_out }
import ./plan { Guidelines, Plan }
import ./walking { check_aisle }

// The troubles that each filler has after the change, and that it didn't have as badly before.
pub fn new_filler_troubles(plan: Plan, change: Change) -> List<Finding> {
  (before, after) = (lay_out(plan), lay_out(change.applied_to(plan)))
  var fresh = List<Finding>()
  for (row, at), filler in after.fillers {
    earlier = match change.former_position(plan, row, at) {
      some(former) => collisions_with(before.fillers[(row, former)], before)
      none => []
    }

    fresh += collisions_with(filler, after).filter(each => is_new_or_worse(each, earlier))

    // An aisle is one trouble, which passes to any filler that's left in it.
    fresh += aisles_narrowed_by(filler, after, plan.guidelines)
  }

  fresh
}

// What the filler overlaps, the fronts that hit it and the clearances that it's in.
fn collisions_with(filler: Solid, layout: Layout) -> List<Finding> {
  layout.solids.filter_map(other => if other == filler {
    none
  } else {
    check_overlap(filler, other)
  })
    + layout.movers.filter_map(mover => check_contact(mover, filler))
    + layout.zones.filter_map(zone => check_solid(filler, zone))
}

fn aisles_narrowed_by(filler: Solid, layout: Layout, guidelines: Guidelines) -> List<Finding> {
  alone = [filler]
  layout.stations.filter_map(station => check_aisle(station, alone, guidelines))
}
