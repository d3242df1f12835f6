// Checks that nothing runs into anything else.
import ./findings { Finding, Measure, Rule }
import ./layout { Layout, Mover, Solid }

// Finds things that would have to be in the same place, with everything shut.
pub fn check_overlaps(layout: Layout) -> List<Finding> {
  var findings = List<Finding>()
  for at, solid in layout.solids {
    for earlier in layout.solids[..at] {
      if solid.block.overlaps(earlier.block) and not may_overlap(solid, earlier) {
        findings.push(Finding {
          rule: :overlap,
          subject: solid.part,
          other: earlier.part,
          measure: Measure { needed: 0, found: solid.block.overlap_depth(earlier.block) },
        })
      }
    }
  }

  findings
}

// The building is as it is, and countertops are joined where they meet.
fn may_overlap(a: Solid, b: Solid) -> Bool {
  a.kind == b.kind and a.kind is :building | :countertop
}

// Opens each door and drawer in turn, with everything else shut.
pub fn check_opening(layout: Layout) -> List<Finding> {
  layout.movers.flat_map(mover => layout.solids.filter_map(solid => check_contact(mover, solid)))
}

fn check_contact(mover: Mover, solid: Solid) -> Finding? {
  found = try mover.sweeps.filter_map(sweep => sweep.first_contact(solid.block)).min()
  if solid.part == mover.handle { return none }

  opening = mover.opening
  (rule, needed) = if found < opening.needs {
    (Rule.blocked, opening.needs)
  } else {
    (Rule.knock, opening.extent)
  }

  measure = Measure { needed, found, unit: opening.unit }
  Finding { rule, subject: mover.part, other: solid.part, measure }
}
