// Checks that nothing runs into anything else.
import ./findings { Finding, Measure, Rule }
import ./layout { Layout, Mover, Solid }
import ./plan { OpenTogether }

// Finds things that would have to be in the same place, with everything shut.
pub fn check_overlaps(layout: Layout) -> List<Finding> {
  var findings = List<Finding>()
  for at, solid in layout.solids {
    for earlier in layout.solids[..at] {
      if solid.block.overlaps(earlier.block) and not may_overlap(solid, earlier) {
        findings.push(Finding {
          rule: :overlap,
          subject: solid.part,
          other: earlier.part,
          measure: Measure { needed: 0, found: solid.block.overlap_depth(earlier.block) },
        })
      }
    }
  }

  findings
}

// The building is as it is, and countertops are joined where they meet.
fn may_overlap(a: Solid, b: Solid) -> Bool {
  a.kind == b.kind and a.kind is :building | :countertop
}

// Opens each door and drawer in turn, with everything else shut.
pub fn check_opening(layout: Layout) -> List<Finding> {
  layout.movers.flat_map(mover => layout.solids.filter_map(solid => check_contact(mover, solid)))
}

fn check_contact(mover: Mover, solid: Solid) -> Finding? {
  found = try mover.sweeps.filter_map(sweep => sweep.first_contact(solid.block)).min()
  if solid.part == mover.handle { return none }

  opening = mover.opening
  (rule, needed) = if found < opening.needs {
    (Rule.blocked, opening.needs)
  } else {
    (Rule.knock, opening.extent)
  }

  measure = Measure { needed, found, unit: opening.unit }
  Finding { rule, subject: mover.part, other: solid.part, measure }
}

// Finds doors and drawers that get in each other's way when both are opened as far as they need.
pub fn check_clashes(layout: Layout, together: OpenTogether) -> List<Finding> {
  var findings = List<Finding>()
  for at, mover in layout.movers {
    for later in layout.movers[at + 1..] {
      if must_open_together(mover, later, together) and clash(mover, later) {
        findings.push(Finding { rule: :clash, subject: mover.part, other: later.part })
      }
    }
  }

  findings
}

fn must_open_together(a: Mover, b: Mover, together: OpenTogether) -> Bool {
  match together {
    :everything => true
    :appliances => a.owner != :cabinet or b.owner != :cabinet
    :nothing => false
  }
}

fn clash(a: Mover, b: Mover) -> Bool {
  a.sweeps.any(one => b.sweeps.any(other => one.crosses(a.opening.needs, other, b.opening.needs)))
}
