// Checks that nothing runs into anything else.
import ./findings { Finding, Measure }
import ./layout { Layout, Solid }

// Finds things that would have to be in the same place, with everything shut.
pub fn check_overlaps(layout: Layout) -> List<Finding> {
  var findings = List<Finding>()
  for at, solid in layout.solids {
    for earlier in layout.solids[..at] {
      if solid.block.overlaps(earlier.block) and not may_overlap(solid, earlier) {
        findings.push(Finding {
          rule: :overlap,
          subject: solid.part,
          other: earlier.part,
          measure: Measure { needed: 0, found: solid.block.overlap_depth(earlier.block) },
        })
      }
    }
  }

  findings
}

// The building is as it is, and countertops are joined where they meet.
fn may_overlap(a: Solid, b: Solid) -> Bool {
  a.kind == b.kind and a.kind is :building | :countertop
}
