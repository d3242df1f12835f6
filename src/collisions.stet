// Checks that nothing runs into anything else.
import ./findings { Finding, Measure, Rule, are_all_guidelines, reports }
import ./layout { Housed, Layout, Mover, Solid }
import ./plan { OpenTogether }
import ./space { at_separate_heights, is_within_clearance }
import ./sweep { Sweep, is_level }

pub spec fn everything_fits(layout: Layout) -> Bool {
  every at in 0..layout.solids.size {
    every earlier in layout.solids[..at] { fit_together(layout.solids[at], earlier) }
  }
}

spec fn fit_together(a: Solid, b: Solid) -> Bool {
  may_overlap(a, b) or not a.block.overlaps(b.block)
}

// Whether the finding is about two things that share some height, and run into each other.
pub spec fn is_overlap(finding: Finding, layout: Layout) -> Bool {
  (any a in layout.solids {
    any b in layout.solids { is_between(finding, a, b) }
  }) or any housed in layout.housed { is_in_housing(finding, housed) }
}

spec fn is_in_housing(finding: Finding, housed: Housed) -> Bool {
  any part in housed.must_clear { is_between(finding, housed.appliance, part) }
}

spec fn is_between(finding: Finding, a: Solid, b: Solid) -> Bool {
  finding.subject == a.part
    and finding.other == b.part
    and not at_separate_heights(a.block, b.block)
    and not fit_together(a, b)
}

// Finds things that would have to be in the same place, with everything shut.
pub fn check_overlaps(layout: Layout) -> List<Finding> {
  claim are_all_guidelines(result) == everything_fits(layout)
  claim every finding in result { finding.rule == :overlap and is_overlap(finding, layout) }

  var findings = List<Finding>()
  for at, solid in layout.solids {
    findings += layout.solids[..at].filter_map(earlier => check_overlap(solid, earlier))
  }

  findings
}

pub fn check_overlap(a: Solid, b: Solid) -> Finding? {
  claim (result is none) == fit_together(a, b)
  claim if at_separate_heights(a.block, b.block) { result is none }
  claim if result is some(finding) { finding.rule == :overlap and is_between(finding, a, b) }

  if not a.block.overlaps(b.block) or may_overlap(a, b) { return none }
  measure = Measure { needed: 0, found: a.block.overlap_depth(b.block) }
  Finding { rule: :overlap, subject: a.part, other: b.part, measure }
}

// The building is as it is, and countertops are joined where they meet. A built-in appliance is
// meant to be inside its cabinet.
fn may_overlap(a: Solid, b: Solid) -> Bool {
  (a.kind == b.kind and a.kind is :building | :countertop)
    or a.makes_way_for(b.part.item)
    or b.makes_way_for(a.part.item)
}

pub spec fn every_appliance_fits(layout: Layout) -> Bool {
  every housed in layout.housed { clears_its_housing(housed) }
}

spec fn clears_its_housing(housed: Housed) -> Bool {
  every part in housed.must_clear { fit_together(housed.appliance, part) }
}

// Finds built-in appliances that are too big for their cabinets' openings, or run into a drawer's
// box.
pub fn check_housings(layout: Layout) -> List<Finding> {
  claim are_all_guidelines(result) == every_appliance_fits(layout)
  claim every finding in result { finding.rule == :overlap and is_overlap(finding, layout) }

  layout.housed.flat_map(housed => check_housed(housed))
}

fn check_housed(housed: Housed) -> List<Finding> {
  claim are_all_guidelines(result) == clears_its_housing(housed)
  claim every finding in result { finding.rule == :overlap and is_in_housing(finding, housed) }

  housed.must_clear.filter_map(part => check_overlap(housed.appliance, part))
}

pub spec fn everything_opens(layout: Layout) -> Bool {
  (every mover in layout.movers { gets_past_all(mover, layout.solids) })
    and every inner in layout.enclosed { gets_past_all(inner.mover, inner.obstacles) }
}

spec fn gets_past_all(mover: Mover, solids: [Solid]) -> Bool {
  every solid in solids { gets_past(mover, solid) }
}

spec fn gets_past(mover: Mover, solid: Solid) -> Bool {
  is_no_obstacle(solid, mover) or every sweep in mover.sweeps {
    if sweep.first_contact(solid.block) is some(free) { free >= mover.opening.needs }
  }
}

// Whether no part of another item is straight ahead of any drawer, within its travel. A handle of
// the drawer's own housing may be, since its door may stand open.
pub spec fn drawers_are_clear(layout: Layout) -> Bool {
  every mover in layout.movers {
    every solid in layout.solids {
      solid.part.item == mover.handle.item
        or (solid.kind == :body and not solid.guests.is_empty())
        or (solid.kind == :handle and mover.owner == :built_in(solid.part.item))
        or is_out_of_reach(solid, mover)
    }
  }
}

spec fn is_out_of_reach(solid: Solid, mover: Mover) -> Bool {
  every sweep in mover.sweeps {
    if sweep.motion is :slide(toward) and sweep.extent == mover.opening.needs {
      not is_within_clearance(solid.block, sweep.part, toward, sweep.extent)
    }
  }
}

fn is_no_obstacle(solid: Solid, mover: Mover) -> Bool {
  solid.part == mover.handle
    or (solid.kind == :body and solid.makes_way_for(mover.part.item))
    or (solid.kind == :handle and mover.opens_after(solid.part))
}

// Whether the door or drawer meets the solid anywhere on its way, even past where it has to get.
pub spec fn hits(mover: Mover, solid: Solid) -> Bool {
  not is_no_obstacle(solid, mover)
    and any sweep in mover.sweeps { sweep.first_contact(solid.block) is not none }
}

// Whether the finding is about a door or drawer that hits something, at a height that both are at.
pub spec fn is_contact(finding: Finding, layout: Layout) -> Bool {
  (any mover in layout.movers { is_contact_among(finding, mover, layout.solids) })
    or any inner in layout.enclosed { is_contact_among(finding, inner.mover, inner.obstacles) }
}

spec fn is_contact_among(finding: Finding, mover: Mover, solids: [Solid]) -> Bool {
  any solid in solids { is_contact_with(finding, mover, solid) }
}

spec fn is_contact_with(finding: Finding, mover: Mover, solid: Solid) -> Bool {
  finding.rule == (if gets_past(mover, solid) { Rule.knock } else { Rule.blocked })
    and finding.subject == mover.part
    and finding.other == solid.part
    and hits(mover, solid)
    and any sweep in mover.sweeps {
      not is_level(sweep.motion) or not at_separate_heights(sweep.part, solid.block)
    }
}

pub spec fn reports_every_knock(findings: [Finding], layout: Layout) -> Bool {
  (every mover in layout.movers { reports_knocks_of(findings, mover, layout.solids) })
    and every inner in layout.enclosed { reports_knocks_of(findings, inner.mover, inner.obstacles) }
}

spec fn reports_knocks_of(findings: [Finding], mover: Mover, solids: [Solid]) -> Bool {
  every solid in solids {
    if hits(mover, solid) and gets_past(mover, solid) {
      reports(findings, :knock, mover.part, solid.part.item)
    }
  }
}

// Opens each door and drawer in turn, with everything else shut but the doors that hide it.
pub fn check_opening(layout: Layout) -> List<Finding> {
  claim are_all_guidelines(result) == everything_opens(layout)
  claim if are_all_guidelines(result) { drawers_are_clear(layout) }
  claim reports_every_knock(result, layout)
  claim every finding in result {
    finding.rule is :blocked | :knock and is_contact(finding, layout)
  }

  layout.movers.flat_map(mover => check_mover(mover, layout.solids))
    + layout.enclosed.flat_map(inner => check_mover(inner.mover, inner.obstacles))
}

fn check_mover(mover: Mover, solids: [Solid]) -> List<Finding> {
  claim are_all_guidelines(result) == gets_past_all(mover, solids)
  claim reports_knocks_of(result, mover, solids)
  claim every finding in result { is_contact_among(finding, mover, solids) }

  solids.filter_map(solid => check_contact(mover, solid))
}

pub fn check_contact(mover: Mover, solid: Solid) -> Finding? {
  claim (result is some(finding) and not finding.rule.is_guideline) == not gets_past(mover, solid)
  claim (result is not none) == hits(mover, solid)
  claim if result is some(finding) { is_contact_with(finding, mover, solid) }
  claim if mover.sweeps.all(
    each => is_level(each.motion) and at_separate_heights(each.part, solid.block)
  ) {
    result is none
  }

  found = try mover.sweeps.filter_map(sweep => sweep.first_contact(solid.block)).min()
  if is_no_obstacle(solid, mover) { return none }

  opening = mover.opening
  (rule, needed) = if found < opening.needs {
    (Rule.blocked, opening.needs)
  } else {
    (Rule.knock, opening.extent)
  }

  measure = Measure { needed, found, unit: opening.unit }
  Finding { rule, subject: mover.part, other: solid.part, measure }
}

// Whether the guideline asks for both to be open at once, and their paths cross.
pub spec fn clashes(a: Mover, b: Mover, together: OpenTogether) -> Bool {
  together != :nothing
    and not (together == :appliances and a.owner == :cabinet and b.owner == :cabinet)
    and not (a.opens_after(b.part) or b.opens_after(a.part))
    and any one in a.sweeps {
      any other in b.sweeps { paths_cross(one, a.opening.needs, other, b.opening.needs) }
    }
}

spec fn paths_cross(one: Sweep, limit: Int, other: Sweep, other_limit: Int) -> Bool {
  0 < limit <= one.extent
    and 0 < other_limit <= other.extent
    and one.crosses(limit, other, other_limit)
}

pub spec fn reports_every_clash(
  findings: [Finding],
  layout: Layout,
  together: OpenTogether,
) -> Bool {
  every at in 0..layout.movers.size {
    every later in layout.movers[at + 1..] {
      if clashes(layout.movers[at], later, together) {
        reports(findings, :clash, layout.movers[at].part, later.part.item)
      }
    }
  }
}

// Whether the finding is about two fronts that clash, at a height that both are at.
pub spec fn is_clash(finding: Finding, layout: Layout, together: OpenTogether) -> Bool {
  any at in 0..layout.movers.size {
    any later in layout.movers[at + 1..] {
      is_clash_of(finding, layout.movers[at], later, together)
    }
  }
}

spec fn is_clash_of(finding: Finding, a: Mover, b: Mover, together: OpenTogether) -> Bool {
  finding.subject == a.part
    and finding.other == b.part
    and clashes(a, b, together)
    and any one in a.sweeps {
      any other in b.sweeps {
        not is_level(one.motion)
          or not is_level(other.motion)
          or not at_separate_heights(one.part, other.part)
      }
    }
}

// Finds doors and drawers that get in each other's way when both are opened as far as they need.
pub fn check_clashes(layout: Layout, together: OpenTogether) -> List<Finding> {
  claim are_all_guidelines(result)
  claim reports_every_clash(result, layout, together)
  claim every finding in result {
    finding.rule == :clash and is_clash(finding, layout, together)
  }

  var findings = List<Finding>()
  for at, mover in layout.movers {
    for later in layout.movers[at + 1..] {
      if must_open_together(mover, later, together) and clash(mover, later) {
        findings.push(Finding { rule: :clash, subject: mover.part, other: later.part })
      }
    }
  }

  findings
}

fn must_open_together(a: Mover, b: Mover, together: OpenTogether) -> Bool {
  // `check_opening` tries a hidden front against the doors where they stand open.
  if a.opens_after(b.part) or b.opens_after(a.part) { return false }
  match together {
    :everything => true
    :appliances => a.owner != :cabinet or b.owner != :cabinet
    :nothing => false
  }
}

fn clash(a: Mover, b: Mover) -> Bool {
  a.sweeps.any(one => b.sweeps.any(other => one.crosses(a.opening.needs, other, b.opening.needs)))
}
