// Checks the clearances that the makers of appliances require.
import ./findings { Finding, Measure, are_all_guidelines }
import ./layout { Layout, Solid, Zone }
import ./space { is_within_clearance }

pub spec fn has_every_clearance(layout: Layout) -> Bool {
  every zone in layout.zones {
    is_clear(zone, layout.solids) and is_clear(zone, zone.cabinet_parts)
  }
}

spec fn is_clear(zone: Zone, solids: [Solid]) -> Bool {
  every solid in solids { not intrudes(solid, zone) }
}

// Anything counts but the appliance itself, its handles, and what was cut out to hold it.
spec fn intrudes(solid: Solid, zone: Zone) -> Bool {
  solid.part.item != zone.part.item
    and not solid.makes_way_for(zone.part.item)
    and is_within_clearance(solid.block, zone.from, zone.toward, zone.distance)
}

// Whether the finding is about a clearance, and something that's in it.
pub spec fn is_lacking(finding: Finding, layout: Layout) -> Bool {
  any zone in layout.zones {
    is_intrusion(finding, zone, layout.solids) or is_intrusion(finding, zone, zone.cabinet_parts)
  }
}

spec fn is_intrusion(finding: Finding, zone: Zone, solids: [Solid]) -> Bool {
  finding.subject == zone.part
    and any solid in solids { finding.other == solid.part and intrudes(solid, zone) }
}

pub fn check_clearances(layout: Layout) -> List<Finding> {
  claim are_all_guidelines(result) == has_every_clearance(layout)
  claim every finding in result { finding.rule == :clearance and is_lacking(finding, layout) }

  layout.zones.flat_map(
    zone => check_zone(zone, layout.solids) + check_zone(zone, zone.cabinet_parts)
  )
}

fn check_zone(zone: Zone, solids: [Solid]) -> List<Finding> {
  claim are_all_guidelines(result) == is_clear(zone, solids)
  claim every finding in result {
    finding.rule == :clearance and is_intrusion(finding, zone, solids)
  }

  solids.filter_map(solid => check_solid(solid, zone))
}

pub fn check_solid(solid: Solid, zone: Zone) -> Finding? {
  claim (result is not none) == intrudes(solid, zone)
  claim if result is some(finding) {
    finding.rule == :clearance and finding.subject == zone.part and finding.other == solid.part
  }

  found = try zone.from.free_distance(solid.block, zone.toward, zone.distance)
  if solid.part.item == zone.part.item or solid.makes_way_for(zone.part.item) { return none }
  measure = Measure { needed: zone.distance, found }
  Finding { rule: :clearance, subject: zone.part, other: solid.part, measure }
}
