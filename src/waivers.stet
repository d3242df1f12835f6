// Sets aside the findings that a customer has agreed to live with.
import ./findings { Finding }
import ./plan { Waiver }

pub data Excused { finding: Finding, customer: Text }

pub fn excuses(waiver: Waiver, finding: Finding) -> Bool {
  // Nobody can waive a maker's clearance, or anything else that stops the kitchen being built.
  claim if finding.rule is :clearance | :length | :overlap | :blocked { not result }

  // A waiver never spreads to another rule, or to an item that it doesn't name.
  claim if result {
    waiver.rule == finding.rule and involves(finding, waiver.item)
  }

  claim if result and waiver.other is some(other) { involves(finding, other) }

  // One that names a guideline and either party is honored.
  claim if finding.rule is :knock | :clash | :aisle | :passage | :countertop
      and waiver.rule == finding.rule
      and involves(finding, waiver.item) {
    match waiver.other {
      none => result
      some(other) => result or other == waiver.item or not involves(finding, other)
    }
  }

  if finding.is_fault() or finding.rule != waiver.rule { return false }
  (subject, other) = (finding.subject.item, finding.other?.item)
  match waiver.other {
    none => subject == waiver.item or other == waiver.item
    some(second) =>
      (subject == waiver.item and other == second) or (subject == second and other == waiver.item)
  }
}

spec fn involves(finding: Finding, item: Str) -> Bool {
  finding.subject.item == item or (finding.other is some(other) and other.item == item)
}

pub spec fn is_waived(finding: Finding, waivers: [Waiver]) -> Bool {
  any waiver in waivers { excuses(waiver, finding) }
}

pub fn unexcused(findings: [Finding], waivers: [Waiver]) -> List<Finding> {
  findings.filter(finding => not waivers.any(waiver => excuses(waiver, finding)))
}

pub fn excused(findings: [Finding], waivers: [Waiver]) -> List<Excused> {
  claim every finding in findings {
    not is_waived(finding, waivers) or any each in result { each.finding == finding }
  }

  claim every each in result {
    findings.has(each.finding) and any waiver in waivers {
      excuses(waiver, each.finding) and waiver.customer == each.customer
    }
  }

  findings.filter_map(finding => {
    waiver = try waivers.first_where(each => excuses(each, finding))
    Excused { finding, customer: waiver.customer }
  })
}

pub fn unused(findings: [Finding], waivers: [Waiver]) -> List<Waiver> {
  waivers.filter(waiver => not findings.any(finding => excuses(waiver, finding)))
}
