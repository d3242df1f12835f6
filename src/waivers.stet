// Sets aside the findings that a customer has agreed to live with.
import ./findings { Finding }
import ./plan { Waiver }

pub data Excused { finding: Finding, customer: Text }

pub fn excuses(waiver: Waiver, finding: Finding) -> Bool {
  // Nobody can waive a maker's clearance, or anything else that stops the kitchen being built.
  claim if finding.rule is :clearance | :length | :overlap | :blocked { not result }

  // A waiver never spreads to another rule, or to an item that it doesn't name.
  claim if result {
    waiver.rule == finding.rule and involves(finding, waiver.item)
  }

  claim if result and waiver.other is some(other) { involves(finding, other) }

  if not finding.rule.is_guideline or finding.rule != waiver.rule { return false }
  (subject, other) = (finding.subject.item, finding.other?.item)
  match waiver.other {
    none => subject == waiver.item or other == waiver.item
    some(second) =>
      (subject == waiver.item and other == second) or (subject == second and other == waiver.item)
  }
}

spec fn involves(finding: Finding, item: Str) -> Bool {
  finding.subject.item == item or (finding.other is some(other) and other.item == item)
}

pub fn unexcused(findings: [Finding], waivers: [Waiver]) -> List<Finding> {
  findings.filter(finding => not waivers.any(waiver => excuses(waiver, finding)))
}

pub fn excused(findings: [Finding], waivers: [Waiver]) -> List<Excused> {
  findings.filter_map(finding => {
    waiver = try waivers.first_where(each => excuses(each, finding))
    Excused { finding, customer: waiver.customer }
  })
}

pub fn unused(findings: [Finding], waivers: [Waiver]) -> List<Waiver> {
  waivers.filter(waiver => not findings.any(finding => excuses(waiver, finding)))
}
