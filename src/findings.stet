// What can be wrong with a plan, and the verdict that follows.

// A guideline makes a plan awkward. Any other rule makes it unbuildable.
pub table Rule | is_guideline: Bool {
  length       | false
  overlap      | false
  blocked      | false
  clearance    | false
  knock        | true
  clash        | true
  aisle        | true
  passage      | true
  countertop   | true
}

pub type Verdict = sound | awkward | unbuildable

// Something in the plan, such as the "door handle" of the "oven". The detail is empty for the
// whole.
pub data Part { item: Text, detail: Text = "" }

pub type Unit = mm | degrees
pub data Measure { needed: Int, found: Int, unit: Unit = :mm }

pub data Finding {
  rule: Rule,
  subject: Part,
  other: Part? = none,
  measure: Measure? = none,
  boundary: Text? = none,  // the wall, island or fixture across an aisle, which `other` is in
}

// Whether it has to be fixed. The claims ask `is_guideline`, so as to share no slip with this.
pub fn Finding.is_fault(self) -> Bool { not @rule.is_guideline }

pub fn has_fault(findings: [Finding]) -> Bool { findings.any(finding => finding.is_fault()) }
pub fn faults_in(findings: [Finding]) -> Int { findings.count(finding => finding.is_fault()) }

// How far the finding is from being put right.
pub fn Finding.shortfall(self) -> Int {
  if @measure is some(measure) { (measure.needed - measure.found).abs() } else { 0 }
}

// Whether the item is either party.
pub fn Finding.names(self, item: Str) -> Bool { @subject.item == item or @other?.item == item }

// Whether two findings are about the same trouble, though perhaps not to the same degree. An aisle
// to one boundary is one trouble, whichever part of that is nearest.
pub fn Finding.is_like(self, other: Finding) -> Bool {
  claim result == is_about(self, other.rule, other.subject, opposite_of(other))

  if @rule != other.rule or @subject != other.subject { return false }
  if @rule == :aisle { @boundary == other.boundary } else { @other?.item == other.other?.item }
}

// What the subject is in trouble with. That's a boundary for an aisle, and otherwise an item.
pub spec fn opposite_of(finding: Finding) -> Text? {
  if finding.rule == :aisle { finding.boundary } else { finding.other?.item }
}

// Whether the finding is that `subject` breaks the rule, by itself or with `other`.
pub spec fn is_about(finding: Finding, rule: Rule, subject: Part, other: Text?) -> Bool {
  finding.rule == rule and finding.subject == subject and opposite_of(finding) == other
}

pub spec fn reports(findings: [Finding], rule: Rule, subject: Part, other: Text?) -> Bool {
  any finding in findings { is_about(finding, rule, subject, other) }
}

pub spec fn has_like(findings: [Finding], finding: Finding) -> Bool {
  any each in findings { each.is_like(finding) }
}

pub fn is_new_or_worse(finding: Finding, before: [Finding]) -> Bool {
  not before.any(earlier => earlier.is_like(finding) and earlier.shortfall() >= finding.shortfall())
}

// Keeps the worst of the findings that are alike, so that a drawer that would hit both the oven's
// handle and its side is reported once.
pub fn worst_of(findings: [Finding]) -> List<Finding> {
  claim every finding in findings {
    any kept in result {
      kept.is_like(finding) and kept.shortfall() >= finding.shortfall()
    }
  }

  claim every kept in result { findings.has(kept) }
  claim every kept in result {
    every finding in findings {
      not kept.is_like(finding) or kept.shortfall() >= finding.shortfall()
    }
  }

  claim are_all_guidelines(result) == are_all_guidelines(findings)

  var worst = List<Finding>()
  for finding in findings {
    invariant every a in 0..worst.size {
      every b in 0..worst.size { a == b or not worst[a].is_like(worst[b]) }
    }

    if worst.find_where(kept => kept.is_like(finding)) is some(at) {
      if finding.shortfall() > worst[at].shortfall() { worst[at] = finding }
    } else {
      worst.push(finding)
    }
  }

  worst
}

pub spec fn are_all_guidelines(findings: [Finding]) -> Bool {
  every finding in findings { finding.rule.is_guideline }
}

pub fn verdict_of(findings: [Finding]) -> Verdict {
  if has_fault(findings) { return :unbuildable }
  if findings.is_empty() { :sound } else { :awkward }
}
