// What can be wrong with a plan, and the verdict that follows.

// A guideline makes a plan awkward. Any other rule makes it unbuildable.
pub table Rule | is_guideline: Bool {
  length       | false
}

pub type Verdict = sound | awkward | unbuildable

// Something in the plan, such as the "door handle" of the "oven". The detail is empty for the
// whole.
pub data Part { item: Text, detail: Text = "" }

pub type Unit = mm | degrees
pub data Measure { needed: Int, found: Int, unit: Unit = :mm }

pub data Finding { rule: Rule, subject: Part, other: Part? = none, measure: Measure? = none }

pub fn verdict_of(findings: [Finding]) -> Verdict {
  if findings.any(finding => not finding.rule.is_guideline) { return :unbuildable }
  if findings.is_empty() { :sound } else { :awkward }
}
