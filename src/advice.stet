// Suggests changes that would help. Each is tried on a copy of the plan, which is judged afresh.
import ./changes { Change, reversals }
import ./findings { Finding, Verdict, are_all_guidelines }
import ./kitchen { Judgment, judge }
import ./plan { Plan }

// What one change would do on its own. Two suggestions may be alternatives.
pub data Suggestion {
  change: Change,
  verdict: Verdict,
  cures: List<Finding>,
  causes: List<Finding>,  // guidelines that it breaks, or breaks further, to cure something worse
}

// `judgment` is the one that `judge` gave for this plan.
pub fn suggest(plan: Plan, judgment: Judgment) -> List<Suggestion> {
  var suggestions = List<Suggestion>()
  for row in plan.rows {
    for item in row.items {
      for reversal in reversals(item).filter(each => is_in_trouble(each.item, judgment)) {
        if try_change(plan, judgment, :reverse_hinge(reversal)) is some(suggestion) {
          suggestions.push(suggestion)
        }
      }
    }
  }

  suggestions
}

fn is_in_trouble(item: Str, judgment: Judgment) -> Bool {
  judgment.findings.any(finding => finding.subject.item == item or finding.other?.item == item)
}

fn try_change(plan: Plan, before: Judgment, change: Change) -> Suggestion? {
  after = judge(change.applied_to(plan))
  (cures, causes) = try weigh(before.findings, before.all_findings(), after.all_findings())
  Suggestion { change, verdict: after.verdict, cures, causes }
}

// What a change cures and what it causes, or none if it doesn't help. Only curing one of the `open`
// findings counts, but `before` and `after` include the waived ones, which mustn't get worse
// unseen.
fn weigh(open: [Finding], before: [Finding], after: [Finding]) -> (List<Finding>, List<Finding>)? {
  // Something is really gone.
  claim if result is some((cures, _)) {
    not cures.is_empty() and every cure in cures {
      open.has(cure) and every finding in after { not finding.is_like(cure) }
    }
  }

  // A plan that could be built still can be, and gets no worse in any way.
  claim if result is not none and are_all_guidelines(before) { are_all_guidelines(after) }
  claim if result is not none {
    every finding in after {
      if not finding.rule.is_guideline or are_all_guidelines(open) {
        any earlier in before {
          earlier.is_like(finding) and earlier.shortfall() >= finding.shortfall()
        }
      }
    }
  }

  cures = open.filter(earlier => not after.any(finding => finding.is_like(earlier)))
  causes = after.filter(finding => is_new_or_worse(finding, before))
  if cures.is_empty() or has_fault(causes) { return none }
  if not causes.is_empty() and not has_fault(cures) { return none }
  (cures, causes)
}

fn is_new_or_worse(finding: Finding, before: [Finding]) -> Bool {
  not before.any(earlier => earlier.is_like(finding) and earlier.shortfall() >= finding.shortfall())
}

fn has_fault(findings: [Finding]) -> Bool { findings.any(finding => not finding.rule.is_guideline) }
