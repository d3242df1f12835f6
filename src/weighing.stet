// Weighs changes. Each is made on a copy of the plan, which is judged afresh.
part of advice

// The changes that are worth making, in the order that they're given.
fn try_each(plan: Plan, before: Judgment, changes: [Change]) -> List<Suggestion> {
  proved require every change in changes {
    spoils_no_row(change, plan) and strands_no_clearance(change, plan)
  }

  claim if succeeds {
    every suggestion in result { really_helps(suggestion, plan, before) }
  }

  changes.filter_map(change => try_change(plan, before, change))
}

// The change as a suggestion, or none if it isn't worth making.
fn try_change(plan: Plan, before: Judgment, change: Change) -> Suggestion? {
  proved require spoils_no_row(change, plan) and strands_no_clearance(change, plan)
  claim if succeeds and result is some(suggestion) { really_helps(suggestion, plan, before) }

  after = judge(change.applied_to(plan))
  balance = try weigh(before, after)

  // The fillers are looked at last, since that lays the plan out twice more.
  cures = try real_cures(balance, new_filler_troubles(plan, change))
  Suggestion { change, verdict: after.verdict, cures, causes: balance.causes }
}

// How two judgments differ.
data Balance {
  gone: List<Finding>,
  causes: List<Finding>,
  reasons: List<Finding>,  // those that are gone, and would each make the change worth its causes
}

// Returns none if the change doesn't help. Only a finding that isn't waived can be cured, but a
// waived one mustn't get worse unseen.
fn weigh(before: Judgment, after: Judgment) -> Balance? {
  // Something is really gone.
  claim if result is some(balance) {
    has_cures(balance.gone, before.findings, after.all_findings())
      and owns_up(balance.causes, before.all_findings(), after.all_findings())
      and are_just_setbacks(balance.causes, before.findings, before.all_findings(), after.findings)
  }

  claim if result is some(balance) {
    every reason in balance.reasons {
      balance.gone.has(reason) and (balance.causes.is_empty() or not reason.rule.is_guideline)
    }
  }

  claim if result is not none { makes_headway(before.all_findings(), after.all_findings()) }

  // A plan that could be built still can be, and gets no worse in any way.
  claim if result is not none and are_all_guidelines(before.all_findings()) {
    are_all_guidelines(after.all_findings())
  }

  claim if result is not none {
    every finding in after.all_findings() {
      if not finding.rule.is_guideline or are_all_guidelines(before.findings) {
        any earlier in before.all_findings() {
          earlier.is_like(finding) and earlier.shortfall() >= finding.shortfall()
        }
      }
    }
  }

  (all_before, all_after) = (before.all_findings(), after.all_findings())
  gone = before.findings.filter(earlier => not all_after.any(finding => finding.is_like(earlier)))
  causes = all_after.filter(finding => {
    is_new_or_worse(finding, all_before)
      or (after.findings.has(finding) and not before.findings.any(each => each.is_like(finding)))
  })

  // A change may break a guideline only to cure a fault.
  reasons = gone.filter(cure => causes.is_empty() or cure.is_fault())
  if reasons.is_empty() or has_fault(causes) { return none }
  Balance { gone, causes, reasons }
}

// What's gone, and hasn't just passed to a filler or its countertop. `troubles` are those that the
// change gets them into. Returns none if a filler gets into a fault, or every reason has passed.
fn real_cures(balance: Balance, troubles: FillerTroubles) -> List<Finding>? {
  proved require every reason in balance.reasons { balance.gone.has(reason) }
  claim if result is some(real) {
    (any reason in balance.reasons { real.has(reason) })
      and spares_fillers(real, troubles)
      and every cure in real { balance.gone.has(cure) }
  }

  real = balance.gone.filter(cure => {
    not has_passed(cure, troubles.at_fillers) and not has_passed(cure, troubles.at_countertops)
  })

  if has_fault(troubles.at_fillers) or not balance.reasons.any(reason => real.has(reason)) {
    return none
  }

  real
}

// In an overlap the filler's part is the subject, and in any other trouble it's the obstacle.
fn has_passed(cure: Finding, troubles: [Finding]) -> Bool {
  troubles.any(trouble => match trouble.rule {
    :overlap => cure.rule == :overlap
      and (trouble.other?.item == cure.subject.item or trouble.other?.item == cure.other?.item)
    :blocked => cure.rule is :blocked | :knock and trouble.subject == cure.subject
    else => cure.rule == trouble.rule and trouble.subject == cure.subject
  })
}
