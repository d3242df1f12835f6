// What holds of each step of a mend holds of the whole.
part of mending

proof fn step_spares_rows(step: Suggestion, plan: Plan, judgment: Judgment, after: Plan) {
  require really_helps(step, plan, judgment)
  require step.change.applied_to(plan) returns _ and identical(step.change.applied_to(plan), after)
  claim spares_rows(plan, after) and shortens_to_fit(step, plan, after)
}

proof fn step_adds_no_fault(step: Suggestion, plan: Plan, before: Judgment, after: Judgment) {
  require really_helps(step, plan, before)
  require judge(step.change.applied_to(plan)) returns fresh and identical(fresh, after)
  claim has_no_worse_fault(before.all_findings(), after.all_findings())
}

spec fn faults_of(findings: [Finding]) -> [Finding] {
  findings.filter(finding => not finding.rule.is_guideline)
}

// How many of the earlier troubles are still there.
spec fn left_of(earlier: [Finding], now: [Finding]) -> Int {
  earlier.count(finding => has_like(now, finding))
}

spec fn loses_something(before: [Finding], after: [Finding]) -> Bool {
  any earlier in before { not has_like(after, earlier) }
}

proof fn step_makes_headway(step: Suggestion, plan: Plan, before: Judgment, after: Judgment) {
  require really_helps(step, plan, before)
  require judge(step.change.applied_to(plan)) returns fresh and identical(fresh, after)
  claim before.all_findings() returns _ and after.all_findings() returns _
  claim makes_headway(before.all_findings(), after.all_findings())
  claim loses_something(before.all_findings(), after.all_findings())

  unfold really_helps(step, plan, before)
  if before.findings.find(step.cures[0]) is some(at) {
    prove identical(before.all_findings()[at], step.cures[0])
    prove not has_like(after.all_findings(), before.all_findings()[at])
  }
}

proof fn count_falls(earlier: [Finding], before: [Finding], after: [Finding]) {
  require every finding in earlier { has_like(before, finding) or not has_like(after, finding) }
  claim left_of(earlier, after) <= left_of(earlier, before)
  claim if any finding in earlier { has_like(before, finding) and not has_like(after, finding) } {
    left_of(earlier, after) < left_of(earlier, before)
  }

  if earlier.size > 0 { count_falls(earlier[..earlier.size - 1], before, after) }
}

proof fn fewer_are_left(first: [Finding], latest: [Finding], before: [Finding], after: [Finding]) {
  spec faults = faults_of(first)

  require has_no_worse_fault(first, before), has_no_worse_fault(before, after)
  require every finding in before { has_like(latest, finding) }
  require makes_headway(before, after), loses_something(before, after)

  claim if loses_a_fault(before, after) {
    left_of(faults, after) < left_of(faults, before)
  } else {
    left_of(faults, after) <= left_of(faults, before)
      and left_of(latest, after) < left_of(latest, before)
      and every finding in after { has_like(latest, finding) }
  }

  count_falls(faults, before, after)
}
