// What holds of each step of a mend holds of the whole.
part of mending

proof fn step_spares_rows(step: Suggestion, plan: Plan, judgment: Judgment, after: Plan) {
  require really_helps(step, plan, judgment)
  require step.change.applied_to(plan) returns _ and identical(step.change.applied_to(plan), after)
  claim spares_rows(plan, after)

  unfold really_helps(step, plan, judgment)
}

proof fn rows_stay_spared(first: Plan, second: Plan, third: Plan) {
  require spares_rows(first, second), spares_rows(second, third)
  claim spares_rows(first, third)
}

proof fn step_adds_no_fault(step: Suggestion, plan: Plan, before: Judgment, after: Judgment) {
  require really_helps(step, plan, before)
  require judge(step.change.applied_to(plan)) returns fresh and identical(fresh, after)
  claim has_no_worse_fault(before.all_findings(), after.all_findings())

  unfold really_helps(step, plan, before)
}

proof fn faults_stay_no_worse(first: [Finding], second: [Finding], third: [Finding]) {
  require has_no_worse_fault(first, second), has_no_worse_fault(second, third)
  claim has_no_worse_fault(first, third)
}
