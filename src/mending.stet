// Mends a whole plan, by making the best suggestion again and again until none is left.
import ./advice { Suggestion, faults_in, suggest }
import ./findings { Verdict }
import ./kitchen { Judgment, judge }
import ./plan { Plan }

pub data Mending {
  was: Verdict,
  steps: List<Suggestion>,  // each is for the plan as the ones before it left it
  plan: Plan,
  judgment: Judgment,
}

// Fails with a layout.Mistake if the plan contradicts itself.
pub fn mend(entered: Plan) -> Mending {
  var plan = entered, judgment = judge(entered), steps = List<Suggestion>()
  was = judgment.verdict
  while best_of(suggest(plan, judgment)) is some(step) {
    plan = step.change.applied_to(plan)
    judgment = judge(plan)
    steps.push(step)
  }

  Mending { was, steps, plan, judgment }
}

// A short row is made up first, since its filler may then be what another change takes from.
fn best_of(suggestions: [Suggestion]) -> Suggestion? {
  if suggestions.first_where(each => each.change is :fill_out(_)) is some(ending) { return ending }
  try suggestions.min_by(each => {
    (-faults_in(each.cures), each.causes.size - each.cures.size, each.change.width())
  })
}
