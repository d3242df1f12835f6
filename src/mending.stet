// Mends a whole plan, by making the best suggestion again and again until none is left.
part proofs/mending

import ./advice { Suggestion, loses_a_fault, makes_headway, really_helps, suggest }
import ./findings { Finding, Verdict, faults_in, has_like }
import ./kitchen { Judgment, judge }
import ./lengths { adds_up, excess_of }
import ./plan { Plan }
import ./row_edits { keeps_least_widths }

pub data Mending {
  was: Verdict,
  steps: List<Suggestion>,  // each is for the plan as the ones before it left it
  plan: Plan,
  judgment: Judgment,
}

// Each fault was there before, and was at least as bad.
spec fn has_no_worse_fault(before: [Finding], after: [Finding]) -> Bool {
  every finding in after {
    finding.rule.is_guideline or any earlier in before {
      earlier.is_like(finding) and earlier.shortfall() >= finding.shortfall()
    }
  }
}

// Each row adds up, or is out by just what it was. So one that added up still does. No cabinet is
// below the least width that it had.
spec fn spares_rows(before: Plan, after: Plan) -> Bool {
  after.rows.size == before.rows.size and every at in 0..before.rows.size {
    (adds_up(after.rows[at], after.room)
        or excess_of(after.rows[at], after.room) == excess_of(before.rows[at], before.room))
      and keeps_least_widths(before.rows[at].items, after.rows[at].items)
  }
}

// If the step shortens a row, that was too long before, and adds up after.
spec fn shortens_to_fit(step: Suggestion, before: Plan, after: Plan) -> Bool {
  if step.change is :shorten(cut) {
    cut.row < before.rows.size
      and cut.row < after.rows.size
      and excess_of(before.rows[cut.row], before.room) > 0
      and adds_up(after.rows[cut.row], after.room)
  }
}

// Fails with a layout.Mistake if the plan contradicts itself.
pub fn mend(entered: Plan) -> Mending {
  claim terminates

  // The judgments are those of the two plans, and the mended one has nothing left to suggest.
  claim if succeeds {
    result.was == judge(entered).verdict
      and result.judgment == judge(result.plan)
      and suggest(result.plan, result.judgment).is_empty()
  }

  claim if succeeds and suggest(entered, judge(entered)) returns [] {
    result.steps.is_empty() and result.plan == entered
  }

  // However many changes are made, the plan is no harder to build.
  claim if succeeds {
    has_no_worse_fault(judge(entered).all_findings(), result.judgment.all_findings())
      and spares_rows(entered, result.plan)
      and result.plan.waivers == entered.waivers
  }

  claim if succeeds {
    every step in result.steps { shortens_to_fit(step, entered, result.plan) }
  }

  var plan = entered, judgment = judge(entered), steps = List<Suggestion>()
  was = judgment.verdict
  spec first = judgment
  spec at_first = first.all_findings()
  spec var now = at_first
  spec var latest = at_first  // the findings as they were when a fault was last cured
  while best_of(suggest(plan, judgment)) is some(step) {
    decreases (left_of(faults_of(at_first), now), left_of(latest, now))
    invariant identical(now, judgment.all_findings())

    // No fault is worse than as entered, and nothing is new since a fault was last cured.
    invariant has_no_worse_fault(at_first, now)
      and every finding in now { has_like(latest, finding) }

    // The rows and the waivers are held to the plan as entered, and not just to the last one.
    invariant spares_rows(entered, plan) and plan.waivers == entered.waivers

    spec before = plan
    spec last = judgment
    prove really_helps(step, plan, judgment)
    plan = step.change.applied_to(plan)
    judgment = judge(plan)
    spec next = judgment.all_findings()
    proof {
      step_spares_rows(step, before, last, plan)
      step_adds_no_fault(step, before, last, judgment)  // So none is worse than as entered.
      step_makes_headway(step, before, last, judgment)
      fewer_are_left(at_first, latest, now, next)
    }

    spec latest = if loses_a_fault(now, next) { next } else { latest }
    spec now = next
    steps.push(step)
  }

  Mending { was, steps, plan, judgment }
}

// Rows are made to add up first. That moves what's in a long row, and a short row's filler may then
// be what another change takes from.
fn best_of(suggestions: [Suggestion]) -> Suggestion? {
  claim (result is none) == suggestions.is_empty()
  claim if result is some(best) {
    any each in suggestions { identical(each, best) }
  }

  if suggestions.first_where(each => each.change is :fill_out(_) | :shorten(_)) is some(fitting) {
    return fitting
  }

  try suggestions.min_by(each => {
    (-faults_in(each.cures), each.causes.size - each.cures.size, each.change.width())
  })
}
