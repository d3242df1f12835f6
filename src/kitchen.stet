// The library's way in: judges a plan.
import ./clearances
import ./collisions
import ./findings { Finding, Verdict, verdict_of, worst_of }
import ./layout { lay_out }
import ./lengths
import ./plan { Plan }

pub data Judgment { verdict: Verdict, findings: List<Finding> }

pub fn judge(plan: Plan) -> Judgment {
  layout = lay_out(plan)
  findings = worst_of(
    lengths.check_lengths(plan)
      + collisions.check_overlaps(layout)
      + collisions.check_opening(layout)
      + clearances.check_clearances(layout)
      + collisions.check_clashes(layout, plan.guidelines.open_together)
  )
  Judgment { verdict: verdict_of(findings), findings }
}
