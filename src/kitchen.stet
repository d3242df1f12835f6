// The library's way in: judges a plan.
import ./findings { Finding, Verdict, verdict_of }
import ./lengths
import ./plan { Plan }

pub data Judgment { verdict: Verdict, findings: List<Finding> }

pub fn judge(plan: Plan) -> Judgment {
  findings = lengths.check_lengths(plan)
  Judgment { verdict: verdict_of(findings), findings }
}
