// The library's way in: judges a plan.
import ./clearances { check_clearances, has_every_clearance }
import ./collisions {
  check_clashes, check_housings, check_opening, check_overlaps, every_appliance_fits,
  everything_fits, everything_opens,
}
import ./countertops { check_countertops }
import ./findings { Finding, Verdict, are_all_guidelines, verdict_of, worst_of }
import ./layout { Layout, lay_out }
import ./lengths { adds_up, check_lengths }
import ./plan { Plan, Waiver }
import ./waivers { Excused, excuses }
import ./walking { check_walking }

pub data Judgment {
  verdict: Verdict,
  findings: List<Finding>,  // those that no waiver excuses
  excused: List<Excused>,
  unused_waivers: List<Waiver>,
}

// What was found, whether it's waived or not.
pub fn Judgment.all_findings(self) -> List<Finding> {
  @findings + @excused.map(each => each.finding)
}

// Fails with a layout.Mistake if the plan contradicts itself.
pub fn judge(plan: Plan) -> Judgment {
  // Whatever has been waived, a plan is passed just when it can be built.
  claim if succeeds {
    (result.verdict != :unbuildable) == can_be_built(plan, lay_out(plan))
  }

  judge_findings(inspect(plan, lay_out(plan)), plan.waivers)
}

spec fn can_be_built(plan: Plan, layout: Layout) -> Bool {
  (every row in plan.rows { adds_up(row, plan.room) })
    and everything_fits(layout)
    and every_appliance_fits(layout)
    and everything_opens(layout)
    and has_every_clearance(layout)
}

// Everything that's wrong, before any waiver is looked at.
fn inspect(plan: Plan, layout: Layout) -> List<Finding> {
  claim are_all_guidelines(result) == can_be_built(plan, layout)

  worst_of(check_building(plan, layout) + check_guidelines(plan, layout))
}

fn check_building(plan: Plan, layout: Layout) -> List<Finding> {
  claim are_all_guidelines(result) == can_be_built(plan, layout)

  check_lengths(plan)
    + check_overlaps(layout)
    + check_housings(layout)
    + check_opening(layout)
    + check_clearances(layout)
}

fn check_guidelines(plan: Plan, layout: Layout) -> List<Finding> {
  claim are_all_guidelines(result)

  check_clashes(layout, plan.guidelines.open_together)
    + check_walking(layout, plan.room, plan.guidelines)
    + check_countertops(layout, plan.guidelines.countertop)
}

fn judge_findings(all: [Finding], given: [Waiver]) -> Judgment {
  claim (result.verdict == :unbuildable) == any finding in all { not finding.rule.is_guideline }
  claim (result.verdict == :sound) == every finding in all {
    any waiver in given { excuses(waiver, finding) }
  }

  findings = waivers.unexcused(all, given)
  Judgment {
    verdict: verdict_of(findings),
    findings,
    excused: waivers.excused(all, given),
    unused_waivers: waivers.unused(all, given),
  }
}
