// The library's way in: judges a plan.
part proofs/kitchen, rules/kitchen

import ./clearances { check_clearances, has_every_clearance, is_lacking }
import ./collisions {
  check_clashes, check_housings, check_opening, check_overlaps, drawers_are_clear,
  every_appliance_fits, everything_fits, everything_opens, is_clash, is_contact, is_overlap,
  reports_every_clash, reports_every_knock,
}
import ./countertops { check_countertops, is_short_countertop, reports_every_countertop }
import ./findings {
  Finding, Part, Rule, Verdict, are_all_guidelines, opposite_of, reports, verdict_of, worst_of,
}
import ./layout {
  Casing, Kind, Layout, Owner, Spot, air_space, appliance_spot, box_spot, built_in_is_placed,
  casing_at, given_or, has_built_in, has_leaf, has_solid, has_zone, is_at, is_built_in, lay_out,
  leads_out, left_end, must_fit, spots_meet,
}
import ./lengths { adds_up, check_lengths }
import ./plan { Appliance, Cabinet, Clearance, Drawer, Front, Plan, Row, Waiver }
import ./space { Block, Direction, Frame, is_within_clearance }
import ./waivers { Excused, excuses, is_waived }
import ./walking { check_walking, is_narrow_aisle, reports_every_aisle, reports_every_doorway }

pub data Judgment {
  verdict: Verdict,
  findings: List<Finding>,  // those that no waiver excuses
  excused: List<Excused>,
  unused_waivers: List<Waiver>,
}

// What was found, whether it's waived or not.
pub fn Judgment.all_findings(self) -> List<Finding> {
  @findings + @excused.map(each => each.finding)
}

// Fails with a layout.Mistake if the plan contradicts itself.
pub fn judge(plan: Plan) -> Judgment {
  // Whatever has been waived, a plan is passed just when it can be built.
  claim if succeeds {
    (result.verdict != :unbuildable) == can_be_built(plan, lay_out(plan))
  }

  // The verdict is the one that the list and the customer's waivers give.
  claim if succeeds {
    follows_from_list(result, result.all_findings(), plan.waivers)
  }

  judge_layout(plan, lay_out(plan))
}

// Each broken guideline is listed, and whatever is listed is really there. So a collision is always
// between two things that share some height.
pub proof fn judge_lists_what_is_wrong(plan: Plan) {
  claim if lay_out(plan) returns layout and judge(plan) returns judgment {
    lists_what_is_wrong(judgment.all_findings(), plan, layout)
  }
}

fn judge_layout(plan: Plan, layout: Layout) -> Judgment {
  claim (result.verdict != :unbuildable) == can_be_built(plan, layout)
  claim lists_what_is_wrong(result.all_findings(), plan, layout)
  claim follows_from_list(result, result.all_findings(), plan.waivers)

  all = inspect(plan, layout)
  judgment = judge_findings(all, plan.waivers)
  proof lists_the_same(all, judgment.all_findings(), plan, layout)
  judgment
}

pub spec fn follows_from_list(judgment: Judgment, listed: [Finding], given: [Waiver]) -> Bool {
  (judgment.verdict == :unbuildable) == not are_all_guidelines(listed)
    and (judgment.verdict == :sound) == (every finding in listed { is_waived(finding, given) })
    and (every finding in judgment.findings { not is_waived(finding, given) })
    and every each in judgment.excused {
      any waiver in given {
        excuses(waiver, each.finding) and waiver.customer == each.customer
      }
    }
}

spec fn lists_what_is_wrong(findings: [Finding], plan: Plan, layout: Layout) -> Bool {
  opaque
  reports_every_lapse(findings, plan, layout)
    and every finding in findings { is_real(finding, plan, layout) }
}

// Of the passages, this has only the doorways that leave too little room to stand in.
spec fn reports_every_lapse(findings: [Finding], plan: Plan, layout: Layout) -> Bool {
  opaque
  reports_every_knock(findings, layout) and reports_every_guideline(findings, plan, layout)
}

spec fn reports_every_guideline(findings: [Finding], plan: Plan, layout: Layout) -> Bool {
  reports_every_clash(findings, layout, plan.guidelines.open_together)
    and reports_every_aisle(findings, layout, plan.guidelines)
    and reports_every_doorway(findings, layout, plan.guidelines)
    and reports_every_countertop(findings, layout, plan.guidelines.countertop)
}

spec fn is_real(finding: Finding, plan: Plan, layout: Layout) -> Bool {
  match finding.rule {
    :length => any row in plan.rows {
      finding.subject.item == row.name and not adds_up(row, plan.room)
    }
    :overlap => is_overlap(finding, layout)
    :blocked | :knock => is_contact(finding, layout)
    :clearance => is_lacking(finding, layout)
    :clash => is_clash(finding, layout, plan.guidelines.open_together)
    :aisle => is_narrow_aisle(finding, layout, plan.guidelines)
    :passage => true  // That there's really no way through is only tested.
    :countertop => is_short_countertop(finding, layout, plan.guidelines.countertop)
  }
}

spec fn can_be_built(plan: Plan, layout: Layout) -> Bool {
  (every row in plan.rows { adds_up(row, plan.room) })
    and everything_fits(layout)
    and every_appliance_fits(layout)
    and everything_opens(layout)
    and drawers_are_clear(layout)
    and has_every_clearance(layout)
}

// Everything that's wrong, before any waiver is looked at.
fn inspect(plan: Plan, layout: Layout) -> List<Finding> {
  claim are_all_guidelines(result) == can_be_built(plan, layout)
  claim reports_every_lapse(result, plan, layout)
  claim every finding in result { is_real(finding, plan, layout) }

  (building, guidelines) = (check_building(plan, layout), check_guidelines(plan, layout))
  spec all = building + guidelines
  proof knocks_are_kept(building, all, layout)
  proof guidelines_are_kept(guidelines, all, plan, layout)
  worst = worst_of(building + guidelines)
  proof still_reported(all, worst, plan, layout)
  worst
}

fn check_building(plan: Plan, layout: Layout) -> List<Finding> {
  claim are_all_guidelines(result) == can_be_built(plan, layout)
  claim reports_every_knock(result, layout)
  claim every finding in result { is_real(finding, plan, layout) }

  check_lengths(plan)
    + check_overlaps(layout)
    + check_housings(layout)
    + check_opening(layout)
    + check_clearances(layout)
}

fn check_guidelines(plan: Plan, layout: Layout) -> List<Finding> {
  claim are_all_guidelines(result)
  claim reports_every_guideline(result, plan, layout)
  claim every finding in result { is_real(finding, plan, layout) }

  check_clashes(layout, plan.guidelines.open_together)
    + check_walking(layout, plan.room, plan.guidelines)
    + check_countertops(layout, plan.guidelines.countertop)
}

fn judge_findings(all: [Finding], given: [Waiver]) -> Judgment {
  claim (result.verdict == :unbuildable) == any finding in all { not finding.rule.is_guideline }
  claim (result.verdict == :sound) == every finding in all {
    any waiver in given { excuses(waiver, finding) }
  }

  claim follows_from_list(result, result.all_findings(), given)
  claim every finding in all { result.all_findings().has(finding) }
  claim every finding in result.all_findings() { all.has(finding) }

  findings = waivers.unexcused(all, given)
  Judgment {
    verdict: verdict_of(findings),
    findings,
    excused: waivers.excused(all, given),
    unused_waivers: waivers.unused(all, given),
  }
}
