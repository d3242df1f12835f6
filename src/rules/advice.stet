// What a good suggestion is, as the claims state it.
part of advice

// Whether the suggestion is true of the plan with its change made, and is worth making.
pub spec fn really_helps(suggestion: Suggestion, plan: Plan, before: Judgment) -> Bool {
  opaque
  judge(suggestion.change.applied_to(plan)) returns after
    and before.all_findings() returns _
    and after.all_findings() returns _
    and suggestion.verdict == after.verdict
    and has_cures(suggestion.cures, before.findings, after.all_findings())
    and owns_up(suggestion.causes, before.all_findings(), after.all_findings())
    and are_just_setbacks(suggestion.causes, before.findings, before.all_findings(), after.findings)
    and (suggestion.causes.is_empty() or not are_all_guidelines(suggestion.cures))
    and (suggestion.verdict != :unbuildable or not are_all_guidelines(before.all_findings()))
    and makes_headway(before.all_findings(), after.all_findings())
    and spoils_no_row(suggestion.change, plan)
    and strands_no_clearance(suggestion.change, plan)
    and new_filler_troubles(plan, suggestion.change) returns troubles
    and spares_fillers(suggestion.cures, troubles)
}

// Only a row that's too long is shortened, and it then adds up to its wall.
pub proof fn shortened_row_adds_up(suggestion: Suggestion, plan: Plan, before: Judgment) {
  require really_helps(suggestion, plan, before)
  claim if suggestion.change is :shorten(cut) and suggestion.change.applied_to(plan) returns after {
    cut.row < plan.rows.size
      and excess_of(plan.rows[cut.row], plan.room) > 0
      and adds_up(after.rows[cut.row], after.room)
  }
}

// Either a fault is gone, or nothing is new. So changes can't go round in a circle.
pub spec fn makes_headway(before: [Finding], after: [Finding]) -> Bool {
  loses_a_fault(before, after) or every finding in after { has_like(before, finding) }
}

pub spec fn loses_a_fault(before: [Finding], after: [Finding]) -> Bool {
  any earlier in before {
    not earlier.rule.is_guideline and not has_like(after, earlier)
  }
}

// Only a row that's filled out or shortened changes its length, and by just as much as it was out.
spec fn spoils_no_row(change: Change, plan: Plan) -> Bool {
  match change {
    :fill_out(ending) => is_out_by(plan, ending.row, -ending.width)
    :shorten(cut) => is_out_by(plan, cut.row, cut.width)
    else => true
  }
}

spec fn is_out_by(plan: Plan, row: Size, excess: Int) -> Bool {
  row < plan.rows.size and excess_of(plan.rows[row], plan.room) == excess
}

// A reversed hinge never leaves behind a clearance that it may need.
spec fn strands_no_clearance(change: Change, plan: Plan) -> Bool {
  if change is :reverse_hinge(reversal) {
    any row in plan.rows {
      any item in row.items { may_be_rehung(reversal.item, item) }
    }
  }
}

// Something that was open is gone, and so is all that's called cured.
spec fn has_cures(cures: [Finding], open: [Finding], after: [Finding]) -> Bool {
  not cures.is_empty() and every cure in cures {
    open.has(cure) and every finding in after { not finding.is_like(cure) }
  }
}

// Whatever is new or worse is among the causes. Each of those is really there, and is only a
// guideline.
spec fn owns_up(causes: [Finding], before: [Finding], after: [Finding]) -> Bool {
  are_all_guidelines(causes)
    and (every cause in causes { after.has(cause) })
    and every finding in after {
      causes.has(finding) or any earlier in before {
        earlier.is_like(finding) and earlier.shortfall() >= finding.shortfall()
      }
    }
}

// Whatever has lost its waiver is among the causes too, and nothing else is.
spec fn are_just_setbacks(
  causes: [Finding],
  open: [Finding],
  before: [Finding],
  now_open: [Finding],
) -> Bool {
  (every finding in now_open { has_like(open, finding) or causes.has(finding) })
    and every cause in causes {
      (now_open.has(cause) and not has_like(open, cause)) or every earlier in before {
        not earlier.is_like(cause) or earlier.shortfall() < cause.shortfall()
      }
    }
}

// No filler gets into a fault, and neither it nor its countertop takes on a trouble that's called
// cured.
spec fn spares_fillers(cures: [Finding], troubles: FillerTroubles) -> Bool {
  are_all_guidelines(troubles.at_fillers)
    and takes_none(troubles.at_fillers, cures)
    and takes_none(troubles.at_countertops, cures)
}

// A door that knocked isn't cured by being blocked, and an overlap may pass from either party.
spec fn takes_none(troubles: [Finding], cures: [Finding]) -> Bool {
  every trouble in troubles {
    every cure in cures {
      match (cure.rule, trouble.rule) {
        (:overlap, :overlap) =>
          trouble.other?.item != cure.subject.item and trouble.other?.item != cure.other?.item
        (:knock, :blocked) => cure.subject != trouble.subject
        else => cure.rule != trouble.rule or cure.subject != trouble.subject
      }
    }
  }
}
