// Searches for changes that would help, and picks the best of each kind.
part weighing, rules/advice

import ./changes { Change, Cut, Ending, may_be_rehung, reversals }
import ./filler_troubles { FillerTroubles, new_filler_troubles }
import ./findings {
  Finding, Part, Verdict, are_all_guidelines, faults_in, has_fault, has_like, is_new_or_worse,
}
import ./kitchen { Judgment, judge }
import ./layout { lay_out }
import ./lengths { adds_up, check_row, excess_of }
import ./plan { Appliance, Length, Plan }
import ./row_edits { Hand, Strip, donors, take_width }

// What one change would do on its own. Two suggestions may be alternatives.
pub data Suggestion {
  change: Change,
  verdict: Verdict,
  cures: List<Finding>,
  causes: List<Finding>,  // guidelines that it newly breaks, breaks further or loses a waiver for
}

// `judgment` is the one that `judge` gave for this plan.
pub fn suggest(plan: Plan, judgment: Judgment) -> List<Suggestion> {
  claim if succeeds {
    every suggestion in result { really_helps(suggestion, plan, judgment) }
  }

  var suggestions = List<Suggestion>()
  for row_at, row in plan.rows {
    invariant every each in suggestions { really_helps(each, plan, judgment) }

    if fit_to_wall(plan, judgment, row_at) is some(fitting) { suggestions.push(fitting) }
    for at, item in row.items {
      if not item.names().any(name => is_in_trouble(name, judgment)) { continue }
      suggestions += suggest_at(plan, judgment, row_at, at)
    }
  }

  suggestions
}

// The hinges of one item, then a filler on each side of it, and then an air gap on each.
fn suggest_at(plan: Plan, judgment: Judgment, row: Size, item: Size) -> List<Suggestion> {
  claim if succeeds {
    every suggestion in result { really_helps(suggestion, plan, judgment) }
  }

  hinges = reversals(plan.rows[row].items[item]).map(reversal => Change.reverse_hinge(reversal))
  var suggestions = try_each(plan, judgment, hinges)
  for hand in Hand.all {
    if best_filler(plan, judgment, row, item, hand) is some(filler) { suggestions.push(filler) }
  }

  for hand in Hand.all {
    invariant every each in suggestions { really_helps(each, plan, judgment) }

    if best_gap(plan, judgment, row, item, hand) is some(gap) { suggestions.push(gap) }
  }

  suggestions
}

// A row may be out by as much as his widest filler. One that's short is made up with a filler
// that's cut to fit, and one that's too long is shortened.
fn fit_to_wall(plan: Plan, judgment: Judgment, row: Size) -> Suggestion? {
  claim if succeeds and result is some(suggestion) { really_helps(suggestion, plan, judgment) }

  finding = try check_row(plan.rows[row], plan.room)
  measure = finding.measure else panic("a length has a measure")
  width = try Length.of(finding.shortfall())
  if plan.guidelines.filler_widths.all(widest => widest < width) { return none }
  if measure.found > measure.needed { return best_cut(plan, judgment, row, width) }
  try_change(plan, judgment, :fill_out(Ending { row, width }))
}

// The shortening that cures the most faults, and the first that was tried of those.
fn best_cut(plan: Plan, judgment: Judgment, row: Size, excess: Length) -> Suggestion? {
  proved require is_out_by(plan, row, excess)
  claim if succeeds and result is some(suggestion) { really_helps(suggestion, plan, judgment) }

  cuts = widest_donors(plan, row, excess)
    .filter_map(donor => Change.shorten(Cut { row, width: excess, donor: try donor }))
  helpful = try_each(plan, judgment, cuts)
  try helpful.max_by(each => faults_in(each.cures))
}

// The positions of the row's widest gap, filler and cabinet that can give up the width.
fn widest_donors(plan: Plan, row: Size, width: Length) -> [Size?; 3] {
  items = plan.rows[row].items

  // They're found from the right end, so of two that are as wide, the one further right comes
  // first.
  widest = donors(items, items.size - 1, :left, width).sorted_by(at => -items[at].width())
  [
    widest.first_where(at => items[at] is :gap(_)),
    widest.first_where(at => items[at] is :filler(_)),
    widest.first_where(at => items[at] is :cabinet(_) and keeps_its_fronts(plan, row, at, width)),
  ]
}

// The filler on one side of an item that does the most good, and the narrowest of those. Each width
// is tried from the nearest gap or filler, and from the nearest cabinet that can spare it.
fn best_filler(plan: Plan, judgment: Judgment, row: Size, item: Size, hand: Hand) -> Suggestion? {
  claim if succeeds and result is some(suggestion) { really_helps(suggestion, plan, judgment) }

  fillers = plan.guidelines.filler_widths.sorted().flat_map(width => {
    (spare, cabinet) = nearest_strips(plan, row, item, hand, width, toward: hand.opposite())
    [spare, cabinet].filter_map(strip => Change.insert_filler(try strip))
  })

  helpful = try_each(plan, judgment, fillers)
  try helpful.min_by(each => (-faults_in(each.cures), each.causes.size - each.cures.size))
}

// The air gap on one side of an appliance that cures the most faults, and the narrowest of those.
fn best_gap(plan: Plan, judgment: Judgment, row: Size, item: Size, hand: Hand) -> Suggestion? {
  claim if succeeds and result is some(suggestion) { really_helps(suggestion, plan, judgment) }

  :appliance(appliance) = plan.rows[row].items[item] else return none
  gaps = gap_widths(appliance, hand, judgment, plan.guidelines.filler_widths).flat_map(width => {
    (spare, cabinet) = nearest_strips(plan, row, item, hand, width, toward: hand)
    (far_spare, far_cabinet) = nearest_strips(plan, row, item, hand, width, toward: hand.opposite())
    [spare, far_spare, cabinet, far_cabinet].filter_map(strip => Change.leave_gap(try strip))
  })

  helpful = try_each(plan, judgment, gaps).filter(each => has_fault(each.cures))
  try helpful.min_by(each => (-faults_in(each.cures), each.change.width(), each.causes.size))
}

// The most that the side lacks, and each wider filler width. There are none unless the appliance is
// named in a fault, and has a clearance on that side.
fn gap_widths(
  appliance: Appliance,
  hand: Hand,
  judgment: Judgment,
  filler_widths: [Length],
) -> List<Length> {
  faults = judgment.findings.filter(each => each.is_fault() and each.names(appliance.name))
  has_clearance = appliance.clearances.any(clearance => clearance.side == hand.side)
  if faults.is_empty() or not has_clearance { return [] }

  zone = Part { item: appliance.name, detail: hand.side.name }
  lacks = faults.filter(each => each.rule == :clearance and each.subject == zone)
  most = lacks.map(each => Length(each.shortfall())).max() else return copy filler_widths
  [most] + filler_widths.filter(width => width > most)
}

// The strip as it's taken from the nearest gap or filler that can spare it, toward one end of the
// row, and as it's taken from the nearest such cabinet.
fn nearest_strips(
  plan: Plan,
  row: Size,
  item: Size,
  hand: Hand,
  width: Length,
  toward: Hand,
) -> (Strip?, Strip?) {
  items = plan.rows[row].items
  possible =
    donors(items, item, toward, width).map(donor => Strip { row, item, hand, width, donor })
  spare = possible.first_where(strip => items[strip.donor] is not :cabinet(_))
  cabinet = possible.first_where(
    strip => items[strip.donor] is :cabinet(_) and keeps_its_fronts(plan, row, strip.donor, width)
  )
  (spare, cabinet)
}

// Whether the cabinet that's narrowed still has room for its doors, drawers and handles.
fn keeps_its_fronts(plan: Plan, row_at: Size, donor: Size, width: Length) -> Bool {
  var row = plan.rows[row_at]
  take_width(edit row.items, donor, width)
  _ = lay_out(Plan { room: plan.room, guidelines: plan.guidelines, rows: [row] }) catch _ {
    return false
  }

  true
}

fn is_in_trouble(item: Str, judgment: Judgment) -> Bool {
  judgment.findings.any(finding => finding.names(item))
}
