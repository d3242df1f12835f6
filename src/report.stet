// Puts a judgment into words for the carpenter.
import ./advice { Suggestion }
import ./changes { Change }
import ./findings { Finding, Measure, Part, Verdict }
import ./kitchen { Judgment }
import ./mending { Mending }
import ./plan { Item, Plan, Row, Waiver }
import ./row_edits { Strip }

pub fn report_text(plan: Plan, judgment: Judgment, suggestions: [Suggestion] = []) -> Text {
  var text = "The plan is {judgment.verdict.name}.\n"
  faults = judgment.findings.filter(finding => finding.is_fault())
  lapses = judgment.findings.filter(finding => not finding.is_fault())
  text += section("Must be fixed", faults.map(describe))
  text += section("Against the guidelines", lapses.map(describe))
  text += section(
    "Waived",
    judgment.excused.map(each => "{describe(each.finding)} (waived by {each.customer})"),
  )
  text += section("Waivers that excuse nothing", judgment.unused_waivers.map(describe_unused))
  text += section(
    "Suggestions, each tried on its own",
    suggestions.map(each => describe_suggestion(each, plan, judgment.verdict)),
  )
  text
}

// What was changed in the entered plan, and then the mended one's report.
pub fn mending_text(entered: Plan, mending: Mending) -> Text {
  ending = report_text(mending.plan, mending.judgment)
  if mending.steps.is_empty() { return ending }

  var plan = entered, changes = List<Text>()
  for step in mending.steps {
    changes.push("{describe_change(step.change, plan)}.{cures_and_causes(step)}")
    plan = step.change.applied_to(plan)
  }

  var rows = List<Text>()
  for at, row in mending.plan.rows {
    (was, now) =
      (describe_row(entered.rows[at], entered.rows[at]), describe_row(row, entered.rows[at]))
    if now != was { rows.push(now) }
  }

  "The plan was {mending.was.name}.\n"
    + section("Changes, in order", changes)
    + section("Rows as mended", rows)
    + "\n{ending}"
}

fn describe_row(row: Row, entered: Row) -> Text {
  items = row.items.map(item => describe_width(item, entered))
  "{row.name}: {items.join(", ")}"
}

fn describe_width(item: Item, entered: Row) -> Text {
  name = item.name() else return "{kind_of_spacer(item)} {item.width()}"
  was = entered.items.first_where(each => each.name() == name) else panic("a mend keeps each name")
  "{name} {item.width()}" + if was.width() == item.width() { "" } else { " (was {was.width()})" }
}

fn section(title: Str, lines: [Text]) -> Text {
  if lines.is_empty() { return "" }
  "\n{title}:\n" + lines.map(line => "- {line}\n").join("")
}

pub fn describe(finding: Finding) -> Text {
  subject = label(finding.subject)
  sentence = match finding {
    Finding { rule: :length, measure: some(measure), .. } =>
      "{subject} adds up to {found(measure)}, but has to fill {needed(measure)}"
    Finding { rule: :overlap, other: some(other), measure: some(measure), .. } =>
      "{subject} runs {found(measure)} into {label(other)}"
    Finding { rule: :blocked, other: some(other), measure: some(measure), .. } =>
      "{subject} hits {label(other)} after {found(measure)}, but has to open {needed(measure)}"
    Finding { rule: :clearance, other: some(other), measure: some(measure), .. } =>
      "{subject} is {found(measure)} from {label(other)}, but its maker requires {needed(measure)}"
    Finding { rule: :knock, other: some(other), measure: some(measure), .. } =>
      "{subject} hits {label(other)} after {found(measure)}, but can swing {needed(measure)}"
    Finding { rule: :clash, other: some(other), .. } =>
      "{subject} and {label(other)} can't both be open"
    Finding { rule: :aisle, other: some(other), measure: some(measure), .. } =>
      "{subject} faces {label(other)} across {found(measure)}, but should have {needed(measure)}"
    Finding { rule: :passage, other: some(other), .. } =>
      "the way from {label(other)} to {subject} is too narrow"
    Finding { rule: :passage, other: none, .. } => "the way up to {subject} is too narrow"
    Finding { rule: :countertop, measure: some(measure), .. } =>
      "{subject} has {found(measure)} beside it, but should have {needed(measure)}"
    else => panic("a finding lacks what its rule reports")
  }

  "{finding.rule.name}: {sentence}"
}

fn describe_unused(waiver: Waiver) -> Text {
  items = if waiver.other is some(other) { "{waiver.item} and {other}" } else { "{waiver.item}" }
  reason = if waiver.rule.is_guideline {
    "no such finding"
  } else {
    "only a guideline can be waived"
  }

  "{waiver.rule.name}: {items}, by {waiver.customer} ({reason})"
}

fn describe_suggestion(suggestion: Suggestion, plan: Plan, before: Verdict) -> Text {
  change = describe_change(suggestion.change, plan)
  link = if suggestion.verdict == before { "still" } else { "then" }
  "{change}. The plan is {link} {suggestion.verdict.name}.{cures_and_causes(suggestion)}"
}

fn cures_and_causes(suggestion: Suggestion) -> Text {
  var text = ""
  for finding in suggestion.cures { text += "\n    cures {describe(finding)}" }
  for finding in suggestion.causes { text += "\n    causes {describe(finding)}" }
  text
}

pub fn describe_change(change: Change, plan: Plan) -> Text {
  match change {
    :reverse_hinge(reversal) =>
      "Hinge front {reversal.front + 1} of {reversal.item} on the {reversal.hinge.name}"
    :insert_filler(strip) => "Put a {strip.width} mm filler {place_and_donor(strip, plan)}"
    :leave_gap(strip) => "Leave a {strip.width} mm gap {place_and_donor(strip, plan)}"
    :fill_out(ending) =>
      "Put a {ending.width} mm filler at the right end of {plan.rows[ending.row].name}"
    :shorten(cut) => {
      row = plan.rows[cut.row]
      "Shorten {row.name} by {cut.width} mm, and take that from {item_label(row.items, cut.donor)}"
    }
  }
}

fn place_and_donor(strip: Strip, plan: Plan) -> Text {
  items = plan.rows[strip.row].items
  place = "{strip.hand.name} of {item_label(items, strip.item)}"
  "{place}, and take that from {item_label(items, strip.donor)}"
}

fn item_label(items: [Item], at: Size) -> Text {
  if items[at].name() is some(name) { return name }
  "the {items[at].width()} mm {kind_of_spacer(items[at])} (item {at + 1})"
}

// What to call an item that has no name.
fn kind_of_spacer(item: Item) -> Str {
  if item is :gap(_) { "gap" } else { "filler" }
}

fn label(part: Part) -> Text {
  if part.detail.is_empty() { part.item } else { "{part.item} ({part.detail})" }
}

fn found(measure: Measure) -> Text { amount(measure.found, measure.unit) }
fn needed(measure: Measure) -> Text { amount(measure.needed, measure.unit) }

fn amount(number: Int, unit: findings.Unit) -> Text {
  match unit {
    :mm => "{number} mm"
    :degrees => "{number}°"
  }
}
