// Whole mends of drawn kitchens, against what must hold however many changes are made.
import /src/advice { Suggestion, suggest }
import /src/findings { Finding }
import /src/kitchen { judge }
import /src/mending { mend }
import /src/plan { Item, Plan, Row, read_plan, write_plan }
import /src/report { mending_text }
import /src/samples { full_report }
import ./by_hand { changed, is_fault, least_width, lopsided_appliances, new_or_worse }
import ./dollhouses { partly_waived, plastered }

fn total(row: Row) -> Int { row.items.sum(item => Int(item.width())) }

fn is_short_or_long(row: Row, findings: [Finding]) -> Bool {
  findings.any(finding => finding.rule == :length and finding.subject.item == row.name)
}

fn expect_same_but_narrower(entered: Item, mended: Item) {
  expect mended.names() == entered.names()
  match (entered, mended) {
    (:cabinet(was), :cabinet(now)) if was.built_in.is_empty() => {
      expect least_width(was) <= now.width <= was.width
      expect now.min_width == if now.width < was.width { least_width(was) } else { was.min_width }
    }
    else => expect mended.width() == entered.width()
  }
}

fn expect_no_harm(entered: Plan, mended: Plan) {
  expect new_or_worse(entered, mended).filter(is_fault) == []
  expect Plan { ..mended, rows: entered.rows } == entered
  expect lopsided_appliances(mended) == lopsided_appliances(entered)
  findings = judge(entered).findings
  for at, row in entered.rows {
    now = mended.rows[at]
    expect Row { ..now, items: row.items } == row
    expect total(now) == total(row) or is_short_or_long(row, findings)
    (before, after) = (row.items.filter(is_named), now.items.filter(is_named))
    expect before.size == after.size
    for place, item in before { expect_same_but_narrower(item, after[place]) }
  }
}

fn is_named(item: Item) -> Bool { item.name() is not none }

// Returns the steps that were taken.
fn expect_good_mend(entered: Plan) -> List<Suggestion> {
  mending = mend(entered)
  var kitchen = entered
  for step in mending.steps {
    expect suggest(kitchen, judge(kitchen)).has(step)
    kitchen = changed(kitchen, step.change)
  }

  expect mending.plan == kitchen and mending.judgment == judge(kitchen)
  expect mending.was == judge(entered).verdict
  expect_no_harm(entered, kitchen)
  saved = read_plan(write_plan(kitchen))
  expect saved == kitchen and mend(saved).steps == []
  expect mending_text(entered, mending).ends_with(full_report(saved))
  mending.steps
}

test "a mend is its steps, does no harm, and saves a plan with nothing left to mend" {
  set_time_limit(480s)
  var long_mends = 0
  for seed in 0..150 {
    if expect_good_mend(partly_waived(seed)).size >= 3 { long_mends += 1 }
  }

  expect long_mends >= 20
}

test "a mend that shortens rows does no harm either" {
  set_time_limit(120s)
  var cuts = 0
  for seed in 0..50 {
    steps = expect_good_mend(plastered(partly_waived(seed), seed))
    cuts += steps.count(step => step.change is :shorten(_))
  }

  expect cuts >= 50
}
