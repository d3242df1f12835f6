// Every suggestion for a drawn kitchen, against the same change made by hand.
import /src/advice { Suggestion, suggest }
import /src/changes { Change, Reversal }
import /src/findings { Finding }
import /src/kitchen { judge }
import /src/plan { Appliance, Cabinet, Clearance, Door, Front, Item, Plan, Waiver }
import /src/row_edits { Hand, Strip }
import /src/samples { base_row, gap, knob, room_with }
import ./by_hand {
  changed, changed_by_name, is_fault, is_lopsided, key, labels_of_fillers, least_width,
  lopsided_appliances, new_or_worse, with_named_fillers,
}
import ./dollhouses { dollhouse, partly_waived, plastered }
import ./full_size { ordinary_kitchen }
import ./model { Model }

// An aisle is one trouble for each wall, island or fixture, whichever part of that it names.
fn trouble_of(finding: Finding, model: Model) -> Text {
  if finding.rule != :aisle { return key(finding) }
  "aisle {finding.subject} {model.boundary_of(finding.other?.item else panic("an aisle has two sides"))}"
}

// The troubles that are new or worse, or are no longer waived.
fn caused(before: Plan, after: Plan) -> List<Finding> {
  (model, was, now) = (Model(before), judge(before), judge(after))
  shortfalls = Map.of(was.all_findings(), each => (trouble_of(each, model), each.shortfall()))
  waived = was.excused.map(each => trouble_of(each.finding, model))
  now.all_findings().filter(each => {
    trouble = trouble_of(each, model)
    each.shortfall() > (shortfalls.get(trouble) else -1)
      or (waived.has(trouble) and now.findings.has(each))
  })
}

fn expect_real_help(kitchen: Plan, suggestion: Suggestion) {
  after = changed(kitchen, suggestion.change)
  expect suggestion.change.applied_to(kitchen) == after
  (open, judgment) = (judge(kitchen).findings, judge(after))
  expect suggestion.verdict == judgment.verdict
  expect not suggestion.cures.is_empty() and suggestion.cures.all(cure => open.has(cure))
  model = Model(kitchen)
  left = judgment.all_findings().map(each => trouble_of(each, model))
  expect not suggestion.cures.any(cure => left.has(trouble_of(cure, model)))
  expect suggestion.causes == caused(kitchen, after) and not suggestion.causes.any(is_fault)
  expect suggestion.causes.is_empty() or suggestion.cures.any(is_fault)
  expect (judgment.findings.count(is_fault), judgment.findings.size)
    < (open.count(is_fault), open.size)
}

fn expect_nothing_passed_to_fillers(kitchen: Plan, suggestion: Suggestion) {
  before = with_named_fillers(kitchen, labels_of_fillers(kitchen))
  after = changed_by_name(before, suggestion.change)
  for trouble in new_or_worse(before, after) {
    if not [trouble.subject.item, trouble.other?.item else ""].any(
      name => name.starts_with("filler")
    ) {
      continue
    }

    expect not is_fault(trouble)
    expect not suggestion.cures.any(
      cure => (cure.rule, cure.subject) == (trouble.rule, trouble.subject)
    )
  }
}

fn expect_fixed_things_left_alone(kitchen: Plan, change: Change) {
  expect lopsided_appliances(change.applied_to(kitchen)) == lopsided_appliances(kitchen)
  after = Model(change.applied_to(kitchen)).units
  for unit in Model(kitchen).units {
    name = unit.item.name() else continue
    now = after.first_where(each => each.item.name() == name) else panic("{name} is gone")
    match unit.item {
      :doorway(_) | :window(_) => expect now.spot == unit.spot
      :cabinet(it) if it.built_in.is_empty() => expect now.item.width() >= least_width(it)
      else => expect now.item.width() == unit.item.width()
    }
  }
}

test "each suggestion is the change that it says, and really helps" {
  set_time_limit(120s)
  var hinges = 0, fillers = 0, gaps = 0, endings = 0, cuts = 0
  for seed in 0..400 {
    kitchen = partly_waived(seed)
    for suggestion in suggest(kitchen, judge(kitchen)) {
      expect_real_help(kitchen, suggestion)
      expect_nothing_passed_to_fillers(kitchen, suggestion)
      expect_fixed_things_left_alone(kitchen, suggestion.change)
      match suggestion.change {
        :reverse_hinge(_) => hinges += 1
        :insert_filler(_) => fillers += 1
        :leave_gap(_) => gaps += 1
        :fill_out(_) => endings += 1
        :shorten(_) => cuts += 1
      }
    }
  }

  expect hinges >= 50 and fillers >= 200 and gaps >= 50 and endings >= 5 and cuts >= 5
}

test "in a kitchen of real size, each suggestion really helps, and the rows still add up" {
  var tried = 0
  for seed in 0..60 {
    kitchen = ordinary_kitchen(seed)
    for suggestion in suggest(kitchen, judge(kitchen)) {
      expect_real_help(kitchen, suggestion)
      expect suggestion.change.applied_to(kitchen).rows.all(row => {
        row.items.sum(item => Int(item.width())) == kitchen.room.width
      })

      tried += 1
    }
  }

  expect tried >= 50
}

test "a shortened row adds up, and the shortening does no harm" {
  set_time_limit(120s)
  var cuts = 0
  for seed in 0..200 {
    kitchen = plastered(partly_waived(seed), seed)
    for suggestion in suggest(kitchen, judge(kitchen)) {
      :shorten(cut) = suggestion.change else continue
      expect_real_help(kitchen, suggestion)
      expect_nothing_passed_to_fillers(kitchen, suggestion)
      expect_fixed_things_left_alone(kitchen, suggestion.change)
      expect suggestion.cures.any(cure => {
        cure.rule == :length and cure.subject.item == kitchen.rows[cut.row].name
      })

      cuts += 1
    }
  }

  expect cuts >= 200
}

// Every other aisle is waived, but only to the part that's nearest.
fn with_aisles_waived(seed: Int) -> Plan {
  var kitchen = dollhouse(seed)
  kitchen.guidelines = plan.Guidelines { ..kitchen.guidelines, aisle: 20, passage: 0 }
  for at, aisle in judge(kitchen).findings.filter(each => each.rule == :aisle) {
    other = aisle.other else panic("an aisle has two sides")
    if at % 2 == 0 {
      kitchen.waivers.push(Waiver {
        rule: :aisle,
        item: aisle.subject.item,
        other: other.item,
        customer: "Al",
      })
    }
  }

  kitchen
}

test "an aisle is cured only if it's gone, and caused just if it's new, narrower or not waived" {
  set_time_limit(120s)
  var renamed = 0, unwaived = 0
  for seed in 0..200 {
    kitchen = with_aisles_waived(seed)
    for suggestion in suggest(kitchen, judge(kitchen)) {
      expect_real_help(kitchen, suggestion)
      fresh = new_or_worse(kitchen, changed(kitchen, suggestion.change))
      renamed += fresh.count(each => not suggestion.causes.has(each))
      unwaived += suggestion.causes.count(cause => {
        judge(kitchen).excused.any(each => {
          trouble_of(each.finding, Model(kitchen)) == trouble_of(cause, Model(kitchen))
            and each.finding.shortfall() >= cause.shortfall()
        })
      })
    }
  }

  expect renamed >= 10 and unwaived >= 10
}

fn is_better(before: Plan, after: Plan) -> Bool {
  (was, now) = (judge(before).findings, judge(after).findings)
  now.size < was.size and now.all(finding => was.has(finding))
}

// Whether it takes away some finding, and leaves the rest as they were, for each filler too.
fn only_helps(kitchen: Plan, change: Change) -> Bool {
  named = with_named_fillers(kitchen, labels_of_fillers(kitchen))
  is_better(kitchen, changed(kitchen, change)) and is_better(named, changed_by_name(named, change))
}

fn is_suggested(kitchen: Plan, is_wanted: fn(Change) -> Bool) -> Bool {
  suggest(kitchen, judge(kitchen)).any(each => is_wanted(each.change))
}

// The kitchens that have a few things wrong, which are quick to find suggestions for.
fn nearly_right(count: Int) -> List<Plan> {
  List.filled_by(count, seed => dollhouse(seed)).filter(each => 1 <= judge(each).findings.size <= 6)
}

test "a hinge that only helps is suggested just when it may be reversed" {
  var offered = 0, withheld = 0
  for kitchen in nearly_right(3000) {
    for unit in Model(kitchen).units {
      fronts = match unit.item {
        :cabinet(it) => it.fronts
        :appliance(it) => it.fronts
        :doorway(it) => it.fronts
        :window(it) => it.fronts
        else => continue
      }

      for at, front in fronts {
        :door(door) = front.opens else continue
        if door.hinge is not :left | :right { continue }
        hinge: plan.HingeSide = if door.hinge == :left { :right } else { :left }
        change = Change.reverse_hinge(Reversal { item: unit.name(), front: at, hinge })
        if not only_helps(kitchen, change) { continue }
        may_reverse =
          (door.reversible else (unit.item is :cabinet(_))) and not is_lopsided(unit.item)
        expect is_suggested(kitchen, each => each == change) == may_reverse
        if may_reverse { offered += 1 } else { withheld += 1 }
      }
    }
  }

  expect offered >= 20 and withheld >= 20
}

// Its door's knob hits the wall, and it has room for each clearance that's drawn here.
test "an appliance's door is reversed just when its largest side clearances are the same" {
  choices: List<List<plan.Distance>> = [[], [0], [5], [10], [5, 10], [10, 5]]
  (left, right, is_built_in) = (each(choices), each(choices), each(false, true))
  clearances = left.map(distance => Clearance { side: :left, distance })
    + [Clearance { side: :front, distance: 100 }]
    + right.map(distance => Clearance { side: :right, distance })
  front = Front { opens: :door(Door { hinge: :left, reversible: true }), handle: knob(700) }
  fridge = Appliance { name: "fridge", width: 540, fronts: [front], clearances }
  housing = Cabinet { name: "housing", width: 600, built_in: [fridge] }
  item: Item = if is_built_in { :cabinet(housing) } else { :appliance(fridge) }
  kitchen = room_with([base_row(:north, [gap(10), item])])
  expect is_suggested(kitchen, change => change is :reverse_hinge(_))
    == ((left.max() else 0) == (right.max() else 0))
}

test "a filler is suggested beside an item in trouble, if one from the next gap only helps" {
  var offered = 0
  for kitchen in nearly_right(3000) {
    troubled = judge(kitchen).findings.map(finding => finding.subject.item)
    for row_at, row in kitchen.rows {
      for at, item in row.items {
        if item is :doorway(_) | :window(_) or not item.names().any(name => troubled.has(name)) {
          continue
        }

        for (hand, donor) in [(Hand.left, at + 1), (Hand.right, at - 1)] {
          some(:gap(_)) = row.items.get(donor) else continue
          strip = Strip { row: row_at, item: at, hand, width: 1, donor }
          if not only_helps(kitchen, :insert_filler(strip)) { continue }
          expect is_suggested(kitchen, change => {
            change is :insert_filler(it) and (it.row, it.item, it.hand) == (row_at, at, hand)
          })

          offered += 1
        }
      }
    }
  }

  expect offered >= 20
}
