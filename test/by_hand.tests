// Makes each change by hand, and compares a kitchen before and after it. It uses none of the
// library's code for changes, so that the two can't share a slip.
import /src/changes { Change, Reversal }
import /src/findings { Finding }
import /src/kitchen { judge }
import /src/plan { Cabinet, Door, Filler, Front, Gap, Item, Plan }
import ./model { Model }

fn rehung(take fronts: List<Front>, reversal: Reversal) -> List<Front> {
  :door(door) = fronts[reversal.front].opens else panic("it's a door")
  expect door.hinge is :left | :right
    and reversal.hinge is :left | :right
    and door.hinge != reversal.hinge
  fronts[reversal.front].opens = :door(Door { ..door, hinge: reversal.hinge })
  fronts
}

fn rehang(edit item: Item, reversal: Reversal) {
  is_named = item.name() == reversal.item
  match edit item {
    :cabinet(it) if is_named => it.fronts = rehung(it.fronts, reversal)
    :cabinet(cabinet) => for edit it in cabinet.built_in {
      if it.name == reversal.item { it.fronts = rehung(it.fronts, reversal) }
    }
    :appliance(it) if is_named => it.fronts = rehung(it.fronts, reversal)
    :doorway(it) if is_named => it.fronts = rehung(it.fronts, reversal)
    :window(it) if is_named => it.fronts = rehung(it.fronts, reversal)
    else => {}
  }
}

pub fn least_width(cabinet: Cabinet) -> plan.Length {
  cabinet.min_width else (cabinet.width - cabinet.width / 2)
}

// The item once it has given up some width, if any of it is left.
fn narrowed(take item: Item, by: Int) -> List<Item> {
  width = plan.Length.of(item.width() - by) else return []
  match edit item {
    :cabinet(it) => it = Cabinet { ..it, width, min_width: least_width(it) }
    :filler(it) => it.width = width
    :gap(it) => it.width = width
    else => panic("its width is fixed")
  }

  [item]
}

// `filler` makes the new filler from its width.
fn by_hand(take kitchen: Plan, change: Change, filler: fn(plan.Length) -> Item) -> Plan {
  match change {
    :reverse_hinge(reversal) => for edit row in kitchen.rows {
      for edit item in row.items { rehang(edit item, reversal) }
    }
    :fill_out(ending) => kitchen.rows[ending.row].items.push(filler(ending.width))
    :shorten(cut) => {
      items = kitchen.rows[cut.row].items
      kitchen.rows[cut.row].items =
        items[..cut.donor] + narrowed(items[cut.donor], cut.width) + items[cut.donor + 1..]
    }
    :insert_filler(strip) | :leave_gap(strip) => {
      added: Item = if change is :leave_gap(_) {
        :gap(Gap { width: strip.width })
      } else {
        filler(strip.width)
      }

      var items = List<Item>()
      for at, item in kitchen.rows[strip.row].items {
        if at == strip.item and strip.hand == :left { items.push(added) }
        if at == strip.donor { items += narrowed(item, strip.width) } else { items.push(item) }
        if at == strip.item and strip.hand == :right { items.push(added) }
      }

      kitchen.rows[strip.row].items = items
    }
  }

  kitchen
}

pub fn changed(kitchen: Plan, change: Change) -> Plan {
  by_hand(kitchen, change, width => :filler(Filler { width }))
}

// A label for each filler that there is once any change is made, in order. Each keeps the one that
// it had before.
pub fn labels_of_fillers(kitchen: Plan, change: Change? = none) -> List<Text> {
  var labels = List<Text>()
  for row_at, row in kitchen.rows {
    for at, item in row.items {
      is_new_beside = change is some(:insert_filler(it)) and (it.row, it.item) == (row_at, at)
      is_new_left = change is some(:insert_filler(it)) and it.hand == :left
      is_used_up = change is some(:insert_filler(it) | :leave_gap(it))
        and (it.row, it.donor, it.width) == (row_at, at, item.width())
      if is_new_beside and is_new_left { labels.push("new") }
      if item is :filler(_) and not is_used_up { labels.push("{row.name} {at}") }
      if is_new_beside and not is_new_left { labels.push("new") }
    }

    if change is some(:fill_out(it)) and it.row == row_at { labels.push("new") }
  }

  labels
}

// Each filler becomes a plain cabinet of the same size. That has a name of its own, from the
// filler's label, and so is reported on its own.
pub fn with_named_fillers(take kitchen: Plan, labels: [Text]) -> Plan {
  var count = 0
  for edit row in kitchen.rows {
    for edit item in row.items {
      width = item.width()
      if item is :filler(_) {
        item = :cabinet(Cabinet { name: "filler {labels[count]}", width })
        count += 1
      }
    }
  }

  kitchen
}

// As `changed`, for a kitchen whose fillers have been named.
pub fn changed_by_name(kitchen: Plan, change: Change) -> Plan {
  by_hand(kitchen, change, width => :cabinet(Cabinet { name: "filler", width }))
}

pub fn is_fault(finding: Finding) -> Bool {
  finding.rule is :length | :overlap | :blocked | :clearance
}

pub fn key(finding: Finding) -> Text {
  "{finding.rule.name} {finding.subject} {finding.other?.item else ""}"
}

pub fn new_or_worse(before: Plan, after: Plan) -> List<Finding> {
  was = Map.of(judge(before).all_findings(), each => (key(each), each.shortfall()))
  judge(after).all_findings().filter(each => each.shortfall() > (was.get(key(each)) else -1))
}

// Whether it's an appliance whose largest left and largest right clearances differ.
pub fn is_lopsided(item: Item) -> Bool {
  :appliance(appliance) = item else return false
  var left = 0, right = 0
  for clearance in appliance.clearances {
    if clearance.side == :left { left = max(left, clearance.distance) }
    if clearance.side == :right { right = max(right, clearance.distance) }
  }

  left != right
}

// Those appliances, built in or not. No change may touch them.
pub fn lopsided_appliances(kitchen: Plan) -> List<Item> {
  Model(kitchen).units.map(unit => unit.item).filter(is_lopsided)
}
