// Crowded kitchens, in which a filler is easily hidden behind a countertop or another filler.
import random
import /src/advice { suggest }
import /src/findings { Finding }
import /src/kitchen { judge }
import /src/plan {
  Appliance, Cabinet, Clearance, Compass, Countertop, Door, Drawer, Filler, Fixture, Front, Gap,
  Guidelines, Handle, Item, Plan, Room, Row,
}

const side = 1800

fn pick(edit rng: random.Rng, choices: [Int]) -> Int { choices[rng.below(choices.size)] }

fn any_front(edit rng: random.Rng) -> Front {
  handle = Handle {
    width: 20,
    projection: pick(edit rng, [10, 40]),
    bottom: 700,
    top: 720,
    inset: 9,
  }

  hinge = plan.HingeSide.all[rng.below(2)]
  door = Door { hinge, angle: pick(edit rng, [90, 120, 180]), reversible: true }
  Front {
    opens: if rng.below(4) == 0 { :drawer(Drawer { travel: 500 }) } else { :door(door) },
    handle,
  }
}

fn any_unit(edit rng: random.Rng, name: Str) -> Item {
  (width, top) = (pick(edit rng, [100, 300, 400]), pick(edit rng, [870, 870, 900, 1800]))
  fronts: List<Front> = if rng.below(3) == 0 { [] } else { [any_front(edit rng)] }
  if rng.below(3) > 0 { return :cabinet(Cabinet { name, width, top, fronts }) }
  clearance = Clearance {
    side: plan.Side.all[rng.below(2)],
    distance: pick(edit rng, [20, 50, 150]),
  }

  :appliance(Appliance { name, width, top, fronts, clearances: [clearance] })
}

// A filler is known by the last digit of its width, which no suggestion changes. Those that are
// drawn end in 1 to 9, and one that's suggested ends in 0.
fn any_row(edit rng: random.Rng, wall: Compass, start: Int) -> Row {
  var items: List<Item> = [:gap(Gap { width: start, covered: rng.below(2) == 0 })], used = start
  while used + 400 < side and items.size < 9 {
    items.push(match rng.below(6) {
      0 | 1 => :filler(Filler { width: 10 * rng.below(6) + items.size })
      2 => :gap(Gap { width: pick(edit rng, [20, 60]) })
      else => any_unit(edit rng, "{wall.name} {items.size}")
    })

    used += items[items.size - 1].width()
  }

  // Some rows are short, by an amount that a filler can make up.
  rest = side - used - pick(edit rng, [0, 0, 0, 50])
  if rest > 0 {
    items.push(:gap(Gap { width: rest, covered: rng.below(2) == 0 }))
  }

  countertop: Countertop? = if rng.below(4) > 0 { Countertop { thickness: 30 } } else { none }
  Row { name: wall.name, at: :wall(wall), top: 870, depth: 600, countertop, items }
}

fn crowded_kitchen(seed: u64) -> Plan {
  var rng = random.new(seed)
  north = any_row(edit rng, :north, 10)
  other = if rng.below(2) == 0 {
    any_row(edit rng, :east, 600)
  } else {
    any_row(edit rng, :south, 10)
  }

  pipe = Fixture { name: "pipe", x: rng.below(side - 39), y: 0, width: 40, depth: 20 }
  Plan {
    room: Room { width: side, depth: side, height: 2400 },
    guidelines: Guidelines {
      aisle: 700,
      passage: 0,
      open_together: :nothing,
      filler_widths: [20, 50],
    },
    rows: [north, other],
    fixtures: [pipe],
  }
}

// What each filler is in the way of. It's swapped for a plain cabinet of the same size, which has a
// name of its own, and so is reported on its own.
fn troubles_at_fillers(take kitchen: Plan) -> List<Finding> {
  for edit row in kitchen.rows {
    for edit item in row.items {
      width = item.width()
      if item is :filler(_) {
        item = :cabinet(Cabinet { name: "filler {row.name} {width % 10}", width })
      }
    }
  }

  judge(kitchen).findings.filter(finding => {
    finding.subject.item.starts_with("filler")
      or (finding.other?.item else "").starts_with("filler")
  })
}

test "no suggestion gets a filler into a fault, or passes what it cures to one" {
  var tried = 0
  for seed in 0..300 {
    kitchen = crowded_kitchen(u64(seed))
    before = troubles_at_fillers(kitchen)
    for suggestion in suggest(kitchen, judge(kitchen)) {
      fresh = troubles_at_fillers(suggestion.change.applied_to(kitchen)).filter(trouble => {
        not before.any(each => each.is_like(trouble) and each.shortfall() >= trouble.shortfall())
      })

      expect fresh.filter(trouble => not trouble.rule.is_guideline) == []
      expect suggestion.cures.filter(cure => {
        fresh.any(trouble => trouble.rule == cure.rule and trouble.subject == cure.subject)
      }) == []

      tried += 1
    }
  }

  expect tried >= 300
}
