// Crowded kitchens, in which a filler is easily hidden behind a countertop or another filler.
import random
import /src/advice { suggest }
import /src/findings { Finding }
import /src/kitchen { judge }
import /src/plan {
  Appliance, Cabinet, Clearance, Compass, Countertop, Door, Drawer, Filler, Fixture, Front, Gap,
  Guidelines, Handle, Island, Item, Plan, Room, Row,
}
import /src/report { describe }
import ./by_hand { labels_of_fillers, with_named_fillers }
import ./model { Model }

const side = 1800

fn pick(edit rng: random.Rng, choices: [Int]) -> Int { choices[rng.below(choices.size)] }

fn any_front(edit rng: random.Rng) -> Front {
  handle = Handle {
    width: 20,
    projection: pick(edit rng, [10, 40]),
    bottom: 700,
    top: 720,
    inset: 9,
  }

  hinge = plan.HingeSide.all[rng.below(2)]
  door = Door { hinge, angle: pick(edit rng, [90, 120, 180]), reversible: true }
  Front {
    opens: if rng.below(4) == 0 { :drawer(Drawer { travel: 500 }) } else { :door(door) },
    handle,
  }
}

fn any_unit(edit rng: random.Rng, name: Str) -> Item {
  (width, top) = (pick(edit rng, [100, 300, 400]), pick(edit rng, [870, 870, 900, 1800]))
  fronts: List<Front> = if rng.below(3) == 0 { [] } else { [any_front(edit rng)] }
  if rng.below(3) > 0 { return :cabinet(Cabinet { name, width, top, fronts }) }
  clearance = Clearance {
    side: plan.Side.all[rng.below(2)],
    distance: pick(edit rng, [20, 50, 150]),
  }

  :appliance(Appliance { name, width, top, fronts, clearances: [clearance] })
}

fn any_row(edit rng: random.Rng, wall: Compass, start: Int) -> Row {
  var items: List<Item> = [:gap(Gap { width: start, covered: rng.below(2) == 0 })], used = start
  while used + 400 < side and items.size < 9 {
    items.push(match rng.below(6) {
      0 | 1 => :filler(Filler { width: 10 * rng.below(6) + items.size })
      2 => :gap(Gap { width: pick(edit rng, [20, 60]) })
      else => any_unit(edit rng, "{wall.name} {items.size}")
    })

    used += items[items.size - 1].width()
  }

  // Some rows are short, by an amount that a filler can make up.
  rest = side - used - pick(edit rng, [0, 0, 0, 50])
  if rest > 0 {
    items.push(:gap(Gap { width: rest, covered: rng.below(2) == 0 }))
  }

  countertop: Countertop? = if rng.below(4) > 0 { Countertop { thickness: 30 } } else { none }
  Row { name: wall.name, at: :wall(wall), top: 870, depth: 600, countertop, items }
}

fn crowded_kitchen(seed: u64) -> Plan {
  var rng = random.new(seed)
  north = any_row(edit rng, :north, 10)
  other = if rng.below(2) == 0 {
    any_row(edit rng, :east, 600)
  } else {
    any_row(edit rng, :south, 10)
  }

  pipe = Fixture { name: "pipe", x: rng.below(side - 39), y: 0, width: 40, depth: 20 }
  Plan {
    room: Room { width: side, depth: side, height: 2400 },
    guidelines: Guidelines {
      aisle: 700,
      passage: 0,
      open_together: :nothing,
      filler_widths: [20, 50],
    },
    rows: [north, other],
    fixtures: [pipe],
  }
}

// What each filler is in the way of.
fn troubles_at_fillers(kitchen: Plan, labels: [Text]) -> List<Finding> {
  judge(with_named_fillers(kitchen, labels)).findings.filter(finding => {
    finding.subject.item.starts_with("filler")
      or (finding.other?.item else "").starts_with("filler")
  })
}

// Each filler counts by itself here, even in an aisle.
fn is_as_bad(earlier: Finding, trouble: Finding) -> Bool {
  earlier.is_like(trouble)
    and earlier.other?.item == trouble.other?.item
    and earlier.shortfall() >= trouble.shortfall()
}

test "no suggestion gets a filler into a fault, or passes what it cures to one" {
  var tried = 0
  for seed in 0..300 {
    kitchen = crowded_kitchen(u64(seed))
    before = troubles_at_fillers(kitchen, labels_of_fillers(kitchen))
    for suggestion in suggest(kitchen, judge(kitchen)) {
      labels = labels_of_fillers(kitchen, suggestion.change)
      fresh = troubles_at_fillers(suggestion.change.applied_to(kitchen), labels)
        .filter(trouble => { not before.any(each => is_as_bad(each, trouble)) })

      expect fresh.filter(trouble => not trouble.rule.is_guideline) == []
      expect suggestion.cures.filter(cure => {
        fresh.any(trouble => trouble.rule == cure.rule and trouble.subject == cure.subject)
      }) == []

      tried += 1
    }
  }

  expect tried >= 300
}

// A countertop that ends at a larder, and something near there that's at the countertop's height.
fn larder_kitchen(seed: u64) -> Plan {
  var rng = random.new(seed)
  (bottom, reach) = (pick(edit rng, [860, 875, 900]), pick(edit rng, [10, 20, 45, 60]))
  larder = Cabinet {
    name: "larder",
    width: 400,
    top: 2100,
    depth: pick(edit rng, [400, 550, 600, 650]),
  }

  strip = pick(edit rng, [0, 0, 11])
  var items: List<Item> = [
    :gap(Gap { width: 800 - strip, covered: true }),
    :cabinet(larder),
    :gap(Gap { width: 600 }),
  ]
  if strip > 0 { items.insert(1, :filler(Filler { width: strip })) }
  countertop = Countertop { thickness: 30, overhang: pick(edit rng, [0, 20]) }
  north = Row { name: "north", at: :wall(:north), top: 870, depth: 600, countertop, items }

  // Whichever it is, its east end is `reach` past the larder's side.
  door = Door { hinge: :left, angle: 120, needs: pick(edit rng, [20, 45, 90]) }
  front = Front {
    opens: if rng.below(2) == 0 { :drawer(Drawer { travel: 500 }) } else { :door(door) },
    bottom,
  }

  var oven = Appliance { name: "oven", width: 500, fronts: [front] }
  var fixtures = List<Fixture>()
  match rng.below(4) {
    0 => fixtures.push(Fixture {
      name: "rail",
      x: 500,
      y: 0,
      width: 300 + reach,
      depth: 9,
      bottom,
      top: 950,
    })
    1 => oven.clearances.push(Clearance { side: :front, distance: 700, bottom })
    else => {}
  }

  // A filler really gets the larder off this pipe, and so is suggested whatever else it does.
  if rng.below(2) == 0 {
    fixtures.push(Fixture { name: "pipe", x: 800, y: 0, width: 10, depth: 10, bottom: 1500 })
  }

  at = Island { x: 800 + reach, y: pick(edit rng, [1400, 1550, 1700]), facing: :north, length: 500 }
  island = Row { name: "island", at: :island(at), top: 1000, depth: 500, items: [:appliance(oven)] }
  kitchen = crowded_kitchen(seed)
  Plan { ..kitchen, rows: [north, island], fixtures }
}

// What the countertop over each filler is in the way of. A copy of it is put in the same place, as
// a row with a name of its own, and so is reported on its own.
fn troubles_over_fillers(kitchen: Plan, labels: [Text]) -> List<Finding> {
  fillers = Model(kitchen).units.filter(unit => unit.item is :filler(_))
  tops = List.filled_by(fillers.size, at => {
    unit = fillers[at]
    (width, corner) = (unit.item.width(), unit.site.point(unit.spot.left, 0, 0))
    :wall(wall) = unit.row.at else panic("only the walls have fillers")
    facing = Compass.all[(Int(wall) + 2) % 4]
    Row {
      ..unit.row,
      name: "over {labels[at]}",
      at: :island(Island { x: corner[0], y: corner[1], facing, length: width }),
      items: [:gap(Gap { width, covered: true })],
    }
  })

  judge(Plan { ..kitchen, rows: kitchen.rows + tops }).findings
    .filter(finding => parties(finding).any(name => name.starts_with("over")))
}

fn parties(finding: Finding) -> List<Text> { [finding.subject.item, finding.other?.item else ""] }

// Whether what had the one trouble has the other, and is no better off.
fn is_left_with(cure: Finding, trouble: Finding) -> Bool {
  match (cure.rule, trouble.rule) {
    (:overlap, :overlap) => parties(cure).any(name => parties(trouble).has(name))
    (:knock, :blocked) => cure.subject == trouble.subject
    else => cure.rule == trouble.rule and cure.subject == trouble.subject
  }
}

test "no suggestion passes what it cures to the countertop over a filler" {
  var tried = 0
  for seed in 0..600 {
    kitchen = if seed < 100 { crowded_kitchen(u64(seed)) } else { larder_kitchen(u64(seed)) }
    before = troubles_over_fillers(kitchen, labels_of_fillers(kitchen))
    for suggestion in suggest(kitchen, judge(kitchen)) {
      labels = labels_of_fillers(kitchen, suggestion.change)
      fresh = troubles_over_fillers(suggestion.change.applied_to(kitchen), labels)
        .filter(trouble => { not before.any(each => is_as_bad(each, trouble)) })

      expect suggestion.cures
          .filter(cure => fresh.any(each => is_left_with(cure, each)))
          .map(describe)
        == []
      if not fresh.is_empty() { tried += 1 }
    }
  }

  expect tried >= 50
}
