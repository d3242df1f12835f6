// Generated kitchens, judged through the library's own calls.
import random
import /src/advice { suggest }
import /src/findings { Finding, Rule }
import /src/kitchen { Judgment, judge }
import /src/plan {
  Appliance, Cabinet, Clearance, Compass, Countertop, Door, Drawer, Filler, Front, Gap, Guidelines,
  Handle, HingeSide, Item, Landing, Length, Plan, Room, Row, Side, Waiver,
}

fn between(edit rng: random.Rng, low: Int, high: Int) -> Int { low + rng.below(high - low + 1) }

// It's narrow enough for half of the narrowest cabinet.
fn any_handle(edit rng: random.Rng, bottom: Int) -> Handle? {
  if rng.below(4) == 0 { return none }
  low = bottom + between(edit rng, 0, 200)
  Handle {
    width: 100,
    projection: between(edit rng, 10, 50),
    bottom: low,
    top: low + 20,
    inset: 20,
  }
}

fn any_front(edit rng: random.Rng) -> Front {
  bottom = between(edit rng, 100, 500)
  door = Door {
    hinge: HingeSide.all[rng.below(5)],
    angle: if rng.below(3) == 0 { 110 } else { 90 },
  }

  opens: plan.Action = if rng.below(3) == 0 { :drawer(Drawer { travel: 500 }) } else { :door(door) }
  Front { opens, bottom, top: bottom + 300, handle: any_handle(edit rng, bottom) }
}

fn any_item(edit rng: random.Rng, name: Str, width: Length) -> Item {
  fronts: List<Front> = [any_front(edit rng)]
  if rng.below(4) > 0 { return :cabinet(Cabinet { name, width, fronts }) }
  clearance = Clearance { side: Side.all[rng.below(5)], distance: rng.below(3) * 10 }
  :appliance(Appliance { name, width, top: 860, fronts, clearances: [clearance], work_area: :hob })
}

// Two or three rows, around the corners from the first wall. They all add up.
fn any_kitchen(seed: u64, first_wall: Int = 0) -> Plan {
  var rng = random.new(seed), rows = List<Row>()
  side = between(edit rng, 2000, 3000)
  for turn in 0..between(edit rng, 2, 3) {
    start = (if turn == 0 { 0 } else { 600 }) + rng.below(3) * 30 + 1
    var items: List<Item> = [:gap(Gap { width: start })], used = start
    while used + 600 < side - 600 {
      items.push(any_item(edit rng, "unit {turn}.{items.size}", between(edit rng, 300, 600)))
      used += items[items.size - 1].width()
    }

    items.push(:gap(Gap { width: side - used, covered: true }))
    at = plan.Position.wall(Compass.all[(first_wall + turn) % 4])
    countertop = Countertop { thickness: 30, overhang: 20 }
    rows.push(Row { name: "row {turn}", at, top: 870, depth: 600, countertop, items })
  }

  guidelines = Guidelines {
    aisle: 1000,
    passage: 800,
    countertop: [Landing { beside: :hob, one_side: 500 }],
    filler_widths: [20, 50],
  }

  Plan { room: Room { width: side, depth: side, height: 2400 }, guidelines, rows }
}

fn faults(judgment: Judgment) -> List<Finding> {
  judgment.findings.filter(finding => finding.rule is :length | :overlap | :blocked | :clearance)
}

test "turning a kitchen to another wall changes nothing but the walls' names" {
  for seed in 0..100 {
    summaries = List.filled_by(4, turn => {
      judge(any_kitchen(u64(seed), turn)).findings
        .map(each => "{each.rule.name} {each.subject} {each.measure?.found else -1}")
        .sorted()
    })

    expect summaries.all(summary => summary == summaries[0])
  }
}

test "waiving everything leaves just the faults" {
  var verdicts = Set<Text>()
  for seed in 0..200 {
    kitchen = any_kitchen(u64(seed))
    waivers =
      kitchen.names().flat_map(item => Rule.all.map(rule => Waiver { rule, item, customer: "Al" }))
    (before, after) = (judge(kitchen), judge(Plan { ..kitchen, waivers }))
    expect after.findings == faults(before)
    expect after.verdict == if faults(before).is_empty() { :sound } else { :unbuildable }
    verdicts.add(before.verdict.name)
  }

  expect verdicts.size == 3
}

test "each suggestion does what it says, and the rows still add up" {
  var tried = 0
  for seed in 0..60 {
    kitchen = any_kitchen(u64(seed))
    before = judge(kitchen)
    for suggestion in suggest(kitchen, before) {
      changed = suggestion.change.applied_to(kitchen)
      after = judge(changed)
      expect after.verdict == suggestion.verdict
      expect changed.rows.all(row => row.items.sum(item => Int(item.width())) == kitchen.room.width)
      expect (faults(after).size, after.findings.size) < (faults(before).size, before.findings.size)
      expect suggestion.cures.all(
        cure => before.findings.has(cure) and not after.findings.has(cure)
      )
      tried += 1
    }
  }

  expect tried >= 50
}

// The model works straight from the numbers that the carpenter enters.
test "a drawer hits the oven's handle just when it's near enough, high enough and long enough" {
  var rng = random.new(7), hits = 0
  for _ in 0..3000 {
    (strip, projection) = (between(edit rng, 40, 46), between(edit rng, 40, 46))
    (bottom, top) = (between(edit rng, 696, 704), between(edit rng, 705, 712))
    handle_bottom = between(edit rng, 688, 716)
    (travel, inset) = (between(edit rng, 95, 105), between(edit rng, 95, 105))
    front = Front { opens: :drawer(Drawer { travel }), bottom, top }
    handle = Handle { width: 400, projection, bottom: handle_bottom, top: handle_bottom + 5, inset }
    oven = Appliance {
      name: "oven",
      width: 600,
      fronts: [Front { opens: :door(Door { hinge: :bottom }), bottom: 270, handle }],
    }

    north: List<Item> = [
      :gap(Gap { width: 600 }),
      :filler(Filler { width: strip }),
      :cabinet(Cabinet { name: "pans", width: 1400 - strip, fronts: [front] }),
    ]
    west: List<Item> = [:gap(Gap { width: 800 }), :appliance(oven), :gap(Gap { width: 600 })]
    judgment = judge(Plan {
      room: Room { width: 2000, depth: 2000, height: 2400 },
      guidelines: Guidelines { aisle: 0, passage: 0, open_together: :nothing },
      rows: [
        Row { name: "north", at: :wall(:north), top: 870, depth: 600, items: north },
        Row { name: "west", at: :wall(:west), top: 870, depth: 600, items: west },
      ],
    })

    same_height = handle_bottom < top and bottom < handle_bottom + 5
    hits_it = strip < projection and same_height and travel > 600 - 400 - inset
    expect judgment.verdict == if hits_it { :unbuildable } else { :sound }
    if hits_it { hits += 1 }
  }

  expect hits >= 100
}
