// Generated kitchens, judged through the library's own calls.
import /src/advice { suggest }
import /src/findings { Finding, Rule }
import /src/kitchen { Judgment, judge }
import /src/plan {
  Appliance, Cabinet, Door, Drawer, Filler, Front, Gap, Guidelines, Handle, Item, Plan, Room, Row,
  Waiver,
}
import ./dice { Dice }
import ./full_size { ordinary_kitchen }

fn faults(judgment: Judgment) -> List<Finding> {
  judgment.findings.filter(finding => finding.rule is :length | :overlap | :blocked | :clearance)
}

test "turning a kitchen to another wall changes nothing but the walls' names" {
  for seed in 0..100 {
    summaries = List.filled_by(4, turn => {
      judge(ordinary_kitchen(seed, turn)).findings
        .map(each => "{each.rule.name} {each.subject} {each.measure?.found else -1}")
        .sorted()
    })

    expect summaries.all(summary => summary == summaries[0])
  }
}

test "waiving everything leaves just the faults" {
  var verdicts = Set<Text>()
  for seed in 0..200 {
    kitchen = ordinary_kitchen(seed)
    waivers =
      kitchen.names().flat_map(item => Rule.all.map(rule => Waiver { rule, item, customer: "Al" }))
    (before, after) = (judge(kitchen), judge(Plan { ..kitchen, waivers }))
    expect after.findings == faults(before)
    expect after.verdict == if faults(before).is_empty() { :sound } else { :unbuildable }
    verdicts.add(before.verdict.name)
  }

  expect verdicts.size == 3
}

test "each suggestion does what it says, and the rows still add up" {
  var tried = 0
  for seed in 0..60 {
    kitchen = ordinary_kitchen(seed)
    before = judge(kitchen)
    for suggestion in suggest(kitchen, before) {
      changed = suggestion.change.applied_to(kitchen)
      after = judge(changed)
      expect after.verdict == suggestion.verdict
      expect changed.rows.all(row => row.items.sum(item => Int(item.width())) == kitchen.room.width)
      expect (faults(after).size, after.findings.size) < (faults(before).size, before.findings.size)
      expect suggestion.cures.all(
        cure => before.findings.has(cure) and not after.findings.has(cure)
      )
      tried += 1
    }
  }

  expect tried >= 50
}

// The model works straight from the numbers that the carpenter enters.
test "a drawer hits the oven's handle just when it's near enough, high enough and long enough" {
  var dice = Dice(7), hits = 0
  for _ in 0..3000 {
    (strip, projection) = (dice.between(40, 46), dice.between(40, 46))
    (bottom, top) = (dice.between(696, 704), dice.between(705, 712))
    handle_bottom = dice.between(688, 716)
    (travel, inset) = (dice.between(95, 105), dice.between(95, 105))
    front = Front { opens: :drawer(Drawer { travel }), bottom, top }
    handle = Handle { width: 400, projection, bottom: handle_bottom, top: handle_bottom + 5, inset }
    oven = Appliance {
      name: "oven",
      width: 600,
      fronts: [Front { opens: :door(Door { hinge: :bottom }), bottom: 270, handle }],
    }

    north: List<Item> = [
      :gap(Gap { width: 600 }),
      :filler(Filler { width: strip }),
      :cabinet(Cabinet { name: "pans", width: 1400 - strip, fronts: [front] }),
    ]
    west: List<Item> = [:gap(Gap { width: 800 }), :appliance(oven), :gap(Gap { width: 600 })]
    judgment = judge(Plan {
      room: Room { width: 2000, depth: 2000, height: 2400 },
      guidelines: Guidelines { aisle: 0, passage: 0, open_together: :nothing },
      rows: [
        Row { name: "north", at: :wall(:north), top: 870, depth: 600, items: north },
        Row { name: "west", at: :wall(:west), top: 870, depth: 600, items: west },
      ],
    })

    same_height = handle_bottom < top and bottom < handle_bottom + 5
    hits_it = strip < projection and same_height and travel > 600 - 400 - inset
    expect judgment.verdict == if hits_it { :unbuildable } else { :sound }
    if hits_it { hits += 1 }
  }

  expect hits >= 100
}
