// Built-in appliances of every size near their housing's, against the numbers that were entered.
import random
import /src/findings { Rule }
import /src/kitchen { judge }
import /src/plan { Appliance, Cabinet, Compass, Guidelines, Plan, Room, Row, Waiver }
import /src/report { describe }

// The room is just as wide as the cabinet, and everything is waived.
fn plan_with(cabinet: Cabinet, wall: Compass) -> Plan {
  Plan {
    room: Room { width: cabinet.width, depth: cabinet.width, height: 2400 },
    guidelines: Guidelines { aisle: 0, passage: 0 },
    rows: [
      Row {
        name: "row",
        at: :wall(wall),
        bottom: 100,
        top: 900,
        depth: 500,
        items: [:cabinet(cabinet)],
      },
    ],
    waivers: Rule.all.map(rule => Waiver { rule, item: "oven", customer: "Al" }),
  }
}

test "an appliance within its housing's heights is passed just when it fits the opening" {
  var rng = random.new(3), passed = 0, refused = 0
  for _ in 0..3000 {
    // How far the appliance is inside the cabinet at each end, and at both sides together.
    (above, below, spare) = (rng.below(9) - 2, rng.below(9) - 2, rng.below(14))
    panel = 1 + rng.below(5)
    oven = Appliance {
      name: "oven",
      width: 600 - spare,
      bottom: if below == 0 and rng.below(2) == 0 { none } else { 100 + below },
      top: if above == 0 and rng.below(2) == 0 { none } else { 900 - above },
      depth: 400,
      setback: rng.below(100),
    }

    housing = Cabinet { name: "housing", width: 600, panel, built_in: [oven] }
    judgment = judge(plan_with(housing, Compass.all[rng.below(4)]))

    var deepest = panel - spare / 2
    for end in [above, below] {
      if end > 0 { deepest = max(deepest, panel - end) }
    }

    if above < 0 or below < 0 or deepest <= 0 {
      expect judgment.verdict == :sound
      passed += 1
    } else {
      expect judgment.verdict == :unbuildable
      expect judgment.findings.map(describe)
        == ["overlap: oven runs {deepest} mm into housing (panel)"]
      refused += 1
    }
  }

  expect passed >= 500 and refused >= 500
}
