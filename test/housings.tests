// Built-in appliances of every size near their housing's, against the numbers that were entered.
import random
import /src/findings { Rule }
import /src/kitchen { judge }
import /src/layout { Mistake }
import /src/plan { Appliance, Cabinet, Compass, Guidelines, Plan, Room, Row, Waiver }
import /src/report { describe }

// The room is just as wide as the cabinet, and everything is waived.
fn plan_with(cabinet: Cabinet, wall: Compass) -> Plan {
  Plan {
    room: Room { width: cabinet.width, depth: cabinet.width, height: 2400 },
    guidelines: Guidelines { aisle: 0, passage: 0 },
    rows: [
      Row {
        name: "row",
        at: :wall(wall),
        bottom: 100,
        top: 900,
        depth: 500,
        items: [:cabinet(cabinet)],
      },
    ],
    waivers: Rule.all.map(rule => Waiver { rule, item: "oven", customer: "Al" }),
  }
}

test "an appliance is passed just when it fits its housing's opening, whether or not it sticks out" {
  var rng = random.new(3), passed = 0, refused = 0
  for _ in 0..3000 {
    // How far the appliance is inside the cabinet at each end, and at both sides together.
    (above, below, spare) = (rng.below(9) - 2, rng.below(9) - 2, rng.below(14))
    panel = 1 + rng.below(5)
    oven = Appliance {
      name: "oven",
      width: 600 - spare,
      bottom: if below == 0 and rng.below(2) == 0 { none } else { 100 + below },
      top: if above == 0 and rng.below(2) == 0 { none } else { 900 - above },
      depth: 400,
      setback: rng.below(100),
    }

    housing = Cabinet { name: "housing", width: 600, panel, built_in: [oven] }
    judgment = judge(plan_with(housing, Compass.all[rng.below(4)]))

    var deepest = panel - spare / 2
    for end in [above, below] {
      if end > 0 { deepest = max(deepest, panel - end) }
    }

    if deepest <= 0 {
      expect judgment.verdict == :sound
      passed += 1
    } else {
      expect judgment.verdict == :unbuildable
      expect judgment.findings.map(describe)
        == ["overlap: oven runs {deepest} mm into housing (panel)"]
      refused += 1
    }
  }

  expect passed >= 500 and refused >= 500
}

// The cabinet is 500 mm deep and from 100 to 900 mm high. Its countertop, if any, goes up to 930.
test "a built-in appliance is judged just when it's at its cabinet, and is sunk only if it's lower" {
  (setback, is_covered) = (each(0, 499, 500, 501), each(false, true))
  highest = if is_covered { 930 } else { 900 }
  levels = [50, 99, 100, 101, 899, 900, 901, 929, 930, 931, 1000]
  (bottom, top) = (each(levels), each(levels))
  if bottom >= top { return }

  // The front is narrow enough to get out between the sides.
  front = plan.Front { opens: :drawer(plan.Drawer { travel: 1 }), left: 100, width: 400 }
  fronts: List<plan.Front> = each([], [front])
  below = plan.Clearance { side: :below, distance: 1 }
  oven = Appliance {
    name: "oven",
    width: 590,
    bottom,
    top,
    depth: 50,
    setback,
    fronts,
    clearances: [below],
  }

  var kitchen =
    plan_with(Cabinet { name: "housing", width: 600, built_in: [oven] }, each(Compass.all))
  if is_covered {
    kitchen.rows[0].countertop = plan.Countertop { thickness: 30 }
  }

  if setback >= 500 or top < 100 or bottom > highest {
    expect judge(kitchen) fails Mistake { item: "oven", .. }
    return
  }

  found = judge(kitchen).findings.map(each => (each.rule, each.other?.detail else ""))
  is_hob = is_covered and bottom < 930 <= top and fronts.is_empty()
  expect found.has((:overlap, "panel")) == (bottom < 900 and top > 100 and not is_hob)
  if top > 930 {
    expect found.has((:clearance, "countertop")) == (bottom == 930)
  }
}
