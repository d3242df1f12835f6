import ./samples { bar, base_row, cabinet, drawer, gap, room_with }

fn block_of(plan: Plan, name: Str) -> Block {
  solid = lay_out(plan).solids.first_where(each => each.part.item == name) else panic("no {name}")
  solid.block
}

fn footprint(plan: Plan, name: Str) -> (Int, Int, Int, Int) {
  block = block_of(plan, name)
  (block.x.low, block.x.high, block.y.low, block.y.high)
}

test "a row starts at the left of someone who faces its wall" {
  items = [gap(100), cabinet("a", 500)]
  expect footprint(room_with([base_row(:north, items)]), "a") == (100, 600, 0, 600)
  expect footprint(room_with([base_row(:east, items)]), "a") == (3400, 4000, 100, 600)
  expect footprint(room_with([base_row(:south, items)]), "a") == (3400, 3900, 2400, 3000)
  expect footprint(room_with([base_row(:west, items)]), "a") == (0, 600, 2400, 2900)
}

test "an island stands at its back left corner" {
  at = plan.Position.island(plan.Island { x: 2000, y: 2000, facing: :north, length: 500 })
  row = Row { name: "island", at, top: 870, depth: 600, items: [cabinet("a", 500)] }
  expect footprint(room_with([row]), "a") == (1500, 2000, 1400, 2000)
}

test "a countertop stops at a tall cabinet, an uncovered appliance and a plain gap" {
  row = base_row(:north, [
    cabinet("low", 100),
    :cabinet(Cabinet { name: "tall", width: 100, top: 871 }),
    :appliance(Appliance { name: "washer", width: 100 }),
    :appliance(Appliance { name: "cooker", width: 100, covered: false }),
    :gap(plan.Gap { width: 100, covered: true }),
  ])

  tops = lay_out(room_with([row])).solids.filter(solid => solid.kind == :countertop)
  expect tops.map(top => top.block.x.low) == [0, 200, 400]
  expect tops[0].block == Block { x: span(0, 100), y: span(0, 620), z: span(870, 30) }
}

test "a plan that contradicts itself is refused" {
  expect lay_out(room_with([base_row(:north, [cabinet("a", 5), cabinet("a", 5)])])) fails Mistake {
    item: "a",
    problem: :repeated_name,
  }

  expect lay_out(room_with([base_row(:north, [cabinet("floor", 5)])])) fails Mistake {
    item: "floor",
    problem: :repeated_name,
  }

  hanging = Cabinet { name: "a", width: 5, bottom: 870 }
  expect lay_out(room_with([base_row(:north, [:cabinet(hanging)])])) fails Mistake {
    item: "a",
    problem: :upside_down,
  }

  pipe = Fixture { name: "pipe", x: 3950, y: 0, width: 51, depth: 50 }
  expect lay_out(Plan { ..room_with([]), fixtures: [pipe] }) fails Mistake {
    item: "pipe",
    problem: :outside_room,
  }
}

fn with_fronts(fronts: [Front]) -> Plan {
  room_with([base_row(:north, [cabinet("a", 600, fronts)])])
}

test "fronts and handles have to fit where they're put" {
  front = drawer(100, 400)
  for wrong in [drawer(100, 871), Front { ..front, left: 600 }, Front { ..front, width: 601 }] {
    expect lay_out(with_fronts([wrong])) fails Mistake { item: "a", problem: :front_outside }
  }

  for wrong in [bar(381), Handle { ..bar(200), width: 601 }, Handle { ..bar(200), inset: 41 }] {
    expect lay_out(with_fronts([drawer(100, 400, wrong)])) fails Mistake {
      item: "a",
      problem: :handle_outside,
    }
  }

  expect lay_out(with_fronts([front, drawer(399, 870)])) fails Mistake {
    item: "a",
    problem: :fronts_overlap,
  }

  expect lay_out(with_fronts([front, drawer(400, 870)])).movers.size == 2
}

// It's too wide for the opening, which mustn't go unseen because it's somewhere else.
test "an appliance that's nowhere near the cabinet that it's built into is refused" {
  oven = Appliance { name: "oven", width: 590 }
  astray = each(
    Appliance { ..oven, setback: 350 },
    Appliance { ..oven, bottom: 18, top: 400 },  // as if measured from the cabinet's bottom
    Appliance { ..oven, bottom: 2101, top: 2400 },
  )

  housing = Cabinet { name: "housing", width: 600, built_in: [astray] }
  expect lay_out(room_with([samples.upper_row(:north, [:cabinet(housing)])])) fails Mistake {
    item: "oven",
    problem: :outside_cabinet,
  }
}
