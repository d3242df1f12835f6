import ./kitchen
import ./layout { Mistake, lay_out }
import ./plan { Appliance, Cabinet, Clearance, Compass, Item }
import ./samples { bar, base_row, cabinet, door, gap, room_with, troubles, upper_row }

fn fridge(clearance: Clearance) -> Item {
  :appliance(Appliance {
    name: "fridge",
    width: 600,
    top: 1800,
    setback: 40,
    clearances: [clearance],
  })
}

test "each side is measured to the millimeter, on every wall" {
  wall = each(Compass.all)
  across = if wall is :north | :south { 3000 } else { 4000 }
  (side, free) = each(
    (plan.Side.left, 20),
    (plan.Side.right, 30),
    (plan.Side.back, 40),
    (plan.Side.front, across - 640),
    (plan.Side.above, 600),
    (plan.Side.below, 0),
  )

  for extra in [0, 1] {
    items = [
      gap(20),
      fridge(Clearance { side, distance: free + extra }),
      gap(30),
      cabinet("pots", 600),
    ]
    found =
      kitchen.judge(room_with([plan.Row { ..base_row(wall, items), countertop: none }])).findings
    expect found.map(finding => (finding.rule, finding.measure?.found else -1))
      == if extra == 0 { [] } else { [(findings.Rule.clearance, free)] }
  }
}

test "a clearance counts only at its own heights" {
  beside = Clearance { side: :right, distance: 150, bottom: 900, top: 1500 }
  cooker = Appliance { name: "cooker", width: 600, top: 900, clearances: [beside] }
  low = base_row(:north, [:appliance(cooker), cabinet("pots", 600)])
  expect troubles(room_with([low, upper_row(:north, [gap(750), cabinet("cups", 600)])])) == []
  expect troubles(room_with([low, upper_row(:north, [gap(749), cabinet("cups", 600)])]))
    == ["clearance: cooker (right) is 149 mm from cups, but its maker requires 150 mm"]
}

test "an appliance's own handle is allowed in its clearance, but a countertop isn't" {
  oven = Appliance {
    name: "oven",
    width: 600,
    top: 866,
    fronts: [plan.Front { ..door(:bottom, bar(800)), bottom: 270 }],
    clearances: [
      Clearance { side: :front, distance: 900 },
      Clearance { side: :above, distance: 5 },
    ],
  }

  expect troubles(room_with([base_row(:north, [:appliance(oven)])]))
    == ["clearance: oven (above) is 4 mm from north base (countertop), but its maker requires 5 mm"]
}

test "a clearance with no height is refused, and not passed" {
  flat = Clearance { side: :left, distance: 50, bottom: 1800 }
  expect lay_out(room_with([base_row(:north, [fridge(flat)])])) fails Mistake {
    item: "fridge",
    problem: :upside_down,
  }
}

fn housed(appliance: Appliance, top: plan.Length = 870) -> Item {
  :cabinet(Cabinet { name: "housing", width: 600, top, built_in: [appliance] })
}

test "a built-in appliance is measured against its cabinet's panels" {
  clearances: List<Clearance> = [
    Clearance { side: :right, distance: 2 },
    Clearance { side: :above, distance: 50 },
  ]
  oven = Appliance { name: "oven", width: 560, bottom: 900, top: 1932, clearances }
  expect troubles(room_with([base_row(:north, [housed(oven, 2000)])])) == []
  expect troubles(room_with([base_row(:north, [housed(Appliance { ..oven, width: 562 }, 1999)])]))
    == [
      "clearance: oven (right) is 1 mm from housing (panel), but its maker requires 2 mm",
      "clearance: oven (above) is 49 mm from housing (panel), but its maker requires 50 mm",
    ]
  expect lay_out(room_with([
    base_row(:north, [housed(Appliance { ..oven, width: 601 })]),
  ])) fails Mistake { item: "oven", problem: :wider_than_cabinet }
}

test "there's no board to keep clear of at an end that an appliance is level with" {
  beside = Clearance { side: :left, distance: 2 }
  washer = Appliance { name: "washer", width: 560, clearances: [beside] }
  expect troubles(room_with([base_row(:north, [housed(washer)])])) == []
  expect troubles(room_with([base_row(:north, [housed(Appliance { ..washer, width: 562 })])]))
    == ["clearance: washer (left) is 1 mm from housing (panel), but its maker requires 2 mm"]

  // That holds though it sticks out of the other end.
  expect troubles(room_with([base_row(:north, [housed(Appliance { ..washer, top: 900 })])])) == []
}

test "a hob is let into the countertop, and needs room above it" {
  above = Clearance { side: :above, distance: 650 }
  hob = Appliance {
    name: "hob",
    width: 560,
    bottom: 850,
    top: 905,
    depth: 500,
    setback: 50,
    clearances: [above],
  }

  low = base_row(:north, [housed(hob)])
  expect troubles(room_with([low])) == []
  expect troubles(room_with([low, upper_row(:north, [cabinet("cups", 600)])]))
    == ["clearance: hob (above) is 495 mm from cups, but its maker requires 650 mm"]
}

test "a built-in appliance that's too tall runs into the countertop" {
  oven = Appliance { name: "oven", width: 560, bottom: 280, top: 875 }
  expect troubles(room_with([base_row(:north, [housed(oven)])]))
    == ["overlap: north base (countertop) runs 5 mm into oven"]
}

test "a hob beside a corner is let into both of the countertops that are joined there" {
  hob = Appliance { name: "hob", width: 580, bottom: 855, top: 905 }
  expect troubles(samples.corner([], housed(hob))) == []
}

// A hob that's 60 mm from the north wall and 40 mm from its countertop's edge.
fn hob_needing(side: plan.Side, distance: plan.Distance) -> Item {
  housed(Appliance {
    name: "hob",
    width: 560,
    bottom: 855,
    top: 905,
    depth: 520,
    setback: 60,
    clearances: [Clearance { side, distance }],
  })
}

test "a countertop across the aisle counts against a hob's clearance" {
  south = base_row(:south, [cabinet("pots", 4000)])

  // In a U, the far run isn't excused by being joined to the run between them.
  between: List<plan.Row> = each([], [base_row(:east, [gap(600), cabinet("pans", 1800)])])
  for (distance, found) in [
    (1800, List<Text>()),
    (
      1801,
      [
        "clearance: hob (front) is 1800 mm from south base (countertop), but its maker requires 1801 mm",
      ],
    ),
  ] {
    north = base_row(:north, [hob_needing(:front, distance), cabinet("rest", 3400)])
    expect troubles(room_with([north, south] + between)) == found
  }
}

test "a hob is let into the countertop of a row that stands back to back with its own" {
  hob = base_row(:north, [hob_needing(:back, 61)])
  front = plan.Island { x: 1000, y: 1500, facing: :south, length: 600 }
  back = plan.Island { x: 1600, y: 1500, facing: :north, length: 600 }
  expect troubles(room_with([
    plan.Row { ..hob, at: :island(front), items: [hob.items[0]] },
    plan.Row {
      ..hob,
      name: "bar",
      at: :island(back),
      items: [:gap(plan.Gap { width: 600, covered: true })],
    },
  ])) == []
}

fn with_fronts(fronts: [plan.Front], appliance: Appliance) -> plan.Plan {
  housing = Cabinet { name: "housing", width: 600, fronts: copy fronts, built_in: [appliance] }
  room_with([base_row(:north, [gap(1000), :cabinet(housing)])])
}

test "a cupboard's shut door counts against the clearance of what's behind it" {
  clearances: List<Clearance> = [
    Clearance { side: :front, distance: 50 },
    Clearance { side: :left, distance: 32 },
  ]

  boiler = Appliance { name: "boiler", width: 500, depth: 549, clearances }
  expect troubles(with_fronts([door(:left)], boiler)) == []
  for (depth, free) in [(550, 49), (599, 0), (600, 0)] {
    expect troubles(with_fronts([door(:left)], Appliance { ..boiler, depth })) == [
      "clearance: boiler (front) is {free} mm from housing (door), but its maker requires 50 mm",
    ]
  }
}

test "a drawer's front counts against the air gap under an oven" {
  below = Clearance { side: :below, distance: 5 }
  oven = Appliance { name: "oven", width: 560, bottom: 250, top: 845, clearances: [below] }
  expect troubles(with_fronts([samples.drawer(100, 245)], oven)) == []
  expect troubles(with_fronts([samples.drawer(100, 250)], oven))
    == ["clearance: oven (below) is 0 mm from housing (drawer), but its maker requires 5 mm"]
}

test "an appliance that stands on the countertop isn't let into it" {
  below = Clearance { side: :below, distance: 20 }
  grill = Appliance { name: "grill", width: 560, bottom: 900, top: 1200, clearances: [below] }
  expect troubles(with_fronts([], grill)) == [
    "clearance: grill (below) is 0 mm from north base (countertop), but its maker requires 20 mm",
  ]
}
