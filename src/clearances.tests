import ./kitchen
import ./layout { Mistake, lay_out }
import ./plan { Appliance, Cabinet, Clearance, Compass, Item }
import ./samples { bar, base_row, cabinet, door, gap, room_with, troubles, upper_row }

fn fridge(clearance: Clearance) -> Item {
  :appliance(Appliance {
    name: "fridge",
    width: 600,
    top: 1800,
    setback: 40,
    clearances: [clearance],
  })
}

test "each side is measured to the millimeter, on every wall" {
  wall = each(Compass.all)
  across = if wall is :north | :south { 3000 } else { 4000 }
  (side, free) = each(
    (plan.Side.left, 20),
    (plan.Side.right, 30),
    (plan.Side.back, 40),
    (plan.Side.front, across - 640),
    (plan.Side.above, 600),
    (plan.Side.below, 0),
  )

  for extra in [0, 1] {
    items = [
      gap(20),
      fridge(Clearance { side, distance: free + extra }),
      gap(30),
      cabinet("pots", 600),
    ]
    found =
      kitchen.judge(room_with([plan.Row { ..base_row(wall, items), countertop: none }])).findings
    expect found.map(finding => (finding.rule, finding.measure?.found else -1))
      == if extra == 0 { [] } else { [(findings.Rule.clearance, free)] }
  }
}

test "a clearance counts only at its own heights" {
  beside = Clearance { side: :right, distance: 150, bottom: 900, top: 1500 }
  cooker = Appliance { name: "cooker", width: 600, top: 900, clearances: [beside] }
  low = base_row(:north, [:appliance(cooker), cabinet("pots", 600)])
  expect troubles(room_with([low, upper_row(:north, [gap(750), cabinet("cups", 600)])])) == []
  expect troubles(room_with([low, upper_row(:north, [gap(749), cabinet("cups", 600)])]))
    == ["clearance: cooker (right) is 149 mm from cups, but its maker requires 150 mm"]
}

test "an appliance's own handle is allowed in its clearance, but a countertop isn't" {
  oven = Appliance {
    name: "oven",
    width: 600,
    top: 866,
    fronts: [plan.Front { ..door(:bottom, bar(800)), bottom: 270 }],
    clearances: [
      Clearance { side: :front, distance: 900 },
      Clearance { side: :above, distance: 5 },
    ],
  }

  expect troubles(room_with([base_row(:north, [:appliance(oven)])]))
    == ["clearance: oven (above) is 4 mm from north base (countertop), but its maker requires 5 mm"]
}

test "a clearance with no height is refused, and not passed" {
  flat = Clearance { side: :left, distance: 50, bottom: 1800 }
  expect lay_out(room_with([base_row(:north, [fridge(flat)])])) fails Mistake {
    item: "fridge",
    problem: :upside_down,
  }
}
