// The boxes of a cabinet's drawers, against the appliances that are built into it.
import /src/layout { Mistake }
import /src/plan { Appliance, Cabinet, Clearance, Drawer, Front, Handle, Item, Length, Plan }
import /src/samples { base_row, drawer, full_report, gap, room_with, square_room, troubles }

fn pull(bottom: Length) -> Handle {
  Handle { width: 128, projection: 32, bottom, top: bottom + 12 }
}

// Three drawers, under a hob that needs 50 mm below it.
fn under_hob(name: Str, hob: Str, box_top: Length? = none) -> Item {
  highest = Front { ..drawer(703, 867, pull(807)), opens: :drawer(Drawer { travel: 500, box_top }) }
  fronts = [drawer(100, 400, pull(340)), drawer(403, 700, pull(640)), highest]
  below = Clearance { side: :below, distance: 50 }
  built_in = [
    Appliance {
      name: hob,
      width: 560,
      bottom: 850,
      top: 905,
      depth: 490,
      setback: 60,
      clearances: [below],
    },
  ]

  :cabinet(Cabinet { name, width: 800, fronts, built_in })
}

test "a hob can't be over a drawer that rises past its underside" {
  expect full_report(square_room([(:north, [gap(600), under_hob("pans", "hob"), gap(1600)])]))
    == """
      The plan is unbuildable.

      Must be fixed:
      - overlap: hob runs 17 mm into pans (drawer 3 box)
      - clearance: hob (below) is 0 mm from pans (drawer 3 box), but its maker requires 50 mm

      """
}

test "a box that's lower than its front may leave the hob its air space" {
  items = [gap(600), under_hob("pans", "hob", 801), under_hob("pots", "griddle", 800), gap(800)]
  expect full_report(square_room([(:north, items)])) == """
    The plan is unbuildable.

    Must be fixed:
    - clearance: hob (below) is 49 mm from pans (drawer 3 box), but its maker requires 50 mm

    """
}

test "a box_top is refused unless it's within its front, whatever the drawer is in" {
  box_top = each(1, 100, 101, 400, 401)
  front = Front { ..drawer(100, 400), opens: :drawer(Drawer { travel: 500, box_top }) }
  pans = each(samples.cabinet("pans", 600, [front]), samples.appliance("pans", 600, [front]))
  kitchen = room_with([base_row(:north, [pans])])
  if 100 < box_top <= 400 {
    expect troubles(kitchen) == []
  } else {
    expect troubles(kitchen) fails Mistake { item: "pans", problem: :box_outside }
  }
}

fn behind(front: Front, appliance: Appliance) -> Plan {
  housing = Cabinet { name: "housing", width: 600, fronts: [front], built_in: [appliance] }
  room_with([base_row(:north, [gap(1000), :cabinet(housing)])])
}

test "a drawer's box reaches back by its travel" {
  heater = Appliance { name: "heater", width: 300, bottom: 200, top: 500, depth: 100 }
  expect troubles(behind(drawer(100, 600), heater)) == []
  expect troubles(behind(drawer(100, 600), Appliance { ..heater, depth: 101 }))
    == ["overlap: heater runs 1 mm into housing (drawer box)"]
}

test "only the worst of an appliance's overlaps with the boards and the boxes is reported" {
  oven = Appliance { name: "oven", width: 584, bottom: 250, top: 845, depth: 550 }
  expect troubles(behind(drawer(100, 259), oven))
    == ["overlap: oven runs 10 mm into housing (panel)"]
  expect troubles(behind(drawer(100, 261), oven))
    == ["overlap: oven runs 11 mm into housing (drawer box)"]
}

test "a box stops at its cabinet's back" {
  back = Clearance { side: :back, distance: 50, bottom: 100 }
  oven = Appliance { name: "oven", width: 560, bottom: 300, top: 845, clearances: [back] }
  long = Front { ..drawer(100, 250), opens: :drawer(Drawer { travel: 700 }) }
  var island = behind(long, oven)
  island.rows[0].at = :island(plan.Island { x: 0, y: 1000, facing: :south, length: 4000 })
  expect troubles(island) == []
}
