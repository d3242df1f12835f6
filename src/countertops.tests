import ./kitchen
import ./layout { Mistake, lay_out }
import ./plan { Appliance, Cabinet, Fixture, Guidelines, Item, Plan, Row }
import ./samples { base_row, cabinet, full_report, gap, lenient, room_with, square_room, troubles }

const sink: Item = :cabinet(Cabinet { name: "sink", width: 600, work_area: :sink })

fn asking(rows: [Row], within: plan.Distance = 0) -> Plan {
  countertop =
    plan.WorkArea.all.map(beside => Landing { beside, one_side: 600, other_side: 300, within })
  Plan { ..room_with(rows), guidelines: Guidelines { ..lenient, countertop } }
}

fn between(left: plan.Length, right: plan.Length) -> List<Item> {
  [cabinet("a", left), sink, cabinet("b", right)]
}

test "either side may be the longer one, on every wall" {
  wall = each(plan.Compass.all)
  expect troubles(asking([base_row(wall, between(600, 300))])) == []
  expect troubles(asking([base_row(wall, between(300, 600))])) == []
  expect troubles(asking([base_row(wall, between(299, 599))])) == [
    "countertop: sink (longer side) has 599 mm beside it, but should have 600 mm",
    "countertop: sink (shorter side) has 299 mm beside it, but should have 300 mm",
  ]
}

fn lengths(kitchen_plan: Plan) -> List<(Text, Int)> {
  kitchen.judge(kitchen_plan).findings.map(each => (each.subject.item, each.measure?.found else -1))
}

test "a hob, a tall cabinet or a fixture on top ends the stretch" {
  hob = Appliance { name: "hob", width: 560, bottom: 850, top: 900, work_area: :hob }
  housing = Cabinet { name: "housing", width: 600, built_in: [hob] }
  row = base_row(:north, between(600, 200) + [:cabinet(housing), cabinet("c", 580)])
  expect lengths(asking([row])) == [("sink", 220), ("hob", 220)]

  larder = Cabinet { name: "larder", width: 600, top: 2000 }
  expect lengths(asking([
    base_row(:north, between(600, 200) + [:cabinet(larder), cabinet("c", 600)]),
  ])) == [("sink", 200)]

  boiler = Fixture { name: "boiler", x: 1450, y: 0, width: 300, depth: 400, bottom: 900 }
  roomy = asking([base_row(:north, between(600, 600))])
  expect lengths(Plan { ..roomy, fixtures: [boiler] }) == [("sink", 250)]
  expect lengths(Plan { ..roomy, fixtures: [Fixture { ..boiler, bottom: 1400 }] }) == []
}

test "the corner counts though another row covers it" {
  west = base_row(:west, [gap(1500), cabinet("a", 300), sink])
  expect lengths(asking([west])) == [("sink", 300), ("sink", 0)]
  expect lengths(asking([west, base_row(:north, [cabinet("corner", 600)])])) == []
}

test "a countertop may begin as far away as the guideline lets it" {
  fridge = Appliance { name: "fridge", width: 600, top: 1800, work_area: :fridge }
  row = base_row(:north, [cabinet("a", 300), :appliance(fridge), gap(50), cabinet("b", 600)])
  expect lengths(asking([row], within: 50)) == []
  expect lengths(asking([row], within: 49)) == [("fridge", 300), ("fridge", 0)]
}

test "a work area with no guideline is refused, and not passed" {
  expect lay_out(room_with([base_row(:north, [sink])])) fails Mistake {
    item: "sink",
    problem: :no_guideline,
  }
}

test "a dresser that's half as deep as the sink leaves the countertop free, on every wall" {
  wall = each(plan.Compass.all)
  base = base_row(wall, between(600, 600))
  for (depth, found) in [(300, List<(Text, Int)>()), (301, [("sink", 0)])] {
    dresser = Row { ..samples.upper_row(wall, [cabinet("dresser", 600)]), bottom: 900, depth }
    expect lengths(asking([base, dresser])) == found
  }
}

test "a hob with no work area takes up the countertop, even when it's flush" {
  top = each(900, 901)
  hob = Appliance { name: "hob", width: 580, bottom: 855, top, depth: 510, setback: 50 }
  items: List<Item> = [
    :cabinet(Cabinet { name: "sink", width: 800, work_area: :sink }),
    :cabinet(Cabinet { name: "pots", width: 600, built_in: [hob] }),
    gap(1600),
  ]

  var flush = square_room([(:north, items)])
  flush.guidelines.countertop = [Landing { beside: :sink, one_side: 600 }]
  expect full_report(flush) == """
    The plan is awkward.

    Against the guidelines:
    - countertop: sink (longer side) has 10 mm beside it, but should have 600 mm

    """
}

test "a cabinet that's a millimeter taller than its row ends the stretch" {
  var kitchen = square_room([
    (
      :north,
      [
        :cabinet(Cabinet { name: "sink", width: 800, work_area: :sink }),
        cabinet("pots", 400),
        :cabinet(Cabinet { name: "trays", width: 600, top: 871 }),
        gap(1200),
      ],
    ),
  ])

  kitchen.guidelines.filler_widths = []
  kitchen.guidelines.countertop = [Landing { beside: :sink, one_side: 600 }]
  expect full_report(kitchen) == """
    The plan is awkward.

    Against the guidelines:
    - countertop: sink (longer side) has 400 mm beside it, but should have 600 mm

    """
}
