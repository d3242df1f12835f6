import ./plan { Doorway, Fixture, Front, Item, Length, Plan, Waiver }
import ./samples {
  bar, base_row, cabinet, corner, door, drawer, full_report, gap, lenient, room_with, square_room,
  troubles, upper_row,
}

fn with_aisle(kitchen: Plan, aisle: plan.Distance) -> Plan {
  Plan { ..kitchen, guidelines: Guidelines { ..lenient, aisle } }
}

test "an aisle is measured from countertop to countertop, without the handles" {
  galley = room_with([
    base_row(:north, [cabinet("pans", 600, [drawer(100, 870, bar(800))])]),
    base_row(:south, [gap(3400), cabinet("pots", 600, [drawer(100, 870, bar(800))])]),
  ])

  expect troubles(with_aisle(galley, 1760)) == []
  expect troubles(with_aisle(galley, 1761)) == [
    "aisle: pans faces south base (countertop) across 1760 mm, but should have 1761 mm",
    "aisle: pots faces north base (countertop) across 1760 mm, but should have 1761 mm",
  ]
}

test "a corner, a blind cabinet and a wall cabinet leave the aisle alone" {
  pans = cabinet("pans", 600, [drawer(100, 870)])
  expect troubles(with_aisle(corner([cabinet("pots", 300, [door(:right)])], pans), 1200)) == []
  expect troubles(
    with_aisle(
      room_with([
        base_row(:north, [cabinet("blind", 1000, [Front { ..door(:right), left: 650 }])]),
        base_row(:west, [gap(1800), pans]),
        upper_row(:north, [cabinet("cups", 600, [door(:right)])]),
      ]),
      1200,
    )
  ) == []
}

test "something overhead narrows an aisle only if it's below the headroom" {
  pans = with_aisle(room_with([base_row(:north, [cabinet("pans", 600, [drawer(100, 870)])])]), 1000)
  beam = Fixture { name: "beam", x: 0, y: 1000, width: 4000, depth: 200, bottom: 2000 }
  expect troubles(Plan { ..pans, fixtures: [beam] }) == []
  expect troubles(Plan { ..pans, fixtures: [Fixture { ..beam, bottom: 1999 }] })
    == ["aisle: pans faces beam across 380 mm, but should have 1000 mm"]
}

test "the headroom is the carpenter's own" {
  var kitchen = square_room([(:north, [cabinet("pans", 600, [drawer(0, 870)]), gap(2400)])])
  kitchen.guidelines.headroom = 1900
  kitchen.fixtures = [
    Fixture { name: "beam", x: 0, y: 900, width: 3000, depth: 200, bottom: 1900 },
    Fixture { name: "lamp", x: 200, y: 1300, width: 200, depth: 200, bottom: 1899 },
  ]

  expect full_report(kitchen) == """
    The plan is awkward.

    Against the guidelines:
    - aisle: pans faces lamp across 680 mm, but should have 1000 mm

    """
}

// A counter reaches south from the north wall, between the doorway and the pans.
fn with_peninsula(length: Length, doorway: Bool = true) -> Plan {
  way_in: Item = if doorway {
    :doorway(Doorway { name: "hall", width: 800, top: 2000 })
  } else {
    cabinet("pots", 600, [door(:right)])
  }

  kitchen = room_with([
    base_row(:west, [way_in]),
    base_row(:east, [cabinet("pans", 600, [drawer(100, 870)])]),
  ])
  counter = Fixture { name: "counter", x: 1700, y: 0, width: 600, depth: length, top: 900 }
  Plan {
    ..kitchen,
    guidelines: Guidelines { ..lenient, aisle: 1000, passage: 800 },
    fixtures: [counter],
  }
}

test "a pinch point is found though no cabinet faces it" {
  expect troubles(with_peninsula(2200)) == []
  expect troubles(with_peninsula(2201)) == ["passage: the way from hall to pans is too narrow"]
  expect troubles(with_peninsula(2201, doorway: false))
    == ["passage: the way from pots to pans is too narrow"]
}

test "a doorway that's walled in cuts off everything" {
  boiler = Fixture { name: "boiler", x: 500, y: 1500, width: 300, depth: 1500 }
  post = Fixture { name: "post", x: 0, y: 1500, width: 300, depth: 300 }
  expect troubles(Plan { ..with_peninsula(1), fixtures: [boiler, post] }) == [
    "passage: the way up to hall is too narrow",
    "passage: the way from hall to pans is too narrow",
  ]
}

// The items of a 3 m wall that has just a doorway.
fn opening(name: Str, left: Length, width: Length) -> List<Item> {
  [gap(left), :doorway(Doorway { name, width, top: 2000 }), gap(3000 - left - width)]
}

// With its countertop, this takes 620 mm from the west end of the south wall.
fn west_run() -> (plan.Compass, List<Item>) {
  (:west, [cabinet("pans", 1500, [drawer(0, 870)]), gap(1500)])
}

test "a doorway that's partly covered is as bad as one that's wholly covered" {
  partly = square_room([west_run(), (:south, opening("hall", 2080, 800))])
  expect full_report(partly) == """
    The plan is awkward.

    Against the guidelines:
    - passage: the way up to hall is too narrow
    - passage: the way from hall to pans is too narrow

    """

  waiver = Waiver { rule: :passage, item: "hall", customer: "Al" }
  expect troubles(Plan { ..partly, waivers: [waiver] }) == []
  expect troubles(Plan { ..partly, guidelines: Guidelines { aisle: 1000, passage: 0 } }) == []
}

test "a doorway that's narrower than the passage is fine if nothing stands across it" {
  expect full_report(square_room([west_run(), (:south, opening("hall", 1620, 760))]))
    == "The plan is sound.\n"
  expect troubles(square_room([west_run(), (:south, opening("hall", 1621, 760))])).size == 2
}

test "a wide arch may be partly covered if a whole passage is left" {
  hall = (plan.Compass.east, opening("hall", 500, 800))
  expect troubles(square_room([west_run(), hall, (:south, opening("arch", 1580, 1200))])) == []
  expect full_report(square_room([west_run(), hall, (:south, opening("arch", 1581, 1200))])) == """
    The plan is awkward.

    Against the guidelines:
    - passage: the way from hall to arch is too narrow

    """
}

fn waiving(kitchen: Plan, item: Str) -> Plan {
  Plan { ..kitchen, waivers: [Waiver { rule: :aisle, item, other: "pans", customer: "Al" }] }
}

fn pans_and(others: [plan.Row], aisle: plan.Distance) -> Plan {
  north = base_row(:north, [cabinet("pans", 600, [drawer(100, 870)])])
  with_aisle(room_with([north] + others), aisle)
}

test "waiving a low beam or a post doesn't pass what else is across the aisle" {
  pier = Fixture { name: "pier", x: 0, y: 1120, width: 600, depth: 300, top: 900 }
  waived = each(
    Fixture { name: "beam", x: 0, y: 700, width: 4000, depth: 200, bottom: 1980 },
    Fixture { name: "post", x: 250, y: 1100, width: 100, depth: 100 },
    Fixture { name: "post", x: 250, y: 1120, width: 100, depth: 100 },
  )

  fixtures: List<Fixture> = each([waived, pier], [pier, waived])
  expect troubles(waiving(Plan { ..pans_and([], 1000), fixtures }, waived.name))
    == ["aisle: pans faces pier across 500 mm, but should have 1000 mm"]
}

test "one waiver does for the whole run across the aisle, and the wall behind it" {
  galley = pans_and(
    [base_row(:south, [cabinet("pots", 4000)]), upper_row(:south, [cabinet("cups", 4000)])],
    2500,
  )

  expect troubles(galley)
    == ["aisle: pans faces south base (countertop) across 1760 mm, but should have 2500 mm"]
  expect troubles(waiving(galley, "south base")) == []
}

fn island(name: Str, y: plan.Distance, depth: Length, item: Str) -> plan.Row {
  at = plan.Position.island(plan.Island { x: 900, y, facing: :south, length: 600 })
  plan.Row { name, at, top: 870, depth, items: [cabinet(item, 600)] }
}

test "a waiver for one island doesn't pass another that narrows the same aisle" {
  pull = plan.Handle { width: 128, projection: 32, bottom: 807, top: 819 }
  pans = cabinet("pans", 600, [drawer(100, 867, pull)])
  var kitchen = square_room([(:north, [gap(900), pans, gap(1500)])])
  kitchen.guidelines.passage = 0
  kitchen.rows += [
    island("narrow island", 1220, 200, "rack"),
    island("main island", 1520, 600, "counter"),
  ]
  kitchen.waivers = [Waiver { rule: :aisle, item: "pans", other: "rack", customer: "Mrs Hall" }]
  expect full_report(kitchen) == """
    The plan is awkward.

    Against the guidelines:
    - aisle: pans faces counter across 900 mm, but should have 1000 mm

    Waived:
    - aisle: pans faces rack across 600 mm, but should have 1000 mm (waived by Mrs Hall)

    """
}

// The pots stand beside the northwest corner, whose other row ends with a washer.
fn beside_corner(bottom: plan.Distance, fixture: Fixture) -> Plan {
  corner_gap: Item = :gap(plan.Gap { width: 600, covered: true })
  var kitchen = square_room([
    (:north, [corner_gap, cabinet("pots", 600, [door(:right)]), gap(1800)]),
    (:west, [gap(1800), samples.appliance("washer", 600), gap(600)]),
  ])

  kitchen.rows[0].bottom = bottom
  Plan { ..kitchen, fixtures: [fixture] }
}

test "a cabinet beside a corner needs its aisle, on a plinth or not" {
  post = Fixture { name: "post", x: 800, y: 1300, width: 200, depth: 200 }
  expect full_report(beside_corner(each(0, 100), post)) == """
    The plan is awkward.

    Against the guidelines:
    - aisle: pots faces post across 680 mm, but should have 1000 mm

    """
}

test "a cabinet beside a corner needs its passage, on a plinth or not" {
  counter = Fixture { name: "counter", x: 1700, y: 0, width: 100, depth: 2300, top: 900 }
  var kitchen = beside_corner(each(0, 100), counter)
  kitchen.rows.push(base_row(:east, opening("hall", 500, 800)))
  expect troubles(kitchen) == [
    "passage: the way from hall to pots is too narrow",
    "passage: the way from hall to washer is too narrow",
  ]
}

test "a wall cabinet that runs a little into the fridge below it still needs no aisle" {
  fridge = plan.Appliance { name: "fridge", width: 600, top: 1410 }
  kitchen = room_with([
    base_row(:north, [:appliance(fridge)]),
    upper_row(:north, [cabinet("cups", 600, [door(:right)])]),
  ])

  expect troubles(with_aisle(kitchen, 1000)) == [
    "overlap: cups runs 10 mm into fridge",
    "blocked: cups (door) hits fridge after 0°, but has to open 90°",
  ]
}
