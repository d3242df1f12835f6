// Rows that are too long for their walls, and what's taken off them.
import /src/findings { Verdict }
import /src/plan {
  Appliance, Cabinet, Clearance, Doorway, Front, Island, Item, Length, Plan, Row, Window,
}
import /src/samples {
  advice_for, appliance, bar, base_row, cabinet, door, drawer, filler, full_report, gap, knob,
  pan_drawer, room_with, square_room, upper_row, with_width,
}

const window = Item.window(Window { name: "window", width: 900, bottom: 1050, top: 2000 })

test "a row that's too long is shortened at its widest cabinet that isn't a housing" {
  oven = Appliance { name: "oven", width: 560, bottom: 250, top: 845 }
  items = [
    cabinet("pans", 800, [pan_drawer]),
    cabinet("pots", 800, [Front { ..door(:both), bottom: 100 }]),
    :cabinet(Cabinet { name: "housing", width: 900, built_in: [oven] }),
    cabinet("trays", 500, [Front { ..door(:left), bottom: 100 }]),
  ]

  expect full_report(with_width(square_room([(:north, items)]), 2988)) == """
    The plan is unbuildable.

    Must be fixed:
    - length: north base adds up to 3000 mm, but has to fill 2988 mm
    - overlap: trays runs 12 mm into east wall
    - overlap: north base (countertop) runs 12 mm into east wall
    - blocked: trays (door) hits east wall after 0°, but has to open 90°

    Suggestions, each tried on its own:
    - Shorten north base by 12 mm, and take that from pots. The plan is then sound.
        cures length: north base adds up to 3000 mm, but has to fill 2988 mm
        cures overlap: trays runs 12 mm into east wall
        cures overlap: north base (countertop) runs 12 mm into east wall
        cures blocked: trays (door) hits east wall after 0°, but has to open 90°

    """
}

test "a gap that's left of a window is passed over" {
  row = upper_row(:north, [])
  items = [gap(1000), window, cabinet("cups", 600), filler(50), gap(850)]
  expect full_report(with_width(Plan { ..square_room([]), rows: [Row { ..row, items }] }, 3395))
    == """
      The plan is unbuildable.

      Must be fixed:
      - length: north upper adds up to 3400 mm, but has to fill 3395 mm

      Suggestions, each tried on its own:
      - Shorten north upper by 5 mm, and take that from the 850 mm gap (item 5). The plan is then sound.
          cures length: north upper adds up to 3400 mm, but has to fill 3395 mm

      """
}

test "a cabinet is offered before a gap if it cures more faults" {
  kitchen = square_room([
    (:north, [cabinet("pans", 900), cabinet("pots", 800), cabinet("trays", 700), gap(600)]),
    (:east, [cabinet("crockery", 1500), gap(1500)]),
  ])

  expect full_report(with_width(kitchen, 2988)) == """
    The plan is unbuildable.

    Must be fixed:
    - length: north base adds up to 3000 mm, but has to fill 2988 mm
    - overlap: crockery runs 12 mm into trays

    Suggestions, each tried on its own:
    - Shorten north base by 12 mm, and take that from pans. The plan is then sound.
        cures length: north base adds up to 3000 mm, but has to fill 2988 mm
        cures overlap: crockery runs 12 mm into trays

    """
}

test "a row that's too long by more than the widest filler isn't shortened" {
  var kitchen = square_room([
    (:north, [cabinet("pans", 1000), gap(2060)]),
    (:south, [cabinet("pots", 1000), gap(2061)]),
  ])

  kitchen.guidelines.filler_widths = [60, 30]
  expect full_report(kitchen) == """
    The plan is unbuildable.

    Must be fixed:
    - length: north base adds up to 3060 mm, but has to fill 3000 mm
    - length: south base adds up to 3061 mm, but has to fill 3000 mm

    Suggestions, each tried on its own:
    - Shorten north base by 60 mm, and take that from the 2060 mm gap (item 2). The plan is still unbuildable.
        cures length: north base adds up to 3060 mm, but has to fill 3000 mm

    """
}

// A kitchen with a row of these items, which is 12 mm too long.
fn too_long(items: [Item], filler_widths: [Length] = [12]) -> Plan {
  var kitchen = room_with([Row { ..base_row(:north, []), items: copy items }])
  kitchen.room.width = items.sum(item => Int(item.width())) - 12
  kitchen.guidelines.filler_widths = copy filler_widths
  kitchen
}

fn taken_from(donor: Str, verdict: Verdict = :sound) -> Text {
  "Shorten north base by 12 mm, and take that from {donor}: {verdict.name}"
}

test "a gap comes before a filler and a filler before a cabinet, the widest and then the last" {
  (pans, pots) = (cabinet("pans", 600), cabinet("pots", 500))
  (items, donor): (List<Item>, Str) = each(
    ([gap(12), filler(50), pans], "the 12 mm gap (item 1)"),
    ([gap(11), filler(12), pans], "the 12 mm filler (item 2)"),
    ([gap(11), filler(11), pans, pots], "pans"),
    ([gap(30), gap(30), gap(29), pans], "the 30 mm gap (item 2)"),
    ([filler(30), filler(30), filler(29), pans], "the 30 mm filler (item 2)"),
  )
  expect advice_for(too_long(items)) == [taken_from(donor)]
}

test "a cabinet is passed over if it would lose its least width, or room for a front or a handle" {
  pans = Cabinet { name: "pans", width: 600 }
  (widest, donor): (Cabinet, Str) = each(
    (Cabinet { ..pans, min_width: 588 }, "pans"),
    (Cabinet { ..pans, min_width: 589 }, "pots"),
    (Cabinet { ..pans, fronts: [Front { ..drawer(100, 400), width: 588 }] }, "pans"),
    (Cabinet { ..pans, fronts: [Front { ..drawer(100, 400), width: 589 }] }, "pots"),
    (Cabinet { ..pans, width: 572, fronts: [drawer(100, 870, bar(800))] }, "pans"),
    (Cabinet { ..pans, width: 571, fronts: [drawer(100, 870, bar(800))] }, "pots"),
  )
  expect advice_for(too_long([:cabinet(widest), cabinet("pots", 500)])) == [taken_from(donor)]
}

test "a row isn't shortened if nothing can give the width, or he cuts no fillers" {
  hall = Item.doorway(Doorway { name: "hall", width: 800, top: 2000 })
  washer = appliance("washer", 600)
  expect advice_for(too_long([gap(500), window, gap(500), hall])) == []
  expect advice_for(too_long([gap(500), hall, gap(500), window, gap(11), filler(11)])) == []
  expect advice_for(too_long([cabinet("spices", 23), washer])) == []
  expect advice_for(too_long([cabinet("spices", 24), washer])) == [taken_from("spices")]
  expect advice_for(too_long([gap(500), washer], filler_widths: [])) == []
}

test "a shortening never takes an appliance's clearance" {
  clearances = [Clearance { side: :left, distance: 50 }]
  fridge = Item.appliance(Appliance { name: "fridge", width: 600, top: 1800, clearances })
  expect advice_for(too_long([gap(62), fridge, cabinet("pans", 600)]))
    == [taken_from("the 62 mm gap (item 1)")]
  expect advice_for(too_long([gap(61), fridge, cabinet("pans", 600)])) == [taken_from("pans")]
  expect advice_for(too_long([gap(61), fridge, gap(20)])) == []
}

test "a filler that was already in the way may move up, when the item before it is used up" {
  clearances = [Clearance { side: :left, distance: 50 }]
  freezer = Item.appliance(Appliance { name: "freezer", width: 600, clearances })
  (spacer, kind) = each((gap(12), "gap"), (filler(12), "filler"))
  expect advice_for(too_long([spacer, appliance("washer", 600), filler(5), freezer]))
    == [taken_from("the 12 mm {kind} (item 1)", :unbuildable)]
}

test "a shortening is listed ahead of its row's other suggestions" {
  expect advice_for(too_long([cabinet("pots", 600, [door(:left, knob(700))]), gap(600)])) == [
    taken_from("the 600 mm gap (item 2)", :unbuildable),
    "Hinge front 1 of pots on the right: unbuildable",
  ]
}

test "an island is shortened to its length" {
  at = plan.Position.island(Island { x: 1000, y: 1000, facing: :south, length: 595 })
  island = Row { name: "island", at, top: 870, depth: 600, items: [cabinet("pans", 600)] }
  expect full_report(Plan { ..square_room([]), rows: [island] })
    .contains("- Shorten island by 5 mm, and take that from pans. The plan is then sound.\n")
}
