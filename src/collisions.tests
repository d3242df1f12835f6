import ./kitchen
import ./plan { Appliance, Cabinet, Fixture, Front, Guidelines, Handle, Item, Plan }
import ./samples {
  appliance, bar, base_row, cabinet, corner, door, drawer, filler, full_report, gap, knob,
  room_with, square_room, troubles, upper_row,
}

test "two rows can meet in a corner, but can't share it" {
  north = base_row(:north, [gap(3400), cabinet("corner", 600)])
  expect troubles(room_with([north, base_row(:east, [gap(600), cabinet("pots", 500)])])) == []
  expect troubles(room_with([north, base_row(:east, [gap(599), cabinet("pots", 500)])]))
    == ["overlap: pots runs 1 mm into corner"]
}

test "a wall cabinet overlaps only what reaches its height" {
  upper = upper_row(:north, [cabinet("cups", 600)])
  for (top, expected) in [(1400, 0), (1401, 1)] {
    larder = Cabinet { name: "larder", width: 600, top }
    expect troubles(room_with([base_row(:north, [:cabinet(larder)]), upper])).size == expected
  }
}

test "a cabinet has to fit under the ceiling and beside a fixture" {
  larder = Cabinet { name: "larder", width: 600, top: 2410 }
  pipe = Fixture { name: "pipe", x: 580, y: 0, width: 50, depth: 50 }
  expect troubles(Plan { ..room_with([base_row(:north, [:cabinet(larder)])]), fixtures: [pipe] })
    == ["overlap: larder runs 10 mm into ceiling", "overlap: larder runs 20 mm into pipe"]
}

fn warmer() -> Item { appliance("warmer", 600, [drawer(700, 870, bar(780))]) }

test "a drawer hits a handle that's at its height, and passes below one that isn't" {
  expect troubles(corner([cabinet("pans", 600, [drawer(600, 781)])], warmer()))
    == ["blocked: pans (drawer) hits warmer (drawer handle) after 20 mm, but has to open 500 mm"]
  expect troubles(corner([cabinet("pans", 600, [drawer(600, 780)])], warmer())) == []
}

test "a filler as wide as the handle is deep lets the drawer by" {
  pans = cabinet("pans", 600, [drawer(600, 870)])
  expect troubles(corner([filler(49), pans], warmer())).size == 1
  expect troubles(corner([filler(50), pans], warmer())) == []
}

test "a drawer's handle needs room too, but only at its own height" {
  pans = room_with([base_row(:north, [cabinet("pans", 600, [drawer(100, 870, bar(780))])])])
  stool = Fixture { name: "stool", x: 0, y: 1120, width: 300, depth: 300, top: 781 }
  expect troubles(Plan { ..pans, fixtures: [stool] })
    == ["blocked: pans (drawer) hits stool after 470 mm, but has to open 500 mm"]
  expect troubles(Plan { ..pans, fixtures: [Fixture { ..stool, top: 780 }] }) == []
}

test "a door beside a wall needs room for its knob, on every wall" {
  wall = each(plan.Compass.all)
  (hinged_left, hinged_right) = (door(:left, knob(700)), door(:right, knob(700)))
  [trouble] =
    troubles(room_with([base_row(wall, [cabinet("pots", 600, [hinged_left])])])) else panic("one")
  expect trouble.ends_with("wall after 86°, but has to open 90°")
  expect troubles(room_with([
    base_row(wall, [filler(29), cabinet("pots", 600, [hinged_left])]),
  ])).size == 1
  expect troubles(room_with([base_row(wall, [filler(30), cabinet("pots", 600, [hinged_left])])]))
    == []
  expect troubles(room_with([base_row(wall, [cabinet("pots", 600, [hinged_right])])])) == []
  expect troubles(room_with([base_row(wall, [cabinet("pots", 600, [door(:left)])])])) == []
}

test "a door that's stopped past the angle it needs is only awkward" {
  wide =
    room_with([base_row(:north, [filler(50), cabinet("pots", 600, [door(:left, angle: 110)])])])
  expect troubles(wide) == ["knock: pots (door) hits west wall after 94°, but can swing 110°"]
  expect kitchen.judge(wide).verdict == :awkward

  front = plan.Front { opens: :door(plan.Door { hinge: :left, angle: 110, needs: 95 }) }
  expect troubles(room_with([base_row(:north, [filler(50), appliance("fridge", 600, [front])])]))
    == ["blocked: fridge (door) hits west wall after 94°, but has to open 95°"]
}

test "a pair of doors is hinged at both ends" {
  expect troubles(room_with([base_row(:north, [cabinet("sink", 4000, [door(:both, knob(700))])])]))
    == [
      "blocked: sink (left door) hits west wall after 89°, but has to open 90°",
      "blocked: sink (right door) hits east wall after 89°, but has to open 90°",
    ]
}

test "a door sweeps a quarter circle, and not a square" {
  pots = room_with([base_row(:north, [cabinet("pots", 500, [door(:left)])])])

  // The post's nearest corner is 300 mm along and 400 mm out, so just 500 mm from the hinge.
  post = Fixture { name: "post", x: 300, y: 1000, width: 50, depth: 50 }
  expect troubles(Plan { ..pots, fixtures: [post] }) == []
  expect troubles(Plan { ..pots, fixtures: [Fixture { ..post, x: 299 }] })
    == ["blocked: pots (door) hits post after 53°, but has to open 90°"]
}

test "a door that drops or lifts is checked at the heights it passes through" {
  oven = plan.Front { ..door(:bottom, bar(800)), bottom: 270 }
  plain = room_with([base_row(:north, [appliance("oven", 600, [oven])])])
  step = Fixture { name: "step", x: 0, y: 1000, width: 600, depth: 300, top: 220 }
  expect troubles(Plan { ..plain, fixtures: [step] }) == []
  expect troubles(Plan { ..plain, fixtures: [Fixture { ..step, top: 221 }] })
    == ["blocked: oven (door) hits step after 89°, but has to open 90°"]

  expect troubles(room_with([upper_row(:north, [cabinet("cups", 600, [door(:top, angle: 120)])])]))
    == ["knock: cups (door) hits ceiling after 115°, but can swing 120°"]
}

fn clashes(kitchen_plan: Plan, open_together: OpenTogether = :everything) -> List<Text> {
  troubles(Plan {
    ..kitchen_plan,
    guidelines: plan.Guidelines { ..samples.lenient, open_together },
  })
}

test "fronts that meet only when both are open break the guideline that he chose" {
  pots = cabinet("pots", 600, [door(:right)])
  with_cabinet = corner([pots], cabinet("pans", 600, [drawer(100, 400)]))
  expect clashes(with_cabinet) == ["clash: pots (door) and pans (drawer) can't both be open"]
  expect clashes(with_cabinet, :appliances) == []

  with_oven = corner([pots], appliance("oven", 600, [door(:bottom)]))
  expect clashes(with_oven, :appliances)
    == ["clash: pots (door) and oven (door) can't both be open"]
  expect clashes(with_oven, :nothing) == []
}

test "neighbors that only touch, or open at separate heights, don't clash" {
  expect clashes(room_with([
    base_row(:north, [
      cabinet("a", 600, [door(:right)]),
      cabinet("b", 600, [door(:left)]),
      gap(30),
      cabinet("c", 600, [door(:both, knob(700))]),
      gap(30),
      cabinet("d", 600, [drawer(100, 400, bar(300)), drawer(400, 870, bar(800))]),
      appliance("e", 600, [door(:bottom)]),
    ]),
  ])) == []

  high = plan.Front { ..door(:right), bottom: 400 }
  expect clashes(corner([cabinet("pots", 600, [high])], cabinet("pans", 600, [drawer(0, 400)])))
    == []
}

test "doors that are hinged back to back clash by their knobs" {
  row = base_row(:north, [
    cabinet("a", 600, [door(:right, knob(700))]),
    cabinet("b", 600, [door(:left, knob(700))]),
  ])

  expect clashes(room_with([row])) == ["clash: a (door) and b (door) can't both be open"]
}

test "a drawer hits the handle of a built-in oven" {
  oven = Appliance { name: "oven", width: 560, bottom: 270, fronts: [door(:bottom, bar(780))] }
  housing = Cabinet { name: "housing", width: 600, fronts: [drawer(100, 270)], built_in: [oven] }
  expect troubles(corner([cabinet("pans", 600, [drawer(700, 870)])], :cabinet(housing)))
    == ["blocked: pans (drawer) hits oven (door handle) after 20 mm, but has to open 500 mm"]
}

test "the room's own door and windows open inward" {
  hall = plan.Doorway { name: "hall", width: 800, top: 2000, fronts: [door(:right)] }
  north = base_row(:north, [cabinet("corner", 600)])
  expect troubles(room_with([north, base_row(:west, [gap(1500), :doorway(hall)])])) == []
  expect troubles(room_with([north, base_row(:west, [gap(1600), :doorway(hall)])]))
    == ["blocked: hall (door) hits north base (countertop) after 0°, but has to open 90°"]

  window = plan.Window { name: "window", width: 600, bottom: 900, top: 2000, fronts: [door(:left)] }
  tap = Fixture { name: "tap", x: 280, y: 50, width: 40, depth: 40, bottom: 900, top: 1200 }
  sill = room_with([base_row(:north, [:window(window)])])
  expect troubles(sill) == []
  expect troubles(Plan { ..sill, fixtures: [tap] })
    == ["blocked: window (door) hits tap after 8°, but has to open 90°"]
}

// Its opening is 564 mm wide, and from 18 to 852 mm high.
fn housing(built_in: [Appliance]) -> Item {
  :cabinet(Cabinet { name: "housing", width: 600, built_in: copy built_in })
}

test "an oven that's wider than its housing's opening is unbuildable" {
  oven = Appliance { name: "oven", width: 570, bottom: 250, top: 845 }
  expect full_report(square_room([(:north, [housing([oven]), gap(2400)])])) == """
    The plan is unbuildable.

    Must be fixed:
    - overlap: oven runs 3 mm into housing (panel)

    """
}

test "only the deepest overlap with a housing is reported" {
  oven = Appliance { name: "oven", width: 565, bottom: 250, top: 857 }
  expect full_report(square_room([(:north, [housing([oven]), gap(2400)])])) == """
    The plan is unbuildable.

    Must be fixed:
    - overlap: oven runs 5 mm into housing (panel)

    """
}

test "an appliance may touch its housing or be level with its ends, and a hob may be wider" {
  oven = Appliance { name: "oven", width: 564, bottom: 250, top: 852 }
  hob = Appliance { name: "hob", width: 580, bottom: 855, top: 905, depth: 510, setback: 50 }
  washer = Appliance { name: "washer", width: 600 }
  laundry = Cabinet { name: "laundry", width: 636, built_in: [washer] }
  expect full_report(square_room([(:north, [housing([oven, hob]), :cabinet(laundry), gap(1764)])]))
    == "The plan is sound.\n"
}

// The oven's body is 20 mm in from each side of its housing, and its front spans the housing.
fn with_oven_front_at(face: plan.Length, travel: plan.Length) -> Plan {
  oven = Appliance {
    name: "oven",
    width: 560,
    bottom: 250,
    top: 845,
    depth: face,
    fronts: [plan.Front { opens: :drawer(plan.Drawer { travel: 1 }) }],
  }

  pans = plan.Front { opens: :drawer(plan.Drawer { travel }), bottom: 300, top: 600 }
  room_with([
    base_row(:north, [gap(600), cabinet("pans", 600, [pans])]),
    base_row(:west, [gap(1310), housing([oven])]),
  ])
}

test "a drawer hits the edge of a built-in oven's front, where that stands out of its housing" {
  expect troubles(with_oven_front_at(620, travel: 490)) == []
  expect troubles(with_oven_front_at(620, travel: 500))
    == ["blocked: pans (drawer) hits oven (drawer) after 490 mm, but has to open 500 mm"]
  expect troubles(with_oven_front_at(600, travel: 500)) == []
}

test "an open door's handle may just touch the face of a deeper neighbor" {
  // The bar begins 20 mm from the hinge.
  pots = cabinet("pots", 600, [door(:left, bar(700))])
  for (depth, found) in [
    (620, List<Text>()),
    (621, ["blocked: pots (door) hits larder after 72°, but has to open 90°"]),
  ] {
    larder = Cabinet { name: "larder", width: 600, top: 2100, depth }
    expect troubles(room_with([base_row(:north, [:cabinet(larder), pots])])) == found
  }
}

test "a built-in appliance's door knocks the edge of its other front" {
  grip = Handle { width: 10, projection: 30, bottom: 700, top: 720, inset: 570 }
  fronts = [
    plan.Front { ..drawer(250, 845), width: 20 },
    plan.Front { ..door(:left, grip, angle: 180), left: 20 },
  ]

  oven = Appliance { name: "oven", width: 560, bottom: 250, top: 845, depth: 620, fronts }
  expect troubles(room_with([base_row(:north, [gap(1000), housing([oven])])])).first()
    == "knock: oven (door 2) hits oven (drawer 1) after 90°, but can swing 180°"
}

// An oven whose door is `face` out from the wall, in a housing with fronts of its own.
fn housed_behind(fronts: [plan.Front], face: plan.Length, door_of_oven: plan.Front) -> Plan {
  oven = Appliance {
    name: "oven",
    width: 560,
    bottom: 250,
    top: 845,
    depth: face,
    fronts: [door_of_oven],
  }

  housed = Cabinet { name: "housing", width: 600, fronts: copy fronts, built_in: [oven] }
  room_with([base_row(:north, [gap(1000), :cabinet(housed)])])
}

// It's no wider than the oven's body, so it fits between the housing's sides.
fn narrow(front: plan.Front) -> plan.Front { plan.Front { ..front, left: 20, width: 560 } }

test "a built-in oven's door hits the front of its housing's drawer" {
  (face, drop) = (each(599, 600), narrow(door(:bottom)))
  expect troubles(housed_behind([drawer(100, 250)], face, drop)) == []
  expect troubles(housed_behind([drawer(100, 300)], face, drop)) == [
    "overlap: oven runs 50 mm into housing (drawer box)",
    "blocked: oven (door) hits housing (drawer) after 0°, but has to open 90°",
  ]
}

test "a door that's set back in its housing hits the housing's side" {
  wide = plan.Front { opens: :door(plan.Door { hinge: :left, angle: 110, needs: 110 }) }
  expect troubles(housed_behind([], 600, narrow(wide))) == []
  expect troubles(housed_behind([], 550, narrow(wide)))
    == ["blocked: oven (door) hits housing (panel) after 92°, but has to open 110°"]
}

// Passing this would also put the oven's handle 50 mm behind where it really is.
test "a front that's as wide as its housing can't be inside it" {
  expect troubles(housed_behind([], 600, door(:bottom, bar(780)))) == []
  expect troubles(housed_behind([], 550, door(:bottom, bar(780))))
    == ["blocked: oven (door) hits housing (panel) after 0°, but has to open 90°"]
}

test "a housing's doors are opened first only if they hide all of the appliance's front" {
  (doors, drop) = (door(each(plan.HingeSide.left, :both, :top)), narrow(door(:bottom)))
  expect troubles(housed_behind([doors], 580, drop)) == []
  for (fronts, face) in [
    (doors, 600),
    (plan.Front { ..doors, top: 844 }, 580),
    (plan.Front { ..doors, width: 579 }, 580),
    (plan.Front { opens: :drawer(plan.Drawer { travel: 20 }) }, 580),
  ] {
    expect kitchen.judge(housed_behind([fronts], face, drop)).findings.map(each => each.rule)
      == [:blocked]
  }

  expect kitchen.judge(housed_behind([drawer(0, 870)], 580, drop)).findings.map(each => each.rule)
    == [:overlap, :blocked]
}

test "a fridge that ends above its tower still has to go between the sides" {
  fronts = [plan.Front { ..door(:left), bottom: 100 }]
  fridge = Appliance { name: "fridge", width: 595, top: 2200, fronts }
  tower = Cabinet { name: "tower", width: 600, top: 2100, built_in: [fridge] }
  expect full_report(square_room([(:north, [gap(600), :cabinet(tower), gap(1800)])])) == """
    The plan is unbuildable.

    Must be fixed:
    - overlap: fridge runs 16 mm into tower (panel)

    """
}

test "an oven that rises through the countertop has to fit, and a hood under its cabinet needn't" {
  fronts = [plan.Front { ..door(:bottom), bottom: 305, top: 860 }]
  oven = Appliance { name: "oven", width: 590, bottom: 305, top: 900, fronts }
  hood = Appliance { name: "hood", width: 598, bottom: 1560, top: 1700 }
  spices = Cabinet { name: "spices", width: 600, built_in: [hood] }
  var kitchen = square_room([(:north, [gap(600), housing([oven]), gap(1800)])])
  kitchen.rows.push(plan.Row {
    ..upper_row(:north, []),
    bottom: 1700,
    items: [gap(600), :cabinet(spices), gap(1800)],
  })

  expect full_report(kitchen) == """
    The plan is unbuildable.

    Must be fixed:
    - overlap: oven runs 13 mm into housing (panel)

    """
}

test "the door of a fridge that ends above its tower has to get past the sides" {
  fridge = Appliance { name: "fridge", width: 560, top: 2200, depth: 550, fronts: [door(:left)] }
  tower = Cabinet { name: "tower", width: 600, top: 2100, built_in: [fridge] }
  expect troubles(room_with([base_row(:north, [gap(600), :cabinet(tower)])]))
    == ["blocked: fridge (door) hits tower (panel) after 0°, but has to open 90°"]
}

test "a dishwasher that's too tall to go under the countertop is unbuildable" {
  clearances = [plan.Clearance { side: :above, distance: 5 }]
  dishwasher = Appliance { name: "dishwasher", width: 600, top: 880, covered: true, clearances }
  items = [cabinet("pots", 600), :appliance(dishwasher), cabinet("pans", 600), gap(1200)]
  expect full_report(square_room([(:north, items)])) == """
    The plan is unbuildable.

    Must be fixed:
    - overlap: north base (countertop) runs 10 mm into dishwasher
    - clearance: dishwasher (above) is 0 mm from north base (countertop), but its maker requires 5 mm

    """
}

test "an appliance stands free only if it isn't covered, or reaches the countertop's surface" {
  items: List<Item> = [
    :appliance(Appliance { name: "dishwasher", width: 600, top: 899 }),
    :appliance(Appliance { name: "range", width: 600, top: 900, covered: true }),
    :appliance(Appliance { name: "washer", width: 600, top: 880, covered: false }),
    :appliance(Appliance { name: "fridge", width: 600, top: 1800, covered: true }),
    :appliance(Appliance { name: "dryer", width: 600, top: 871 }),
  ]

  expect full_report(square_room([(:north, items)])) == """
    The plan is unbuildable.

    Must be fixed:
    - overlap: north base (countertop) runs 29 mm into dishwasher
    - overlap: north base (countertop) runs 1 mm into dryer

    """
}

// The appliance hangs under a cabinet that's 600 mm deep.
fn hung_under(fronts: [plan.Front], hung: Appliance) -> Plan {
  box = Cabinet { name: "box", width: 600, fronts: copy fronts, built_in: [hung] }
  items = [gap(600), :cabinet(box), gap(1800)]
  row = plan.Row { name: "upper", at: :wall(:north), bottom: 1700, top: 2200, depth: 600, items }
  Plan { ..square_room([]), rows: [row] }
}

const microwave = Appliance { name: "microwave", width: 500, bottom: 1400, top: 1700, depth: 300 }

test "the lift-up door of a microwave hits the cabinet that it hangs under" {
  handle = Handle { width: 300, projection: 40, bottom: 1420, top: 1440 }
  expect full_report(hung_under([], Appliance { ..microwave, fronts: [door(:top, handle)] })) == """
    The plan is unbuildable.

    Must be fixed:
    - blocked: microwave (door) hits box after 81°, but has to open 90°

    """
}

test "a door that lifts past the face of the cabinet above knocks its body, and not its door" {
  flush = Appliance { ..microwave, depth: 590, fronts: [door(:top, angle: 180)] }
  expect troubles(hung_under([door(:left)], flush)).filter(line => line.starts_with("knock"))
    == ["knock: microwave (door) hits box after 90°, but can swing 180°"]
}

test "a microwave's clearance above isn't measured to the cabinet that it hangs under" {
  clearances = [plan.Clearance { side: :above, distance: 100 }]
  expect troubles(hung_under([], Appliance { ..microwave, clearances })) == []
}

test "a door that needs more than a right angle is blocked if it stops short of that" {
  fronts = [Front { opens: :door(plan.Door { hinge: :left, angle: 130, needs: 110 }) }]
  fridge = Appliance { name: "fridge", width: 600, top: 1800, fronts }
  var kitchen = square_room([(:north, [gap(100), :appliance(fridge), gap(2300)])])
  kitchen.rows[0].countertop = none
  kitchen.guidelines.filler_widths = []
  expect full_report(kitchen) == """
    The plan is unbuildable.

    Must be fixed:
    - blocked: fridge (door) hits west wall after 99°, but has to open 110°

    """
}

test "a rail blocks the drawer at its own height, and not the one that ends just below it" {
  pans = cabinet("pans", 600, [drawer(100, 700), drawer(700, 870)])
  var kitchen = square_room([(:north, [pans, gap(2400)])])
  kitchen.rows[0].countertop = none
  kitchen.guidelines = Guidelines { aisle: 0, passage: 0, filler_widths: [] }
  kitchen.fixtures = [
    Fixture { name: "rail", x: 0, y: 800, width: 50, depth: 400, bottom: 700, top: 720 },
  ]
  expect full_report(kitchen) == """
    The plan is unbuildable.

    Must be fixed:
    - blocked: pans (drawer 2) hits rail after 200 mm, but has to open 500 mm

    """
}
