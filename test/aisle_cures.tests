// What a change cures and causes, when it moves a unit along an aisle.
import /src/plan { Cabinet, Door, Front, Handle, Item, Plan, Row, Waiver }
import /src/report { describe, describe_change }
import /src/samples { base_row, cabinet, full_report, gap, square_room, suggestions_for }

const pots = Cabinet {
  name: "pots",
  width: 600,
  fronts: [
    Front {
      opens: :door(Door { hinge: :left, reversible: false }),
      handle: Handle { width: 20, projection: 40, bottom: 700, top: 800, inset: 30 },
    },
  ],
}

// The door needs a 40 mm filler, which moves the middle half of the pots from 150 to 450 mm off the
// west wall, to 190 to 490 mm. The items across the aisle end at that wall.
fn galley(across: [Item], unit: Cabinet = pots) -> Plan {
  rest = 3000 - across.sum(item => Int(item.width()))
  var kitchen = square_room([])
  kitchen.room.depth = 2100
  kitchen.rows = [
    Row { ..base_row(:north, []), countertop: none, items: [:cabinet(unit), gap(2400)] },
    Row { ..base_row(:south, []), countertop: none, items: [gap(rest)] + across },
  ]

  kitchen
}

fn linen_and_trays(depth: plan.Length = 600) -> List<Item> {
  [:cabinet(Cabinet { name: "linen", width: 600, depth }), cabinet("trays", 460)]
}

// The first suggestion, and the aisles that it cures and causes.
fn first_with_its_aisles(kitchen: Plan) -> List<Text> {
  first = suggestions_for(kitchen)[0]
  [describe_change(first.change, kitchen)]
    + first.cures.filter(each => each.rule == :aisle).map(each => "cures {describe(each)}")
    + first.causes.map(each => "causes {describe(each)}")
}

const from_gap = "Put a 40 mm filler left of pots, and take that from the 2400 mm gap (item 2)"
const unyielding = Cabinet { ..pots, min_width: 600 }

test "an aisle that's no wider is neither cured nor caused, though another part is nearest" {
  expect full_report(galley(linen_and_trays())) == """
    The plan is unbuildable.

    Must be fixed:
    - blocked: pots (door) hits west wall after 85°, but has to open 90°

    Against the guidelines:
    - aisle: pots faces trays across 900 mm, but should have 1000 mm

    Suggestions, each tried on its own:
    - Put a 40 mm filler left of pots, and take that from the 2400 mm gap (item 2). The plan is then awkward.
        cures blocked: pots (door) hits west wall after 85°, but has to open 90°

    """
}

test "an aisle that gets narrower is caused, and isn't cured too" {
  expect first_with_its_aisles(galley(linen_and_trays(depth: 610), unyielding))
    == [from_gap, "causes aisle: pots faces linen across 890 mm, but should have 1000 mm"]
}

test "an aisle that gets wider is cured only once it's wide enough" {
  for (depth, cures) in [
    (501, List<Text>()),
    (500, ["cures aisle: pots faces trays across 900 mm, but should have 1000 mm"]),
  ] {
    linen = Cabinet { name: "linen", width: 600, depth }
    expect first_with_its_aisles(galley([:cabinet(linen), cabinet("trays", 190)]))
      == [Text(from_gap)] + cures
  }
}

fn waived_for(item: Str, take kitchen: Plan) -> Plan {
  Plan { ..kitchen, waivers: [Waiver { rule: :aisle, item, customer: "Al" }] }
}

test "an aisle that loses its waiver is caused, and one that keeps or gains a waiver isn't" {
  kitchen = galley(linen_and_trays(), unyielding)
  expect first_with_its_aisles(waived_for("trays", kitchen))
    == [from_gap, "causes aisle: pots faces linen across 900 mm, but should have 1000 mm"]
  expect first_with_its_aisles(waived_for(each("pots", "linen"), kitchen)) == [from_gap]
}

test "the report lists an aisle as waived, and as caused by the change that loses its waiver" {
  var kitchen = galley(linen_and_trays(), unyielding)
  kitchen.waivers = [Waiver { rule: :aisle, item: "trays", customer: "Mrs Hall" }]
  expect full_report(kitchen) == """
    The plan is unbuildable.

    Must be fixed:
    - blocked: pots (door) hits west wall after 85°, but has to open 90°

    Waived:
    - aisle: pots faces trays across 900 mm, but should have 1000 mm (waived by Mrs Hall)

    Suggestions, each tried on its own:
    - Put a 40 mm filler left of pots, and take that from the 2400 mm gap (item 2). The plan is then awkward.
        cures blocked: pots (door) hits west wall after 85°, but has to open 90°
        causes aisle: pots faces linen across 900 mm, but should have 1000 mm

    """
}

test "a filler that keeps an aisle's waiver is chosen before one that loses it" {
  expect first_with_its_aisles(waived_for("trays", galley(linen_and_trays())))
    == ["Put a 40 mm filler left of pots, and take that from pots"]
}
