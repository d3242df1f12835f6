// Gaps that are left beside an appliance, to give it the clearance that its maker requires.
import /src/plan {
  Appliance, Cabinet, Clearance, Doorway, Front, Gap, Guidelines, Handle, Item, Landing, Length,
  Plan, Room,
}
import /src/samples {
  advice_for, base_row, cabinet, door, drawer, filler, full_report, gap, knob, room_with,
  square_room,
}

// It needs 5 mm on its right.
const range = Appliance {
  name: "range",
  width: 900,
  top: 900,
  clearances: [Clearance { side: :right, distance: 5 }],
}

const grip = Handle { width: 12, projection: 32, bottom: 1040, top: 1200, inset: 40 }

// It needs 20 mm on its left, and its handle needs more.
const fridge = Appliance {
  name: "fridge",
  width: 600,
  top: 1850,
  fronts: [Front { ..door(:left, grip), bottom: 50 }],
  clearances: [Clearance { side: :left, distance: 20 }],
}

test "a gap is as wide as the side lacks, or as a wider filler that cures more" {
  hob = Appliance { ..range, work_area: :hob }
  items = [
    :appliance(fridge),
    cabinet("trays", 600),
    :appliance(hob),
    cabinet("pans", 800),
    gap(700),
  ]
  kitchen = Plan {
    ..square_room([(:north, items)]),
    room: Room { width: 3600, depth: 3000, height: 2400 },
    guidelines: Guidelines {
      aisle: 1000,
      passage: 800,
      countertop: [Landing { beside: :hob, one_side: 400, other_side: 300 }],
    },
  }

  expect full_report(kitchen) == """
    The plan is unbuildable.

    Must be fixed:
    - blocked: fridge (door) hits west wall after 86°, but has to open 90°
    - clearance: fridge (left) is 0 mm from west wall, but its maker requires 20 mm
    - clearance: range (right) is 0 mm from pans, but its maker requires 5 mm
    - clearance: range (right) is 0 mm from north base (countertop), but its maker requires 5 mm

    Suggestions, each tried on its own:
    - Leave a 40 mm gap left of fridge, and take that from the 700 mm gap (item 5). The plan is still unbuildable.
        cures blocked: fridge (door) hits west wall after 86°, but has to open 90°
        cures clearance: fridge (left) is 0 mm from west wall, but its maker requires 20 mm
    - Leave a 5 mm gap right of range, and take that from the 700 mm gap (item 5). The plan is still unbuildable.
        cures clearance: range (right) is 0 mm from pans, but its maker requires 5 mm
        cures clearance: range (right) is 0 mm from north base (countertop), but its maker requires 5 mm
        causes countertop: range (shorter side) has 0 mm beside it, but should have 300 mm

    """
}

// A kitchen with a row of these items, which a washer fills out.
fn filled_out(items: [Item], filler_widths: [Length] = []) -> Plan {
  washer = samples.appliance("washer", 4000 - items.sum(item => Int(item.width())))
  var kitchen = room_with([base_row(:north, items + [washer])])
  kitchen.guidelines.filler_widths = copy filler_widths
  kitchen
}

test "a gap comes from a gap or a filler before a cabinet, and from its own side first" {
  (trays, pans, cooker) = (cabinet("trays", 600), cabinet("pans", 600), Item.appliance(range))
  fixed = Item.cabinet(Cabinet { name: "pans", width: 600, min_width: 596 })
  railed = cabinet("pans", 560, [drawer(100, 870, samples.bar(800))])
  hall = Item.doorway(Doorway { name: "hall", width: 800, top: 2000 })
  (items, donor): (List<Item>, Str) = each(
    ([gap(9), trays, cooker, pans, filler(5), gap(8)], "the 5 mm filler (item 5)"),
    ([gap(9), trays, cooker, pans, filler(4)], "the 9 mm gap (item 1)"),
    ([gap(9), trays, cooker, pans, hall, gap(8)], "the 9 mm gap (item 1)"),
    ([gap(4), trays, cooker, pans], "pans"),
    ([trays, cooker, fixed], "trays"),
    ([trays, cooker, railed], "trays"),
  )
  expect advice_for(filled_out(items))
    == ["Leave a 5 mm gap right of range, and take that from {donor}: sound"]
}

test "a gap that's there already counts, unless the countertop covers it" {
  pans = cabinet("pans", 600)
  expect advice_for(filled_out([:appliance(range), gap(3), pans]))
    == ["Leave a 2 mm gap right of range, and take that from pans: sound"]
  expect advice_for(filled_out([:appliance(range), :gap(Gap { width: 50, covered: true }), pans]))
    == ["Leave a 5 mm gap right of range, and take that from the 50 mm gap (item 2): sound"]
}

test "a side that lacks nothing gets a gap for another fault, after the fillers" {
  low = Appliance { ..fridge, clearances: [Clearance { side: :left, distance: 0 }] }
  expect advice_for(filled_out([:appliance(low), gap(100)], [50, 30, 40])) == [
    "Put a 40 mm filler left of fridge, and take that from the 100 mm gap (item 2): sound",
    "Leave a 40 mm gap left of fridge, and take that from the 100 mm gap (item 2): sound",
  ]
}

test "there's no gap on a side with no clearance, or beside a built-in appliance" {
  bare = Appliance { ..fridge, clearances: [Clearance { side: :right, distance: 5 }] }
  housing = Cabinet { name: "housing", width: 640, top: 2100, built_in: [fridge] }
  (item, name, verdict) = each(
    (Item.appliance(bare), "fridge", "sound"),
    (Item.cabinet(housing), "housing", "unbuildable"),  // The fridge is still 2 mm from its side.
  )
  expect advice_for(filled_out([item, gap(200)], [100]))
    == ["Put a 100 mm filler left of {name}, and take that from the 200 mm gap (item 2): {verdict}"]
}

// With a clearance at its back, the fridge is named in a fault too, which no gap can cure.
test "a gap isn't offered just to cure a knock" {
  var wide = Appliance { ..fridge, fronts: [door(:left, knob(700), angle: 95)] }
  wide.clearances.push(Clearance { side: :back, distance: each(0, 50) })
  expect advice_for(filled_out([gap(40), :appliance(wide), gap(200)], [100])) == []
}
