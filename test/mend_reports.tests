// What a mend says that it did.
import /src/mending { mend }
import /src/plan { Appliance, Cabinet, Clearance, Front, Handle, Item, Plan, Side }
import /src/report { mending_text }
import /src/samples { cabinet, door, drawer, filler, gap, knob, square_room }

fn report_of_mend(items: [Item]) -> Text {
  kitchen = square_room([(:north, copy items)])
  mending_text(kitchen, mend(kitchen))
}

fn range(sides: [Side]) -> Item {
  clearances = sides.map(side => Clearance { side, distance: 5 })
  :appliance(Appliance { name: "range", width: 900, top: 900, clearances })
}

test "a short row is made up first, and each change is worded for the plan as it then stood" {
  trays = Cabinet {
    name: "trays",
    width: 600,
    min_width: 595,
    fronts: [Front { ..door(:right), bottom: 100 }],
  }

  fronts = [(100, 400), (403, 700), (703, 867)].map(((bottom, top)) => {
    drawer(bottom, top, Handle { width: 128, projection: 32, bottom: top - 60, top: top - 48 })
  })

  pans = Cabinet { name: "pans", width: 1495, min_width: 1495, fronts }
  expect report_of_mend([:cabinet(trays), range([:left, :right]), :cabinet(pans)]) == """
    The plan was unbuildable.

    Changes, in order:
    - Put a 5 mm filler at the right end of north base.
        cures length: north base adds up to 2995 mm, but has to fill 3000 mm
    - Leave a 5 mm gap left of range, and take that from the 5 mm filler (item 4).
        cures clearance: range (left) is 0 mm from trays, but its maker requires 5 mm
        cures clearance: range (left) is 0 mm from north base (countertop), but its maker requires 5 mm
    - Leave a 5 mm gap right of range, and take that from trays.
        cures clearance: range (right) is 0 mm from pans, but its maker requires 5 mm
        cures clearance: range (right) is 0 mm from north base (countertop), but its maker requires 5 mm

    Rows as mended:
    - north base: trays 595 (was 600), gap 5, range 900, gap 5, pans 1495

    The plan is sound.

    """
}

test "no row is listed if only a hinge has changed" {
  expect report_of_mend([cabinet("pots", 600, [door(:left, knob(700))]), gap(2400)]) == """
    The plan was unbuildable.

    Changes, in order:
    - Hinge front 1 of pots on the right.
        cures blocked: pots (door) hits west wall after 86°, but has to open 90°

    The plan is sound.

    """
}

test "a row is listed if a filler has become a gap, and only a cabinet shows its old width" {
  (rest, listed): (List<Item>, Str) = each(
    ([filler(5), cabinet("pans", 2095)], "gap 5, pans 2095"),
    ([filler(50), cabinet("pans", 2050)], "gap 5, filler 45, pans 2050"),
    ([cabinet("pans", 600), gap(1500)], "gap 5, pans 600, gap 1495"),
  )
  expect report_of_mend([range([:right])] + rest)
    .ends_with("Rows as mended:\n- north base: range 900, {listed}\n\nThe plan is sound.\n")
}
