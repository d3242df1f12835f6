// What a mend says that it did.
import /src/mending { mend }
import /src/plan { Appliance, Cabinet, Clearance, Door, Front, Handle, Item, Plan, Row, Side }
import /src/report { mending_text }
import /src/samples {
  cabinet, door, drawer, filler, full_report, gap, knob, pan_drawer, square_room, upper_row,
  with_width,
}

fn report_of_mend(items: [Item]) -> Text {
  kitchen = square_room([(:north, copy items)])
  mending_text(kitchen, mend(kitchen))
}

fn range(sides: [Side]) -> Item {
  clearances = sides.map(side => Clearance { side, distance: 5 })
  :appliance(Appliance { name: "range", width: 900, top: 900, clearances })
}

test "a short row is made up first, and each change is worded for the plan as it then stood" {
  trays = Cabinet {
    name: "trays",
    width: 600,
    min_width: 595,
    fronts: [Front { ..door(:right), bottom: 100 }],
  }

  fronts = [(100, 400), (403, 700), (703, 867)].map(((bottom, top)) => {
    drawer(bottom, top, Handle { width: 128, projection: 32, bottom: top - 60, top: top - 48 })
  })

  pans = Cabinet { name: "pans", width: 1495, min_width: 1495, fronts }
  expect report_of_mend([:cabinet(trays), range([:left, :right]), :cabinet(pans)]) == """
    The plan was unbuildable.

    Changes, in order:
    - Put a 5 mm filler at the right end of north base.
        cures length: north base adds up to 2995 mm, but has to fill 3000 mm
    - Leave a 5 mm gap left of range, and take that from the 5 mm filler (item 4).
        cures clearance: range (left) is 0 mm from trays, but its maker requires 5 mm
        cures clearance: range (left) is 0 mm from north base (countertop), but its maker requires 5 mm
    - Leave a 5 mm gap right of range, and take that from trays.
        cures clearance: range (right) is 0 mm from pans, but its maker requires 5 mm
        cures clearance: range (right) is 0 mm from north base (countertop), but its maker requires 5 mm

    Rows as mended:
    - north base: trays 595 (was 600), gap 5, range 900, gap 5, pans 1495

    The plan is sound.

    """
}

test "no row is listed if only a hinge has changed" {
  expect report_of_mend([cabinet("pots", 600, [door(:left, knob(700))]), gap(2400)]) == """
    The plan was unbuildable.

    Changes, in order:
    - Hinge front 1 of pots on the right.
        cures blocked: pots (door) hits west wall after 86°, but has to open 90°

    The plan is sound.

    """
}

test "a row is listed if a filler has become a gap, and only a cabinet shows its old width" {
  (rest, listed): (List<Item>, Str) = each(
    ([filler(5), cabinet("pans", 2095)], "gap 5, pans 2095"),
    ([filler(50), cabinet("pans", 2050)], "gap 5, filler 45, pans 2050"),
    ([cabinet("pans", 600), gap(1500)], "gap 5, pans 600, gap 1495"),
  )
  expect report_of_mend([range([:right])] + rest)
    .ends_with("Rows as mended:\n- north base: range 900, {listed}\n\nThe plan is sound.\n")
}

test "a filler that's just as wide as the excess goes" {
  cabinets = [cabinet("pans", 1000), cabinet("pots", 970), cabinet("trays", 1000)]
  kitchen = with_width(square_room([(:north, [filler(10)] + cabinets + [filler(20)])]), 2980)
  expect mending_text(kitchen, mend(kitchen)) == """
    The plan was unbuildable.

    Changes, in order:
    - Shorten north base by 20 mm, and take that from the 20 mm filler (item 5).
        cures length: north base adds up to 3000 mm, but has to fill 2980 mm
        cures overlap: north base (filler) runs 20 mm into east wall
        cures overlap: north base (countertop) runs 20 mm into east wall

    Rows as mended:
    - north base: filler 10, pans 1000, pots 970, trays 1000

    The plan is sound.

    """
}

test "short rows and long ones are mended in row order" {
  pans = cabinet("pans", 1200, [Front { ..pan_drawer, width: 1200 }])
  var kitchen = square_room([(:north, [pans, cabinet("pots", 1000), cabinet("trays", 808)])])
  (north, south) = (upper_row(:north, []), upper_row(:south, []))
  kitchen.rows.insert(0, Row { ..north, items: [cabinet("cups", 1200), cabinet("plates", 1795)] })
  kitchen.rows.push(Row { ..south, items: [cabinet("glasses", 1500), cabinet("jars", 1480)] })
  expect mending_text(kitchen, mend(kitchen)) == """
    The plan was unbuildable.

    Changes, in order:
    - Put a 5 mm filler at the right end of north upper.
        cures length: north upper adds up to 2995 mm, but has to fill 3000 mm
    - Shorten north base by 8 mm, and take that from pots.
        cures length: north base adds up to 3008 mm, but has to fill 3000 mm
        cures overlap: trays runs 8 mm into east wall
        cures overlap: north base (countertop) runs 8 mm into east wall
    - Put a 20 mm filler at the right end of south upper.
        cures length: south upper adds up to 2980 mm, but has to fill 3000 mm

    Rows as mended:
    - north upper: cups 1200, plates 1795, filler 5
    - north base: pans 1200, pots 992 (was 1000), trays 808
    - south upper: glasses 1500, jars 1480, filler 20

    The plan is sound.

    """
}

// It needs 30 mm on each of these sides, and its handle needs 50 mm on the hinge's.
fn reversible_fridge(sides: [Side]) -> Item {
  handle = Handle { width: 20, projection: 50, bottom: 1000, top: 1300, inset: 30 }
  fronts = [Front { opens: :door(Door { hinge: :left, reversible: true }), handle }]
  clearances = sides.map(side => Clearance { side, distance: 30 })
  :appliance(Appliance { name: "fridge", width: 600, top: 1800, fronts, clearances })
}

const larder: Item = :cabinet(Cabinet { name: "larder", width: 600, top: 2000 })

test "a fridge that needs space on its hinge's side gets an air gap, and isn't hung the other way" {
  expect report_of_mend([gap(30), reversible_fridge([:left]), larder, gap(1770)]) == """
    The plan was unbuildable.

    Changes, in order:
    - Leave a 20 mm gap left of fridge, and take that from the 1770 mm gap (item 4).
        cures blocked: fridge (door) hits west wall after 87°, but has to open 90°

    Rows as mended:
    - north base: gap 30, gap 20, fridge 600, larder 600, gap 1750

    The plan is sound.

    """
}

test "a fridge that needs as much on each side may be hung the other way" {
  items = [gap(30), reversible_fridge([:left, :right]), gap(30), larder, gap(1740)]
  expect full_report(square_room([(:north, items)])) == """
    The plan is unbuildable.

    Must be fixed:
    - blocked: fridge (door) hits west wall after 87°, but has to open 90°

    Suggestions, each tried on its own:
    - Hinge front 1 of fridge on the right. The plan is then sound.
        cures blocked: fridge (door) hits west wall after 87°, but has to open 90°
    - Leave a 20 mm gap left of fridge, and take that from larder. The plan is then sound.
        cures blocked: fridge (door) hits west wall after 87°, but has to open 90°

    """
}
