import ./plan { Cabinet, Fixture, Plan }
import ./samples { base_row, cabinet, gap, room_with, troubles, upper_row }

test "two rows can meet in a corner, but can't share it" {
  north = base_row(:north, [gap(3400), cabinet("corner", 600)])
  expect troubles(room_with([north, base_row(:east, [gap(600), cabinet("pots", 500)])])) == []
  expect troubles(room_with([north, base_row(:east, [gap(599), cabinet("pots", 500)])]))
    == ["overlap: pots runs 1 mm into corner"]
}

test "a wall cabinet overlaps only what reaches its height" {
  upper = upper_row(:north, [cabinet("cups", 600)])
  for (top, expected) in [(1400, 0), (1401, 1)] {
    larder = Cabinet { name: "larder", width: 600, top }
    expect troubles(room_with([base_row(:north, [:cabinet(larder)]), upper])).size == expected
  }
}

test "a cabinet has to fit under the ceiling and beside a fixture" {
  larder = Cabinet { name: "larder", width: 600, top: 2410 }
  pipe = Fixture { name: "pipe", x: 580, y: 0, width: 50, depth: 50 }
  expect troubles(Plan { ..room_with([base_row(:north, [:cabinet(larder)])]), fixtures: [pipe] })
    == ["overlap: larder runs 10 mm into ceiling", "overlap: larder runs 20 mm into pipe"]
}
