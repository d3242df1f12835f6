import ./plan { Cabinet, Fixture, Handle, Plan }
import ./samples {
  appliance, bar, base_row, cabinet, corner, drawer, filler, gap, room_with, troubles, upper_row,
}

test "two rows can meet in a corner, but can't share it" {
  north = base_row(:north, [gap(3400), cabinet("corner", 600)])
  expect troubles(room_with([north, base_row(:east, [gap(600), cabinet("pots", 500)])])) == []
  expect troubles(room_with([north, base_row(:east, [gap(599), cabinet("pots", 500)])]))
    == ["overlap: pots runs 1 mm into corner"]
}

test "a wall cabinet overlaps only what reaches its height" {
  upper = upper_row(:north, [cabinet("cups", 600)])
  for (top, expected) in [(1400, 0), (1401, 1)] {
    larder = Cabinet { name: "larder", width: 600, top }
    expect troubles(room_with([base_row(:north, [:cabinet(larder)]), upper])).size == expected
  }
}

test "a cabinet has to fit under the ceiling and beside a fixture" {
  larder = Cabinet { name: "larder", width: 600, top: 2410 }
  pipe = Fixture { name: "pipe", x: 580, y: 0, width: 50, depth: 50 }
  expect troubles(Plan { ..room_with([base_row(:north, [:cabinet(larder)])]), fixtures: [pipe] })
    == ["overlap: larder runs 10 mm into ceiling", "overlap: larder runs 20 mm into pipe"]
}

fn warmer() -> plan.Item { appliance("warmer", 600, [drawer(700, 870, bar(780))]) }

test "a drawer hits a handle that's at its height, and passes below one that isn't" {
  expect troubles(corner([cabinet("pans", 600, [drawer(600, 781)])], warmer()))
    == ["blocked: pans (drawer) hits warmer (drawer handle) after 20 mm, but has to open 500 mm"]
  expect troubles(corner([cabinet("pans", 600, [drawer(600, 780)])], warmer())) == []
}

test "a filler as wide as the handle is deep lets the drawer by" {
  pans = cabinet("pans", 600, [drawer(600, 870)])
  expect troubles(corner([filler(49), pans], warmer())).size == 1
  expect troubles(corner([filler(50), pans], warmer())) == []
}

test "a drawer's handle needs room too, but only at its own height" {
  pans = room_with([base_row(:north, [cabinet("pans", 600, [drawer(100, 870, bar(780))])])])
  stool = Fixture { name: "stool", x: 0, y: 1120, width: 300, depth: 300, top: 781 }
  expect troubles(Plan { ..pans, fixtures: [stool] })
    == ["blocked: pans (drawer) hits stool after 470 mm, but has to open 500 mm"]
  expect troubles(Plan { ..pans, fixtures: [Fixture { ..stool, top: 780 }] }) == []
}
