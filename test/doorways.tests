// Doorways in tiny rooms, against a model that works by millimeters from the entered numbers.
import random
import /src/kitchen { judge }
import /src/plan { Cabinet, Compass, Doorway, Gap, Guidelines, Item, Plan, Room, Row }

const room = Room { width: 14, depth: 12, height: 2400 }

// A rectangle of floor that's against a wall, and begins `left` from that wall's left end.
data Patch { wall: Compass, left: Int, width: Int, depth: Int }

fn wall_length(wall: Compass) -> Int {
  if wall is :north | :south { room.width } else { room.depth }
}

fn any_patch(edit rng: random.Rng, widest: Int, deepest: Int) -> Patch {
  (wall, width) = (Compass.all[rng.below(4)], 1 + rng.below(widest))
  Patch {
    wall,
    left: rng.below(wall_length(wall) - width + 1),
    width,
    depth: 1 + rng.below(deepest),
  }
}

// Each square millimeter of it.
fn Patch.points(self) -> List<(Int, Int)> {
  var points = List<(Int, Int)>()
  for along in @left..@left + @width {
    for out in 0..@depth {
      points.push(match @wall {
        :north => (along, out)
        :east => (room.width - 1 - out, along)
        :south => (room.width - 1 - along, room.depth - 1 - out)
        :west => (out, room.depth - 1 - along)
      })
    }
  }

  points
}

// A row that holds just this item.
fn Patch.row(self, name: Str, item: Item) -> Row {
  rest = wall_length(@wall) - @left - @width
  var items: List<Item> = [item]
  if @left > 0 { items.insert(0, :gap(Gap { width: @left })) }
  if rest > 0 { items.push(:gap(Gap { width: rest })) }
  Row { name: "row of {name}", at: :wall(@wall), top: 870, depth: @depth, items }
}

fn plan_of(doorways: [Patch], cabinets: [Patch], passage: Int) -> Plan {
  var rows = List<Row>()
  for at, patch in doorways {
    name = "doorway {at}"
    rows.push(patch.row(name, :doorway(Doorway { name, width: patch.width, top: 2000 })))
  }

  for at, patch in cabinets {
    name = "cabinet {at}"
    rows.push(patch.row(name, :cabinet(Cabinet { name, width: patch.width })))
  }

  Plan { room, guidelines: Guidelines { aisle: 0, passage }, rows }
}

// The northwest corner of each square that's against the doorway's wall, and is within the doorway
// or covers it.
fn squares_in(doorway: Patch, size: Int) -> List<(Int, Int)> {
  var corners = List<(Int, Int)>()
  for left in 0..=wall_length(doorway.wall) - size {
    is_within = doorway.left <= left and left + size <= doorway.left + doorway.width
    covers = left <= doorway.left and doorway.left + doorway.width <= left + size
    if is_within or covers {
      square = Patch { wall: doorway.wall, left, width: size, depth: size }
      corners.push(square.points().min() else panic("a square has a corner"))
    }
  }

  corners
}

fn walk(take waiting: List<(Int, Int)>, size: Int, taken: [(Int, Int)]) -> Set<(Int, Int)> {
  var seen = Set<(Int, Int)>()
  while waiting.pop() is some((x, y)) {
    if x < 0 or y < 0 or x + size > room.width or y + size > room.depth { continue }
    if seen.has((x, y)) or taken.any(((u, v)) => x <= u < x + size and y <= v < y + size) {
      continue
    }

    seen.add((x, y))
    waiting.extend([(x - 1, y), (x + 1, y), (x, y - 1), (x, y + 1)])
  }

  seen
}

test "a doorway is passed just when the square can walk there and stand in it" {
  var rng = random.new(5), verdicts = Set<Text>()
  for _ in 0..2000 {
    doorways = List.filled_by(1 + rng.below(3), _ => any_patch(edit rng, 8, 1))
    cabinets = List.filled_by(rng.below(4), _ => any_patch(edit rng, 4, 8))
    (size, taken) = (1 + rng.below(6), cabinets.flat_map(cabinet => cabinet.points()))
    judgment = judge(plan_of(doorways, cabinets, size))
    verdicts.add(judgment.verdict.name)

    // Whatever the rule is, a sound plan leaves enough of each doorway.
    for doorway in doorways {
      left_free = doorway.points().count(point => not taken.has(point))
      expect judgment.verdict != :sound or left_free >= min(size, doorway.width)
    }

    reached = walk(squares_in(doorways[0], size), size, taken)
    for at, doorway in doorways {
      is_reported = judgment.findings.any(
        finding => finding.rule == :passage and finding.subject.item == "doorway {at}"
      )
      expect is_reported != squares_in(doorway, size).any(corner => reached.has(corner))
    }
  }

  expect verdicts.size == 3
}
