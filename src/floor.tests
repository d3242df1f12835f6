import random

fn draw(edit rng: random.Rng) -> Block {
  (x, y) = (rng.below(16) - 2, rng.below(14) - 2)
  Block {
    x: Span { low: x, high: x + 1 + rng.below(6) },
    y: Span { low: y, high: y + 1 + rng.below(6) },
    z: Span { low: 0, high: 1 },
  }
}

fn stands_on(x: Int, y: Int, size: Int, block: Block) -> Bool {
  x < block.x.high and block.x.low < x + size and y < block.y.high and block.y.low < y + size
}

// Walks a millimeter at a time, in a room that's 14 by 12.
fn walk(size: Int, obstacles: [Block], start: Block) -> Set<(Int, Int)> {
  var seen = Set<(Int, Int)>(), waiting = List<(Int, Int)>()
  for x in 0..14 {
    for y in 0..12 {
      if stands_on(x, y, size, start) { waiting.push((x, y)) }
    }
  }

  while waiting.pop() is some((x, y)) {
    if x < 0 or y < 0 or x + size > 14 or y + size > 12 or seen.has((x, y)) { continue }
    if obstacles.any(obstacle => stands_on(x, y, size, obstacle)) { continue }
    seen.add((x, y))
    waiting.extend([(x - 1, y), (x + 1, y), (x, y - 1), (x, y + 1)])
  }

  seen
}

test "the cells reach just what a walk by millimeters does" {
  var rng = random.new(1)
  for _ in 0..2000 {
    size = if rng.below(10) == 0 { 11 + rng.below(5) } else { 1 + rng.below(4) }
    var obstacles = List<Block>()
    for _ in 0..rng.below(9) { obstacles.push(draw(edit rng)) }
    start = draw(edit rng)
    floor = Floor(14, 12, size, obstacles, places_on(start, size))
    visited = walk(size, obstacles, start)
    for _ in 0..5 {
      goal = draw(edit rng)
      expect floor.reaches(places_on(goal, size))
        == visited.any(((x, y)) => stands_on(x, y, size, goal))
    }
  }
}
