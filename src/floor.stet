// Finds where a person can walk to. A person is a square, and is located by its northwest corner.
// The floor is cut into cells at each place where the square starts or stops touching something,
// so the answer is exact, and its cost doesn't depend on the room's size.
part proofs/floor

import ./space { Block, Facing, Span }

pub type Floor {
  x_cuts: List<Int>,
  y_cuts: List<Int>,
  cells: List<Cell>,  // from west to east, and then from north to south
}
  claim are_rising(@x_cuts) and are_rising(@y_cuts)

type Cell = blocked | free | reached

// A rectangle of places for the square's northwest corner.
pub data Places { x: Span, y: Span }

// Walks a square from every free place in `start`. The heights of obstacles are ignored.
pub fn Floor.new(width: Int, depth: Int, size: Int, obstacles: [Block], start: Places) -> Floor {
  require size > 0

  claim result.keeps_clear(obstacles, size)

  taken = obstacles.map(obstacle => places_on(obstacle, size))
  x_cuts = cuts(taken.map(places => places.x), width - size + 1)
  y_cuts = cuts(taken.map(places => places.y), depth - size + 1)
  cells = List.filled((x_cuts.size - 1) * (y_cuts.size - 1), Cell.free)
  var floor = Floor { x_cuts, y_cuts, cells }
  for places in taken { floor.block(places) }

  floor.flood(floor.cells_with(start))
  floor
}

fn Floor.block(edit self, places: Places) {
  claim @blocks(places) and @still_blocks(old self)

  cells = @cells_with(places)
  for at, cell in cells {
    invariant every done in cells[..at] { @is_blocked(done) }

    @cells[cell] = :blocked
  }
}

// Whether the square can get to any of the places.
pub fn Floor.reaches(self, places: Places) -> Bool {
  claim if result { @is_open_at(places) }

  @cells_with(places).any(cell => @cells[cell] == :reached)
}

// Where the square overlaps the block.
pub fn places_on(block: Block, size: Int) -> Places {
  Places { x: touching(block.x, size), y: touching(block.y, size) }
}

// Where the square stands against a doorway's wall, within the doorway or covering all of it.
// `step` is the first millimeter of floor inside the doorway.
pub fn places_in_doorway(step: Block, facing: Facing, size: Int) -> Places {
  claim result.x.low < result.x.high and result.y.low < result.y.high
  claim every x: Int, y: Int {
    is_among(x, y, result) == is_in_doorway(x, y, size, step, facing)
  }

  match facing {
    :south => Places { x: lined_up(step.x, size), y: only(step.y.low) }
    :north => Places { x: lined_up(step.x, size), y: only(step.y.high - size) }
    :east => Places { x: only(step.x.low), y: lined_up(step.y, size) }
    :west => Places { x: only(step.x.high - size), y: lined_up(step.y, size) }
  }
}

pub spec fn is_among(x: Int, y: Int, places: Places) -> Bool {
  places.x.low <= x < places.x.high and places.y.low <= y < places.y.high
}

// Whether the square with this corner overlaps the block, as seen from above.
pub spec fn is_on(x: Int, y: Int, size: Int, block: Block) -> Bool {
  x < block.x.high and block.x.low < x + size and y < block.y.high and block.y.low < y + size
}

pub spec fn is_in_doorway(x: Int, y: Int, size: Int, step: Block, facing: Facing) -> Bool {
  match facing {
    :south => y == step.y.low and takes_up(x, size, step.x)
    :north => y + size == step.y.high and takes_up(x, size, step.x)
    :east => x == step.x.low and takes_up(y, size, step.y)
    :west => x + size == step.x.high and takes_up(y, size, step.y)
  }
}

// Whether the square takes up its own width of the opening, or all of a narrower one.
spec fn takes_up(at: Int, size: Int, opening: Span) -> Bool {
  min(at + size, opening.high) - max(at, opening.low) == min(size, opening.high - opening.low)
}

fn only(position: Int) -> Span { Span { low: position, high: position + 1 } }

// The positions at which a square is within the opening, or covers it.
fn lined_up(opening: Span, size: Int) -> Span {
  claim every at: Int {
    (result.low <= at < result.high) == takes_up(at, size, opening)
  }

  last = opening.high - size
  Span { low: min(opening.low, last), high: max(opening.low, last) + 1 }
}

// The positions at which a square overlaps the span.
fn touching(span: Span, size: Int) -> Span { Span { low: span.low - size + 1, high: span.high } }

// Where the cells begin and end, among the positions from 0 up to `end`.
fn cuts(spans: [Span], end: Int) -> List<Int> {
  claim are_rising(result)

  if end <= 0 { return [0] }  // The square doesn't fit in the room.
  var places: List<Int> = [0, end]
  for span in spans {
    for edge in [span.low, span.high] {
      if 0 < edge < end { places.push(edge) }
    }
  }

  places.sort()
  places.dedup()
  places
}

// The indexes of the cells on one axis that have any of these positions.
fn indexes(places: [Int], positions: Span) -> Span {
  proved require are_rising(places)
  claim every at: Int {
    (result.low <= at < result.high) == has_any(places, at, positions)
  }

  Span {
    low: places[1..].partition_point(end => end <= positions.low),
    high: places[..places.size - 1].partition_point(start => start < positions.high),
  }
}

fn Floor.columns(self) -> Int { @x_cuts.size - 1 }

fn Floor.cells_with(self, places: Places) -> List<Int> {
  claim every row: Int, column: Int {
    not @cell_has(row, column, places) or result.has(@index(row, column))
  }

  claim every cell in result { @is_cell_with(cell, places) }

  columns = indexes(@x_cuts, places.x)
  rows = indexes(@y_cuts, places.y)
  var cells = List<Int>()
  for row in rows.low..rows.high {
    invariant every cell in cells { @is_cell_with(cell, places) }

    for column in columns.low..columns.high {
      prove @cell_has(row, column, places) and @is_cell_with(@index(row, column), places)
      cells.push(row * @columns() + column)
    }
  }

  cells
}

fn Floor.flood(edit self, take waiting: List<Int>) {
  claim @still_blocks(old self)

  columns = @columns()
  while waiting.pop() is some(cell) {
    decreases (@cells.count(each => each == :free), waiting.size)

    if @cells[cell] != :free { continue }
    @cells[cell] = :reached
    if cell % columns > 0 { waiting.push(cell - 1) }
    if cell % columns < columns - 1 { waiting.push(cell + 1) }
    if cell >= columns { waiting.push(cell - columns) }
    if cell + columns < @cells.size { waiting.push(cell + columns) }
  }
}
