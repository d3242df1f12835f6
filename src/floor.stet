// Finds where a person can walk to. A person is a square, and is located by its northwest corner.
// The floor is cut into cells at each place where the square starts or stops touching something,
// so the answer is exact, and its cost doesn't depend on the room's size.
import ./space { Block, Facing, Span }

pub type Floor {
  x_cuts: List<Int>,
  y_cuts: List<Int>,
  cells: List<Cell>,  // from west to east, and then from north to south
}

type Cell = blocked | free | reached

// A rectangle of places for the square's northwest corner.
pub data Places { x: Span, y: Span }

// Walks a square from every free place in `start`. The heights of obstacles are ignored.
pub fn Floor.new(width: Int, depth: Int, side: Int, obstacles: [Block], start: Places) -> Floor {
  require side > 0

  taken = obstacles.map(obstacle => places_on(obstacle, side))
  x_cuts = cuts(taken.map(places => places.x), width - side + 1)
  y_cuts = cuts(taken.map(places => places.y), depth - side + 1)
  cells = List.filled((x_cuts.size - 1) * (y_cuts.size - 1), Cell.free)
  var floor = Floor { x_cuts, y_cuts, cells }
  for places in taken {
    for cell in floor.cells_with(places) { floor.cells[cell] = :blocked }
  }

  floor.flood(floor.cells_with(start))
  floor
}

// Whether the square can get to any of the places.
pub fn Floor.reaches(self, places: Places) -> Bool {
  @cells_with(places).any(cell => @cells[cell] == :reached)
}

// Where the square overlaps the block.
pub fn places_on(block: Block, side: Int) -> Places {
  Places { x: touching(block.x, side), y: touching(block.y, side) }
}

// Where the square stands against a doorway's wall, within the doorway or covering all of it.
// `step` is the first millimeter of floor inside the doorway.
pub fn places_in_doorway(step: Block, facing: Facing, side: Int) -> Places {
  match facing {
    :south => Places { x: lined_up(step.x, side), y: only(step.y.low) }
    :north => Places { x: lined_up(step.x, side), y: only(step.y.high - side) }
    :east => Places { x: only(step.x.low), y: lined_up(step.y, side) }
    :west => Places { x: only(step.x.high - side), y: lined_up(step.y, side) }
  }
}

fn only(position: Int) -> Span { Span { low: position, high: position + 1 } }

// The positions at which a square is within the opening, or covers it.
fn lined_up(opening: Span, side: Int) -> Span {
  // Those are just where it takes up its own width of the opening, or all of a narrower one.
  claim every at: Int {
    (result.low <= at < result.high)
      == (min(at + side, opening.high) - max(at, opening.low)
        == min(side, opening.high - opening.low))
  }

  last = opening.high - side
  Span { low: min(opening.low, last), high: max(opening.low, last) + 1 }
}

// The positions at which a square overlaps the span.
fn touching(span: Span, side: Int) -> Span { Span { low: span.low - side + 1, high: span.high } }

// Where the cells begin and end, among the positions from 0 up to `end`.
fn cuts(spans: [Span], end: Int) -> List<Int> {
  if end <= 0 { return [0] }  // The square doesn't fit in the room.
  var places: List<Int> = [0, end]
  for span in spans {
    for edge in [span.low, span.high] {
      if 0 < edge < end { places.push(edge) }
    }
  }

  places.sort()
  places.dedup()
  places
}

// The indexes of the cells on one axis that have any of these positions.
fn indexes(places: [Int], positions: Span) -> Span {
  Span {
    low: places[1..].partition_point(end => end <= positions.low),
    high: places[..places.size - 1].partition_point(start => start < positions.high),
  }
}

fn Floor.columns(self) -> Int { @x_cuts.size - 1 }

fn Floor.cells_with(self, places: Places) -> List<Int> {
  columns = indexes(@x_cuts, places.x)
  rows = indexes(@y_cuts, places.y)
  var cells = List<Int>()
  for row in rows.low..rows.high {
    for column in columns.low..columns.high { cells.push(row * @columns() + column) }
  }

  cells
}

fn Floor.flood(edit self, take waiting: List<Int>) {
  columns = @columns()
  while waiting.pop() is some(cell) {
    if @cells[cell] != :free { continue }
    @cells[cell] = :reached
    if cell % columns > 0 { waiting.push(cell - 1) }
    if cell % columns < columns - 1 { waiting.push(cell + 1) }
    if cell >= columns { waiting.push(cell - columns) }
    if cell + columns < @cells.size { waiting.push(cell + columns) }
  }
}
