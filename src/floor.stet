// Finds where a person can walk to. A person is a square, and is located by its northwest corner.
// The floor is cut into cells at each place where the square starts or stops touching something,
// so the answer is exact, and its cost doesn't depend on the room's size.
import ./space { Block, Span }

pub type Floor {
  side: Int,
  x_cuts: List<Int>,
  y_cuts: List<Int>,
  cells: List<Cell>,  // from west to east, and then from north to south
}

type Cell = blocked | free | reached

// Walks a square from everywhere that it overlaps `start`. The heights of blocks are ignored.
pub fn Floor.new(width: Int, depth: Int, side: Int, obstacles: [Block], start: Block) -> Floor {
  require side > 0

  edges = obstacles + [start]
  x_cuts = cuts(edges.map(block => touching(block.x, side)), width - side + 1)
  y_cuts = cuts(edges.map(block => touching(block.y, side)), depth - side + 1)
  cells = List.filled((x_cuts.size - 1) * (y_cuts.size - 1), Cell.free)
  var floor = Floor { side, x_cuts, y_cuts, cells }
  for obstacle in obstacles {
    for cell in floor.cells_touching(obstacle) { floor.cells[cell] = :blocked }
  }

  floor.flood(floor.cells_touching(start))
  floor
}

// Whether the square can get to somewhere that it overlaps the block.
pub fn Floor.reaches(self, block: Block) -> Bool {
  @cells_touching(block).any(cell => @cells[cell] == :reached)
}

// The positions at which a square overlaps the span.
fn touching(span: Span, side: Int) -> Span { Span { low: span.low - side + 1, high: span.high } }

// Where the cells begin and end, among the positions from 0 up to `end`.
fn cuts(spans: [Span], end: Int) -> List<Int> {
  if end <= 0 { return [0] }  // The square doesn't fit in the room.
  var places: List<Int> = [0, end]
  for span in spans {
    for edge in [span.low, span.high] {
      if 0 < edge < end { places.push(edge) }
    }
  }

  places.sort()
  places.dedup()
  places
}

// The indexes of the cells on one axis that have any of these positions.
fn indexes(places: [Int], positions: Span) -> Span {
  Span {
    low: places[1..].partition_point(end => end <= positions.low),
    high: places[..places.size - 1].partition_point(start => start < positions.high),
  }
}

fn Floor.columns(self) -> Int { @x_cuts.size - 1 }

fn Floor.cells_touching(self, block: Block) -> List<Int> {
  columns = indexes(@x_cuts, touching(block.x, @side))
  rows = indexes(@y_cuts, touching(block.y, @side))
  var cells = List<Int>()
  for row in rows.low..rows.high {
    for column in columns.low..columns.high { cells.push(row * @columns() + column) }
  }

  cells
}

fn Floor.flood(edit self, take waiting: List<Int>) {
  columns = @columns()
  while waiting.pop() is some(cell) {
    if @cells[cell] != :free { continue }
    @cells[cell] = :reached
    if cell % columns > 0 { waiting.push(cell - 1) }
    if cell % columns < columns - 1 { waiting.push(cell + 1) }
    if cell >= columns { waiting.push(cell - columns) }
    if cell + columns < @cells.size { waiting.push(cell + columns) }
  }
}
