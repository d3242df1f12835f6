// Why a place that the square gets to is one where it stands clear of everything.
part of floor

spec fn are_rising(cuts: [Int]) -> Bool {
  cuts.size > 0 and every a in 0..cuts.size {
    every b in 0..a { cuts[b] < cuts[a] }
  }
}

spec fn has_any(cuts: [Int], at: Int, positions: Span) -> Bool {
  0 <= at < cuts.size - 1 and cuts[at] < positions.high and positions.low < cuts[at + 1]
}

spec fn Floor.cell_has(self, row: Int, column: Int, places: Places) -> Bool {
  has_any(@y_cuts, row, places.y) and has_any(@x_cuts, column, places.x)
}

spec fn Floor.index(self, row: Int, column: Int) -> Int { row * (@x_cuts.size - 1) + column }

spec fn Floor.is_cell_with(self, cell: Int, places: Places) -> Bool {
  any row: Int, column: Int {
    @cell_has(row, column, places) and cell == @index(row, column)
  }
}

spec fn Floor.is_blocked(self, cell: Int) -> Bool {
  0 <= cell < @cells.size and @cells[cell] == :blocked
}

spec fn Floor.blocks(self, places: Places) -> Bool {
  every row: Int, column: Int {
    not @cell_has(row, column, places) or @is_blocked(@index(row, column))
  }
}

spec fn Floor.still_blocks(self, before: Floor) -> Bool {
  @x_cuts == before.x_cuts
    and @y_cuts == before.y_cuts
    and @cells.size == before.cells.size
    and every cell in 0..@cells.size { before.cells[cell] != :blocked or @cells[cell] == :blocked }
}

spec fn are_places_on(places: Places, block: Block, size: Int) -> Bool {
  places.x.low == block.x.low - size + 1
    and places.x.high == block.x.high
    and places.y.low == block.y.low - size + 1
    and places.y.high == block.y.high
}

pub spec fn Floor.keeps_clear(self, obstacles: [Block], size: Int) -> Bool {
  every obstacle in obstacles {
    any places: Places { are_places_on(places, obstacle, size) and @blocks(places) }
  }
}

pub spec fn Floor.is_open_at(self, places: Places) -> Bool {
  any row: Int, column: Int {
    @cell_has(row, column, places) and not @is_blocked(@index(row, column))
  }
}

// The witness is the first of the places that lies in the open cell.
pub proof fn open_places_are_clear(floor: Floor, places: Places, obstacles: [Block], size: Int) {
  require floor.keeps_clear(obstacles, size), floor.is_open_at(places)
  require places.x.low < places.x.high, places.y.low < places.y.high
  claim has_clear_place(places, obstacles, size)

  prove every row: Int, column: Int {
    if floor.cell_has(row, column, places) and not floor.is_blocked(floor.index(row, column)) {
      has_clear_place(places, obstacles, size)
    }
  } by {
    spec x = max(floor.x_cuts[column], places.x.low)
    spec y = max(floor.y_cuts[row], places.y.low)
    prove every taken: Places {
      not is_among(x, y, taken) or floor.cell_has(row, column, taken)
    }
  }
}

pub spec fn is_clear_place(x: Int, y: Int, obstacles: [Block], size: Int) -> Bool {
  every obstacle in obstacles { not is_on(x, y, size, obstacle) }
}

pub spec fn has_clear_place(places: Places, obstacles: [Block], size: Int) -> Bool {
  any x: Int, y: Int {
    is_among(x, y, places) and is_clear_place(x, y, obstacles, size)
  }
}
