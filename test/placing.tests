// Where the library puts each part, against the model.
import /src/layout { lay_out }
import /src/space { Block }
import ./dollhouses { dollhouse }
import ./model { Box, Model, differences, far }

fn box_of(block: Block) -> Box {
  (x, y, z) = (block.x, block.y, block.z)
  Box {
    low: [max(x.low, -far), max(y.low, -far), max(z.low, -far)],
    high: [min(x.high, far), min(y.high, far), min(z.high, far)],
  }
}

test "everything stands where it was entered, and nothing else is in the room" {
  for seed in 0..500 {
    kitchen = dollhouse(seed)
    placed = lay_out(kitchen).solids.map(each => "{each.part} {each.kind} {box_of(each.block)}")
    entered = Model(kitchen).things.map(each => "{each.part} {each.stuff} {each.box}")
    expect differences(placed, entered) == [] and placed.size == entered.size
  }
}
