// Where the entered numbers put each part, as the claims state it.
part of layout

// A box as the carpenter measures it: along its row, out from the row's back, and up from the
// floor.
pub spec data Spot { left: Int, right: Int, back: Int, front: Int, bottom: Int, top: Int }

spec fn runs(span: Span, low: Int, high: Int) -> Bool { span.low == low and span.high == high }

// Someone who faces a row that looks south has the west on his left, and so on around the room.
pub spec fn is_at(block: Block, frame: Frame, spot: Spot) -> Bool {
  (x, y) = (frame.x, frame.y)
  runs(block.z, spot.bottom, spot.top) and match frame.facing {
    :south =>
      runs(block.x, x + spot.left, x + spot.right) and runs(block.y, y + spot.back, y + spot.front)
    :west =>
      runs(block.y, y + spot.left, y + spot.right) and runs(block.x, x - spot.front, x - spot.back)
    :north =>
      runs(block.x, x - spot.right, x - spot.left) and runs(block.y, y - spot.front, y - spot.back)
    :east =>
      runs(block.y, y - spot.right, y - spot.left) and runs(block.x, x + spot.back, x + spot.front)
  }
}

// Unless it's a countertop, it makes way for no appliance but its `guests`.
pub spec fn has_solid(
  layout: Layout,
  item: Str,
  kind: Kind,
  frame: Frame,
  spot: Spot,
  guests: [Appliance],
) -> Bool {
  any solid in layout.solids { is_solid(solid, item, kind, frame, spot, guests) }
}

spec fn is_solid(
  solid: Solid,
  item: Str,
  kind: Kind,
  frame: Frame,
  spot: Spot,
  guests: [Appliance],
) -> Bool {
  solid.part.item == item
    and solid.kind == kind
    and is_at(solid.block, frame, spot)
    and (kind == :countertop or every name in solid.let_in {
      any guest in guests { guest.name == name }
    })
}
