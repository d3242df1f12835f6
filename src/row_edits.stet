// Edits a row's items. It puts in a filler or an air gap, and takes width from an item that can
// spare it, which by itself shortens the row.
import ./plan { Cabinet, Filler, Gap, Item, Length, Side }

// A way along a row, and the side of an appliance that faces that way.
pub table Hand | side: Side {
  left         | :left
  right        | :right
}

pub fn Hand.opposite(self) -> Hand {
  if self == :left { :right } else { :left }
}

// A strip of wood is a filler, and one of air is a gap that the countertop doesn't cover.
pub type Filling = wood | air

// A strip on one side of a row's item. The donor gets narrower, and all that's between it and the
// strip moves along to make room. Positions are counted from 0.
pub data Strip { row: Size, item: Size, hand: Hand, width: Length, donor: Size }

// It goes in before the item that's at this position.
fn Strip.position(self) -> Int {
  if @hand == :left { @item } else { @item + 1 }
}

// Every cabinet is still there, has the least width that it had, and is at least that wide.
pub spec fn keeps_least_widths(before: [Item], after: [Item]) -> Bool {
  every item in before {
    item is not :cabinet(_) or any later in after { keeps_least_width(item, later) }
  }
}

pub spec fn keeps_least_width(before: Item, after: Item) -> Bool {
  before is :cabinet(was)
    and after is :cabinet(now)
    and now.name == was.name
    and least_of(now) == least_of(was)
    and now.width >= least_of(was)
}

spec fn least_of(cabinet: Cabinet) -> Int {
  if cabinet.min_width is some(least) { least } else { cabinet.width - cabinet.width / 2 }
}

pub fn insert_strip(edit items: List<Item>, strip: Strip, filling: Filling) {
  require strip.item < items.size, strip.donor < items.size
  require can_give(items[strip.donor], strip.width)

  // The row adds up to just what it did.
  claim items.sum(item => Int(item.width())) == (old items).sum(item => Int(item.width()))
  claim keeps_least_widths(old items, items)

  added: Item = match filling {
    :wood => :filler(Filler { width: strip.width })
    :air => :gap(Gap { width: strip.width, covered: false })
  }

  at = strip.position()
  moves_up = strip.donor < at and items[strip.donor].width() == strip.width
  take_width(edit items, strip.donor, strip.width)
  items.insert(if moves_up { at - 1 } else { at }, added)
}

// Narrows the donor, or removes it if it's used up.
pub fn take_width(edit items: List<Item>, donor: Size, width: Length) {
  require donor < items.size
  require can_give(items[donor], width)

  claim items.sum(item => Int(item.width())) == (old items).sum(item => Int(item.width())) - width
  claim keeps_least_widths(old items, items)

  rest = items[donor].width() - width
  if rest > 0 { set_width(edit items[donor], rest) } else { _ = items.remove(donor) }
}

// For each item of the row once the strip is in, its position in `items`. The strip has none.
pub fn Strip.former_positions(self, items: [Item]) -> List<Size?> {
  var positions = List<Size?>()
  for at in 0..items.size { positions.push(at) }
  positions.insert(@position(), none)
  if items[@donor].width() == @width { positions.retain(at => at != @donor) }
  positions
}

// A gap or a filler may be used up. A cabinet keeps its least width, and all its width if it
// houses an appliance.
fn can_give(item: Item, width: Length) -> Bool {
  match item {
    :gap(_) | :filler(_) => item.width() >= width
    :cabinet(cabinet) =>
      cabinet.built_in.is_empty() and cabinet.width - width >= cabinet.least_width()
    :appliance(_) | :doorway(_) | :window(_) => false
  }
}

fn set_width(edit item: Item, width: Length) {
  claim item.width() == width
  claim if old item is :cabinet(_) { keeps_least_width(old item, item) }

  match edit item {
    :gap(gap) => gap.width = width
    :filler(filler) => filler.width = width
    :cabinet(cabinet) => {
      // Otherwise the next change could take half of what's left.
      cabinet.min_width = cabinet.least_width()
      cabinet.width = width
    }
    :appliance(_) | :doorway(_) | :window(_) => panic("its width is fixed")
  }
}

// The positions of the items that could give up the width, nearest first, from `at` toward one end
// of the row. The search stops at a doorway or a window, since those can't be moved.
pub fn donors(items: [Item], at: Size, toward: Hand, width: Length) -> List<Size> {
  var found = List<Size>(), next = Int(at)
  while items.get(next) is some(item) and item is not :doorway(_) | :window(_) {
    decreases if toward == :right { items.size - next } else { next + 1 }

    if can_give(item, width) { found.push(next) }
    next += if toward == :right { 1 } else { -1 }
  }

  found
}
