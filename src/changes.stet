// The small changes to a plan that may be suggested.
import ./plan { Appliance, Door, Filler, Front, HingeSide, Item, Length, Plan, Side }
import ./row_edits { Strip, insert_strip, keeps_least_width, keeps_least_widths, take_width }

pub type Change =
  | reverse_hinge(Reversal)
  | insert_filler(Strip)
  | leave_gap(Strip)
  | fill_out(Ending)
  | shorten(Cut)

// Hangs one of an item's fronts, counted from 0, on its other side. Its handle moves across with
// it.
pub data Reversal { item: Text, front: Size, hinge: HingeSide }

// A filler at the right end of a row that falls short of its wall.
pub data Ending { row: Size, width: Length }

// Takes the excess of a row that's too long from one of its items, counted from 0. All that's to
// the right of that moves left to close up.
pub data Cut { row: Size, width: Length, donor: Size }

// How wide the new filler or gap is, or how much is cut. A hinge counts as 0.
pub fn Change.width(self) -> Int {
  match self {
    :reverse_hinge(_) => 0
    :insert_filler(strip) | :leave_gap(strip) => strip.width
    :fill_out(ending) => ending.width
    :shorten(cut) => cut.width
  }
}

// Returns the changed plan. The change has to have been proposed for this plan.
pub fn Change.applied_to(self, take plan: Plan) -> Plan {
  // Only the row that's filled out or shortened adds up to anything else than it did.
  claim result.room == plan.room and result.rows.size == plan.rows.size
  claim every at in 0..plan.rows.size {
    result.rows[at].at == plan.rows[at].at
      and total_width(result.rows[at].items)
        == total_width(plan.rows[at].items) + added_to_row(self, at)
  }

  claim result.waivers == plan.waivers
  claim every at in 0..plan.rows.size {
    keeps_least_widths(plan.rows[at].items, result.rows[at].items)
  }

  var changed = plan
  match self {
    :reverse_hinge(reversal) => for edit row in changed.rows {
      for edit item in row.items { rehang_item(edit item, reversal) }
    }
    :insert_filler(strip) => insert_strip(edit changed.rows[strip.row].items, strip, :wood)
    :leave_gap(strip) => insert_strip(edit changed.rows[strip.row].items, strip, :air)
    :fill_out(ending) =>
      changed.rows[ending.row].items.push(:filler(Filler { width: ending.width }))
    :shorten(cut) => take_width(edit changed.rows[cut.row].items, cut.donor, cut.width)
  }

  changed
}

spec fn total_width(items: [Item]) -> Int { items.sum(item => Int(item.width())) }

spec fn added_to_row(change: Change, row: Size) -> Int {
  match change {
    :fill_out(ending) if ending.row == row => ending.width
    :shorten(cut) if cut.row == row => -cut.width
    else => 0
  }
}

// Where an item of the changed plan stood in its row before, or none if it's the new one.
pub fn Change.former_position(self, plan: Plan, row: Size, at: Size) -> Size? {
  match self {
    :insert_filler(strip) | :leave_gap(strip) if strip.row == row =>
      strip.former_positions(plan.rows[row].items)[at]
    :shorten(cut) if cut.row == row => {
      is_used_up = plan.rows[row].items[cut.donor].width() == cut.width
      if is_used_up and at >= cut.donor { at + 1 } else { at }
    }
    else => if at < plan.rows[row].items.size { at } else { none }
  }
}

fn rehang_item(edit item: Item, reversal: Reversal) {
  claim item.width() == (old item).width()
  claim if old item is :cabinet(_) { keeps_least_width(old item, item) }

  match edit item {
    :cabinet(cabinet) => {
      rehang(cabinet.name, edit cabinet.fronts, reversal)
      for edit appliance in cabinet.built_in {
        rehang(appliance.name, edit appliance.fronts, reversal)
      }
    }
    :appliance(appliance) => rehang(appliance.name, edit appliance.fronts, reversal)
    :doorway(doorway) => rehang(doorway.name, edit doorway.fronts, reversal)
    :window(window) => rehang(window.name, edit window.fronts, reversal)
    :filler(_) | :gap(_) => {}
  }
}

fn rehang(name: Str, edit fronts: List<Front>, reversal: Reversal) {
  if name != reversal.item { return }
  :door(door) = fronts[reversal.front].opens else panic("only a door is reversed")
  fronts[reversal.front].opens = :door(Door { ..door, hinge: reversal.hinge })
}

// Whether the name is the item's or a built-in appliance's, and no clearance could belong to just
// one side's hinge of that.
pub spec fn may_be_rehung(name: Text, item: Item) -> Bool {
  match item {
    :cabinet(cabinet) => cabinet.name == name
      or any appliance in cabinet.built_in { appliance.name == name and is_even(appliance) }
    :appliance(appliance) => appliance.name == name and is_even(appliance)
    else => item.name() == name
  }
}

spec fn is_even(appliance: Appliance) -> Bool {
  needs_no_more(appliance, :left, :right) and needs_no_more(appliance, :right, :left)
}

spec fn needs_no_more(appliance: Appliance, side: Side, than: Side) -> Bool {
  every one in appliance.clearances {
    one.side != side
      or one.distance == 0
      or any other in appliance.clearances { other.side == than and other.distance >= one.distance }
  }
}

// Every hinge of the item that can be reversed.
pub fn reversals(item: Item) -> List<Reversal> {
  claim every reversal in result { may_be_rehung(reversal.item, item) }

  match item {
    :cabinet(cabinet) => reversals_of(cabinet.name, cabinet.fronts, is_custom: true)
      + cabinet.built_in.flat_map(each => appliance_reversals(each))
    :appliance(appliance) => appliance_reversals(appliance)
    :doorway(doorway) => reversals_of(doorway.name, doorway.fronts)
    :window(window) => reversals_of(window.name, window.fronts)
    :filler(_) | :gap(_) => []
  }
}

// A plan doesn't say which clearance belongs to the hinge, so both sides have to need the same.
fn appliance_reversals(appliance: Appliance) -> List<Reversal> {
  if largest_clearance(appliance, :left) != largest_clearance(appliance, :right) { return [] }
  reversals_of(appliance.name, appliance.fronts)
}

fn largest_clearance(appliance: Appliance, side: Side) -> Int {
  appliance.clearances.filter(each => each.side == side).map(each => each.distance).max() else 0
}

// The carpenter can hang his own doors either way. Any other has to be marked as reversible.
fn reversals_of(item: Str, fronts: [Front], is_custom: Bool = false) -> List<Reversal> {
  var found = List<Reversal>()
  for at, front in fronts {
    :door(door) = front.opens else continue
    if door.hinge is :left | :right and (door.reversible else is_custom) {
      found.push(Reversal {
        item,
        front: at,
        hinge: if door.hinge == :left { :right } else { :left },
      })
    }
  }

  found
}
