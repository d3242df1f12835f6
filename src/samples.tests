// Short ways to write the plans that the tests judge.
import ./advice { Suggestion, suggest }
import ./kitchen { judge }
import ./plan {
  Appliance, Cabinet, Compass, Countertop, Door, Drawer, Filler, Front, Gap, Guidelines, Handle,
  HingeSide, Item, Length, Plan, Room, Row,
}
import ./report

// These ask for as little as they can, so that a test sees only the findings that it's about.
pub const lenient = Guidelines { aisle: 0, passage: 0, filler_widths: [], open_together: :nothing }

// The room is 4 m from west to east, and 3 m from north to south.
pub fn room_with(rows: [Row]) -> Plan {
  Plan {
    room: Room { width: 4000, depth: 3000, height: 2400 },
    guidelines: lenient,
    rows: copy rows,
  }
}

// A row of base cabinets that begins at the wall's left end. A gap fills the rest of the wall.
pub fn base_row(wall: Compass, items: [Item]) -> Row {
  rest = (if wall is :north | :south { 4000 } else { 3000 }) - items.sum(item => Int(item.width()))
  Row {
    name: "{wall.name} base",
    at: :wall(wall),
    top: 870,
    depth: 600,
    countertop: Countertop { thickness: 30, overhang: 20 },
    items: if rest > 0 { items + [gap(rest)] } else { copy items },
  }
}

pub fn upper_row(wall: Compass, items: [Item]) -> Row {
  name = "{wall.name} upper"
  Row { ..base_row(wall, items), name, bottom: 1400, top: 2100, depth: 350, countertop: none }
}

pub fn gap(width: Length) -> Item { :gap(Gap { width }) }
pub fn filler(width: Length) -> Item { :filler(Filler { width }) }

pub fn cabinet(name: Str, width: Length, fronts: [Front] = []) -> Item {
  :cabinet(Cabinet { name, width, fronts: copy fronts })
}

pub fn appliance(name: Str, width: Length, fronts: [Front] = []) -> Item {
  :appliance(Appliance { name, width, fronts: copy fronts })
}

pub fn drawer(bottom: plan.Distance, top: Length, handle: Handle? = none) -> Front {
  Front { opens: :drawer(Drawer { travel: 500 }), bottom, top, handle }
}

pub const pan_drawer =
  drawer(100, 400, Handle { width: 128, projection: 32, bottom: 340, top: 352 })

pub fn door(hinge: HingeSide, handle: Handle? = none, angle: plan.Degrees = 90) -> Front {
  Front { opens: :door(Door { hinge, angle }), handle }
}

// A knob that's 20 mm square, 30 mm from the opening edge, and sticks out 30 mm.
pub fn knob(bottom: plan.Distance) -> Handle {
  Handle { width: 20, projection: 30, bottom, top: bottom + 20, inset: 30 }
}

// A bar that's 560 mm wide and 20 mm high, and sticks out 50 mm.
pub fn bar(bottom: plan.Distance) -> Handle {
  Handle { width: 560, projection: 50, bottom, top: bottom + 20 }
}

// Two rows that meet in the northwest corner, with nothing between the corner and each first item.
pub fn corner(north: [Item], west: Item) -> Plan {
  room_with([
    base_row(:north, [cabinet("corner", 600)] + north),
    base_row(:west, [gap(2400 - west.width()), west]),
  ])
}

pub fn with_width(take kitchen: Plan, width: Length) -> Plan {
  kitchen.room.width = width
  kitchen
}

// Each finding, as the carpenter would read it.
pub fn troubles(plan: Plan) -> List<Text> { judge(plan).findings.map(report.describe) }

// A room that's 3 m square, with a carpenter's usual guidelines. Each row's items are as given.
pub fn square_room(rows: [(Compass, List<Item>)]) -> Plan {
  Plan {
    room: Room { width: 3000, depth: 3000, height: 2400 },
    guidelines: Guidelines { aisle: 1000, passage: 800 },
    rows: rows.map(((wall, items)) => Row { ..base_row(wall, []), items }),
  }
}

pub fn suggestions_for(plan: Plan) -> List<Suggestion> { suggest(plan, judge(plan)) }

// Each suggestion in words, with the verdict that it leads to.
pub fn advice_for(plan: Plan) -> List<Text> {
  suggestions_for(plan)
    .map(each => "{report.describe_change(each.change, plan)}: {each.verdict.name}")
}

// All that the command would print.
pub fn full_report(plan: Plan) -> Text {
  judgment = judge(plan)
  report.report_text(plan, judgment, suggest(plan, judgment))
}
