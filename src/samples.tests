// Short ways to write the plans that the tests judge.
import ./kitchen { judge }
import ./plan { Cabinet, Compass, Countertop, Filler, Gap, Item, Length, Plan, Room, Row }
import ./report

// The room is 4 m from west to east, and 3 m from north to south.
pub fn room_with(rows: [Row]) -> Plan {
  Plan { room: Room { width: 4000, depth: 3000, height: 2400 }, rows: copy rows }
}

// A row of base cabinets that begins at the wall's left end. A gap fills the rest of the wall.
pub fn base_row(wall: Compass, items: [Item]) -> Row {
  rest = (if wall is :north | :south { 4000 } else { 3000 }) - items.sum(item => Int(item.width()))
  Row {
    name: "{wall.name} base",
    at: :wall(wall),
    top: 870,
    depth: 600,
    countertop: Countertop { thickness: 30, overhang: 20 },
    items: if rest > 0 { items + [gap(rest)] } else { copy items },
  }
}

pub fn upper_row(wall: Compass, items: [Item]) -> Row {
  name = "{wall.name} upper"
  Row { ..base_row(wall, items), name, bottom: 1400, top: 2100, depth: 350, countertop: none }
}

pub fn gap(width: Length) -> Item { :gap(Gap { width }) }
pub fn filler(width: Length) -> Item { :filler(Filler { width }) }

pub fn cabinet(name: Str, width: Length) -> Item { :cabinet(Cabinet { name, width }) }

// Each finding, as the carpenter would read it.
pub fn troubles(plan: Plan) -> List<Text> { judge(plan).findings.map(report.describe) }
