// Draws kitchens that have everything a plan can: oblong rooms, islands, wall cabinets, doorways,
// windows, fixtures and built-in appliances. They're a hundredth of the real size, so things often
// just touch or just miss, and a model can go through them a millimeter at a time.
import /src/kitchen { judge }
import /src/plan {
  Action, Appliance, Cabinet, Clearance, Compass, Countertop, Door, Doorway, Drawer, Filler,
  Fixture, Front, Gap, Guidelines, Handle, HingeSide, Island, Item, Landing, OpenTogether, Plan,
  Room, Row, Side, Waiver, Window, WorkArea,
}
import ./dice { Dice }

// None of them contradicts itself. Some are nearly bare, and some are crowded.
pub fn dollhouse(seed: Int) -> Plan {
  var dice = Dice(seed)
  room = Room { width: dice.between(22, 36), depth: dice.between(22, 36), height: 24 }
  bareness = dice.between(1, 4)
  var rows = List<Row>()
  for wall in Compass.all {
    length = if wall is :north | :south { room.width } else { room.depth }
    if dice.one_in(bareness) { rows.push(dice.filled(dice.base_row(:wall(wall)), length)) }
    if dice.one_in(2 * bareness) { rows.push(dice.filled(dice.upper_row(wall), length)) }
  }

  islands = if rows.is_empty() or dice.one_in(2 * bareness) { dice.between(1, 2) } else { 0 }
  for _ in 0..islands {
    (x, y) = (dice.between(9, room.width - 9), dice.between(9, room.depth - 9))
    island = Island { x, y, facing: dice.pick(Compass.all), length: dice.between(4, 11) }
    rows.push(dice.filled(dice.base_row(:island(island)), island.length))
  }

  fixtures = List.filled_by(dice.between(0, 2), _ => dice.fixture(room))
  Plan { room, guidelines: dice.guidelines(), rows, fixtures }
}

// Every third finding is waived, if it can be.
pub fn partly_waived(seed: Int) -> Plan {
  var kitchen = dollhouse(seed)
  for at, finding in judge(kitchen).findings {
    if at % 3 == 2 {
      kitchen.waivers.push(Waiver {
        rule: finding.rule,
        item: finding.subject.item,
        customer: "Al",
      })
    }
  }

  kitchen
}

// The kitchen once its room has lost up to 2 mm each way, so that most of its rows are too long.
pub fn plastered(take kitchen: Plan, seed: Int) -> Plan {
  (width, depth) = (kitchen.room.width - 1 - seed % 2, kitchen.room.depth - seed % 3)
  kitchen.room = Room { ..kitchen.room, width, depth }
  kitchen.fixtures.retain(each => each.x + each.width <= width and each.y + each.depth <= depth)
  kitchen
}

// A kitchen that has just one cupboard, with an appliance behind its fronts or level with them.
pub fn cupboard(seed: Int) -> Plan {
  var dice = Dice(seed)
  (left, bottom) = (dice.between(1, 6), dice.between(5, 10))
  (width, top) = (dice.between(2, 15 - left), dice.between(bottom + 1, 19))
  appliance = Appliance {
    name: "appliance",
    width: 12,
    bottom: dice.between(5, bottom),
    top: dice.between(top, 19),
    depth: dice.between(3, 6),
    fronts: [Front { ..dice.front(width, bottom, top), left, width, bottom, top }],
    clearances: [dice.clearance(5, 19)],
  }

  cabinet = Cabinet {
    name: "cupboard",
    width: 16,
    fronts: dice.grid(),
    built_in: [appliance],
    panel: 1,
  }

  room_around(cabinet, dice.pick(Compass.all))
}

// A kitchen that has just one cupboard, with an appliance that hangs under it or stands on it. A
// few reach a millimeter into it.
pub fn stack(seed: Int) -> Plan {
  var dice = Dice(seed)
  (height, inside) = (dice.between(2, 4), dice.pick([0, 0, 0, 1]))
  bottom = if dice.one_in(2) { 4 - height + inside } else { 20 - inside }
  appliance = Appliance {
    name: "appliance",
    width: dice.between(12, 16),
    bottom,
    top: bottom + height,
    depth: dice.between(2, 7),
    setback: dice.between(0, 1),
    fronts: dice.fronts(16, bottom, bottom + height),
    clearances: [dice.clearance(bottom, bottom + height)],
  }

  fronts: List<Front> = if dice.one_in(2) { dice.grid() } else { [] }
  cabinet = Cabinet { name: "cupboard", width: 16, fronts, built_in: [appliance], panel: 1 }
  room_around(cabinet, dice.pick(Compass.all))
}

fn room_around(cabinet: Cabinet, wall: Compass) -> Plan {
  items: List<Item> = [:gap(Gap { width: 22 }), :cabinet(cabinet), :gap(Gap { width: 22 })]
  Plan {
    room: Room { width: 60, depth: 60, height: 60 },
    guidelines: Guidelines { aisle: 0, passage: 0 },
    rows: [Row { name: "row", at: :wall(wall), bottom: 4, top: 20, depth: 6, items }],
  }
}

// A number for a field that's usually left out.
fn Dice.seldom(edit self, low: Int, high: Int) -> plan.Length? {
  if @one_in(4) { @between(low, high) } else { none }
}

fn Dice.guidelines(edit self) -> Guidelines {
  Guidelines {
    aisle: @between(0, 12),
    passage: @between(0, 8),
    headroom: @pick([14, 15, 20]),
    open_together: @pick(OpenTogether.all),
    countertop: WorkArea.all.map(beside => {
      one_side = @between(0, 8)
      Landing { beside, one_side, other_side: @between(0, one_side), within: @between(0, 3) }
    }),
    filler_widths: [1, 2],
  }
}

fn Dice.fixture(edit self, room: Room) -> Fixture {
  (width, depth, bottom) = (@between(1, 4), @between(1, 4), @pick([0, 0, 10, 11, 15, 20]))
  (x, y) = (@between(0, room.width - width), @between(0, room.depth - depth))
  Fixture { name: @name("fixture"), x, y, width, depth, bottom, top: @seldom(bottom + 1, 24) }
}

fn Dice.base_row(edit self, at: plan.Position) -> Row {
  surface = Countertop { thickness: @pick([1, 1, 2]), overhang: @between(0, 1) }
  Row {
    name: @name("base row"),
    at,
    bottom: @between(0, 1),
    top: @pick([8, 9, 9, 9]),
    depth: @between(5, 6),
    countertop: if @one_in(5) { none } else { surface },
    items: [],
  }
}

fn Dice.upper_row(edit self, wall: Compass) -> Row {
  (bottom, depth) = (@pick([10, 14, 14]), @between(3, 4))
  Row { name: @name("upper row"), at: :wall(wall), bottom, top: 21, depth, items: [] }
}

// A row on a wall mostly leaves the corner to the one before it. A few rows don't add up.
fn Dice.filled(edit self, take row: Row, length: Int) -> Row {
  var rest = length + if @one_in(20) { @pick([-1, 1]) } else { 0 }
  if row.at is :wall(_) and not @one_in(6) {
    row.items.push(:gap(Gap { width: @between(6, 9), covered: @one_in(3) }))
    rest -= row.items[0].width()
  }

  while rest > 0 {
    item = @item(row, min(rest, @between(3, 8)))
    rest -= item.width()
    row.items.push(item)
  }

  row
}

fn Dice.item(edit self, row: Row, width: Int) -> Item {
  match @between(if width < 3 { 8 } else { 0 }, 12) {
    0..=3 => :cabinet(@cabinet(row, width))
    4 | 5 => :appliance(@appliance(width, width, row.bottom, row.top))
    6 | 7 if row.bottom > 1 => :window(Window {
      name: @name("window"),
      width,
      bottom: 11,
      top: 20,
      fronts: @fronts(width, 11, 20),
    })
    6 => :doorway(Doorway { name: @name("doorway"), width, top: 20, fronts: @fronts(width, 0, 20) })
    8 => :filler(Filler { width: min(width, @between(1, 2)) })
    else => :gap(Gap { width: @between(1, width), covered: @one_in(2) })
  }
}

fn Dice.cabinet(edit self, row: Row, width: Int) -> Cabinet {
  bottom: plan.Distance? = if @one_in(6) { row.bottom + 1 } else { none }
  top: plan.Length? = if @one_in(4) { @pick([row.top - 1, row.top, row.top + 1, 21]) } else { none }
  (low, high) = (bottom else row.bottom, top else row.top)
  var built_in = List<Appliance>()
  if @one_in(4) {
    built_in.push(@appliance(width - @between(0, min(width - 1, 4)), width, low, high))
  }

  if @one_in(6) {
    hob = @appliance(width - @between(0, 2), width, high - 1, high + 1)
    built_in.push(Appliance { ..hob, bottom: high - 1, top: high + @between(1, 2), fronts: [] })
  }

  Cabinet {
    name: @name("cabinet"),
    width,
    min_width: match @names % 5 {  // It's not rolled, which would change every later roll.
      0 => 1
      1 => width - 1
      else => none
    },
    bottom,
    top,
    depth: @seldom(row.depth - 1, row.depth + 1),
    fronts: if built_in.is_empty() or @one_in(3) { @fronts(width, low, high) } else { [] },
    work_area: @work_area(),
    built_in,
    panel: @pick([1, 1, 1, 2]),
  }
}

// Its fronts are `face` wide, and it's from `low` to `high` unless it says otherwise.
fn Dice.appliance(edit self, width: Int, face: Int, low: Int, high: Int) -> Appliance {
  bottom: plan.Distance? = if @one_in(3) { max(low + @between(-1, 1), 0) } else { none }
  top = @seldom(max(high - 2, low + 2), high + 2)
  (from, to) = (bottom else low, top else high)
  Appliance {
    name: @name("appliance"),
    width,
    bottom,
    top,
    depth: @seldom(2, 7),
    setback: @pick([0, 0, 1]),
    covered: not @one_in(4),
    fronts: @fronts(face, from, to),
    clearances: List.filled_by(@between(0, 2), _ => @clearance(low, high)),
    work_area: @work_area(),
  }
}

fn Dice.clearance(edit self, low: Int, high: Int) -> Clearance {
  (side, distance) = (@pick(Side.all), @pick([0, 1, 1, 2, 3, 12]))
  if side is :above | :below or not @one_in(3) { return Clearance { side, distance } }
  if @one_in(2) { return Clearance { side, distance, top: high + 5 } }
  Clearance { side, distance, bottom: @between(low, high + 2), top: high + 5 }
}

fn Dice.work_area(edit self) -> WorkArea? {
  if @one_in(3) { @pick(WorkArea.all) } else { none }
}

// None, one, or two that are stacked or side by side.
fn Dice.fronts(edit self, width: Int, bottom: Int, top: Int) -> List<Front> {
  match @between(0, 4) {
    0 => []
    1 if top - bottom >= 2 => {
      split = @between(bottom + 1, top - 1)
      [
        Front { ..@front(width, bottom, split), top: split },
        Front { ..@front(width, split, top), bottom: split },
      ]
    }
    2 => {
      split = @between(1, width - 1)
      [
        Front { ..@front(split, bottom, top), width: split },
        Front { ..@front(width - split, bottom, top), left: split },
      ]
    }
    else => [@front(width, bottom, top)]
  }
}

// The cupboard's fronts, in one or two rows and columns. Some stop short of the next.
fn Dice.grid(edit self) -> List<Front> {
  columns: List<Int> = if @one_in(2) { [0, 16] } else { [0, @between(3, 13), 16] }
  rows: List<Int> = if @one_in(2) { [4, 20] } else { [4, @between(7, 17), 20] }
  var fronts = List<Front>()
  for column in 1..columns.size {
    for row in 1..rows.size {
      (left, bottom) = (columns[column - 1], rows[row - 1])
      (width, top) = (columns[column] - left - @pick([0, 0, 1]), rows[row] - @pick([0, 0, 1]))
      fronts.push(Front { ..@front(width, bottom, top), left, width, bottom, top })
    }
  }

  fronts
}

fn Dice.front(edit self, width: Int, bottom: Int, top: Int) -> Front {
  hinge = @pick(HingeSide.all.filter(each => each != :both or width >= 2))
  angle = @pick([60, 90, 90, 90, 110, 180])
  door = Door {
    hinge,
    angle,
    needs: if @one_in(4) { @between(1, angle) } else { none },
    reversible: if @one_in(2) { @one_in(2) } else { none },
  }

  drawer = Drawer { travel: @between(1, 6), box_top: @seldom(bottom + 1, top) }
  opens: Action = if @one_in(3) { :drawer(drawer) } else { :door(door) }
  if @one_in(3) { return Front { opens } }
  leaf = if hinge == :both { width / 2 } else { width }
  (grip, low) = (@between(1, leaf), @between(bottom, top - 1))
  handle = Handle {
    width: grip,
    projection: @between(1, 2),
    bottom: low,
    top: low + 1,
    inset: if @one_in(2) { @between(0, leaf - grip) } else { none },
  }

  Front { opens, handle }
}
