// Draws kitchens of real size. They have fewer kinds of part than a dollhouse has.
import /src/plan {
  Action, Appliance, Cabinet, Clearance, Compass, Countertop, Degrees, Door, Drawer, Filler,
  Fixture, Front, Gap, Guidelines, Handle, HingeSide, Island, Item, Landing, Length, Plan, Room,
  Row, Side,
}
import ./dice { Dice }

// One in `drawer_odds` is a drawer.
fn Dice.door_or_drawer(
  edit self,
  hinges: [HingeSide],
  angles: [Degrees],
  drawer_odds: Int,
  reversible: Bool? = none,
) -> Action {
  door = Door { hinge: @pick(hinges), angle: @pick(angles), reversible }
  if @one_in(drawer_odds) { :drawer(Drawer { travel: 500 }) } else { :door(door) }
}

// Two or three rows, around the corners from the north wall. They all add up.
pub fn ordinary_kitchen(seed: Int) -> Plan {
  var dice = Dice(seed), rows = List<Row>()
  length = dice.between(2000, 3000)
  for turn in 0..dice.between(2, 3) {
    start = (if turn == 0 { 0 } else { 600 }) + dice.pick([1, 31, 61])
    var items: List<Item> = [:gap(Gap { width: start })], used = start
    while used + 600 < length - 600 {
      width = dice.between(300, 600)
      items.push(dice.ordinary_unit("unit {turn}.{items.size}", width))
      used += width
    }

    items.push(:gap(Gap { width: length - used, covered: true }))
    at = plan.Position.wall(Compass.all[turn])
    countertop = Countertop { thickness: 30, overhang: 20 }
    rows.push(Row { name: "row {turn}", at, top: 870, depth: 600, countertop, items })
  }

  guidelines = Guidelines {
    aisle: 1000,
    passage: 800,
    countertop: [Landing { beside: :hob, one_side: 500 }],
    filler_widths: [20, 50],
  }

  Plan { room: Room { width: length, depth: length, height: 2400 }, guidelines, rows }
}

fn Dice.ordinary_unit(edit self, name: Str, width: Length) -> Item {
  bottom = @between(100, 500)
  opens = @door_or_drawer(HingeSide.all, [110, 90, 90], drawer_odds: 3)
  fronts: List<Front> = [Front { opens, bottom, top: bottom + 300, handle: @handle_above(bottom) }]
  if not @one_in(4) { return :cabinet(Cabinet { name, width, fronts }) }
  clearance = Clearance { side: @pick(Side.all[..5]), distance: @pick([0, 10, 20]) }
  :appliance(Appliance { name, width, top: 860, fronts, clearances: [clearance], work_area: :hob })
}

// It's narrow enough for half of the narrowest cabinet.
fn Dice.handle_above(edit self, bottom: Int) -> Handle? {
  if @one_in(4) { return none }
  low = bottom + @between(0, 200)
  Handle { width: 100, projection: @between(10, 50), bottom: low, top: low + 20, inset: 20 }
}

const crowded_wall = 1800

// A small room, in which a filler is easily hidden behind a countertop or another filler.
pub fn crowded_kitchen(seed: Int) -> Plan {
  var dice = Dice(seed)
  north = dice.crowded_row(:north, 10)
  other = if dice.one_in(2) { dice.crowded_row(:east, 600) } else { dice.crowded_row(:south, 10) }
  pipe = Fixture { name: "pipe", x: dice.between(0, crowded_wall - 40), y: 0, width: 40, depth: 20 }
  Plan {
    room: Room { width: crowded_wall, depth: crowded_wall, height: 2400 },
    guidelines: Guidelines {
      aisle: 700,
      passage: 0,
      open_together: :nothing,
      filler_widths: [20, 50],
    },
    rows: [north, other],
    fixtures: [pipe],
  }
}

fn Dice.crowded_row(edit self, wall: Compass, start: Int) -> Row {
  var items: List<Item> = [:gap(Gap { width: start, covered: @one_in(2) })], used = start
  while used + 400 < crowded_wall and items.size < 9 {
    items.push(match @between(0, 5) {
      0 | 1 => :filler(Filler { width: 10 * @between(0, 5) + items.size })
      2 => :gap(Gap { width: @pick([20, 60]) })
      else => @crowded_unit("{wall.name} {items.size}")
    })

    used += items[items.size - 1].width()
  }

  // Some rows are short, by an amount that a filler can make up.
  rest = crowded_wall - used - @pick([0, 0, 0, 50])
  if rest > 0 { items.push(:gap(Gap { width: rest, covered: @one_in(2) })) }
  countertop: Countertop? = if @one_in(4) { none } else { Countertop { thickness: 30 } }
  Row { name: wall.name, at: :wall(wall), top: 870, depth: 600, countertop, items }
}

fn Dice.crowded_unit(edit self, name: Str) -> Item {
  (width, top) = (@pick([100, 300, 400]), @pick([870, 870, 900, 1800]))
  var fronts = List<Front>()
  if not @one_in(3) {
    handle = Handle { width: 20, projection: @pick([10, 40]), bottom: 700, top: 720, inset: 9 }
    opens = @door_or_drawer([:left, :right], [90, 120, 180], drawer_odds: 4, reversible: true)
    fronts.push(Front { opens, handle })
  }

  if not @one_in(3) { return :cabinet(Cabinet { name, width, top, fronts }) }
  clearance = Clearance { side: @pick([Side.left, Side.right]), distance: @pick([20, 50, 150]) }
  :appliance(Appliance { name, width, top, fronts, clearances: [clearance] })
}

// A countertop that ends at a larder, and something near there that's at the countertop's height.
pub fn larder_kitchen(seed: Int) -> Plan {
  var dice = Dice(seed)
  (bottom, reach) = (dice.pick([860, 875, 900]), dice.pick([10, 20, 45, 60]))
  larder = Cabinet { name: "larder", width: 400, top: 2100, depth: dice.pick([400, 550, 600, 650]) }

  filler = dice.pick([0, 0, 11])
  var items: List<Item> = [
    :gap(Gap { width: 800 - filler, covered: true }),
    :cabinet(larder),
    :gap(Gap { width: 600 }),
  ]
  if filler > 0 { items.insert(1, :filler(Filler { width: filler })) }
  countertop = Countertop { thickness: 30, overhang: dice.pick([0, 20]) }
  north = Row { name: "north", at: :wall(:north), top: 870, depth: 600, countertop, items }

  // Whichever it is, its east end is `reach` past the larder's side.
  door = Door { hinge: :left, angle: 120, needs: dice.pick([20, 45, 90]) }
  front = Front {
    opens: if dice.one_in(2) { :drawer(Drawer { travel: 500 }) } else { :door(door) },
    bottom,
  }

  var oven = Appliance { name: "oven", width: 500, fronts: [front] }
  var fixtures = List<Fixture>()
  match dice.between(0, 3) {
    0 => fixtures.push(Fixture {
      name: "rail",
      x: 500,
      y: 0,
      width: 300 + reach,
      depth: 9,
      bottom,
      top: 950,
    })
    1 => oven.clearances.push(Clearance { side: :front, distance: 700, bottom })
    else => {}
  }

  // A filler really gets the larder off this pipe, and so is suggested whatever else it does.
  if dice.one_in(2) {
    fixtures.push(Fixture { name: "pipe", x: 800, y: 0, width: 10, depth: 10, bottom: 1500 })
  }

  at = Island { x: 800 + reach, y: dice.pick([1400, 1550, 1700]), facing: :north, length: 500 }
  island = Row { name: "island", at: :island(at), top: 1000, depth: 500, items: [:appliance(oven)] }
  kitchen = crowded_kitchen(seed)
  Plan { ..kitchen, rows: [north, island], fixtures }
}
