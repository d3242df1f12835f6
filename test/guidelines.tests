// Aisles, passages and countertops, against a model that goes a millimeter at a time.
import /src/findings { Finding, Rule }
import /src/kitchen { judge }
import /src/plan { Plan, Row, WorkArea }
import ./dollhouses { dollhouse }
import ./model { Box, Model, Spot, Thing, Unit, differences }

const kitchens = 1000

fn reported(kitchen: Plan, rule: Rule) -> List<Finding> {
  judge(kitchen).findings.filter(finding => finding.rule == rule)
}

// What a person uses, as wide as its fronts and as deep as it and its countertop are.
fn used_spot(model: Model, unit: Unit) -> Spot? {
  is_used = match unit.item {
    :cabinet(it) =>
      not it.fronts.is_empty() or not it.built_in.is_empty() or it.work_area is not none
    :appliance(_) => unit.housing is none
    else => false
  }

  if not is_used { return none }
  names = unit.item.names()
  panels = model.leaves.filter(leaf => names.has(leaf.part.item)).map(leaf => leaf.panel)
  var bodies = model.units.filter(each => names.has(each.name())).map(each => each.spot)
  if unit.countertop() is some(top) { bodies.push(top) }
  Spot {
    ..unit.spot,
    left: panels.map(panel => panel.left).min() else unit.spot.left,
    right: panels.map(panel => panel.right).max() else unit.spot.right,
    back: try bodies.map(body => body.back).min(),
    front: try bodies.map(body => body.front).max(),
  }
}

fn is_mostly_under(box: Box, height: Int) -> Bool { height - box.low[2] > box.high[2] - height }

// Each unit that's used from the floor before it, and the middle half of it, up to the headroom.
fn stances(model: Model) -> List<(Unit, Spot)> {
  used = model.units.filter_map(unit => (unit, try used_spot(model, unit)))
  underneath = used.map(((unit, _)) => unit.box())
    + model.things.filter(thing => thing.stuff == :countertop).map(thing => thing.box)
  used.filter_map(((unit, spot)) => {
    below = unit.site.box(Spot { ..spot, back: unit.spot.back, front: unit.spot.front, bottom: 0 })
    if underneath.any(box => box.meets(below) and is_mostly_under(box, spot.bottom)) { return none }
    (quarter, top) = ((spot.right - spot.left) / 4, model.plan.guidelines.headroom)
    (unit, Spot { ..spot, left: spot.left + quarter, right: spot.right - quarter, bottom: 0, top })
  })
}

fn obstacles(model: Model) -> List<Thing> { model.things.filter(thing => thing.stuff != :handle) }

test "an aisle is reported to each boundary that narrows it, with its width and what's across it" {
  var narrow = 0, wide = 0, twice = 0
  for seed in 0..kitchens {
    model = Model(dollhouse(seed))
    (aisle, findings) = (model.plan.guidelines.aisle, reported(model.plan, :aisle))
    var expected = List<Text>()
    for (unit, stance) in stances(model) {
      ahead = obstacles(model).filter_map(thing => {
        (try unit.site.steps_to(thing.box, stance, :front, aisle), thing.part)
      })

      var nearest = Map<Text, Int>()
      for (free, part) in ahead {
        boundary = model.boundary_of(part.item)
        nearest[boundary] = min(nearest.get(boundary) else free, free)
      }

      for boundary, free in nearest {
        expected.push("{seed}: {unit.name()} has {free} of {aisle} to {boundary}")
      }

      for finding in findings.filter(each => each.subject.item == unit.name()) {
        expect finding.other is some(other) and ahead.has((finding.measure?.found else -1, other))
      }

      if nearest.is_empty() { wide += 1 } else { narrow += 1 }
      if nearest.size > 1 { twice += 1 }
    }

    actual = findings.map(
      each => "{measured(seed, each)} to {model.boundary_of(each.other?.item else "")}"
    )
    expect differences(actual, expected) == [] and actual.size == expected.size
  }

  expect narrow >= 500 and wide >= 500 and twice >= 50
}

// Stands each cabinet and appliance of the base rows right on the floor.
fn without_plinths(take kitchen: Plan) -> Plan {
  for edit row in kitchen.rows {
    if not is_base(row) { continue }
    row.bottom = 0
    for edit item in row.items {
      match edit item {
        :cabinet(it) => it.bottom = none
        :appliance(it) => it.bottom = none
        else => {}
      }
    }
  }

  kitchen
}

fn is_base(row: Row) -> Bool { row.bottom <= 1 }

fn base_aisles(kitchen: Plan) -> List<Finding> {
  names = kitchen.rows.filter(is_base).flat_map(row => row.items.flat_map(item => item.names()))
  reported(kitchen, :aisle).filter(finding => names.has(finding.subject.item))
}

test "a plinth never hides a narrow aisle" {
  var on_plinths = 0
  for seed in 0..kitchens {
    kitchen = dollhouse(seed)
    (raised, lowered) = (base_aisles(kitchen), base_aisles(without_plinths(kitchen)))
    expect differences(
      raised.map(each => measured(seed, each)),
      lowered.map(each => measured(seed, each)),
    ) == []
    on_plinths += Model(kitchen).units.count(unit => {
      unit.spot.bottom > 0 and raised.any(finding => finding.subject.item == unit.name())
    })
  }

  expect on_plinths >= 300
}

fn measured(seed: Int, finding: Finding) -> Text {
  measure = finding.measure else panic("these rules have measures")
  subject = "{finding.subject.item} {finding.subject.detail}"
  "{seed}: {subject.trim()} has {measure.found} of {measure.needed}"
}

// Someone who stands with this northwest corner.
fn person(model: Model, x: Int, y: Int) -> Box {
  (size, headroom) = (model.plan.guidelines.passage, model.plan.guidelines.headroom)
  Box { low: [x, y, 0], high: [x + size, y + size, headroom] }
}

// Each doorway and then each unit, with the corners at which a person has got to it.
fn goals(model: Model) -> List<(Text, List<(Int, Int)>)> {
  size = model.plan.guidelines.passage
  var found = List<(Text, List<(Int, Int)>)>()
  for unit in model.units.filter(each => each.item is :doorway(_)) {
    (a, b) = (unit.spot.left, unit.spot.right - size)
    corners = List.filled_by((a - b).abs() + 1, step => {
      left = min(a, b) + step
      square = unit.site.box(Spot { ..unit.spot, left, right: left + size, back: 0, front: size })
      (square.low[0], square.low[1])
    })

    found.push((unit.name(), corners))
  }

  for (unit, stance) in stances(model) {
    before = unit.site.box(Spot { ..stance, back: stance.front, front: stance.front + size })
    var corners = List<(Int, Int)>()
    for x in before.low[0] - size..=before.high[0] {
      for y in before.low[1] - size..=before.high[1] {
        if person(model, x, y).meets(before) { corners.push((x, y)) }
      }
    }

    found.push((unit.name(), corners))
  }

  found
}

fn walk(model: Model, take waiting: List<(Int, Int)>) -> Set<(Int, Int)> {
  in_the_way = obstacles(model)
  var seen = Set<(Int, Int)>()
  while waiting.pop() is some((x, y)) {
    square = person(model, x, y)
    if seen.has((x, y)) or in_the_way.any(thing => thing.box.meets(square)) { continue }
    seen.add((x, y))
    waiting.extend([(x - 1, y), (x + 1, y), (x, y - 1), (x, y + 1)])
  }

  seen
}

test "a passage is reported just when a walk by millimeters doesn't get there" {
  var cut_off = 0, reached = 0
  for seed in 0..kitchens / 2 {
    model = Model(dollhouse(seed))
    var expected = List<Text>()
    places = goals(model)
    if model.plan.guidelines.passage > 0 and places.first() is some((start, corners)) {
      seen = walk(model, corners)
      for (name, wanted) in places {
        if wanted.any(corner => seen.has(corner)) {
          reached += 1
        } else {
          cut_off += 1
          expected.push("{seed}: {start} to {name}")
        }
      }
    }

    actual = reported(model.plan, :passage)
      .map(each => "{seed}: {each.other?.item else each.subject.item} to {each.subject.item}")
    expect differences(actual, expected) == []
  }

  expect cut_off >= 300 and reached >= 300
}

fn work_area(unit: Unit) -> WorkArea? {
  match unit.item {
    :cabinet(cabinet) => cabinet.work_area
    :appliance(appliance) => appliance.work_area
    else => none
  }
}

fn is_let_in(unit: Unit) -> Bool {
  unit.housing is not none
    and unit.countertop() is some(surface)
    and unit.spot.bottom < surface.top <= unit.spot.top
}

// The longest free run of countertop that begins no more than `within` from that side.
fn free_countertop(model: Model, unit: Unit, side: plan.Side, within: Int) -> Int {
  middle = unit.spot.back + (unit.spot.front - unit.spot.back) / 2
  line = Spot { ..unit.spot, back: middle, front: middle + 1, bottom: 0, top: 100 }
  whole_line = unit.site.box(Spot { ..line, left: -100, right: 100 })
  on_line = model.things.filter(thing => thing.box.meets(whole_line))
  tops = on_line.filter(thing => thing.stuff == :countertop).map(thing => thing.box)
  surfaces = tops.map(top => Box {
    low: [top.low[0], top.low[1], top.high[2]],
    high: [top.high[0], top.high[1], top.high[2] + 1],
  })

  standing = on_line.filter(thing => {
    thing.stuff != :countertop and surfaces.any(surface => surface.meets(thing.box))
  })

  sunk = model.units.filter(each => work_area(each) is some(:sink | :hob))
    + model.units.filter(each => is_let_in(each) and tops.any(top => top.meets(each.box())))
  taken = standing.map(thing => thing.box) + sunk.map(each => each.box())
  var longest = 0
  for start in 0..=within {
    var end = start
    loop {
      cell = unit.site.box(line.layer(side, end))
      if not tops.any(box => box.meets(cell)) or taken.any(box => box.meets(cell)) { break }
      end += 1
    }

    longest = max(longest, end - start)
  }

  longest
}

test "a countertop is reported just when it's short, with its length" {
  var short = 0, long = 0
  for seed in 0..kitchens {
    model = Model(dollhouse(seed))
    var expected = List<Text>()
    for unit in model.units {
      for landing in model.plan.guidelines.countertop {
        if work_area(unit) != landing.beside { continue }
        free = [plan.Side.left, :right]
          .map(side => free_countertop(model, unit, side, landing.within))
          .sorted()
        for (side, found, needed) in [
          ("shorter", free[0], landing.other_side),
          ("longer", free[1], landing.one_side),
        ] {
          if found < needed {
            short += 1
            expected.push("{seed}: {unit.name()} {side} side has {found} of {needed}")
          } else if needed > 0 {
            long += 1
          }
        }
      }
    }

    expect differences(
      reported(model.plan, :countertop).map(each => measured(seed, each)),
      expected,
    ) == []
  }

  expect short >= 300 and long >= 300
}
