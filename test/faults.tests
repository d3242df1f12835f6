// Overlaps, clearances, and doors and drawers that hit something, against the model.
import /src/findings { Part, Rule }
import /src/kitchen { judge }
import /src/layout { lay_out }
import /src/plan { Plan }
import ./dollhouses { cupboard, dollhouse, stack }
import ./model { Box, Leaf, Model, Spot, Thing, Troubles, Unit, differences }

const kitchens = 2000

fn trouble(rule: Rule, subject: Part, other: Str) -> Text {
  if rule == :overlap {
    "{min(subject.item, Text(other))} overlaps {max(subject.item, Text(other))}"
  } else {
    "{rule.name}: {subject.item} ({subject.detail}) and {other}"
  }
}

fn reported(kitchen: Plan, rules: [Rule]) -> List<Text> {
  var troubles = Troubles()
  for finding in judge(kitchen).findings.filter(each => rules.has(each.rule)) {
    other = finding.other else panic("these rules are about two things")
    troubles.note(trouble(finding.rule, finding.subject, other.item), finding.shortfall())
  }

  troubles.lines()
}

fn is_housing(thing: Thing, unit: Unit) -> Bool {
  unit.housing is some((cabinet, _)) and thing.part == Part { item: cabinet.name }
}

// Whether it's the appliance's cabinet, or a countertop that the appliance is let into.
fn holds_appliance(model: Model, thing: Thing, unit: Unit) -> Bool {
  if thing.stuff != :countertop or unit.housing is none { return is_housing(thing, unit) }
  surface = unit.countertop() else return false
  tops = model.things.filter(each => {
    each.stuff == :countertop
      and (each.box.low[2], each.box.high[2]) == (surface.bottom, surface.top)
  })

  unit.spot.top >= surface.top and tops.any(top => {
    top.part == thing.part
      and tops.any(own => own.part.item == unit.row.name and own.box.depth_in(top.box) >= 0)
  })
}

fn boards_around(unit: Unit) -> List<Thing> {
  (cabinet, outer) = unit.housing else return []
  (inner, thickness) = (unit.spot, cabinet.panel)
  var boards: List<Spot> = [
    Spot { ..outer, right: outer.left + thickness },
    Spot { ..outer, left: outer.right - thickness },
  ]

  if inner.top < outer.top { boards.push(Spot { ..outer, bottom: outer.top - thickness }) }
  if inner.bottom > outer.bottom { boards.push(Spot { ..outer, top: outer.bottom + thickness }) }

  boards.map(spot => Thing {
    part: Part { item: cabinet.name },
    stuff: :body,
    box: unit.site.box(spot),
  })
}

fn is_hob(unit: Unit) -> Bool {
  unit.item is :appliance(appliance)
    and appliance.fronts.is_empty()
    and unit.countertop() is some(surface)
    and unit.spot.bottom < surface.top <= unit.spot.top
}

fn shares_height_with_housing(unit: Unit) -> Bool {
  unit.housing is some((_, outer)) and unit.spot.bottom < outer.top and unit.spot.top > outer.bottom
}

fn has_to_fit(unit: Unit) -> Bool { shares_height_with_housing(unit) and not is_hob(unit) }

// The doors and drawers of the cabinet that the appliance is built into.
fn leaves_around(model: Model, unit: Unit) -> List<Leaf> {
  (cabinet, _) = unit.housing else return []
  model.leaves.filter(leaf => leaf.part.item == cabinet.name)
}

// The shut boxes of that cabinet's drawers.
fn boxes_around(model: Model, unit: Unit) -> List<Thing> {
  leaves_around(model, unit).filter_map(leaf => {
    :drawer(drawer) = leaf.front.opens else return none
    (back, top) = (max(leaf.panel.front - drawer.travel, 0), drawer.box_top else leaf.panel.top)
    spot = Spot { ..leaf.panel, back, top }
    Thing { part: leaf.part, stuff: :body, box: leaf.site.box(spot) }
  })
}

// A shut front lies over what's level with it.
fn shut_over(leaf: Leaf, inner: Spot) -> Thing {
  box = leaf.site.box(leaf.panel)
  over = leaf.site.box(leaf.panel.layer(:front, 0))
  Thing {
    part: leaf.part,
    stuff: :body,
    box: if box.meets(leaf.site.box(inner)) { over } else { box },
  }
}

// The cabinet's doors that stand open while this front of its appliance is opened.
fn opened_first(model: Model, unit: Unit, leaf: Leaf) -> List<Leaf> {
  inner = leaf.panel
  ahead =
    leaf.site.box(Spot { ..inner, back: inner.front, front: (unit.housing?.1 else inner).front })
  doors = leaves_around(model, unit)
    .filter(each => each.hinge is not none and each.site.box(each.panel).meets(ahead))
  for height in inner.bottom..inner.top {
    level = doors.map(each => each.panel).filter(panel => panel.bottom <= height < panel.top)
    if level.all(panel => panel.left > inner.left)
        or level.all(panel => panel.right < inner.right) {
      return []
    }
  }

  doors.filter(each => each.front.opens is :door(door) and (door.needs else door.angle) >= 90)
}

// Where a door's panel or handle is at a right angle.
fn at_right_angle(leaf: Leaf, part: Spot) -> Thing {
  (panel, face) = (leaf.panel, leaf.panel.front)
  (near, out) = (part.back - face, part.front - face)
  spot = match leaf.hinge {
    some(:left) => Spot {
      ..part,
      left: panel.left - out,
      right: panel.left - near,
      back: face + part.left - panel.left,
      front: face + part.right - panel.left,
    }
    some(:right) => Spot {
      ..part,
      left: panel.right + near,
      right: panel.right + out,
      back: face + panel.right - part.right,
      front: face + panel.right - part.left,
    }
    some(:bottom) => Spot {
      ..part,
      bottom: panel.bottom - out,
      top: panel.bottom - near,
      back: face + part.bottom - panel.bottom,
      front: face + part.top - panel.bottom,
    }
    some(:top) => Spot {
      ..part,
      bottom: panel.top + near,
      top: panel.top + out,
      back: face + panel.top - part.top,
      front: face + panel.top - part.bottom,
    }
    else => panic("it's one leaf of a door")
  }

  Thing { part: leaf.part, stuff: :body, box: leaf.site.box(spot) }
}

fn moving_parts(leaf: Leaf) -> List<Spot> {
  if leaf.handle is some(handle) { [leaf.panel, handle] } else { [leaf.panel] }
}

// What's in the way of a built-in appliance's front, of its own cabinet.
fn housing_around(model: Model, unit: Unit, leaf: Leaf) -> List<Thing> {
  open = opened_first(model, unit, leaf)
  fronts = leaves_around(model, unit).flat_map(each => if open.has(each) {
    moving_parts(each).map(part => at_right_angle(each, part))
  } else {
    [shut_over(each, leaf.panel)]
  })

  if has_to_fit(unit) { fronts + boards_around(unit) } else { fronts }
}

fn overlaps(model: Model) -> List<Text> {
  var troubles = Troubles()
  built_in = model.units.filter(unit => unit.housing is not none)
  for at, a in model.things {
    for b in model.things[..at].filter(each => each.box.meets(a.box)) {
      if a.stuff == b.stuff and a.stuff is :building | :countertop { continue }
      is_meant = built_in.any(unit => {
        (a.part.item == unit.name() and holds_appliance(model, b, unit))
          or (b.part.item == unit.name() and holds_appliance(model, a, unit))
      })

      if not is_meant {
        troubles.note(trouble(:overlap, a.part, b.part.item), a.box.depth_in(b.box))
      }
    }
  }

  for unit in built_in {
    inside = boxes_around(model, unit) + if has_to_fit(unit) { boards_around(unit) } else { [] }
    for thing in inside.filter(each => each.box.meets(unit.box())) {
      troubles.note(trouble(:overlap, thing.part, unit.name()), thing.box.depth_in(unit.box()))
    }
  }

  troubles.lines()
}

fn missing_clearances(model: Model) -> List<Text> {
  var troubles = Troubles()
  for unit in model.units {
    :appliance(appliance) = unit.item else continue
    others = model.things.filter(thing => {
      thing.part.item != appliance.name and not holds_appliance(model, thing, unit)
    })

    shut = leaves_around(model, unit).map(leaf => shut_over(leaf, unit.spot))
    for clearance in appliance.clearances {
      (bottom, top) = (clearance.bottom else unit.spot.bottom, clearance.top else unit.spot.top)
      (from, subject) = (
        Spot { ..unit.spot, bottom, top },
        Part { item: appliance.name, detail: clearance.side.name },
      )
      for thing in others + boards_around(unit) + shut + boxes_around(model, unit) {
        free = unit.site.steps_to(thing.box, from, clearance.side, clearance.distance) else continue
        troubles.note(trouble(:clearance, subject, thing.part.item), clearance.distance - free)
      }
    }
  }

  troubles.lines()
}

// A rectangle as seen along a hinge: from the hinge toward the opening edge, and out from the face.
data Outline { near: F64, far: F64, back: F64, front: F64 }

// The box in the door's own terms, or none if it's past either end of the part along the hinge.
fn outline(leaf: Leaf, part: Spot, box: Box) -> Outline? {
  site = leaf.site
  ends = [box.low, box.high].map(point => (point[0] - site.x, point[1] - site.y))
  along = ends.map(((x, y)) => x * site.dy - y * site.dx).sorted()
  out = ends.map(((x, y)) => x * site.dx + y * site.dy - leaf.panel.front).sorted()
  (bottom, top) = (box.low[2], box.high[2])
  is_level = part.bottom < top and bottom < part.top
  is_abreast = part.left < along[1] and along[0] < part.right
  (near, far) = match leaf.hinge {
    some(:left) if is_level => (along[0] - leaf.panel.left, along[1] - leaf.panel.left)
    some(:right) if is_level => (leaf.panel.right - along[1], leaf.panel.right - along[0])
    some(:bottom) if is_abreast => (bottom - leaf.panel.bottom, top - leaf.panel.bottom)
    some(:top) if is_abreast => (leaf.panel.top - top, leaf.panel.top - bottom)
    else => return none
  }

  Outline { near: F64(near), far: F64(far), back: F64(out[0]), front: F64(out[1]) }
}

// Whether the other lies wholly to one side of this outline, once it's been turned by the angle.
fn Outline.is_clear_of(self, other: Outline, cos: F64, sin: F64) -> Bool {
  (u, v) = ((other.near + other.far) / 2.0, (other.back + other.front) / 2.0)
  (du, dv) = (other.far - u, other.front - v)
  (x, y) = (u * cos - v * sin, u * sin + v * cos)
  dx = du * cos.abs() + dv * sin.abs() - 0.000_01
  dy = du * sin.abs() + dv * cos.abs() - 0.000_01
  x + dx <= @near or @far <= x - dx or y + dy <= @back or @front <= y - dy
}

// Turns the part a tenth of a degree at a time, and returns the whole degrees that were free.
fn free_turn(leaf: Leaf, part: Spot, box: Box, angle: Int) -> Int? {
  obstacle = try outline(leaf, part, box)
  shut = outline(leaf, part, leaf.site.box(part)) else panic("a part is abreast of itself")
  moving = Outline { ..shut, back: 0.0 }
  distance_u = max(max(obstacle.near, -obstacle.far), 0.0)
  distance_v = max(max(obstacle.back, -obstacle.front), 0.0)
  if distance_u.hypot(distance_v) >= moving.far.hypot(moving.front) { return none }
  for tenths in 1..=10 * angle {
    turn = (F64(tenths) / 10.0).to_radians()
    (cos, sin) = (turn.cos(), turn.sin())
    if not obstacle.is_clear_of(moving, cos, sin) and not moving.is_clear_of(obstacle, cos, -sin) {
      return (tenths - 1) / 10
    }
  }

  none
}

fn contacts(model: Model) -> List<Text> {
  var troubles = Troubles()
  for leaf in model.leaves {
    unit = model.units.first_where(each => each.name() == leaf.part.item) else panic("its item")
    (needs, extent) = match leaf.front.opens {
      :drawer(drawer) => (Int(drawer.travel), Int(drawer.travel))
      :door(door) => (Int(door.needs else min(door.angle, 90)), Int(door.angle))
    }

    moved = ([leaf] + opened_first(model, unit, leaf)).map(each => Part {
      ..each.part,
      detail: "{each.part.detail} handle",
    })

    // A cabinet is hollow only to an appliance that's in it.
    var obstacles = model.things.filter(thing => not moved.has(thing.part))
    if shares_height_with_housing(unit) {
      obstacles.retain(thing => not is_housing(thing, unit))
      obstacles += housing_around(model, unit, leaf)
    }

    for thing in obstacles {
      free = moving_parts(leaf)
          .filter_map(part => if leaf.hinge is none {
            leaf.site.steps_to(thing.box, part, :front, extent)
          } else {
            free_turn(leaf, part, thing.box, extent)
          })
          .min()
        else continue

      (rule, needed) = if free < needs { (Rule.blocked, needs) } else { (Rule.knock, extent) }
      troubles.note(trouble(rule, leaf.part, thing.part.item), needed - free)
    }
  }

  troubles.lines()
}

// Expects the same troubles, each to the same degree, and enough of them to mean something.
fn compare(rules: [Rule], draw: fn(Int) -> Plan, model: fn(Model) -> List<Text>) {
  var troubled = 0
  for seed in 0..kitchens {
    kitchen = draw(seed)
    expected = model(Model(kitchen))
    expect differences(reported(kitchen, rules), expected).map(line => "kitchen {seed}: {line}")
      == []
    if not expected.is_empty() { troubled += 1 }
  }

  expect kitchens / 10 <= troubled <= kitchens - kitchens / 10
}

test "overlaps are just those that the entered numbers give" {
  compare([:overlap], dollhouse, overlaps)
}

test "no covered appliance ends within its countertop's thickness unreported, built in or not" {
  var standing = 0, built_in = 0
  for seed in 0..kitchens {
    kitchen = dollhouse(seed)
    for unit in Model(kitchen).units {
      :appliance(appliance) = unit.item else continue
      countertop = unit.row.countertop else continue
      is_covered = match unit.housing {
        some((_, outer)) => outer.top <= unit.row.top
        none => appliance.covered
      }

      if not is_covered or not (0 < unit.spot.top - unit.row.top < countertop.thickness) {
        continue
      }

      expect judge(kitchen).findings.any(each => {
        each.rule == :overlap and each.names(appliance.name) and each.names(unit.row.name)
      })

      if unit.housing is none { standing += 1 } else { built_in += 1 }
    }
  }

  expect standing >= 20 and built_in >= 20
}

test "missing clearances are just those that the entered numbers give" {
  compare([:clearance], dollhouse, missing_clearances)
}

test "doors and drawers stop just where the entered numbers say" {
  compare([:blocked, :knock], dollhouse, contacts)
}

test "an appliance in a cupboard meets the doors that hide it open, and all else shut" {
  compare([:blocked, :knock], cupboard, contacts)
}

test "an appliance in a cupboard overlaps, and is too near, just the boxes that the numbers give" {
  compare([:overlap], cupboard, overlaps)
  compare([:clearance], cupboard, missing_clearances)
}

test "an appliance that's above or below its cabinet opens against it as against any other" {
  compare([:blocked, :knock], stack, contacts)
}

test "the clearances of such an appliance are still measured to its cabinet's boards and fronts" {
  compare([:clearance], stack, missing_clearances)
}

// Whether two paths cross is the library's own answer here, since sweep.tests checks that.
test "an appliance's front clashes with every front that it crosses, but for those opened first" {
  var clashes = 0, excused = 0
  for seed in 0..kitchens {
    model = Model(cupboard(seed))
    unit = model.units.first_where(each => each.housing is not none) else panic("the appliance")
    movers = lay_out(model.plan).movers
    var expected = List<Text>()
    for at, leaf in model.leaves {
      if leaf.part.item != unit.name() { continue }
      (inner, open) = (movers[at], opened_first(model, unit, leaf).map(each => each.part))
      for outer in movers.filter(each => each.part.item != unit.name()) {
        crosses = outer.sweeps.any(one => {
          inner.sweeps.any(other => one.crosses(outer.opening.needs, other, inner.opening.needs))
        })

        if crosses and open.has(outer.part) { excused += 1 }
        if crosses and not open.has(outer.part) { expected.push("{seed}: {outer.part}") }
      }
    }

    actual = judge(model.plan).findings
      .filter(
        each => each.rule == :clash
          and each.subject.item != unit.name()
          and each.other?.item == unit.name()
      )
      .map(each => "{seed}: {each.subject}")
    expect differences(actual, expected) == []
    clashes += actual.size
  }

  expect clashes >= 200 and excused >= 200
}
