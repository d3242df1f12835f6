import /test/dollhouses { dollhouse, plastered }
import ./plan { Appliance, Cabinet, Clearance, Door, Fixture, Front, Guidelines, Waiver }
import ./report
import ./samples {
  advice_for, appliance, bar, base_row, cabinet, corner, door, drawer, filler, full_report, gap,
  knob, lenient, room_with, square_room, upper_row,
}

test "a door that hits the wall is hung on its other side" {
  pots = room_with([base_row(:north, [cabinet("pots", 600, [door(:left, knob(700))])])])
  expect advice_for(pots) == ["Hinge front 1 of pots on the right: sound"]
}

test "a hinge isn't reversed if the door would only hit something else" {
  pots = room_with([base_row(:north, [cabinet("pots", 600, [door(:left, knob(700))])])])
  pier = Fixture { name: "pier", x: 620, y: 0, width: 300, depth: 1500 }
  expect advice_for(Plan { ..pots, fixtures: [pier] }) == []
}

test "an appliance's door is reversed only if it's marked as reversible" {
  reversible: Bool? = each(none, false, true)
  front = Front { opens: :door(Door { hinge: :left, reversible }), handle: knob(700) }
  expect advice_for(room_with([base_row(:north, [appliance("fridge", 600, [front])])]))
    == if reversible == true { ["Hinge front 1 of fridge on the right: sound"] } else { [] }
}

test "a cure for a fault may break a guideline, and says so" {
  row = base_row(:north, [
    cabinet("pots", 600, [door(:left, knob(700))]),
    cabinet("pans", 600, [door(:left)]),
  ])

  strict = Plan {
    ..room_with([row]),
    guidelines: Guidelines { ..lenient, open_together: :everything },
  }

  [suggestion] = suggest(strict, judge(strict)) else panic("one suggestion")
  expect suggestion.verdict == :awkward
  expect suggestion.cures.map(each => each.rule) == [:blocked]
  expect suggestion.causes.map(each => each.rule) == [:clash]
  expect full_report(strict)
    .ends_with("    causes clash: pots (door) and pans (door) can't both be open\n")
}

test "nothing is suggested for what the customer has waived" {
  knocking = room_with([base_row(:north, [cabinet("pots", 600, [door(:left, angle: 110)])])])
  expect advice_for(knocking) == ["Hinge front 1 of pots on the right: sound"]
  expect advice_for(Plan {
    ..knocking,
    waivers: [Waiver { rule: :knock, item: "pots", customer: "Al" }],
  }) == []
}

fn with_fillers(kitchen_plan: Plan) -> Plan {
  Plan {
    ..kitchen_plan,
    guidelines: Guidelines { ..kitchen_plan.guidelines, filler_widths: [80, 20, 50, 40] },
  }
}

fn oven() -> plan.Item {
  appliance("oven", 600, [Front { ..door(:bottom, bar(780)), bottom: 270 }])
}

test "the narrowest filler that gets the drawer past the oven's handle is suggested" {
  expect advice_for(with_fillers(corner([cabinet("pans", 600, [drawer(700, 870)])], oven())))
    == ["Put a 50 mm filler left of pans, and take that from the 2800 mm gap (item 3): sound"]
}

test "with no gap to take from, the nearest cabinet whose handle still fits is narrowed" {
  north = [
    cabinet("pans", 600, [drawer(700, 870, bar(800))]),
    appliance("washer", 600),
    cabinet("rest", 2200),
  ]

  // Each bar is in the way of the other front, so it takes both fillers to make the plan sound.
  expect advice_for(with_fillers(corner(north, oven()))) == [
    "Put a 50 mm filler left of pans, and take that from rest: unbuildable",
    "Put a 50 mm filler right of oven, and take that from the 1800 mm gap (item 1): unbuildable",
  ]
}

test "a filler never moves a doorway or narrows an appliance" {
  hall: plan.Item = :doorway(plan.Doorway { name: "hall", width: 800, top: 2000 })
  fridge = appliance("fridge", 600, [door(:left, knob(700))])
  expect advice_for(with_fillers(room_with([base_row(:north, [fridge, hall])]))) == []
  expect advice_for(with_fillers(room_with([base_row(:north, [fridge, gap(40), hall])])))
    == ["Put a 40 mm filler left of fridge, and take that from the 40 mm gap (item 2): sound"]
}

test "a filler goes on the right too, and may use up a gap" {
  fridge = appliance("fridge", 600, [door(:right, knob(700))])
  tight = with_fillers(room_with([base_row(:north, [appliance("washer", 3360), gap(40), fridge])]))
  [suggestion] = suggest(tight, judge(tight)) else panic("one suggestion")
  expect suggestion.change.applied_to(tight).rows[0].items
    == [appliance("washer", 3360), fridge, filler(40)]
}

// The fridge's knob needs a 40 mm filler, which only the pots can give.
fn fridge_beside(pots: Cabinet) -> Plan {
  fridge = appliance("fridge", 600, [door(:left, knob(700))])
  washer = appliance("washer", 3400 - pots.width)
  with_fillers(room_with([base_row(:north, [fridge, :cabinet(pots), washer])]))
}

test "a cabinet keeps its min_width, or else half its width, rounded up" {
  pots = Cabinet { name: "pots", width: 600 }
  for (donor, count) in [
    (Cabinet { ..pots, min_width: 560 }, 1),
    (Cabinet { ..pots, min_width: 561 }, 0),
    (Cabinet { ..pots, width: 80 }, 1),
    (Cabinet { ..pots, width: 79 }, 0),
    (Cabinet { ..pots, width: 41, min_width: 1 }, 1),
    (Cabinet { ..pots, min_width: 1, built_in: [Appliance { name: "oven", width: 100 }] }, 0),
  ] {
    expect advice_for(fridge_beside(donor)).size == count
  }
}

test "a narrowed cabinet keeps the least width that it was entered with" {
  kitchen = fridge_beside(Cabinet { name: "pots", width: 601 })
  [suggestion] = suggest(kitchen, judge(kitchen)) else panic("one suggestion")
  expect suggestion.change.applied_to(kitchen).rows[0].items[2]
    == :cabinet(Cabinet { name: "pots", width: 561, min_width: 301 })
}

test "a row is filled out or shortened only by as much as a filler can be" {
  for (width, count) in [(3919, 0), (3920, 1), (4000, 0), (4001, 1), (4080, 1), (4081, 0)] {
    row = plan.Row { ..base_row(:north, []), items: [gap(width)] }
    expect advice_for(with_fillers(room_with([row]))).size == count
  }
}

// An appliance that needs 50 mm on each of these sides.
fn airy(name: Str, top: Length, sides: [plan.Side]) -> plan.Item {
  clearances = sides.map(side => Clearance { side, distance: 50 })
  :appliance(Appliance { name, width: 600, top, clearances })
}

test "a filler isn't suggested in a clearance that the countertop is in too" {
  items = [cabinet("trays", 600), airy("fridge", 1800, [:left]), gap(1800)]
  expect full_report(square_room([(:north, items)])) == """
    The plan is unbuildable.

    Must be fixed:
    - clearance: fridge (left) is 0 mm from trays, but its maker requires 50 mm
    - clearance: fridge (left) is 0 mm from north base (countertop), but its maker requires 50 mm

    Suggestions, each tried on its own:
    - Leave a 50 mm gap left of fridge, and take that from the 1800 mm gap (item 3). The plan is then sound.
        cures clearance: fridge (left) is 0 mm from trays, but its maker requires 50 mm
        cures clearance: fridge (left) is 0 mm from north base (countertop), but its maker requires 50 mm

    """

  range = airy("range", 900, [:left, :right])
  expect advice_for(square_room([
    (:north, [cabinet("trays", 600), range, cabinet("pots", 600), gap(1200)]),
  ]))
    == [
      "Leave a 50 mm gap left of range, and take that from the 1200 mm gap (item 4): unbuildable",
      "Leave a 50 mm gap right of range, and take that from the 1200 mm gap (item 4): unbuildable",
    ]
}

test "a filler that really gives a clearance is suggested" {
  hob = Appliance {
    name: "hob",
    width: 580,
    bottom: 855,
    top: 905,
    depth: 510,
    setback: 50,
    clearances: [Clearance { side: :left, distance: 50, bottom: 905, top: 1400 }],
  }

  larder = Cabinet { name: "larder", width: 600, top: 2100 }
  housing = Cabinet { name: "housing", width: 600, built_in: [hob] }
  expect full_report(square_room([(:north, [:cabinet(larder), :cabinet(housing), gap(1800)])]))
    == """
      The plan is unbuildable.

      Must be fixed:
      - clearance: hob (left) is 10 mm from larder, but its maker requires 50 mm

      Suggestions, each tried on its own:
      - Put a 40 mm filler right of larder, and take that from larder. The plan is then sound.
          cures clearance: hob (left) is 10 mm from larder, but its maker requires 50 mm
      - Put a 40 mm filler left of housing, and take that from the 1800 mm gap (item 3). The plan is then sound.
          cures clearance: hob (left) is 10 mm from larder, but its maker requires 50 mm

      """
}

// The fridge's knob hits the wall. A 40 mm filler cures that, and moves the rest of the row along.
fn fridge_before(rest: [plan.Item]) -> Plan {
  fridge = appliance("fridge", 600, [door(:left, knob(700))])
  kitchen = room_with([base_row(:north, [fridge] + rest)])
  Plan { ..kitchen, guidelines: Guidelines { ..lenient, filler_widths: [40] } }
}

test "a filler isn't moved into something, though the countertop is in that already" {
  kitchen = fridge_before([filler(30), :gap(plan.Gap { width: 500, covered: true })])
  for (x, count) in [(670, 1), (669, 0)] {
    low = upper_row(:north, [
      gap(x),
      :cabinet(Cabinet { name: "dresser", width: 300, bottom: 800 }),
    ])
    expect advice_for(Plan { ..kitchen, rows: kitchen.rows + [low] }).size == count
  }
}

test "a filler isn't moved into a clearance, though another filler is further in" {
  for (space, count) in [(80, 1), (79, 0)] {
    rest = [filler(30), gap(space), filler(10), airy("freezer", 870, [:left])]
    advice = advice_for(fridge_before(rest))
    expect advice.count(line => line.starts_with("Put a 40 mm filler left of fridge")) == count
    expect advice[count..] == [
      "Leave a 50 mm gap left of freezer, and take that from the {space} mm gap (item 3): unbuildable",
    ]
  }
}

test "a filler that's no more in the way than it was doesn't stop a suggestion" {
  (freezer, spare) = (airy("freezer", 870, [:left]), each(40, 100))
  moved = fridge_before([filler(30), freezer, gap(spare)])
  left_alone = fridge_before([gap(spare), filler(50), freezer])

  // The second suggestion is a gap, which gets one or two things out of the freezer's clearance.
  for (kitchen, count) in [(moved, 2), (left_alone, 1)] {
    expect suggest(kitchen, judge(kitchen)).map(each => each.cures.map(cure => cure.rule))
      == [[:blocked], List.filled(count, findings.Rule.clearance)]
  }
}

// The front stands on the west wall, and opens across the left end of a deep cabinet on the north
// one.
fn opening_onto_bins(front: Front, start: Length) -> Plan {
  north = base_row(:north, [gap(start), cabinet("bins", 600)])
  cooker = Appliance { name: "cooker", width: 600, top: 900, fronts: [front] }
  kitchen = room_with([north, base_row(:west, [gap(2400), :appliance(cooker)])])
  Plan { ..kitchen, guidelines: Guidelines { ..lenient, filler_widths: [150] } }
}

test "a filler isn't put where it blocks a drawer that the countertop blocks too" {
  kitchen = opening_onto_bins(drawer(700, 900), 1000)
  expect judge(kitchen).findings.map(each => each.rule) == [:blocked, :blocked]
  expect advice_for(kitchen) == []
}

test "a knock isn't cured by a filler that takes the knock" {
  wide = Front { opens: :door(Door { hinge: :right, needs: 10 }) }
  kitchen = opening_onto_bins(wide, 1100)
  expect judge(kitchen).findings.map(each => each.rule) == [:knock, :knock]
  expect advice_for(kitchen) == []
}

test "a filler that cures a fault isn't said to cure an aisle that it narrows" {
  pots = base_row(:north, [cabinet("pots", 600, [door(:left, knob(700))])])
  pans = base_row(:south, [gap(3960), cabinet("pans", 40, [drawer(100, 870)])])
  kitchen = Plan {
    ..room_with([plan.Row { ..pots, countertop: none }, pans]),
    guidelines: Guidelines { ..lenient, aisle: 1800, filler_widths: [40] },
  }

  first = suggest(kitchen, judge(kitchen)).first_where(each => each.change is :insert_filler(_))
    else panic("a filler frees the door")
  expect first.cures.map(each => each.rule) == [:blocked]
  expect first.causes == []
  expect judge(first.change.applied_to(kitchen)).findings.map(report.describe)
    == ["aisle: pans faces north base (filler) across 1780 mm, but should have 1800 mm"]
}

// The countertop ends at a larder, 1 m from the west wall. The item stands on an island that faces
// them from 400 mm away, and reaches from 700 to 1300 mm.
fn facing_larder(item: plan.Item) -> Plan {
  larder = Cabinet { name: "larder", width: 600, top: 2100 }
  covered = plan.Gap { width: 600, covered: true }
  north =
    square_room([(:north, [:gap(covered), cabinet("pans", 400), :cabinet(larder), gap(1400)])])
  at = plan.Position.island(plan.Island { x: 1300, y: 1600, facing: :north, length: 600 })
  island = plan.Row { name: "island", at, top: 1000, depth: 600, items: [item] }
  Plan { ..north, guidelines: Guidelines { aisle: 0, passage: 0 }, rows: north.rows + [island] }
}

// Its drawer laps 20 mm over the larder, above where a filler would end.
fn chest() -> plan.Item {
  cabinet("chest", 600, [Front { ..drawer(875, 950), left: 280, width: 320 }])
}

test "a filler doesn't cure a drawer that then hits the countertop over it" {
  expect full_report(facing_larder(chest())) == """
    The plan is unbuildable.

    Must be fixed:
    - blocked: chest (drawer) hits north base (countertop) after 380 mm, but has to open 500 mm
    - blocked: chest (drawer) hits larder after 400 mm, but has to open 500 mm

    """
}

test "a filler doesn't cure an overlap that passes to the countertop over it" {
  rail = Fixture { name: "rail", x: 700, y: 0, width: 320, depth: 50, bottom: 880, top: 890 }
  kitchen = Plan { ..facing_larder(gap(600)), fixtures: [rail] }
  expect judge(kitchen).findings.map(each => each.rule) == [:overlap, :overlap]
  expect advice_for(kitchen) == []
}

test "a knock isn't cured by a filler whose countertop then blocks the door" {
  stiff = Door { hinge: :left, angle: 75, needs: 70 }
  front = Front { opens: :door(stiff), bottom: 875, left: 140, width: 420 }
  kitchen = facing_larder(appliance("cooler", 600, [front]))
  expect judge(kitchen).findings.map(each => each.rule) == [:blocked, :knock]

  // Moving the larder the other way takes some countertop out of the door's path, which does help.
  expect advice_for(kitchen)
    == ["Put a 20 mm filler right of larder, and take that from the 600 mm gap (item 1): awkward"]
}

test "a filler is still suggested for what it does cure, though its countertop is in the way" {
  pipe = Fixture { name: "pipe", x: 1010, y: 0, width: 10, depth: 50, bottom: 1500 }
  kitchen = Plan { ..facing_larder(chest()), fixtures: [pipe] }
  expect suggest(kitchen, judge(kitchen)).map(each => each.cures.map(report.describe))
    == [["overlap: larder runs 10 mm into pipe"]]
}

// A filler left of the larder gives the pans some countertop, and takes as much from the sink.
test "no guideline is broken for a fault that only passes to the countertop over a filler" {
  covered: plan.Item = :gap(plan.Gap { width: 600, covered: true })
  var kitchen = facing_larder(chest())
  kitchen.rows[0].items = [
    covered,
    :cabinet(Cabinet { name: "pans", width: 400, min_width: 400, work_area: :prep }),
    :cabinet(Cabinet { name: "larder", width: 600, min_width: 600, top: 2100 }),
    covered,
    :cabinet(Cabinet { name: "sink", width: 800, min_width: 800, work_area: :sink }),
  ]

  kitchen.guidelines.countertop = [
    plan.Landing { beside: :prep, one_side: 600, other_side: 20 },
    plan.Landing { beside: :sink, one_side: 600 },
  ]

  expect judge(kitchen).findings.map(each => each.rule) == [:blocked, :blocked, :countertop]

  // A filler further left has no part in the drawer's path, and so does count as curing a fault.
  expect advice_for(kitchen)
    == ["Put a 20 mm filler left of pans, and take that from the 600 mm gap (item 4): unbuildable"]
  expect suggest(kitchen, judge(kitchen))[0].cures.map(each => each.rule) == [:blocked]
}

test "a hob's clearance doesn't pass to the countertop that it's let into" {
  beside = Clearance { side: :left, distance: 50, bottom: 880, top: 1400 }
  hob = Appliance { name: "hob", width: 580, bottom: 855, top: 905, clearances: [beside] }
  larder = Cabinet { name: "larder", width: 600, top: 2100 }
  housing = Cabinet { name: "housing", width: 600, built_in: [hob] }
  expect advice_for(square_room([(:north, [:cabinet(larder), :cabinet(housing), gap(1800)])])) == [
    "Put a 40 mm filler right of larder, and take that from larder: sound",
    "Put a 40 mm filler left of housing, and take that from the 1800 mm gap (item 3): sound",
  ]
}

// The places that an air gap is tried from, in order. It's written from the rule's words.
fn places_for_gap(kitchen: Plan, wanted: Strip) -> List<Size> {
  items = kitchen.rows[wanted.row].items
  positions = List.filled_by(items.size, at => Size(at))
  (left, right) =
    (positions[..wanted.item].reversed(), positions[wanted.item + 1..].filter(_ => true))
  var places = List<Size>()
  for wants_cabinet in [false, true] {
    for way in if wanted.hand == :left { [left, right] } else { [right, left] } {
      for donor in way {
        rest = items[donor].width() - wanted.width
        can_spare = match items[donor] {
          :doorway(_) | :window(_) => break
          :appliance(_) => false
          :gap(_) | :filler(_) => not wants_cabinet and rest >= 0
          :cabinet(it) => wants_cabinet
            and it.built_in.is_empty()
            and (if it.min_width is some(least) { rest >= least } else { 2 * rest >= it.width })
            and can_be_judged(Change.leave_gap(Strip { ..wanted, donor }).applied_to(kitchen))
        }

        if can_spare {
          places.push(donor)
          break
        }
      }
    }
  }

  places
}

fn can_be_judged(kitchen: Plan) -> Bool {
  _ = lay_out(kitchen) catch _ { return false }
  true
}

// The air gap that should be offered on one side of an item, if any.
fn gap_by_the_rule(kitchen: Plan, row: Size, item: Size, hand: Hand) -> Suggestion? {
  :appliance(it) = kitchen.rows[row].items[item] else return none
  judgment = judge(kitchen)
  faults = judgment.findings.filter(each => each.rule is :overlap | :blocked | :clearance)
  if not faults.any(each => each.subject.item == it.name or each.other?.item == it.name)
      or not it.clearances.any(each => each.side == if hand == :left { :left } else { :right }) {
    return none
  }

  var lack = 0, best: Suggestion? = none, best_rank = (0, 0, 0)
  for fault in faults {
    if fault.rule == :clearance
        and fault.subject.item == it.name
        and fault.subject.detail == hand.name {
      lack = max(lack, fault.shortfall())
    }
  }

  for width in max(lack, 1)..=20 {
    if width != lack and not kitchen.guidelines.filler_widths.has(width) { continue }
    wanted = Strip { row, item, hand, width, donor: 0 }
    for donor in places_for_gap(kitchen, wanted) {
      tried = try_change(kitchen, judgment, :leave_gap(Strip { ..wanted, donor })) else continue
      rank = (tried.cures.count(cure => faults.has(cure)), -width, -tried.causes.size)
      if rank > best_rank { (best, best_rank) = (tried, rank) }
    }
  }

  best
}

test "the air gaps that are offered are those that the rule gives" {
  set_time_limit(120s)
  var offered = 0
  for seed in 0..300 {
    var kitchen = dollhouse(seed), expected = List<Suggestion>()
    kitchen.guidelines.filler_widths = [3, 1]
    for row_at, row in kitchen.rows {
      for at in 0..row.items.size {
        expected += Hand.all.filter_map(hand => gap_by_the_rule(kitchen, row_at, at, hand))
      }
    }

    expect suggest(kitchen, judge(kitchen)).filter(each => each.change is :leave_gap(_)) == expected
    offered += expected.size
  }

  expect offered >= 50
}

// The widest item of one kind that a shortening may be taken from. It's written from the rule's
// words.
fn widest_by_the_rule(kitchen: Plan, wanted: Cut, kind: Str) -> Size? {
  items = kitchen.rows[wanted.row].items
  var widest: Size? = none
  for donor, item in items {
    if item is :doorway(_) | :window(_) { widest = none }
    rest = item.width() - wanted.width
    can_spare = match item {
      :gap(_) => kind == "gap" and rest >= 0
      :filler(_) => kind == "filler" and rest >= 0
      :cabinet(it) => kind == "cabinet"
        and it.built_in.is_empty()
        and (if it.min_width is some(least) { rest >= least } else { 2 * rest >= it.width })
        and can_be_judged(Change.shorten(Cut { ..wanted, donor }).applied_to(kitchen))
      else => false
    }

    if can_spare and item.width() >= items[widest else donor].width() { widest = donor }
  }

  widest
}

// The shortening that should be offered for a row, if any. A dollhouse's widest filler is 2 mm.
fn cut_by_the_rule(kitchen: Plan, row: Size) -> Suggestion? {
  length = match kitchen.rows[row].at {
    :wall(wall) => if wall is :east | :west { kitchen.room.depth } else { kitchen.room.width }
    :island(island) => island.length
  }

  excess = kitchen.rows[row].items.sum(item => Int(item.width())) - length
  if excess is not 1 | 2 { return none }
  wanted = Cut { row, width: excess, donor: 0 }
  var best: Suggestion? = none, most = 0
  for kind in ["gap", "filler", "cabinet"] {
    donor = widest_by_the_rule(kitchen, wanted, kind) else continue
    tried = try_change(kitchen, judge(kitchen), :shorten(Cut { ..wanted, donor })) else continue
    count = tried.cures.count(cure => cure.rule is :length | :overlap | :blocked | :clearance)
    if count > most { (best, most) = (tried, count) }
  }

  best
}

test "the shortenings that are offered are those that the rule gives" {
  set_time_limit(120s)
  var gaps = 0, fillers = 0, cabinets = 0
  for seed in 0..300 {
    kitchen = plastered(dollhouse(seed), seed)
    var expected = List<Suggestion>()
    for row in 0..kitchen.rows.size {
      suggestion = cut_by_the_rule(kitchen, row) else continue
      :shorten(cut) = suggestion.change else panic("it's a shortening")
      match kitchen.rows[row].items[cut.donor] {
        :gap(_) => gaps += 1
        :filler(_) => fillers += 1
        else => cabinets += 1
      }

      expected.push(suggestion)
    }

    expect suggest(kitchen, judge(kitchen)).filter(each => each.change is :shorten(_)) == expected
  }

  expect gaps >= 100 and fillers >= 10 and cabinets >= 20
}
