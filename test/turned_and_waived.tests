// What has to hold between two judgments of the same drawn kitchen.
import random
import /src/findings { Finding, Rule }
import /src/kitchen { Judgment, judge }
import /src/plan { Compass, Fixture, Island, Plan, Room, Waiver }
import ./by_hand { is_fault }
import ./dollhouses { dollhouse }
import ./full_size { ordinary_kitchen }

fn clockwise(compass: Compass) -> Compass { Compass.all[(Int(compass) + 1) % 4] }

// The same kitchen, with its north wall to the east.
fn turned(take kitchen: Plan) -> Plan {
  room = kitchen.room
  kitchen.room = Room { ..room, width: room.depth, depth: room.width }
  for edit row in kitchen.rows {
    row.at = match row.at {
      :wall(wall) => :wall(clockwise(wall))
      :island(it) =>
        :island(Island { ..it, x: room.depth - it.y, y: it.x, facing: clockwise(it.facing) })
    }
  }

  for edit it in kitchen.fixtures {
    it = Fixture {
      ..it,
      x: room.depth - it.y - it.depth,
      y: it.x,
      width: it.depth,
      depth: it.width,
    }
  }

  kitchen
}

fn summary(kitchen: Plan) -> List<Text> {
  judge(kitchen).findings
    .map(each => {
      other = each.other?.item else ""
      party = if other.ends_with("wall") { "wall" } else { other }
      "{each.rule.name} {each.subject} {party} {each.measure?.found else -1} {each.shortfall()}"
    })
    .sorted()
}

test "a kitchen is judged the same whichever way it's turned" {
  small = List.filled_by(500, seed => dollhouse(seed))
  for drawn in small + List.filled_by(100, seed => ordinary_kitchen(seed)) {
    var kitchen = copy drawn
    first = summary(kitchen)
    for _ in 0..3 {
      kitchen = turned(kitchen)
      expect summary(kitchen) == first
    }
  }
}

// It mostly names one or both parties of the finding, and its rule.
fn waiver_near(edit rng: random.Rng, finding: Finding, names: [Text]) -> Waiver {
  var parties: List<Text> = [finding.subject.item, finding.other?.item else finding.subject.item]
  rng.shuffle(edit parties)
  if rng.below(8) == 0 { parties[rng.below(2)] = names[rng.below(names.size)] }
  rule = if rng.below(8) == 0 { Rule.all[rng.below(Rule.all.size)] } else { finding.rule }
  other: plan.Name? = if rng.below(3) == 0 { parties[1] } else { none }
  Waiver { rule, item: parties[0], other, customer: "customer {rng.below(1000)}" }
}

fn covers(waiver: Waiver, finding: Finding) -> Bool {
  var parties: List<Text> = [finding.subject.item]
  if finding.other is some(other) { parties.push(other.item) }
  is_named = match waiver.other {
    some(other) => parties.sorted() == [Text(waiver.item), Text(other)].sorted()
    none => parties.has(waiver.item)
  }

  is_named
    and waiver.rule == finding.rule
    and finding.rule is not :length | :overlap | :blocked | :clearance
}

// `before` is the kitchen's judgment. Returns the one that it gets with the waivers.
fn expect_waived(kitchen: Plan, before: Judgment, waivers: List<Waiver>) -> Judgment {
  after = judge(Plan { ..kitchen, waivers })
  left = before.findings.filter(finding => not waivers.any(waiver => covers(waiver, finding)))
  expect after.findings == left
  expect after.verdict == if left.is_empty() { :sound } else { before.verdict }
  expect after.excused.map(each => each.finding)
    == before.findings.filter(each => not left.has(each))
  expect after.excused.all(each => {
    waivers.any(waiver => waiver.customer == each.customer and covers(waiver, each.finding))
  })

  expect after.unused_waivers
    == waivers.filter(waiver => not before.findings.any(each => covers(waiver, each)))
  after
}

test "waivers take away just the findings that they name, and never a fault" {
  var rng = random.new(11), verdicts = Map<Text, Int>()
  for seed in 0..2000 {
    kitchen = dollhouse(seed)
    before = judge(kitchen)
    waivers = before.findings.map(finding => waiver_near(edit rng, finding, kitchen.names()))
    after = expect_waived(kitchen, before, waivers)
    verdicts.increment("{before.verdict.name} to {after.verdict.name}")
  }

  expect verdicts.size == 4 and verdicts.all((_, count) => count >= 20)
}

test "waiving everything leaves just the faults" {
  var verdicts = Set<Text>()
  for seed in 0..200 {
    kitchen = ordinary_kitchen(seed)
    before = judge(kitchen)
    waivers =
      kitchen.names().flat_map(item => Rule.all.map(rule => Waiver { rule, item, customer: "Al" }))
    after = expect_waived(kitchen, before, waivers)
    expect after.findings == before.findings.filter(is_fault)
    expect after.verdict == if after.findings.is_empty() { :sound } else { :unbuildable }
    verdicts.add(before.verdict.name)
  }

  expect verdicts.size == 3
}
