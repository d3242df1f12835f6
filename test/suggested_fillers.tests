// What a suggestion gets fillers into, where they're easily hidden behind something else.
import /src/advice { suggest }
import /src/findings { Finding }
import /src/kitchen { judge }
import /src/plan { Compass, Gap, Island, Plan, Row }
import /src/report { describe }
import ./by_hand { labels_of_fillers, with_named_fillers }
import ./full_size { crowded_kitchen, larder_kitchen }
import ./model { Model }

// What each filler is in the way of.
fn troubles_at_fillers(kitchen: Plan, labels: [Text]) -> List<Finding> {
  judge(with_named_fillers(kitchen, labels)).findings.filter(finding => {
    finding.subject.item.starts_with("filler")
      or (finding.other?.item else "").starts_with("filler")
  })
}

// Each filler counts by itself here, even in an aisle.
fn is_as_bad(earlier: Finding, trouble: Finding) -> Bool {
  earlier.is_like(trouble)
    and earlier.other?.item == trouble.other?.item
    and earlier.shortfall() >= trouble.shortfall()
}

test "no suggestion gets a filler into a fault, or passes what it cures to one" {
  var tried = 0
  for seed in 0..300 {
    kitchen = crowded_kitchen(seed)
    before = troubles_at_fillers(kitchen, labels_of_fillers(kitchen))
    for suggestion in suggest(kitchen, judge(kitchen)) {
      labels = labels_of_fillers(kitchen, suggestion.change)
      fresh = troubles_at_fillers(suggestion.change.applied_to(kitchen), labels)
        .filter(trouble => { not before.any(each => is_as_bad(each, trouble)) })

      expect fresh.filter(trouble => not trouble.rule.is_guideline) == []
      expect suggestion.cures.filter(cure => {
        fresh.any(trouble => trouble.rule == cure.rule and trouble.subject == cure.subject)
      }) == []

      tried += 1
    }
  }

  expect tried >= 300
}

// What the countertop over each filler is in the way of. A copy of it is put in the same place, as
// a row with a name of its own, and so is reported on its own.
fn troubles_over_fillers(kitchen: Plan, labels: [Text]) -> List<Finding> {
  fillers = Model(kitchen).units.filter(unit => unit.item is :filler(_))
  tops = List.filled_by(fillers.size, at => {
    unit = fillers[at]
    (width, corner) = (unit.item.width(), unit.site.point(unit.spot.left, 0, 0))
    :wall(wall) = unit.row.at else panic("only the walls have fillers")
    facing = Compass.all[(Int(wall) + 2) % 4]
    Row {
      ..unit.row,
      name: "over {labels[at]}",
      at: :island(Island { x: corner[0], y: corner[1], facing, length: width }),
      items: [:gap(Gap { width, covered: true })],
    }
  })

  judge(Plan { ..kitchen, rows: kitchen.rows + tops }).findings
    .filter(finding => parties(finding).any(name => name.starts_with("over")))
}

fn parties(finding: Finding) -> List<Text> { [finding.subject.item, finding.other?.item else ""] }

// Whether what had the one trouble has the other, and is no better off.
fn is_left_with(cure: Finding, trouble: Finding) -> Bool {
  match (cure.rule, trouble.rule) {
    (:overlap, :overlap) => parties(cure).any(name => parties(trouble).has(name))
    (:knock, :blocked) => cure.subject == trouble.subject
    else => cure.rule == trouble.rule and cure.subject == trouble.subject
  }
}

test "no suggestion passes what it cures to the countertop over a filler" {
  var tried = 0
  for seed in 0..600 {
    kitchen = if seed < 100 { crowded_kitchen(seed) } else { larder_kitchen(seed) }
    before = troubles_over_fillers(kitchen, labels_of_fillers(kitchen))
    for suggestion in suggest(kitchen, judge(kitchen)) {
      labels = labels_of_fillers(kitchen, suggestion.change)
      fresh = troubles_over_fillers(suggestion.change.applied_to(kitchen), labels)
        .filter(trouble => { not before.any(each => is_as_bad(each, trouble)) })

      expect suggestion.cures
          .filter(cure => fresh.any(each => is_left_with(cure, each)))
          .map(describe)
        == []
      if not fresh.is_empty() { tried += 1 }
    }
  }

  expect tried >= 50
}
