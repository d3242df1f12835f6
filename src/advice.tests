import ./plan { Door, Fixture, Front, Guidelines, Waiver }
import ./report { describe_change }
import ./samples { appliance, base_row, cabinet, door, knob, lenient, room_with }

// Each suggestion in words, with the verdict that it leads to.
fn advice_for(kitchen_plan: Plan) -> List<Text> {
  suggest(kitchen_plan, judge(kitchen_plan))
    .map(each => "{describe_change(each.change)}: {each.verdict.name}")
}

test "a door that hits the wall is hung on its other side" {
  pots = room_with([base_row(:north, [cabinet("pots", 600, [door(:left, knob(700))])])])
  expect advice_for(pots) == ["Hinge front 1 of pots on the right: sound"]
}

test "a hinge isn't reversed if the door would only hit something else" {
  pots = room_with([base_row(:north, [cabinet("pots", 600, [door(:left, knob(700))])])])
  pier = Fixture { name: "pier", x: 620, y: 0, width: 300, depth: 1500 }
  expect advice_for(Plan { ..pots, fixtures: [pier] }) == []
}

test "an appliance's door is reversed only if it's marked as reversible" {
  reversible: Bool? = each(none, false, true)
  front = Front { opens: :door(Door { hinge: :left, reversible }), handle: knob(700) }
  expect advice_for(room_with([base_row(:north, [appliance("fridge", 600, [front])])]))
    == if reversible == true { ["Hinge front 1 of fridge on the right: sound"] } else { [] }
}

test "a cure for a fault may break a guideline, and says so" {
  row = base_row(:north, [
    cabinet("pots", 600, [door(:left, knob(700))]),
    cabinet("pans", 600, [door(:left)]),
  ])

  strict = Plan {
    ..room_with([row]),
    guidelines: Guidelines { ..lenient, open_together: :everything },
  }

  [suggestion] = suggest(strict, judge(strict)) else panic("one suggestion")
  expect suggestion.verdict == :awkward
  expect suggestion.cures.map(each => each.rule) == [:blocked]
  expect suggestion.causes.map(each => each.rule) == [:clash]
}

test "nothing is suggested for what the customer has waived" {
  knocking = room_with([base_row(:north, [cabinet("pots", 600, [door(:left, angle: 110)])])])
  expect advice_for(knocking) == ["Hinge front 1 of pots on the right: sound"]
  expect advice_for(Plan {
    ..knocking,
    waivers: [Waiver { rule: :knock, item: "pots", customer: "Al" }],
  }) == []
}
