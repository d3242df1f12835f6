// The README's example of using the library.
import /src/advice { suggest }
import /src/kitchen { judge }
import /src/plan { Plan, read_plan }

// Makes the first suggested change, again and again, until nothing more helps.
fn mend(take plan: Plan) -> Plan {
  while suggest(plan, judge(plan)).first() is some(suggestion) {
    plan = suggestion.change.applied_to(plan)
  }

  plan
}

const cottage: [u8] = embed "../examples/cottage.json"

test "following the suggestions makes the cottage sound" {
  expect judge(mend(read_plan(cottage))).verdict == :sound
}
