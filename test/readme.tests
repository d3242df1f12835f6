// The README's example of using the library.
import /src/kitchen
import /src/mending { mend }
import /src/plan { Plan, read_plan }

// The plan to cut from, if a mend makes it one that can be built.
fn buildable(plan: Plan) -> Plan? {
  mending = mend(plan)
  if mending.judgment.verdict == :unbuildable { none } else { mending.plan }
}

const cottage: [u8] = embed "../examples/cottage.json"

test "following the suggestions makes the cottage sound" {
  mended = buildable(read_plan(cottage)) else panic("it can be mended")
  expect kitchen.judge(mended).verdict == :sound
}
