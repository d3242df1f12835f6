import ./changes { Change, Cut, Ending, Reversal }
import ./findings { Finding, Part, Rule }
import ./row_edits { Strip }

const hinge = Change.reverse_hinge(Reversal { item: "pots", front: 0, hinge: :left })

fn strip(width: plan.Length) -> Strip { Strip { row: 0, item: 0, hand: :left, width, donor: 1 } }

fn suggestion(change: Change, cures: [Rule], causes: [Rule] = []) -> Suggestion {
  Suggestion { change, verdict: :unbuildable, cures: cures.map(found), causes: causes.map(found) }
}

fn found(rule: Rule) -> Finding { Finding { rule, subject: Part { item: "pots" } } }

test "lengths go first, then the most faults, the most cures less causes and the narrowest" {
  fitting = each(
    Change.fill_out(Ending { row: 0, width: 150 }),
    Change.shorten(Cut { row: 0, width: 150, donor: 0 }),
  )

  ranked = [
    suggestion(fitting, [:length]),
    suggestion(:insert_filler(strip(150)), [:blocked, :overlap], [:clash, :clash, :aisle]),
    suggestion(:insert_filler(strip(100)), [:blocked, :knock]),
    suggestion(hinge, [:blocked]),
    suggestion(:leave_gap(strip(1)), [:blocked, :knock], [:clash]),
    suggestion(:insert_filler(strip(2)), [:blocked]),
    suggestion(hinge, [:knock, :knock, :clash]),
  ]

  for at, better in ranked {
    for worse in ranked[at + 1..] {
      expect best_of([better, worse]) == better and best_of([worse, better]) == better
    }
  }

  expect best_of([]) is none
}

test "of two short or long rows, or two changes that are as good, the first listed is made" {
  (one, other) = each(
    (Change.fill_out(Ending { row: 0, width: 9 }), Change.fill_out(Ending { row: 1, width: 1 })),
    (
      Change.fill_out(Ending { row: 0, width: 9 }),
      Change.shorten(Cut { row: 1, width: 1, donor: 0 }),
    ),
    (Change.leave_gap(strip(5)), Change.insert_filler(strip(5))),
  )
  expect best_of([suggestion(one, [:length]), suggestion(other, [:length])])?.change == one
  expect best_of([suggestion(other, [:length]), suggestion(one, [:length])])?.change == other
}
