// Checks that each row fills its wall exactly.
import ./findings { Finding, Measure, Part, are_all_guidelines }
import ./plan { Plan, Room, Row }

pub spec fn adds_up(row: Row, room: Room) -> Bool { excess_of(row, room) == 0 }

// How much too long the row is. It's negative if the row is short.
pub spec fn excess_of(row: Row, room: Room) -> Int {
  total = row.items.sum(item => Int(item.width()))
  match row.at {
    :wall(:north) | :wall(:south) => total - room.width
    :wall(:east) | :wall(:west) => total - room.depth
    :island(island) => total - island.length
  }
}

pub fn check_lengths(plan: Plan) -> List<Finding> {
  claim are_all_guidelines(result) == every row in plan.rows { adds_up(row, plan.room) }
  claim every finding in result {
    finding.rule == :length and any row in plan.rows {
      finding.subject.item == row.name and not adds_up(row, plan.room)
    }
  }

  plan.rows.filter_map(row => check_row(row, plan.room))
}

pub fn check_row(row: Row, room: Room) -> Finding? {
  claim (result is none) == adds_up(row, room)
  claim if result is some(finding) { finding.rule == :length and finding.subject.item == row.name }
  claim if result is some(finding) {
    finding.measure is some(measure) and measure.found - measure.needed == excess_of(row, room)
  }

  needed = match row.at {
    :wall(wall) => if wall is :north | :south { room.width } else { room.depth }
    :island(island) => island.length
  }

  found = row.items.sum(item => Int(item.width()))
  if found == needed { return none }
  Finding { rule: :length, subject: Part { item: row.name }, measure: Measure { needed, found } }
}
