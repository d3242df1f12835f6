import ./findings { Rule }
import ./plan { Appliance, Clearance, Guidelines }
import ./report { report_text }
import ./samples {
  base_row, cabinet, corner, door, drawer, full_report, gap, lenient, room_with, square_room,
}

// Its two fronts clash, and nothing else is wrong.
fn clashing(given: [Waiver]) -> Plan {
  both = corner([cabinet("pots", 600, [door(:right)])], cabinet("pans", 600, [drawer(100, 400)]))
  Plan {
    ..both,
    guidelines: Guidelines { ..lenient, open_together: :everything },
    waivers: copy given,
  }
}

fn report_for(kitchen: Plan) -> Text { report_text(kitchen, judge(kitchen)) }

fn waiver(rule: Rule, item: Str, other: plan.Name? = none) -> Waiver {
  Waiver { rule, item, other, customer: "Mrs Hall" }
}

test "a waiver excuses the guideline that it names, for the items that it names" {
  expect judge(clashing([])).verdict == :awkward
  for fitting in [waiver(:clash, "pots"), waiver(:clash, "pans"), waiver(:clash, "pans", "pots")] {
    expect report_for(clashing([fitting])) == """
      The plan is sound.

      Waived:
      - clash: pots (door) and pans (drawer) can't both be open (waived by Mrs Hall)

      """
  }

  for other in [
    waiver(:knock, "pots"),
    waiver(:clash, "corner"),
    waiver(:clash, "pots", "corner"),
  ] {
    judgment = judge(clashing([other]))
    expect judgment.verdict == :awkward and judgment.unused_waivers == [other]
  }
}

test "no waiver excuses a maker's clearance" {
  fridge = Appliance {
    name: "fridge",
    width: 600,
    clearances: [Clearance { side: :left, distance: 5 }],
  }

  tight = room_with([base_row(:north, [:appliance(fridge)])])
  expect judge(Plan { ..tight, waivers: Rule.all.map(rule => waiver(rule, "fridge")) }).verdict
    == :unbuildable

  given: List<Waiver> = [waiver(:clearance, "fridge"), waiver(:clash, "fridge", "sink")]
  expect report_for(Plan { ..tight, waivers: given }) == """
    The plan is unbuildable.

    Must be fixed:
    - clearance: fridge (left) is 0 mm from west wall, but its maker requires 5 mm

    Waivers that excuse nothing:
    - clearance: fridge, by Mrs Hall (only a guideline can be waived)
    - clash: fridge and sink, by Mrs Hall (no such finding)

    """
}

test "a waiver for the clearance behind a fridge, or for an aisle that's wide enough, is listed" {
  clearances = [Clearance { side: :back, distance: 50 }]
  fridge = Appliance { name: "fridge", width: 600, top: 1800, setback: 30, clearances }
  var kitchen = square_room([(:north, [gap(600), :appliance(fridge), gap(1800)])])
  kitchen.rows[0].countertop = none
  kitchen.waivers = [waiver(:clearance, "fridge"), waiver(:aisle, "fridge", "south wall")]
  expect full_report(kitchen) == """
    The plan is unbuildable.

    Must be fixed:
    - clearance: fridge (back) is 30 mm from north wall, but its maker requires 50 mm

    Waivers that excuse nothing:
    - clearance: fridge, by Mrs Hall (only a guideline can be waived)
    - aisle: fridge and south wall, by Mrs Hall (no such finding)

    """
}
