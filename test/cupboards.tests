// Appliances that are hidden behind a cupboard's doors.
import /src/plan { Appliance, Cabinet, Degrees, Door, Front, Handle, Plan }
import /src/samples { door, full_report, gap, square_room, troubles }

const grip = Handle { width: 12, projection: 32, bottom: 600, top: 760, inset: 40 }
const pair = Front { opens: :door(Door { hinge: :both }), bottom: 100, handle: grip }

// The washer's door is 20 mm behind the cupboard's face, and 125 mm in from each side.
fn utility(fronts: [Front], angle: Degrees = 90) -> Plan {
  porthole = Front { ..door(:left, angle: angle), bottom: 300, top: 720, left: 125, width: 450 }
  washer = Appliance {
    name: "washer",
    width: 595,
    top: 845,
    depth: 560,
    setback: 20,
    fronts: [porthole],
  }

  cupboard = Cabinet { name: "utility", width: 700, fronts: copy fronts, built_in: [washer] }
  square_room([(:north, [gap(600), :cabinet(cupboard), gap(1700)])])
}

test "a washer behind cupboard doors is sound" {
  expect full_report(utility([pair])) == "The plan is sound.\n"
}

test "a washer's door knocks against the cupboard's where that stands open" {
  expect full_report(utility([pair], angle: 120)) == """
    The plan is awkward.

    Against the guidelines:
    - knock: washer (door) hits utility (left door) after 108°, but can swing 120°

    """
}

test "a door is taken to stand at a right angle, however much further it could go" {
  wide = Front { ..pair, opens: :door(Door { hinge: :both, angle: 110, needs: each(90, 110) }) }
  expect troubles(utility([wide], angle: 120))
    == ["knock: washer (door) hits utility (left door) after 108°, but can swing 120°"]
}

test "an open door blocks a front that's hidden right up to its hinge" {
  single = Front { ..door(:right), left: 125, width: each(450, 451) }
  expect troubles(utility([single])).size == if single.width == 450 { 1 } else { 0 }
}

test "a door that needn't reach a right angle counts as shut" {
  stiff = Front { ..door(:left), opens: :door(Door { hinge: :left, needs: 89 }) }
  expect troubles(utility([stiff])) == [
    "blocked: washer (door) hits utility (door) after 2°, but has to open 90°",
    "clash: utility (door) and washer (door) can't both be open",
  ]

  // The other one of two still opens.
  right = Front { ..door(:right), left: 350 }
  expect troubles(utility([Front { ..stiff, width: 350 }, right])) == [
    "blocked: washer (door) hits utility (door 1) after 4°, but has to open 90°",
    "clash: utility (door 1) and washer (door) can't both be open",
  ]
}

test "two doors may hide a front between them, one above the other" {
  lower = Front { ..door(:left), top: 500 }
  expect troubles(utility([lower, Front { ..door(:left), bottom: 500 }])) == []
  expect troubles(utility([lower, Front { ..door(:left), bottom: 501 }])).first()
    == "blocked: washer (door) hits utility (door 1) after 2°, but has to open 90°"
}

test "a door beside those that hide the front stays shut, handle and all" {
  beside = Front { ..door(:left, Handle { ..grip, inset: 0 }), width: 120 }
  expect troubles(utility([beside, Front { ..door(:right), left: 120 }], angle: 120))
    == ["knock: washer (door) hits utility (door 1 handle) after 95°, but can swing 120°"]
}

test "a handle or a body that comes 1 mm through a shut door blocks it" {
  through = each(0, 1)
  handle = Handle { width: 20, projection: 20 + through, bottom: 500, top: 520 }
  porthole = Front { ..door(:left, handle), bottom: 300, top: 720, left: 125, width: 450 }
  washer = Appliance { name: "washer", width: 595, top: 845, depth: 560, setback: 20 }
  (inside, part) = each(
    (Appliance { ..washer, fronts: [porthole] }, "washer (door handle)"),
    (Appliance { ..washer, depth: 580 + through }, "washer"),
  )

  cupboard = Cabinet { name: "utility", width: 700, fronts: [door(:left)], built_in: [inside] }
  expect troubles(square_room([(:north, [gap(600), :cabinet(cupboard), gap(1700)])]))
    == if through == 0 {
      []
    } else {
      ["blocked: utility (door) hits {part} after 0°, but has to open 90°"]
    }
}
