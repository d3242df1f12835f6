// These tests run the real main on a simulated machine.
import tasks
import server/scenarios { CommandResult, check_all_or_nothing, read_file, run_command }

const cottage: [u8] = embed "../examples/cottage.json"
const cottage_report: [u8] = embed "../examples/cottage.txt"

const u_shape: [u8] = embed "../examples/u_shape.json"
const u_shape_mended: [u8] = embed "../examples/u_shape_mended.txt"

const corner: [u8] = embed "../examples/corner.json"
const readme: [u8] = embed "../README.md"

const one_wall = `
  {
    "room": {"width": 1200, "depth": 2000, "height": 2400},
    "guidelines": {"aisle": 1000, "passage": 800},
    "rows": [{"name": "base", "at": {"wall": "north"}, "top": 870, "depth": 600, "items": [
      {"type": "cabinet", "name": "pots", "width": 600},
      {"type": "filler", "width": 50},
      {"type": "gap", "width": 550}
    ]}]
  }
  `

fn with_tool(scene: fn()) {
  scenarios.run(main, autostart: false, files: [("plan.json", one_wall)], scene)
}

fn refusal(message: Str) -> CommandResult {
  CommandResult { exit_code: 2, stderr: "kitchen-check: {message}\n" }
}

test "a plan is read from a file or from standard input" with scenarios {
  with_tool(() => {
    sound = CommandResult { stdout: "The plan is sound.\n" }
    expect run_command("plan.json") == sound
    expect run_command("", input: one_wall) == sound
  })
}

test "the README shows a whole plan, and just the report that it gets" with scenarios {
  with_tool(() => {
    ran = run_command("", input: corner)
    expect ran.exit_code == 4
    expect readme.contains(concat(["```json\n", corner, "```\n"]))
    expect readme.contains("```text\n{ran.stdout}```\n")
  })
}

test "a row that's a millimeter short is unbuildable" with scenarios {
  with_tool(() => {
    expect run_command("", input: one_wall.replace("550", "549")) == CommandResult {
      exit_code: 4,
      stdout: """
        The plan is unbuildable.

        Must be fixed:
        - length: base adds up to 1199 mm, but has to fill 1200 mm

        Suggestions, each tried on its own:
        - Put a 1 mm filler at the right end of base. The plan is then sound.
            cures length: base adds up to 1199 mm, but has to fill 1200 mm

        """,
    }
  })
}

test "input that isn't a plan is refused" with scenarios {
  with_tool(() => {
    expect run_command("nothing") == refusal(`"nothing": no such file or folder`)
    expect run_command("", input: one_wall.replace("550", "0"))
      == refusal(`"rows[0].items[2].width": must be 1 to 1000000`)
    expect run_command("", input: one_wall.replace("550", "549.5")).exit_code == 2
    expect run_command("", input: one_wall.replace(`"top"`, `"botom": 9, "top"`)).exit_code == 2
    expect run_command("", input: one_wall.replace("pots", `a\nb`)).exit_code == 2
  })
}

fn cottage_text() -> Text { cottage.utf8() else panic("it's text") }

test "the cottage is unbuildable, awkward once it's mended, and sound with its waiver"
    with scenarios {
  mended = cottage_text()
    .replace(
      `{"type": "gap", "width": 600, "covered": true},`,
      `{"type": "gap", "width": 600, "covered": true}, {"type": "filler", "width": 50},`,
    )
    .replace(`"pan drawers", "width": 600`, `"pan drawers", "width": 550`)
    .replace(`"hinge": "left"},` + "\n", `"hinge": "right"},` + "\n")

  with_tool(() => {
    first = run_command("", input: cottage_text())
    expect first.exit_code == 4 and first.stdout.bytes == cottage_report
    expect run_command("", input: mended.replace(`"rule": "clash"`, `"rule": "knock"`)).exit_code
      == 3
    expect run_command("", input: mended).exit_code == 0
  })
}

test "a drawer's box_top is read, and has to be within its front" with scenarios {
  drawer = `"width": 600, "fronts": [{"opens": {"type": "drawer", "travel": 500, "box_top": 870}}]`
  source = one_wall.replace(`"width": 600`, drawer)
  with_tool(() => {
    expect run_command("", input: source).exit_code == 0
    expect run_command("", input: source.replace("870}}", "871}}"))
      == refusal("pots: a box_top must be above its drawer's bottom, and no higher than its top")
  })
}

test "a min_width that's over the width is refused" with scenarios {
  source = one_wall.replace(`"width": 600`, `"width": 600, "min_width": LEAST`)
  with_tool(() => {
    expect run_command("", input: source.replace("LEAST", "600")).exit_code == 0
    expect run_command("", input: source.replace("LEAST", "601"))
      == refusal(`"rows[0].items[0]": min_width can't be over the width`)
    expect run_command("", input: source.replace("LEAST", "0"))
      == refusal(`"rows[0].items[0].min_width": must be 1 to 1000000`)
  })
}

test "a plan that contradicts itself is refused by name" with scenarios {
  with_tool(() => {
    expect run_command("", input: cottage_text().replace("crockery", "sink"))
      == refusal("sink: another item has this name")
  })
}

test "a row can't have a wall's name" with scenarios {
  with_tool(() => {
    expect run_command("", input: one_wall.replace("base", "north wall"))
      == refusal("north wall: another item has this name")
  })
}

test "--mend lists its changes and the rows as mended, and exits by the last verdict"
    with scenarios {
  with_tool(() => {
    expect run_command("--mend", input: cottage) == CommandResult {
      stdout: """
        The plan was unbuildable.

        Changes, in order:
        - Hinge front 1 of cups on the right.
            cures blocked: cups (door) hits west wall after 86°, but has to open 90°
        - Put a 50 mm filler left of pan drawers, and take that from pan drawers.
            cures blocked: pan drawers (drawer 2) hits oven (door handle) after 40 mm, but has to open 500 mm

        Rows as mended:
        - north base: gap 600, filler 50, pan drawers 550 (was 600), sink 800, crockery 900, gap 50, fridge 600, gap 50

        The plan is sound.

        Waived:
        - clash: pan drawers (drawer 1) and oven (door) can't both be open (waived by Mrs Hall)
        - clash: pan drawers (drawer 2) and oven (door) can't both be open (waived by Mrs Hall)

        """,
    }

    mended = run_command("--mend", input: u_shape)
    expect mended.exit_code == 3 and mended.stdout.bytes == u_shape_mended
  })
}

test "once a wall is plastered, its rows are shortened first, and are saved that way"
    with scenarios {
  drawn = u_shape.utf8() else panic("it's text")
  plastered = drawn.replace(`"width": 3400`, `"width": 3388`)
  changes = """
    The plan was unbuildable.

    Changes, in order:
    - Shorten north base by 12 mm, and take that from the 600 mm gap (item 7).
        cures length: north base adds up to 3400 mm, but has to fill 3388 mm
        cures overlap: north base (countertop) runs 12 mm into east wall
    - Shorten north upper by 12 mm, and take that from the 1200 mm gap (item 5).
        cures length: north upper adds up to 3400 mm, but has to fill 3388 mm
    - Shorten south side by 12 mm, and take that from the 1400 mm gap (item 3).
        cures length: south side adds up to 3400 mm, but has to fill 3388 mm
    - Put a 150 mm filler left of crockery, and take that from crockery.
        cures knock: crockery (left door) hits dishwasher after 92°, but can swing 110°
        cures blocked: crockery (left door) hits dishwasher (door handle) after 87°, but has to open 90°
    - Put a 40 mm filler right of pans, and take that from pans.
        cures clash: pans (drawer 2) and sink (left door) can't both be open
        cures clash: pans (drawer 3) and sink (left door) can't both be open
    - Hinge front 1 of plates on the right.
        cures clash: cups (door) and plates (door) can't both be open
    - Put a 40 mm filler right of sink, and take that from sink.
        cures clash: sink (right door) and dishwasher (door) can't both be open

    Rows as mended:
    - north base: gap 600, filler 50, pans 560 (was 600), filler 40, sink 860 (was 900), filler 40, dishwasher 600, filler 50, gap 588
    - east base: gap 600, filler 50, filler 150, crockery 750 (was 900), gap 20, fridge 600, gap 1030
    - north upper: cups 600, plates 600, gap 100, window 900, gap 1188
    - south side: gap 1200, hall 800, gap 1388

    """
  ending = """
    The plan is awkward.

    Against the guidelines:
    - clash: pans (drawer 1) and spices (drawer 1) can't both be open
    - clash: pans (drawer 2) and spices (drawer 2) can't both be open
    - clash: pans (drawer 3) and spices (drawer 3) can't both be open
    - clash: dishwasher (door) and crockery (left door) can't both be open

    """
  with_tool(() => {
    expect run_command("--mend --save mended.json", input: plastered)
      == CommandResult { exit_code: 3, stdout: "{changes}\n{ending}" }
    expect run_command("mended.json") == CommandResult { exit_code: 3, stdout: ending }
  })
}

test "with nothing to change, --mend prints the plain report" with scenarios {
  source = each(one_wall, one_wall.replace("550", "701"), one_wall.replace("550", "0"))
  with_tool(() => {
    expect run_command("--mend", input: source) == run_command("", input: source)
  })
}

// The spices can give 100 mm to either appliance, but not to both.
const cramped = `
  {
    "room": {"width": 1800, "depth": 3000, "height": 2400},
    "guidelines": {"aisle": 1000, "passage": 800},
    "rows": [{
      "name": "north base", "at": {"wall": "north"}, "top": 870, "depth": 600,
      "countertop": {"thickness": 30, "overhang": 20},
      "items": [
        {"type": "appliance", "name": "range", "width": 900, "top": 900,
         "clearances": [{"side": "right", "distance": 100}]},
        {"type": "cabinet", "name": "spices", "width": 300, "fronts": []},
        {"type": "appliance", "name": "fridge", "width": 600, "top": 1850,
         "clearances": [{"side": "left", "distance": 100}]}
      ]
    }]
  }
  `

test "a saved plan keeps its least widths, so a second mend takes no more" with scenarios {
  changes = """
    The plan was unbuildable.

    Changes, in order:
    - Leave a 100 mm gap right of range, and take that from spices.
        cures clearance: range (right) is 0 mm from spices, but its maker requires 100 mm
        cures clearance: range (right) is 0 mm from north base (countertop), but its maker requires 100 mm

    Rows as mended:
    - north base: range 900, gap 100, spices 200 (was 300), fridge 600

    """
  ending = """
    The plan is unbuildable.

    Must be fixed:
    - clearance: fridge (left) is 0 mm from spices, but its maker requires 100 mm
    - clearance: fridge (left) is 0 mm from north base (countertop), but its maker requires 100 mm

    """
  with_tool(() => {
    expect run_command("--mend --save mended.json", input: cramped)
      == CommandResult { exit_code: 4, stdout: "{changes}\n{ending}" }
    saved = read_file("mended.json") else panic("it was saved")
    expect saved.lines().has(`          "min_width": 150,`)
    expect run_command("mended.json") == CommandResult { exit_code: 4, stdout: ending }
    expect run_command("--mend --save again.json mended.json")
      == CommandResult { exit_code: 4, stdout: ending }
    expect read_file("again.json") == saved
  })
}

test "--save never replaces a file, and prints no report if it can't write" with scenarios {
  (name, reason) =
    each(("plan.json", "it already exists"), ("nowhere/new.json", "no such file or folder"))
  with_tool(() => {
    expect run_command("--mend --save {name} plan.json") == CommandResult {
      exit_code: 1,
      stderr: "kitchen-check: the plan wasn't saved: \"{name}\": {reason}\n",
    }

    expect read_file("plan.json") == one_wall and read_file("nowhere/new.json") is none
  })
}

test "--save without --mend is told what it needs" with scenarios {
  with_tool(() => {
    refused = run_command("--save new.json", input: one_wall)
    expect refused.exit_code == 2 and refused.stdout == ""
    expect refused.stderr.contains("--save needs --mend")
  })
}

test "nothing is saved without --mend, or for a bad plan" with scenarios {
  (flag, source) = each(
    ("", one_wall),
    ("--mend", one_wall.replace("550", "0")),
    ("--mend", one_wall.replace("pots", "floor")),
  )
  with_tool(() => {
    refused = run_command("{flag} --save new.json", input: source)
    expect refused.exit_code == 2 and refused.stdout == "" and read_file("new.json") is none
  })
}

test "a plan is saved whole or not at all, whatever fails" with scenarios {
  with_tool(() => check_all_or_nothing("--mend --save new.json plan.json"))
}

test "of two runs that save to one name at once, only one does" with scenarios {
  sources = [one_wall, one_wall.replace("pots", "pans")]
  with_tool(() => {
    codes =
      tasks.map(sources, source => run_command("--mend --save new.json", input: source).exit_code)
    expect codes.sorted() == [0, 1]
    winner = codes.find(0) else panic("one of them saved")
    expect read_file("new.json") == write_plan(read_plan(sources[winner]))
  })
}

// Changes one digit of a real plan, which mostly leaves it readable, and often makes it absurd.
test "an odd plan is judged or refused, and never crashes or hangs" (position: u16, digits: u16) {
  places = List.filled_by(cottage.size, at => at).filter(at => cottage[at].is_digit())
  at = places[Int(position) % places.size]
  source = concat([cottage[..at], "{digits}", cottage[at + 1..]])
  _ = tasks.isolated(limits: tasks.Limits { cpu: :total(5s), memory: 1 << 28 }, () => {
    judge_source(source).text.size catch _ { 0 }
  })
}
