// These tests run the real main on a simulated machine.
import server/scenarios { CommandResult, run_command }

const one_wall = `
  {
    "room": {"width": 1200, "depth": 2000, "height": 2400},
    "guidelines": {"aisle": 1000, "passage": 800},
    "rows": [{"name": "base", "at": {"wall": "north"}, "top": 870, "depth": 600, "items": [
      {"type": "cabinet", "name": "pots", "width": 600},
      {"type": "filler", "width": 50},
      {"type": "gap", "width": 550}
    ]}]
  }
  `

fn with_tool(scene: fn()) {
  scenarios.run(main, autostart: false, files: [("plan.json", one_wall)], scene)
}

fn refusal(message: Str) -> CommandResult {
  CommandResult { exit_code: 2, stderr: "kitchen-check: {message}\n" }
}

test "a plan is read from a file or from standard input" with scenarios {
  with_tool(() => {
    sound = CommandResult { stdout: "The plan is sound.\n" }
    expect run_command("plan.json") == sound
    expect run_command("", input: one_wall) == sound
  })
}

test "a row that's a millimeter short is unbuildable" with scenarios {
  with_tool(() => {
    expect run_command("", input: one_wall.replace("550", "549")) == CommandResult {
      exit_code: 4,
      stdout: """
        The plan is unbuildable.

        Must be fixed:
        - length: base adds up to 1199 mm, but has to fill 1200 mm

        Suggestions, each tried on its own:
        - Put a 1 mm filler at the right end of base. The plan is then sound.
            cures length: base adds up to 1199 mm, but has to fill 1200 mm

        """,
    }
  })
}

test "input that isn't a plan is refused" with scenarios {
  with_tool(() => {
    expect run_command("nothing") == refusal(`"nothing": no such file or folder`)
    expect run_command("", input: one_wall.replace("550", "0"))
      == refusal(`"rows[0].items[2].width": must be 1 to 1000000`)
    expect run_command("", input: one_wall.replace("550", "549.5")).exit_code == 2
    expect run_command("", input: one_wall.replace(`"top"`, `"botom": 9, "top"`)).exit_code == 2
    expect run_command("", input: one_wall.replace("pots", `a\nb`)).exit_code == 2
  })
}
