// These tests run the real main on a simulated machine.
import server/scenarios { CommandResult, run_command }

const quiet_night: Str = embed "../examples/quiet-night.txt"
const quiet_night_output: Str = embed "../examples/quiet-night.out"

fn with_tool(scene: fn()) {
  scenarios.run(main, autostart: false, files: [("night", quiet_night)], scene)
}

fn refused(message: Str) -> CommandResult {
  CommandResult { exit_code: 2, stderr: "dealer: {message}\n" }
}

test "a script comes from a file or from standard input" with scenarios {
  with_tool(() => {
    expect run_command("night") == CommandResult { stdout: quiet_night_output }
    expect run_command("", input: quiet_night) == CommandResult { stdout: quiet_night_output }
    expect run_command("", input: "") == CommandResult {}
  })
}

test "bad input is reported, and nothing runs" with scenarios {
  with_tool(() => {
    expect run_command("x") == refused("\"x\": no such file or folder")
    expect run_command("", input: [255]) == refused("the script isn't UTF-8")
    expect run_command("night --as Zed") == refused("nobody is named Zed")
    expect run_command("", input: "people A B\nA deals to B\nC draws")
      == refused("line 3: nobody is named C")
    expect run_command("", input: "people Ann Dee\nDee deals a knockout to Ann\n")
      == refused("line 2: a knockout needs at least two players")

    opening = "people Ann Bo Dee\nDee deals to Ann Bo\n"
    expect run_command("--as Zed", input: opening) == refused("nobody is named Zed")
    expect run_command("", input: "{opening}\nBo leaves\nBo draws\n")
      == refused("line 5: Bo is away")
  })
}

const readme: Str = embed "../README.md"
const first_night: Str = embed "../examples/first-night.txt"

test "README.md's first script runs as shown" with scenarios {
  with_tool(() => {
    printed = run_command("", input: first_night).stdout
    expect readme.contains("```\n{first_night}```") and readme.contains("```\n{printed}```")
  })
}

const walk_away: Str = embed "../examples/walk-away.txt"
const walk_away_output: Str = embed "../examples/walk-away.out"

test "a draw in flight is settled when the dealer walks away" with scenarios {
  with_tool(() => {
    expect run_command("", input: walk_away) == CommandResult { stdout: walk_away_output }

    // The first dealer sent Bo the four of hearts, and the second sent the queen of diamonds.
    seen = run_command("--as Bo", input: walk_away).stdout
    expect seen.contains("Late cards from Dee are dropped unseen") and not seen.contains("4H")
    expect seen.contains("You draw QD")
  })
}

test "a refused discard shows on its player's screen alone, and names no card" with scenarios {
  with_tool(() => {
    night = "people Ann Bo Dee\nDee deals to Ann Bo\nAnn discards 7D\n"
    expect run_command("--as Ann", input: night).stdout == """
      Round 1: Dee deals to Ann, Bo
          3  [Ann] You're dealt 4D 7D 3H 10H.
          3  [Ann] Can't discard: a turn begins with a draw.

      At tick 6
        Ann plays, and holds 4D 7D 3H 10H.
          No discards. It's Ann's turn.

      """
    expect run_command("--as Bo", input: night).stdout == """
      Round 1: Dee deals to Ann, Bo
          3  [Bo] You're dealt 4C 7H 3S 8S.

      At tick 6
        Bo plays, and holds 4C 7H 3S 8S.
          No discards. It's Ann's turn.

      """
  })
}
