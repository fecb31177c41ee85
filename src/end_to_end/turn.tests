// `cover --turn`.
import server/scenarios { CommandResult, run_command, write_file }
import /src/main { refused, with_tool }

// Who goes on.

test "the performer whose turn it is takes a role that changes hands" with scenarios {
  with_tool(() => {
    expect run_command("cover show Dev --turn Ivy") == CommandResult {
      stdout: """
        Absent: Dev
        The show goes on.

        Keeper    Ada
        Daughter  Bea
        Captain   Cal
        Mate      Ivy  in place of Dev
        Landlady  Eve
        Ghost     Fin

        Scenes to rehearse: Tavern, Wreck

        """,
    }

    expect run_command("cover show Eve Dev --turn Ivy") == CommandResult {
      stdout: """
        Absent: Dev, Eve
        The show goes on.

        Keeper    Ada
        Daughter  Bea
        Captain   Cal
        Mate      Ivy       in place of Dev
        Landlady  Hana Ito  in place of Eve
        Ghost     Fin

        Scenes to rehearse: Tavern, Wreck, Finale

        """,
    }
  })
}

test "a role that the performer leaves for their turn is refilled" with scenarios {
  with_tool(() => {
    expect run_command("cover show Ada 'Hana Ito' --turn Fin") == CommandResult {
      stdout: """
        Absent: Ada, Hana Ito
        The show goes on.

        Keeper    Fin  in place of Ada
        Daughter  Bea
        Captain   Cal
        Mate      Dev
        Landlady  Eve
        Ghost     Gus  in place of Fin

        Scenes to rehearse: Harbor, Storm, Wreck, Finale

        """,
    }
  })
}

test "someone who is already in place of another keeps that role" with scenarios {
  with_tool(() => {
    expect run_command("cover show --turn IVY Bea") == CommandResult {
      stdout: """
        Absent: Bea
        The show goes on.

        Keeper    Ada
        Daughter  Eve  in place of Bea
        Captain   Cal
        Mate      Dev
        Landlady  Ivy  in place of Eve
        Ghost     Fin

        Scenes to rehearse: Harbor, Tavern, Storm, Finale

        """,
    }

    expect run_command("cover show Dev Eve 'Hana Ito' --turn Ivy") == CommandResult {
      stdout: """
        Absent: Dev, Eve, Hana Ito
        The show goes on.

        Keeper    Ada
        Daughter  Bea
        Captain   Cal
        Mate      Gus  in place of Dev
        Landlady  Ivy  in place of Eve
        Ghost     Fin

        Scenes to rehearse: Tavern, Wreck, Finale

        """,
    }
  })
}

// As the Captain, Fin would leave the Mate to Cy, whose own role would be a fourth to change hands.
test "if the first role won't do for a turn, a later one is taken" with scenarios {
  with_tool(() => {
    write_file(
      "later",
      """
        scene Harbor
        scene Tavern
        scene Galley
        scene Storm
        role Captain: Harbor
        role Mate: Tavern
        role Cook: Galley
        role Ghost: Storm
        performer Ada: *Captain
        performer Bo: *Mate
        performer Cy: Mate, *Cook
        performer Fin: Captain, Mate, *Ghost
        performer Gus: Captain
        performer Hana: Cook
        performer Ivy: Ghost

        """,
    )
    expect run_command("cover later Ada Bo --turn Fin") == CommandResult {
      stdout: """
        Absent: Ada, Bo
        The show goes on.

        Captain  Gus  in place of Ada
        Mate     Fin  in place of Bo
        Cook     Cy
        Ghost    Ivy  in place of Fin

        Scenes to rehearse: Harbor, Tavern, Storm

        """,
    }
  })
}

// When there is no turn.

test "a sheet ends by saying so if there's no turn" with scenarios {
  with_tool(() => {
    expect run_command("cover show Cal --turn 'hana  ito'") == CommandResult {
      stdout: """
        Absent: Cal
        The show goes on.

        Keeper    Ada
        Daughter  Bea
        Captain   Gus  in place of Cal
        Mate      Dev
        Landlady  Eve
        Ghost     Fin

        Scenes to rehearse: Tavern, Storm, Wreck

        No turn for Hana Ito tonight.

        """,
    }

    expect run_command("cover show --turn Ivy")
      == CommandResult { stdout: run_command("cover show").stdout + "\nNo turn for Ivy tonight.\n" }
  })
}

test "there's no turn if it would move more people, or needs a role still to be learned"
    with scenarios {
  with_tool(() => {
    (absent, name) = each(("Dev", "Fin"), ("Cal", "Dev"), ("Cal", "Ivy"))
    ordinary = run_command("cover learners {absent}").stdout
    expect run_command("cover learners {absent} --turn {name}")
      == CommandResult { stdout: "{ordinary}\nNo turn for {name} tonight.\n" }
  })
}

test "someone who gets no turn stays in their usual role" with scenarios {
  with_tool(() => {
    expect run_command("cover show Cal Dev 'Hana Ito' --turn Fin") == CommandResult {
      stdout: """
        Absent: Cal, Dev, Hana Ito
        The show goes on.

        Keeper    Ada
        Daughter  Bea
        Captain   Gus  in place of Cal
        Mate      Ivy  in place of Dev
        Landlady  Eve
        Ghost     Fin

        Scenes to rehearse: Tavern, Storm, Wreck

        No turn for Fin tonight.

        """,
    }

    expect run_command("cover show Cal --turn Dev") == CommandResult {
      stdout: """
        Absent: Cal
        The show goes on.

        Keeper    Ada
        Daughter  Bea
        Captain   Gus  in place of Cal
        Mate      Dev
        Landlady  Eve
        Ghost     Fin

        Scenes to rehearse: Tavern, Storm, Wreck

        No turn for Dev tonight.

        """,
    }
  })
}

test "a turn adds nothing to a failure" with scenarios {
  with_tool(() => {
    expect run_command("cover show Bea Eve --turn Ivy") == CommandResult {
      exit_code: 1,
      stdout: """
        Absent: Bea, Eve
        The show can't go on: 0 performers for 1 role.
          Roles: Daughter
          Available: nobody
          Scenes at risk: Harbor, Tavern, Storm, Finale

        """,
    }
  })
}

test "a sheet either has the performer in place of someone, or says that there's no turn"
    with scenarios {
  with_tool(() => {
    names = ["Ada", "Bea", "Cal", "Dev", "Eve", "Fin", "Gus", "Hana Ito", "Ivy"]
    (first, second) = (names[each(0..9)], names[each(3, 4, 6)])
    for name in names.filter(other => other != first and other != second) {
      result = run_command("cover show '{first}' '{second}' --turn '{name}'")
      is_on = result.stdout.lines()
        .any(line => { line.contains("  {name}  ") and line.contains("in place of") })

      is_told = result.stdout.ends_with("\n\nNo turn for {name} tonight.\n")
      expect Int(is_on) + Int(is_told) == Int(result.exit_code == 0)
    }
  })
}

// The option on the command line.

test "a turn is refused for a stranger or someone absent, even if the show is off" with scenarios {
  with_tool(() => {
    absent = each("Dev Ivy", "Bea Eve ivy")
    expect run_command("cover show {absent} --turn Ivy")
      == refused("\"Ivy\" can't have a turn, since Ivy is absent")
    expect run_command("cover show --turn IVY {absent}")
      == refused("\"IVY\" can't have a turn, since Ivy is absent")
    expect run_command("cover show {absent} --turn Zed")
      == refused("there is no performer called \"Zed\"")
    expect run_command("cover show {absent} --turn=")
      == refused("there is no performer called \"\"")
  })
}

test "one turn does the same wherever it is on the command line" with scenarios {
  with_tool(() => {
    (first, second) = each(("Dev", "Eve"), ("Eve", "Dev"))
    name = each("Ivy", "Gus", "Fin")
    expected = run_command("cover show {first} {second} --turn {name}")
    expect expected.exit_code == run_command("cover show {first} {second}").exit_code

    turn = each("--turn {name}", "--turn={name}")
    expect run_command("cover {turn} show {first} {second}") == expected
    expect run_command("cover show {turn} {first} {second}") == expected
    expect run_command("cover show {first} {turn} {second}") == expected
    expect run_command("cover show {first} {second} {turn}") == expected
  })
}

type FewTimes = Int where 0 <= it <= 2

// How many turns come before each of three operands, and after the last.
type SeveralTurns = [FewTimes; 4] where it.sum() >= 2

test "several turns are refused, wherever they are and whoever they're for" (
  counts: SeveralTurns,
  is_joined: Bool,
  shift: u8,
) with scenarios {
  with_tool(() => {
    names = ["Ivy", "Ivy", "Gus", "Fin"]
    var drawn = "", next = Int(shift)
    for at, operand in ["show", "Dev", "Eve", ""] {
      for _ in 0..counts[at] {
        name = names[next % names.size]
        drawn.add(if is_joined { "--turn={name} " } else { "--turn {name} " })
        next += 1
      }

      drawn.add("{operand} ")
    }

    for arguments in [
      drawn[..],
      "show Dev Eve --turn Ivy --turn 'Hana Ito'",
      "show --turn Gus Eve Dev --turn Ivy",
      "no_such_file --turn Gus --turn Ivy",
    ] {
      expect run_command("cover {arguments}") == refused("--turn was given twice (see --help)")
    }
  })
}

test "only cover takes a turn, and the help shows it" with scenarios {
  with_tool(() => {
    result = run_command("{each("sheets", "risks", "teach", "plan")} show --turn Ivy")
    expect result.exit_code == 2 and result.stdout == "" and result.stderr.contains("--turn")
    for help in ["--help", "cover --help"] {
      expect run_command(help).stdout.contains("--turn NAME")
    }
  })
}
