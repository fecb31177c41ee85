// Learner lines, which limit the lessons and change nothing else.
import server/scenarios { CommandResult, run_command, write_file }
import /src/main { lighthouse, refused, with_tool }

test "with learner lines, only the lessons that they list are advised" with scenarios {
  with_tool(() => {
    others = "learner Gus: Keeper, Mate\nlearner Ivy: Daughter, Captain, Ghost\n"
    write_file("mixed", concat(["learner hana  ito: daughter, Mate\n", lighthouse, others]))
    expect run_command("teach mixed --up-to 3") == CommandResult {
      stdout: """
        Teach Daughter to Hana Ito.

        The sets of absences that each lesson would save, if it were the only one:
        Role      Pupil     Scenes  1 out  2 out  3 out
        Daughter  Hana Ito       4      0      1      5
        Ghost     Ivy            1      0      0      1
        Captain   Ivy            3      0      0      1
        Keeper    Gus            4      0      0      1

        """,
    }
  })
}

test "a learner line that offers nothing still rules out every other lesson" with scenarios {
  with_tool(() => {
    lines = each("learner Gus: Mate\nlearner Ada:\n", "learner Gus: Mate\n", "learner Ada:\n")
    write_file("closed", concat([lighthouse, lines]))
    expect run_command("teach closed --up-to 2") == CommandResult {
      stdout: "No lesson would help: none that the file allows would save a set of absences.\n",
    }

    expect run_command("teach closed --up-to 1")
      == CommandResult { stdout: "No lesson is needed: the show goes on in every case.\n" }
  })
}

test "a learner line never counts as cover" with scenarios {
  with_tool(() => {
    expect run_command("cover learners Bea Eve") == CommandResult {
      exit_code: 1,
      stdout: """
        Absent: Bea, Eve
        The show can't go on: 0 performers for 1 role.
          Roles: Daughter
          Available: nobody
          Scenes at risk: Harbor, Tavern, Storm, Finale

        """,
    }

    for command in ["sheets", "risks"] {
      expect run_command("{command} learners -n 4") == run_command("{command} show -n 4")
    }
  })
}

test "every command refuses a second learner line for one performer" with scenarios {
  with_tool(() => {
    cast = "role Mate\nrole Cook\nperformer Ada: *Mate\nperformer Bo: *Cook\n"
    write_file("twice", cast + "learner Bo: Mate\nlearner BO: Mate\n")
    expect run_command("{each("cover", "sheets", "risks", "teach", "plan")} twice")
      == refused("twice:6: there is already a learner line for BO")
  })
}
