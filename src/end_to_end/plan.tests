// What `plan` prints, and its limits.
import server/scenarios { CommandResult, read_file_bytes, run_command, write_file }
import /src/main { learner_lines, lighthouse, with_tool }

test "a plan stops when no allowed lesson saves a set, and leaves the file alone" with scenarios {
  with_tool(() => {
    expect run_command("plan learners") == CommandResult {
      exit_code: 1,
      stdout: """
        The sets of absences that would still cancel the show:
        Lesson  Role      Pupil     Scenes  1 out  2 out  3 out  4 out
        Today                                   0      1     12    126
        1       Daughter  Hana Ito       4      0      0      7    126
        2       Ghost     Ivy            1      0      0      6    126
        3       Captain   Ivy            3      0      0      5    126
        4       Keeper    Gus            4      0      0      4    126

        No further lesson would help.

        """,
    }

    expect read_file_bytes("learners") == concat([lighthouse, learner_lines])
  })
}

test "a plan passes over a pupil who has had enough lessons" with scenarios {
  with_tool(() => {
    expect run_command("plan learners --up-to 3 --each 1") == CommandResult {
      exit_code: 1,
      stdout: """
        The sets of absences that would still cancel the show:
        Lesson  Role      Pupil     Scenes  1 out  2 out  3 out
        Today                                   0      1     12
        1       Daughter  Hana Ito       4      0      0      7
        2       Ghost     Ivy            1      0      0      6
        3       Keeper    Gus            4      0      0      5

        More lessons would help.

        """,
    }
  })
}

test "with no learner lines anyone can be a pupil, and a role can be taught twice" with scenarios {
  with_tool(() => {
    expect run_command("plan show --up-to 3 --lessons 6") == CommandResult {
      stdout: """
        The sets of absences that would still cancel the show:
        Lesson  Role      Pupil  Scenes  1 out  2 out  3 out
        Today                                0      1     12
        1       Daughter  Ada         4      0      0      5
        2       Ghost     Bea         1      0      0      4
        3       Landlady  Ada         2      0      0      3
        4       Captain   Bea         3      0      0      2
        5       Keeper    Dev         4      0      0      1
        6       Daughter  Cal         4      0      0      0

        Nothing is left to save.

        """,
    }
  })
}

test "a plan with no lessons still has the row for today" with scenarios {
  with_tool(() => {
    expect run_command("plan learners -n 1") == CommandResult {
      stdout: """
        The sets of absences that would still cancel the show:
        Lesson  Role  Pupil  Scenes  1 out
        Today                            0

        Nothing is left to save.

        """,
    }
  })
}

test "a plan has five lessons unless another number is given" with scenarios {
  with_tool(() => {
    five = run_command("plan show -n 3")
    expect five == run_command("plan show -n 3 --lessons 5 --each 20")
    expect five.exit_code == 1 and five.stdout.ends_with("  1\n\nMore lessons would help.\n")

    // The last line goes by what's left, and not by why the plan stopped.
    expect run_command("plan learners --lessons 4") == run_command("plan learners --lessons 20")
  })
}

// Teaching Mate to Di and Cook to Cy would have left nothing to save.
test "picking one lesson at a time can miss a better combination" with scenarios {
  with_tool(() => {
    cast = "role Mate\nrole Cook\nperformer Ada: *Mate\nperformer Bo: *Cook\n"
    idle = "performer Cy:\nperformer Di:\nlearner Di: Mate\nlearner Cy: Mate, Cook\n"
    write_file("greedy", cast + idle)
    expect run_command("plan greedy -n 1 --each 1") == CommandResult {
      exit_code: 1,
      stdout: """
        The sets of absences that would still cancel the show:
        Lesson  Role  Pupil  Scenes  1 out
        Today                            2
        1       Mate  Cy          0      1

        More lessons would help.

        """,
    }
  })
}

test "a plan's limits are from 1 to 20" with scenarios {
  with_tool(() => {
    option = each("--lessons", "--each", "--up-to")
    result = run_command("plan show {option}={each("0", "21", "-1", "1.5", "all", "")}")
    expect result.exit_code == 2 and result.stdout == "" and result.stderr.contains(option)
  })
}
