// What `teach` prints. What a learner line does to it is in learner_lines.tests.
import server/scenarios { CommandResult, run_command, write_file }
import /src/main { with_tool }

test "the best lesson is named, or the reason that there is none" with scenarios {
  with_tool(() => {
    expect run_command("teach show -n 3") == CommandResult {
      stdout: """
        Teach Daughter to Ada.

        The sets of absences that each lesson would save, if it were the only one:
        Role      Pupil  Scenes  1 out  2 out  3 out
        Daughter  Ada         4      0      1      7
        Landlady  Ada         2      0      0      2
        Ghost     Ada         1      0      0      1
        Captain   Ada         3      0      0      1
        Keeper    Bea         4      0      0      1

        """,
    }

    expect run_command("teach show -n 1")
      == CommandResult { stdout: "No lesson is needed: the show goes on in every case.\n" }
    write_file("solo", "role Mate\nperformer Ada: *Mate\n")
    expect run_command("teach solo").stdout
      == "No lesson would help: the show is only canceled when there are more roles than people.\n"
  })
}
