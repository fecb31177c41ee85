// What `risks` prints.
import server/scenarios { CommandResult, run_command }
import /src/main { with_tool }

test "the risks are counted, and grouped by the roles that they leave short" with scenarios {
  with_tool(() => {
    expect run_command("risks show -n 2") == CommandResult {
      exit_code: 1,
      stdout: """
        People out  Sets  Cancel the show  Dangerous
                 1     9                0          0
                 2    36                1          1

        A set is dangerous if it cancels the show, and no smaller part of it would.

        Roles: Daughter
        Known by: Bea, Eve
        Scenes at risk: Harbor, Tavern, Storm, Finale
        Absences that leave 0 performers for 1 role:
          Bea, Eve

        """,
    }

    expect run_command("risks show -n 1") == CommandResult {
      stdout: """
        People out  Sets  Cancel the show  Dangerous
                 1     9                0          0

        The show goes on in every case.

        """,
    }

    expect run_command("risks show") == run_command("risks show --up-to 4")
  })
}
