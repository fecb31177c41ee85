// What `risks` prints.
import server/scenarios { CommandResult, run_command }
import /src/main { with_tool }

test "the risks are counted, and grouped by the roles that they leave short" with scenarios {
  with_tool(() => {
    expect run_command("risks show -n 2") == CommandResult {
      exit_code: 1,
      stdout: """
        People out  Sets  Cancel the show  Dangerous
                 1     9                0          0
                 2    36                1          1

        A set is dangerous if it cancels the show, and no smaller part of it would.

        Roles: Daughter
        Known by: Bea, Eve
        Scenes at risk: Harbor, Tavern, Storm, Finale
        Absences that leave 0 performers for 1 role:
          Bea, Eve

        """,
    }

    expect run_command("risks show -n 1") == CommandResult {
      stdout: """
        People out  Sets  Cancel the show  Dangerous
                 1     9                0          0

        The show goes on in every case.

        """,
    }

    expect run_command("risks show") == run_command("risks show --up-to 4")
  })
}

test "the groups that the fewest absences endanger come first" with scenarios {
  with_tool(() => {
    expect run_command("risks show --up-to 1 --up-to 3") == CommandResult {
      exit_code: 1,
      stdout: """
        People out  Sets  Cancel the show  Dangerous
                 1     9                0          0
                 2    36                1          1
                 3    84               12          5

        A set is dangerous if it cancels the show, and no smaller part of it would.

        Roles: Daughter
        Known by: Bea, Eve
        Scenes at risk: Harbor, Tavern, Storm, Finale
        Absences that leave 0 performers for 1 role:
          Bea, Eve

        Roles: Keeper
        Known by: Ada, Cal, Fin
        Scenes at risk: Harbor, Storm, Wreck, Finale
        Absences that leave 0 performers for 1 role:
          Ada, Cal, Fin

        Roles: Daughter, Landlady
        Known by: Bea, Eve, Hana Ito, Ivy
        Scenes at risk: Harbor, Tavern, Storm, Finale
        Absences that leave 1 performer for 2 roles:
          Bea, Hana Ito, Ivy

        Roles: Captain
        Known by: Cal, Dev, Gus
        Scenes at risk: Tavern, Storm, Wreck
        Absences that leave 0 performers for 1 role:
          Cal, Dev, Gus

        Roles: Landlady
        Known by: Eve, Hana Ito, Ivy
        Scenes at risk: Tavern, Finale
        Absences that leave 0 performers for 1 role:
          Eve, Hana Ito, Ivy

        Roles: Ghost
        Known by: Fin, Gus, Hana Ito
        Scenes at risk: Storm
        Absences that leave 0 performers for 1 role:
          Fin, Gus, Hana Ito

        """,
    }
  })
}
