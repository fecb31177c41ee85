// The sheet that `cover` prints.
import server/scenarios { CommandResult, run_command }
import /src/main { with_tool }

test "with nobody absent, the sheet is the usual cast" with scenarios {
  with_tool(() => {
    expect run_command("cover show") == CommandResult {
      stdout: """
        Absent: nobody
        The show goes on.

        Keeper    Ada
        Daughter  Bea
        Captain   Cal
        Mate      Dev
        Landlady  Eve
        Ghost     Fin

        """,
    }
  })
}

test "a sheet shows who steps in, and which scenes that touches" with scenarios {
  with_tool(() => {
    expect run_command("cover show 'hana ito' Bea Bea") == CommandResult {
      stdout: """
        Absent: Bea, Hana Ito
        The show goes on.

        Keeper    Ada
        Daughter  Eve  in place of Bea
        Captain   Cal
        Mate      Dev
        Landlady  Ivy  in place of Eve
        Ghost     Fin

        Scenes to rehearse: Harbor, Tavern, Storm, Finale

        """,
    }
  })
}

test "a failure names the roles that are short of performers" with scenarios {
  with_tool(() => {
    expect run_command("cover show Fin Gus 'Hana Ito'") == CommandResult {
      exit_code: 1,
      stdout: """
        Absent: Fin, Gus, Hana Ito
        The show can't go on: 0 performers for 1 role.
          Roles: Ghost
          Available: nobody
          Scenes at risk: Storm

        """,
    }

    expect run_command("cover show Bea 'Hana Ito' Ivy") == CommandResult {
      exit_code: 1,
      stdout: """
        Absent: Bea, Hana Ito, Ivy
        The show can't go on: 1 performer for 2 roles.
          Roles: Daughter, Landlady
          Available: Eve
          Scenes at risk: Harbor, Tavern, Storm, Finale

        """,
    }
  })
}
