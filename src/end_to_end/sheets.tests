// What `sheets` prints.
import server/scenarios { CommandResult, run_command, write_file }
import /src/main { with_tool }

test "the sheets are the usual cast, and then the changes for each absence" with scenarios {
  with_tool(() => {
    write_file("duo", "scene Storm\nrole Mate: Storm\nperformer Ada: *Mate\nperformer Bo: Mate\n")
    singles = """
      Absent: nobody
      The show goes on.

      Mate  Ada

      Absent: Ada
      The show goes on, with 1 change.
        Mate: Bo
        Scenes to rehearse: Storm

      Absent: Bo
      The show goes on, with no changes.

      """
    pairs = """

      Absent: Ada, Bo
      The show can't go on: 0 performers for 1 role.
        Roles: Mate
        Available: nobody
        Scenes at risk: Storm

      """
    expect run_command("sheets duo") == CommandResult { stdout: singles }
    expect run_command("sheets duo --up-to 4") == CommandResult { stdout: singles + pairs }
  })
}

test "the sheets for pairs show chains of moves, shortages and roles with no scenes"
    with scenarios {
  with_tool(() => {
    write_file(
      "five",
      """
        scene Harbor
        scene Storm
        role Captain: Harbor, Storm
        role Mate: Storm
        role Cook:
        performer Ada: *Captain
        performer Bo: Captain, *Mate
        performer Cy: *Cook
        performer Di: Mate
        performer Ed: Cook

        """,
    )
    expect run_command("sheets five --up-to 2") == CommandResult {
      stdout: """
        Absent: nobody
        The show goes on.

        Captain  Ada
        Mate     Bo
        Cook     Cy

        Absent: Ada
        The show goes on, with 2 changes.
          Captain: Bo
          Mate: Di
          Scenes to rehearse: Harbor, Storm

        Absent: Bo
        The show goes on, with 1 change.
          Mate: Di
          Scenes to rehearse: Storm

        Absent: Cy
        The show goes on, with 1 change.
          Cook: Ed
          Scenes to rehearse: none

        Absent: Di
        The show goes on, with no changes.

        Absent: Ed
        The show goes on, with no changes.

        Absent: Ada, Bo
        The show can't go on: 0 performers for 1 role.
          Roles: Captain
          Available: nobody
          Scenes at risk: Harbor, Storm

        Absent: Ada, Cy
        The show goes on, with 3 changes.
          Captain: Bo
          Mate: Di
          Cook: Ed
          Scenes to rehearse: Harbor, Storm

        Absent: Ada, Di
        The show can't go on: 1 performer for 2 roles.
          Roles: Captain, Mate
          Available: Bo
          Scenes at risk: Harbor, Storm

        Absent: Ada, Ed
        The show goes on, with 2 changes.
          Captain: Bo
          Mate: Di
          Scenes to rehearse: Harbor, Storm

        Absent: Bo, Cy
        The show goes on, with 2 changes.
          Mate: Di
          Cook: Ed
          Scenes to rehearse: Storm

        Absent: Bo, Di
        The show can't go on: 0 performers for 1 role.
          Roles: Mate
          Available: nobody
          Scenes at risk: Storm

        Absent: Bo, Ed
        The show goes on, with 1 change.
          Mate: Di
          Scenes to rehearse: Storm

        Absent: Cy, Di
        The show goes on, with 1 change.
          Cook: Ed
          Scenes to rehearse: none

        Absent: Cy, Ed
        The show can't go on: 0 performers for 1 role.
          Roles: Cook
          Available: nobody
          Scenes at risk: none

        Absent: Di, Ed
        The show goes on, with no changes.

        """,
    }
  })
}

test "a name that's too long for the phrasebook is printed whole" with scenarios {
  with_tool(() => {
    storm = "Act 2: The storm breaks over the lighthouse and the boats come home at last"
    write_file(
      "long",
      """
        scene Harbor
        scene {storm}
        role Captain: Harbor
        role Mate: {storm}
        performer Ada: *Captain
        performer Bo: Captain, *Mate
        performer Cy: Mate

        """,
    )
    expect run_command("sheets long -n 2") == CommandResult {
      stdout: """
        Absent: nobody
        The show goes on.

        Captain  Ada
        Mate     Bo

        Absent: Ada
        The show goes on, with 2 changes.
          Captain: Bo
          Mate: Cy
          Scenes to rehearse: Harbor, {storm}

        Absent: Bo
        The show goes on, with 1 change.
          Mate: Cy
          Scenes to rehearse: {storm}

        Absent: Cy
        The show goes on, with no changes.

        Absent: Ada, Bo
        The show can't go on: 0 performers for 1 role.
          Roles: Captain
          Available: nobody
          Scenes at risk: Harbor

        Absent: Ada, Cy
        The show can't go on: 1 performer for 2 roles.
          Roles: Captain, Mate
          Available: Bo
          Scenes at risk: Harbor, {storm}

        Absent: Bo, Cy
        The show can't go on: 0 performers for 1 role.
          Roles: Mate
          Available: nobody
          Scenes at risk: {storm}

        """,
    }
  })
}
