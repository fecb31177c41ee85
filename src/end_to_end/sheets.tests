// What `sheets` prints.
import server/scenarios { CommandResult, run_command, write_file }
import /src/main { with_tool }

test "the sheets are the usual cast, and then the changes for each absence" with scenarios {
  with_tool(() => {
    write_file("duo", "scene Storm\nrole Mate: Storm\nperformer Ada: *Mate\nperformer Bo: Mate\n")
    singles = """
      Absent: nobody
      The show goes on.

      Mate  Ada

      Absent: Ada
      The show goes on, with 1 change.
        Mate: Bo
        Scenes to rehearse: Storm

      Absent: Bo
      The show goes on, with no changes.

      """
    pairs = """

      Absent: Ada, Bo
      The show can't go on: 0 performers for 1 role.
        Roles: Mate
        Available: nobody
        Scenes at risk: Storm

      """
    expect run_command("sheets duo") == CommandResult { stdout: singles }
    expect run_command("sheets duo --up-to 4") == CommandResult { stdout: singles + pairs }
  })
}
