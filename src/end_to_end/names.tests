// Which names are the same name.
import server/scenarios { CommandResult, run_command, write_file }
import /src/main { refused, with_tool }

test "someone who is listed twice can't stand in for herself, or take two roles" with scenarios {
  with_tool(() => {
    (name, again) = each(
      ("Hana Ito", "Hana  Ito"),
      ("Hana Ito", "Hana\u{a0}Ito"),
      ("J. R. Lee", "J.R. Lee"),
      ("田中 太郎", "田中太郎"),
      ("Mary Ann", "Maryann"),
      ("Ada", "Ada\u{200b}"),
      ("Işık", "IŞIK"),
      ("D'Arcy", "D’Arcy"),
      ("Pat O'Neil", "Pat O´Neil"),
      ("Jo \"Red\" Lee", "Jo „Red“ Lee"),
      ("Anne-Marie", "Anne\u{2212}Marie"),
    )
    message = "there is already a performer called {again}"
    write_file("own_cover", "role Mate\nperformer {name}: *Mate\nperformer {again}: Mate\n")
    expect run_command("cover own_cover \"{name}\"") == refused("own_cover:3: {message}")
    expect run_command("risks own_cover --up-to 1") == refused("own_cover:3: {message}")

    cast = "role Captain\nrole Mate\nperformer Al: *Captain\nperformer Bo: *Mate\n"
    write_file("two_roles", cast + "performer {name}: Captain\nperformer {again}: Mate\n")
    expect run_command("cover two_roles Al Bo") == refused("two_roles:6: {message}")
  })
}

test "any name is found despite its spaces, quotes and hyphens, and printed as declared"
    with scenarios {
  with_tool(() => {
    write_file(
      "typed",
      """
        scene Act 1 - Storm
        scene Finale
        role Ship's Cook: Act 1\u{ff0d}Storm
        role First Mate: Finale
        performer Jo "Red" Lee: *Ship`s Cook
        performer Anne-Marie: *First Mate
        performer Anne Marie: FirstMate
        performer Pat O'Neil: Ship\u{2032}s Cook
        performer J. R. Lee: Ship\u{2bb}s Cook
        learner Jo ‚Red‘ Lee: First Mate

        """,
    )
    expect run_command("cover typed 'Jo « Red » Lee' anne\u{2212}marie --turn J.R.Lee")
      == CommandResult {
        stdout: """
          Absent: Jo "Red" Lee, Anne-Marie
          The show goes on.

          Ship's Cook  J. R. Lee   in place of Jo "Red" Lee
          First Mate   Anne Marie  in place of Anne-Marie

          Scenes to rehearse: Act 1 - Storm, Finale

          """,
      }
  })
}

test "names that are merely alike are two people" with scenarios {
  with_tool(() => {
    write_file("alike", "role Mate\nperformer Zoe: *Mate\nperformer Zoë: Mate\n")
    expect run_command("cover alike Zoe") == CommandResult {
      stdout: """
        Absent: Zoe
        The show goes on.

        Mate  Zoë  in place of Zoe

        Scenes to rehearse: none

        """,
    }
  })
}
