// These tests run the real main on a simulated machine.
import server/scenarios { CommandResult, read_file_bytes, run_command, start_command, write_file }

pub const lighthouse: [u8] = embed "../examples/lighthouse.txt"

pub const learner_lines = """
  learner Gus: Keeper, Mate
  learner Hana Ito: Daughter, Mate
  learner Ivy: Daughter, Captain, Ghost

  """

pub fn with_tool(scene: fn()) {
  scenarios.run(main, autostart: false, () => {
    write_file("show", lighthouse)
    write_file("learners", concat([lighthouse, learner_lines]))
    scene()
  })
}

pub fn refused(message: Str) -> CommandResult {
  CommandResult { exit_code: 2, stderr: "showgo: {message}\n" }
}

test "for the other options, the last one counts" with scenarios {
  with_tool(() => {
    (command, option) = each(
      ("sheets", "--up-to"),
      ("risks", "-n"),
      ("teach", "--up-to"),
      ("plan", "--up-to"),
      ("plan", "--lessons"),
      ("plan", "--each"),
    )
    result = run_command("{command} learners {option} 3 {option} 1")
    expect result == run_command("{command} learners {option} 1")
    expect result != run_command("{command} learners {option} 3")
  })
}

test "bad input is refused with 2" with scenarios {
  with_tool(() => {
    write_file("typo", "role Mate\nperformer Ada: *Mat\n")
    write_file("empty", "")
    expect run_command("cover show Zed") == refused("there is no performer called \"Zed\"")
    expect run_command("cover typo") == refused("typo:2: there is no role called \"Mat\"")
    expect run_command("cover empty") == refused("empty: there are no roles")
    expect run_command("cover gone") == refused("\"gone\": no such file or folder")
    expect run_command("sheets show --up-to {each(0, 5)}").exit_code == 2
    expect run_command("").exit_code == 2
  })
}

test "someone who is listed twice can't stand in for herself" with scenarios {
  with_tool(() => {
    (name, again) = each(
      ("Hana Ito", "Hana  Ito"),
      ("Hana Ito", "Hana\u{a0}Ito"),
      ("Ada", "Ada\u{200b}"),
      ("D'Arcy", "D’Arcy"),
      ("Işık", "IŞIK"),
    )
    write_file("twice", "role Mate\nperformer {name}: *Mate\nperformer {again}: Mate\n")
    expect run_command("cover twice \"{name}\"")
      == refused("twice:3: there is already a performer called {again}")
  })
}

test "a quote or a hyphen doesn't let one person take two roles" with scenarios {
  with_tool(() => {
    (name, again) = each(
      ("Pat O'Neil", "Pat O´Neil"),
      ("Jo \"Red\" Lee", "Jo „Red“ Lee"),
      ("Anne-Marie", "Anne\u{2212}Marie"),
    )
    cast = "role Captain\nrole Mate\nperformer Ada: *Captain\nperformer Bo: *Mate\n"
    write_file("twice", cast + "performer {name}: Captain\nperformer {again}: Mate\n")
    expect run_command("cover twice Ada Bo")
      == refused("twice:6: there is already a performer called {again}")
  })
}

test "a space that's left out doesn't make someone her own cover" with scenarios {
  with_tool(() => {
    (name, again) =
      each(("J. R. Lee", "J.R. Lee"), ("田中 太郎", "田中太郎"), ("Mary Ann", "Maryann"))
    write_file("twice", "role Mate\nperformer {name}: *Mate\nperformer {again}: Mate\n")
    expect run_command("risks twice --up-to 1")
      == refused("twice:3: there is already a performer called {again}")
  })
}

test "any name is found despite its spaces, quotes and hyphens, and printed as declared"
    with scenarios {
  with_tool(() => {
    write_file(
      "typed",
      """
        scene Act 1 - Storm
        scene Finale
        role Ship's Cook: Act 1\u{ff0d}Storm
        role First Mate: Finale
        performer Jo "Red" Lee: *Ship`s Cook
        performer Anne-Marie: *First Mate
        performer Anne Marie: FirstMate
        performer Pat O'Neil: Ship\u{2032}s Cook
        performer J. R. Lee: Ship\u{2bb}s Cook
        learner Jo ‚Red‘ Lee: First Mate

        """,
    )
    expect run_command("cover typed 'Jo « Red » Lee' anne\u{2212}marie --turn J.R.Lee")
      == CommandResult {
        stdout: """
          Absent: Jo "Red" Lee, Anne-Marie
          The show goes on.

          Ship's Cook  J. R. Lee   in place of Jo "Red" Lee
          First Mate   Anne Marie  in place of Anne-Marie

          Scenes to rehearse: Act 1 - Storm, Finale

          """,
      }
  })
}

test "names that are merely alike are two people" with scenarios {
  with_tool(() => {
    write_file("alike", "role Mate\nperformer Zoe: *Mate\nperformer Zoë: Mate\n")
    expect run_command("cover alike Zoe") == CommandResult {
      stdout: """
        Absent: Zoe
        The show goes on.

        Mate  Zoë  in place of Zoe

        Scenes to rehearse: none

        """,
    }
  })
}

test "a cover isn't lost for want of a colon" with scenarios {
  with_tool(() => {
    line = each("performer Bo (Mate)", "performer Bo Mate.", "performer Bo Mate", "performer Bo")
    write_file("slip", "role Mate\nperformer Ada: *Mate\n  # learning: Mate\n{line}\n")
    advice = "someone who knows no roles is written like \"performer Cy:\""
    expect run_command("cover slip Ada")
      == refused("slip:4: a performer's name needs a colon after it, and {advice}")
  })
}

test "a comment doesn't swallow the line after it" with scenarios {
  with_tool(() => {
    line_end = each("\r", "\u{2028}")
    write_file("pasted", "role Mate\nperformer Ada: *Mate\n# Swings{line_end}performer Bo: Mate\n")
    expect run_command("cover pasted Ada")
      == refused("pasted:3: this has an unusual line break: end each line with LF or CR LF")
  })
}

test "a wrapped line of numbered scenes isn't taken for a comment" with scenarios {
  with_tool(() => {
    write_file(
      "wrapped",
      """
        scene #1 Opening
        scene #2 Storm
        scene #3 Finale
        role Mate: #1 Opening,
            #2 Storm, #3 Finale
        performer Ada: *Mate
        performer Bo: Mate

        """,
    )
    advice = "a list has to be on one line, and a comment can begin with # and a space"
    expect run_command("cover wrapped Ada")
      == refused("wrapped:5: a line can't begin with # and a digit: {advice}")
  })
}

test "a comment can begin with any # that has no digit straight after it" with scenarios {
  with_tool(() => {
    write_file(
      "songs",
      """
        # 2027 season
        #songs
        #
        scene #1 Opening
        scene #2 Storm
        role Mate: #1 Opening, #2 Storm,
        role Cook
        performer Ada: *Mate
        performer Cy: *Cook
          # learning: Mate
        performer Bo:

        """,
    )
    expect run_command("cover songs Ada") == CommandResult {
      exit_code: 1,
      stdout: """
        Absent: Ada
        The show can't go on: 0 performers for 1 role.
          Roles: Mate
          Available: nobody
          Scenes at risk: #1 Opening, #2 Storm

        """,
    }
  })
}

test "a note after a performer's name isn't taken for a cover" with scenarios {
  with_tool(() => {
    (command, lines, line_number) = each(
      ("risks noted --up-to 1", "performer Bo # learning: Mate", 3),
      ("cover noted Ada Bo", "performer Bo: Mate\nperformer Bo#again: Mate", 4),
      ("teach noted", "performer Bo #", 3),
      ("sheets noted", "performer Swing #2 # 3 more weeks: Mate", 3),
    )
    write_file("noted", "role Mate\nperformer Ada: *Mate\n{lines}\n")
    rule = "a # in a performer's name needs a digit straight after it"
    expect run_command(command)
      == refused("noted:{line_number}: a comment has to be a whole line, and {rule}")
  })
}

test "a # can number a performer, and can be anywhere in a role or a scene" with scenarios {
  with_tool(() => {
    write_file(
      "swings",
      """
        scene Prelude in C#
        role Sailor # 1: Prelude in C#
        performer Ada: *Sailor # 1
        performer Swing #2: Sailor # 1
        performer Swing #10: Sailor # 1

        """,
    )
    expect run_command("cover swings Ada 'swing #2'") == CommandResult {
      stdout: """
        Absent: Ada, Swing #2
        The show goes on.

        Sailor # 1  Swing #10  in place of Ada

        Scenes to rehearse: Prelude in C#

        """,
    }
  })
}

test "a note on a line of its own is a comment" with scenarios {
  with_tool(() => {
    write_file("noted", "role Mate\nperformer Ada: *Mate\n  # learning: Mate\nperformer Bo:\n")
    expect run_command("cover noted Ada") == CommandResult {
      exit_code: 1,
      stdout: """
        Absent: Ada
        The show can't go on: 0 performers for 1 role.
          Roles: Mate
          Available: nobody
          Scenes at risk: none

        """,
    }
  })
}

test "the help is that of the command that was named" with scenarios {
  with_tool(() => {
    expect run_command("risks --help") == CommandResult {
      stdout: """
        usage: showgo risks [options] FILE
        list the combinations of absences that would cancel the show
          -n, --up-to N  the most people who are out at once (1 to 4) (4 by default)
          -h, --help

        """,
    }
  })
}

test "the sample in the help is a file that's accepted" with scenarios {
  with_tool(() => {
    sample = run_command("--help").stdout.split_text("\n\n").list()[1]
    expect sample.contains("performer Cy:\n")
    write_file("sample", sample)
    expect run_command("cover sample").exit_code == 0
  })
}

test "a reader that goes away ends the tool with 141" with scenarios {
  with_tool(() => {
    process = start_command("cover show")
    process.close_output()
    expect process.wait_for_exit(1m) == 141
  })
}
