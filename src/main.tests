// These tests run the real main on a simulated machine.
import server/scenarios { CommandResult, read_file_bytes, run_command, start_command, write_file }

pub const lighthouse: [u8] = embed "../examples/lighthouse.txt"

pub const learner_lines = """
  learner Gus: Keeper, Mate
  learner Hana Ito: Daughter, Mate
  learner Ivy: Daughter, Captain, Ghost

  """

pub fn with_tool(scene: fn()) {
  scenarios.run(main, autostart: false, () => {
    write_file("show", lighthouse)
    write_file("learners", concat([lighthouse, learner_lines]))
    scene()
  })
}

pub fn refused(message: Str) -> CommandResult {
  CommandResult { exit_code: 2, stderr: "showgo: {message}\n" }
}

test "for the other options, the last one counts" with scenarios {
  with_tool(() => {
    (command, option) = each(
      ("sheets", "--up-to"),
      ("risks", "-n"),
      ("teach", "--up-to"),
      ("plan", "--up-to"),
      ("plan", "--lessons"),
      ("plan", "--each"),
    )
    result = run_command("{command} learners {option} 3 {option} 1")
    expect result == run_command("{command} learners {option} 1")
    expect result != run_command("{command} learners {option} 3")
  })
}

test "the sheets are the usual cast, and then the changes for each absence" with scenarios {
  with_tool(() => {
    write_file("duo", "scene Storm\nrole Mate: Storm\nperformer Ada: *Mate\nperformer Bo: Mate\n")
    singles = """
      Absent: nobody
      The show goes on.

      Mate  Ada

      Absent: Ada
      The show goes on, with 1 change.
        Mate: Bo
        Scenes to rehearse: Storm

      Absent: Bo
      The show goes on, with no changes.

      """
    pairs = """

      Absent: Ada, Bo
      The show can't go on: 0 performers for 1 role.
        Roles: Mate
        Available: nobody
        Scenes at risk: Storm

      """
    expect run_command("sheets duo") == CommandResult { stdout: singles }
    expect run_command("sheets duo --up-to 4") == CommandResult { stdout: singles + pairs }
  })
}

test "the risks are counted, and grouped by the roles that they leave short" with scenarios {
  with_tool(() => {
    expect run_command("risks show -n 2") == CommandResult {
      exit_code: 1,
      stdout: """
        People out  Sets  Cancel the show  Dangerous
                 1     9                0          0
                 2    36                1          1

        A set is dangerous if it cancels the show, and no smaller part of it would.

        Roles: Daughter
        Known by: Bea, Eve
        Scenes at risk: Harbor, Tavern, Storm, Finale
        Absences that leave 0 performers for 1 role:
          Bea, Eve

        """,
    }

    expect run_command("risks show -n 1") == CommandResult {
      stdout: """
        People out  Sets  Cancel the show  Dangerous
                 1     9                0          0

        The show goes on in every case.

        """,
    }

    expect run_command("risks show") == run_command("risks show --up-to 4")
  })
}

test "the best lesson is named, or the reason that there is none" with scenarios {
  with_tool(() => {
    expect run_command("teach show -n 3") == CommandResult {
      stdout: """
        Teach Daughter to Ada.

        The sets of absences that each lesson would save, if it were the only one:
        Role      Pupil  Scenes  1 out  2 out  3 out
        Daughter  Ada         4      0      1      7
        Landlady  Ada         2      0      0      2
        Ghost     Ada         1      0      0      1
        Captain   Ada         3      0      0      1
        Keeper    Bea         4      0      0      1

        """,
    }

    expect run_command("teach show -n 1")
      == CommandResult { stdout: "No lesson is needed: the show goes on in every case.\n" }
    write_file("solo", "role Mate\nperformer Ada: *Mate\n")
    expect run_command("teach solo").stdout
      == "No lesson would help: the show is only canceled when there are more roles than people.\n"
  })
}

test "with learner lines, only the lessons that they list are advised" with scenarios {
  with_tool(() => {
    others = "learner Gus: Keeper, Mate\nlearner Ivy: Daughter, Captain, Ghost\n"
    write_file("mixed", concat(["learner hana  ito: daughter, Mate\n", lighthouse, others]))
    expect run_command("teach mixed --up-to 3") == CommandResult {
      stdout: """
        Teach Daughter to Hana Ito.

        The sets of absences that each lesson would save, if it were the only one:
        Role      Pupil     Scenes  1 out  2 out  3 out
        Daughter  Hana Ito       4      0      1      5
        Ghost     Ivy            1      0      0      1
        Captain   Ivy            3      0      0      1
        Keeper    Gus            4      0      0      1

        """,
    }
  })
}

test "a learner line that offers nothing still rules out every other lesson" with scenarios {
  with_tool(() => {
    lines = each("learner Gus: Mate\nlearner Ada:\n", "learner Gus: Mate\n", "learner Ada:\n")
    write_file("closed", concat([lighthouse, lines]))
    expect run_command("teach closed --up-to 2") == CommandResult {
      stdout: "No lesson would help: none that the file allows would save a set of absences.\n",
    }

    expect run_command("teach closed --up-to 1")
      == CommandResult { stdout: "No lesson is needed: the show goes on in every case.\n" }
  })
}

test "a plan stops when no allowed lesson saves a set, and leaves the file alone" with scenarios {
  with_tool(() => {
    expect run_command("plan learners") == CommandResult {
      exit_code: 1,
      stdout: """
        The sets of absences that would still cancel the show:
        Lesson  Role      Pupil     Scenes  1 out  2 out  3 out  4 out
        Today                                   0      1     12    126
        1       Daughter  Hana Ito       4      0      0      7    126
        2       Ghost     Ivy            1      0      0      6    126
        3       Captain   Ivy            3      0      0      5    126
        4       Keeper    Gus            4      0      0      4    126

        No further lesson would help.

        """,
    }

    expect read_file_bytes("learners") == concat([lighthouse, learner_lines])
  })
}

test "a plan passes over a pupil who has had enough lessons" with scenarios {
  with_tool(() => {
    expect run_command("plan learners --up-to 3 --each 1") == CommandResult {
      exit_code: 1,
      stdout: """
        The sets of absences that would still cancel the show:
        Lesson  Role      Pupil     Scenes  1 out  2 out  3 out
        Today                                   0      1     12
        1       Daughter  Hana Ito       4      0      0      7
        2       Ghost     Ivy            1      0      0      6
        3       Keeper    Gus            4      0      0      5

        More lessons would help.

        """,
    }
  })
}

test "with no learner lines anyone can be a pupil, and a role can be taught twice" with scenarios {
  with_tool(() => {
    expect run_command("plan show --up-to 3 --lessons 6") == CommandResult {
      stdout: """
        The sets of absences that would still cancel the show:
        Lesson  Role      Pupil  Scenes  1 out  2 out  3 out
        Today                                0      1     12
        1       Daughter  Ada         4      0      0      5
        2       Ghost     Bea         1      0      0      4
        3       Landlady  Ada         2      0      0      3
        4       Captain   Bea         3      0      0      2
        5       Keeper    Dev         4      0      0      1
        6       Daughter  Cal         4      0      0      0

        Nothing is left to save.

        """,
    }
  })
}

test "a plan with no lessons still has the row for today" with scenarios {
  with_tool(() => {
    expect run_command("plan learners -n 1") == CommandResult {
      stdout: """
        The sets of absences that would still cancel the show:
        Lesson  Role  Pupil  Scenes  1 out
        Today                            0

        Nothing is left to save.

        """,
    }
  })
}

test "a plan has five lessons unless another number is given" with scenarios {
  with_tool(() => {
    five = run_command("plan show -n 3")
    expect five == run_command("plan show -n 3 --lessons 5 --each 20")
    expect five.exit_code == 1 and five.stdout.ends_with("  1\n\nMore lessons would help.\n")

    // The last line goes by what's left, and not by why the plan stopped.
    expect run_command("plan learners --lessons 4") == run_command("plan learners --lessons 20")
  })
}

// Teaching Mate to Di and Cook to Cy would have left nothing to save.
test "picking one lesson at a time can miss a better combination" with scenarios {
  with_tool(() => {
    cast = "role Mate\nrole Cook\nperformer Ada: *Mate\nperformer Bo: *Cook\n"
    idle = "performer Cy:\nperformer Di:\nlearner Di: Mate\nlearner Cy: Mate, Cook\n"
    write_file("greedy", cast + idle)
    expect run_command("plan greedy -n 1 --each 1") == CommandResult {
      exit_code: 1,
      stdout: """
        The sets of absences that would still cancel the show:
        Lesson  Role  Pupil  Scenes  1 out
        Today                            2
        1       Mate  Cy          0      1

        More lessons would help.

        """,
    }
  })
}

test "a plan's limits are from 1 to 20" with scenarios {
  with_tool(() => {
    option = each("--lessons", "--each", "--up-to")
    result = run_command("plan show {option}={each("0", "21", "-1", "1.5", "all", "")}")
    expect result.exit_code == 2 and result.stdout == "" and result.stderr.contains(option)
  })
}

test "bad input is refused with 2" with scenarios {
  with_tool(() => {
    write_file("typo", "role Mate\nperformer Ada: *Mat\n")
    write_file("empty", "")
    expect run_command("cover show Zed") == refused("there is no performer called \"Zed\"")
    expect run_command("cover typo") == refused("typo:2: there is no role called \"Mat\"")
    expect run_command("cover empty") == refused("empty: there are no roles")
    expect run_command("cover gone") == refused("\"gone\": no such file or folder")
    expect run_command("sheets show --up-to {each(0, 5)}").exit_code == 2
    expect run_command("").exit_code == 2
  })
}

test "someone who is listed twice can't stand in for herself" with scenarios {
  with_tool(() => {
    (name, again) = each(
      ("Hana Ito", "Hana  Ito"),
      ("Hana Ito", "Hana\u{a0}Ito"),
      ("Ada", "Ada\u{200b}"),
      ("D'Arcy", "D’Arcy"),
      ("Işık", "IŞIK"),
    )
    write_file("twice", "role Mate\nperformer {name}: *Mate\nperformer {again}: Mate\n")
    expect run_command("cover twice \"{name}\"")
      == refused("twice:3: there is already a performer called {again}")
  })
}

test "a quote or a hyphen doesn't let one person take two roles" with scenarios {
  with_tool(() => {
    (name, again) = each(
      ("Pat O'Neil", "Pat O´Neil"),
      ("Jo \"Red\" Lee", "Jo „Red“ Lee"),
      ("Anne-Marie", "Anne\u{2212}Marie"),
    )
    cast = "role Captain\nrole Mate\nperformer Ada: *Captain\nperformer Bo: *Mate\n"
    write_file("twice", cast + "performer {name}: Captain\nperformer {again}: Mate\n")
    expect run_command("cover twice Ada Bo")
      == refused("twice:6: there is already a performer called {again}")
  })
}

test "a space that's left out doesn't make someone her own cover" with scenarios {
  with_tool(() => {
    (name, again) =
      each(("J. R. Lee", "J.R. Lee"), ("田中 太郎", "田中太郎"), ("Mary Ann", "Maryann"))
    write_file("twice", "role Mate\nperformer {name}: *Mate\nperformer {again}: Mate\n")
    expect run_command("risks twice --up-to 1")
      == refused("twice:3: there is already a performer called {again}")
  })
}

test "any name is found despite its spaces, quotes and hyphens, and printed as declared"
    with scenarios {
  with_tool(() => {
    write_file(
      "typed",
      """
        scene Act 1 - Storm
        scene Finale
        role Ship's Cook: Act 1\u{ff0d}Storm
        role First Mate: Finale
        performer Jo "Red" Lee: *Ship`s Cook
        performer Anne-Marie: *First Mate
        performer Anne Marie: FirstMate
        performer Pat O'Neil: Ship\u{2032}s Cook
        performer J. R. Lee: Ship\u{2bb}s Cook
        learner Jo ‚Red‘ Lee: First Mate

        """,
    )
    expect run_command("cover typed 'Jo « Red » Lee' anne\u{2212}marie --turn J.R.Lee")
      == CommandResult {
        stdout: """
          Absent: Jo "Red" Lee, Anne-Marie
          The show goes on.

          Ship's Cook  J. R. Lee   in place of Jo "Red" Lee
          First Mate   Anne Marie  in place of Anne-Marie

          Scenes to rehearse: Act 1 - Storm, Finale

          """,
      }
  })
}

test "names that are merely alike are two people" with scenarios {
  with_tool(() => {
    write_file("alike", "role Mate\nperformer Zoe: *Mate\nperformer Zoë: Mate\n")
    expect run_command("cover alike Zoe") == CommandResult {
      stdout: """
        Absent: Zoe
        The show goes on.

        Mate  Zoë  in place of Zoe

        Scenes to rehearse: none

        """,
    }
  })
}

test "a cover isn't lost for want of a colon" with scenarios {
  with_tool(() => {
    line = each("performer Bo (Mate)", "performer Bo Mate.", "performer Bo Mate", "performer Bo")
    write_file("slip", "role Mate\nperformer Ada: *Mate\n  # learning: Mate\n{line}\n")
    advice = "someone who knows no roles is written like \"performer Cy:\""
    expect run_command("cover slip Ada")
      == refused("slip:4: a performer's name needs a colon after it, and {advice}")
  })
}

test "a comment doesn't swallow the line after it" with scenarios {
  with_tool(() => {
    line_end = each("\r", "\u{2028}")
    write_file("pasted", "role Mate\nperformer Ada: *Mate\n# Swings{line_end}performer Bo: Mate\n")
    expect run_command("cover pasted Ada")
      == refused("pasted:3: this has an unusual line break: end each line with LF or CR LF")
  })
}

test "a wrapped line of numbered scenes isn't taken for a comment" with scenarios {
  with_tool(() => {
    write_file(
      "wrapped",
      """
        scene #1 Opening
        scene #2 Storm
        scene #3 Finale
        role Mate: #1 Opening,
            #2 Storm, #3 Finale
        performer Ada: *Mate
        performer Bo: Mate

        """,
    )
    advice = "a list has to be on one line, and a comment can begin with # and a space"
    expect run_command("cover wrapped Ada")
      == refused("wrapped:5: a line can't begin with # and a digit: {advice}")
  })
}

test "a comment can begin with any # that has no digit straight after it" with scenarios {
  with_tool(() => {
    write_file(
      "songs",
      """
        # 2027 season
        #songs
        #
        scene #1 Opening
        scene #2 Storm
        role Mate: #1 Opening, #2 Storm,
        role Cook
        performer Ada: *Mate
        performer Cy: *Cook
          # learning: Mate
        performer Bo:

        """,
    )
    expect run_command("cover songs Ada") == CommandResult {
      exit_code: 1,
      stdout: """
        Absent: Ada
        The show can't go on: 0 performers for 1 role.
          Roles: Mate
          Available: nobody
          Scenes at risk: #1 Opening, #2 Storm

        """,
    }
  })
}

test "a note after a performer's name isn't taken for a cover" with scenarios {
  with_tool(() => {
    (command, lines, line_number) = each(
      ("risks noted --up-to 1", "performer Bo # learning: Mate", 3),
      ("cover noted Ada Bo", "performer Bo: Mate\nperformer Bo#again: Mate", 4),
      ("teach noted", "performer Bo #", 3),
      ("sheets noted", "performer Swing #2 # 3 more weeks: Mate", 3),
    )
    write_file("noted", "role Mate\nperformer Ada: *Mate\n{lines}\n")
    rule = "a # in a performer's name needs a digit straight after it"
    expect run_command(command)
      == refused("noted:{line_number}: a comment has to be a whole line, and {rule}")
  })
}

test "a # can number a performer, and can be anywhere in a role or a scene" with scenarios {
  with_tool(() => {
    write_file(
      "swings",
      """
        scene Prelude in C#
        role Sailor # 1: Prelude in C#
        performer Ada: *Sailor # 1
        performer Swing #2: Sailor # 1
        performer Swing #10: Sailor # 1

        """,
    )
    expect run_command("cover swings Ada 'swing #2'") == CommandResult {
      stdout: """
        Absent: Ada, Swing #2
        The show goes on.

        Sailor # 1  Swing #10  in place of Ada

        Scenes to rehearse: Prelude in C#

        """,
    }
  })
}

test "a note on a line of its own is a comment" with scenarios {
  with_tool(() => {
    write_file("noted", "role Mate\nperformer Ada: *Mate\n  # learning: Mate\nperformer Bo:\n")
    expect run_command("cover noted Ada") == CommandResult {
      exit_code: 1,
      stdout: """
        Absent: Ada
        The show can't go on: 0 performers for 1 role.
          Roles: Mate
          Available: nobody
          Scenes at risk: none

        """,
    }
  })
}

test "a learner line never counts as cover" with scenarios {
  with_tool(() => {
    expect run_command("cover learners Bea Eve") == CommandResult {
      exit_code: 1,
      stdout: """
        Absent: Bea, Eve
        The show can't go on: 0 performers for 1 role.
          Roles: Daughter
          Available: nobody
          Scenes at risk: Harbor, Tavern, Storm, Finale

        """,
    }

    for command in ["sheets", "risks"] {
      expect run_command("{command} learners -n 4") == run_command("{command} show -n 4")
    }
  })
}

test "every command refuses a second learner line for one performer" with scenarios {
  with_tool(() => {
    cast = "role Mate\nrole Cook\nperformer Ada: *Mate\nperformer Bo: *Cook\n"
    write_file("twice", cast + "learner Bo: Mate\nlearner BO: Mate\n")
    expect run_command("{each("cover", "sheets", "risks", "teach", "plan")} twice")
      == refused("twice:6: there is already a learner line for BO")
  })
}

test "the help is that of the command that was named" with scenarios {
  with_tool(() => {
    expect run_command("risks --help") == CommandResult {
      stdout: """
        usage: showgo risks [options] FILE
        list the combinations of absences that would cancel the show
          -n, --up-to N  the most people who are out at once (1 to 4) (4 by default)
          -h, --help

        """,
    }
  })
}

test "the sample in the help is a file that's accepted" with scenarios {
  with_tool(() => {
    sample = run_command("--help").stdout.split_text("\n\n").list()[1]
    expect sample.contains("performer Cy:\n")
    write_file("sample", sample)
    expect run_command("cover sample").exit_code == 0
  })
}

test "a reader that goes away ends the tool with 141" with scenarios {
  with_tool(() => {
    process = start_command("cover show")
    process.close_output()
    expect process.wait_for_exit(1m) == 141
  })
}
