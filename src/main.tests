// These tests run the real main on a simulated machine. This file has the help, the options and the
// exit codes that the commands share. Each other subject has a file in end_to_end/.
import server/scenarios { CommandResult, run_command, start_command, write_file }

pub const lighthouse: [u8] = embed "../examples/lighthouse.txt"

pub const learner_lines = """
  learner Gus: Keeper, Mate
  learner Hana Ito: Daughter, Mate
  learner Ivy: Daughter, Captain, Ghost

  """

pub fn with_tool(scene: fn()) {
  scenarios.run(main, autostart: false, () => {
    write_file("show", lighthouse)
    write_file("learners", concat([lighthouse, learner_lines]))
    scene()
  })
}

pub fn refused(message: Str) -> CommandResult {
  CommandResult { exit_code: 2, stderr: "showgo: {message}\n" }
}

test "if an option other than --turn is repeated, the last one counts" with scenarios {
  with_tool(() => {
    (command, option) = each(
      ("sheets", "--up-to"),
      ("risks", "-n"),
      ("teach", "--up-to"),
      ("plan", "--up-to"),
      ("plan", "--lessons"),
      ("plan", "--each"),
    )
    result = run_command("{command} learners {option} 3 {option} 1")
    expect result == run_command("{command} learners {option} 1")
    expect result != run_command("{command} learners {option} 3")
  })
}

test "bad input is refused with 2" with scenarios {
  with_tool(() => {
    write_file("typo", "role Mate\nperformer Ada: *Mat\n")
    write_file("empty", "")
    expect run_command("cover show Zed") == refused("there is no performer called \"Zed\"")
    expect run_command("cover typo") == refused("typo:2: there is no role called \"Mat\"")
    expect run_command("cover empty") == refused("empty: there are no roles")
    expect run_command("cover gone") == refused("\"gone\": no such file or folder")
    expect run_command("sheets show --up-to {each(0, 5)}").exit_code == 2
    expect run_command("").exit_code == 2
  })
}

test "the help is that of the command that was named" with scenarios {
  with_tool(() => {
    expect run_command("cover --help") == CommandResult {
      stdout: """
        usage: showgo cover [options] FILE [ABSENT...]
        print the cover sheet for when these people are out (--turn NAME says whose turn it is)
          --turn NAME  the performer whose turn it is to go on, if that moves no more people
          -h, --help

        """,
    }

    expect run_command("sheets --help") == CommandResult {
      stdout: """
        usage: showgo sheets [options] FILE
        print the usual cast, and the changes to it for every set of absences
          -n, --up-to N  the most people who are out at once (1 to 4) (1 by default)
          -h, --help

        """,
    }

    expect run_command("risks --help") == CommandResult {
      stdout: """
        usage: showgo risks [options] FILE
        list the combinations of absences that would cancel the show
          -n, --up-to N  the most people who are out at once (1 to 4) (4 by default)
          -h, --help

        """,
    }

    expect run_command("plan --help") == CommandResult {
      stdout: """
        usage: showgo plan [options] FILE
        plan a schedule of lessons, picking the most useful one at each step
          -n, --up-to N  the most people who are out at once (1 to 4) (4 by default)
          --lessons N    the most lessons in all (1 to 20) (5 by default)
          --each N       the most lessons for one pupil, with no limit by default (1 to 20)
          -h, --help

        """,
    }
  })
}

test "the sample in the help is a file that's accepted" with scenarios {
  with_tool(() => {
    sample = run_command("--help").stdout.split_text("\n\n").list()[1]
    expect sample.contains("performer Cy:\n")
    write_file("sample", sample)
    expect run_command("cover sample").exit_code == 0
  })
}

test "a reader that goes away ends the tool with 141" with scenarios {
  with_tool(() => {
    process = start_command("cover show")
    process.close_output()
    expect process.wait_for_exit(1m) == 141
  })
}
