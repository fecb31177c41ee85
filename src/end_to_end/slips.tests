// Slips in typing the file, and what's accepted although it looks like one.
import server/scenarios { CommandResult, run_command, write_file }
import /src/main { refused, with_tool }

// Colons.

test "a cover isn't lost for want of a colon" with scenarios {
  with_tool(() => {
    line = each("performer Bo (Mate)", "performer Bo Mate.", "performer Bo Mate", "performer Bo")
    write_file("slip", "role Mate\nperformer Ada: *Mate\n  # learning: Mate\n{line}\n")
    advice = "someone who knows no roles is written like \"performer Cy:\""
    expect run_command("cover slip Ada")
      == refused("slip:4: a performer's name needs a colon after it, and {advice}")
  })
}

// Comments and the ends of lines.

test "a comment doesn't swallow the line after it" with scenarios {
  with_tool(() => {
    line_end = each("\r", "\u{2028}")
    write_file("pasted", "role Mate\nperformer Ada: *Mate\n# Swings{line_end}performer Bo: Mate\n")
    expect run_command("cover pasted Ada")
      == refused("pasted:3: this has an unusual line break: end each line with LF or CR LF")
  })
}

test "a wrapped line of numbered scenes isn't taken for a comment" with scenarios {
  with_tool(() => {
    write_file(
      "wrapped",
      """
        scene #1 Opening
        scene #2 Storm
        scene #3 Finale
        role Mate: #1 Opening,
            #2 Storm, #3 Finale
        performer Ada: *Mate
        performer Bo: Mate

        """,
    )
    advice = "a list has to be on one line, and a comment can begin with # and a space"
    expect run_command("cover wrapped Ada")
      == refused("wrapped:5: a line can't begin with # and a digit: {advice}")
  })
}

test "a comment can begin with any # that has no digit straight after it" with scenarios {
  with_tool(() => {
    write_file(
      "songs",
      """
        # 2027 season
        #songs
        #
        scene #1 Opening
        scene #2 Storm
        role Mate: #1 Opening, #2 Storm,
        role Cook
        performer Ada: *Mate
        performer Cy: *Cook
          # learning: Mate
        performer Bo:

        """,
    )
    expect run_command("cover songs Ada") == CommandResult {
      exit_code: 1,
      stdout: """
        Absent: Ada
        The show can't go on: 0 performers for 1 role.
          Roles: Mate
          Available: nobody
          Scenes at risk: #1 Opening, #2 Storm

        """,
    }
  })
}

test "a note on a line of its own is a comment" with scenarios {
  with_tool(() => {
    write_file("noted", "role Mate\nperformer Ada: *Mate\n  # learning: Mate\nperformer Bo:\n")
    expect run_command("cover noted Ada") == CommandResult {
      exit_code: 1,
      stdout: """
        Absent: Ada
        The show can't go on: 0 performers for 1 role.
          Roles: Mate
          Available: nobody
          Scenes at risk: none

        """,
    }
  })
}

// A # in a name.

test "a note after a performer's name isn't taken for a cover" with scenarios {
  with_tool(() => {
    (command, lines, line_number) = each(
      ("risks noted --up-to 1", "performer Bo # learning: Mate", 3),
      ("cover noted Ada Bo", "performer Bo: Mate\nperformer Bo#again: Mate", 4),
      ("teach noted", "performer Bo #", 3),
      ("sheets noted", "performer Swing #2 # 3 more weeks: Mate", 3),
    )
    write_file("noted", "role Mate\nperformer Ada: *Mate\n{lines}\n")
    rule = "a # in a performer's name needs a digit straight after it"
    expect run_command(command)
      == refused("noted:{line_number}: a comment has to be a whole line, and {rule}")
  })
}

test "a # can number a performer, and can be anywhere in a role or a scene" with scenarios {
  with_tool(() => {
    write_file(
      "swings",
      """
        scene Prelude in C#
        role Sailor # 1: Prelude in C#
        performer Ada: *Sailor # 1
        performer Swing #2: Sailor # 1
        performer Swing #10: Sailor # 1

        """,
    )
    expect run_command("cover swings Ada 'swing #2'") == CommandResult {
      stdout: """
        Absent: Ada, Swing #2
        The show goes on.

        Sailor # 1  Swing #10  in place of Ada

        Scenes to rehearse: Prelude in C#

        """,
    }
  })
}

// Several slips at once.

test "a role with no star is reported before a mistake in a learner line" with scenarios {
  with_tool(() => {
    write_file("slips", "learner Zed: Mate\nrole Mate\nrole Cook\nperformer Ada: *Mate, Cook\n")
    expect run_command("teach slips")
      == refused("slips:3: nobody usually plays Cook: mark someone with *Cook")
  })
}

test "a star in a learner's name is reported before the missing colon" with scenarios {
  with_tool(() => {
    write_file("slips", "role Mate\nperformer Ada: *Mate\nperformer Bo:\nlearner Bo *Mate\n")
    expect run_command("plan slips")
      == refused("slips:4: a name can't have a comma or a star, and a list follows a colon")
  })
}

test "a performer's missing colon is reported before a star, or the lack of one" with scenarios {
  with_tool(() => {
    write_file("slips", "role Mate\nperformer Ada: Mate\nperformer Bo *Mate\n")
    advice = "someone who knows no roles is written like \"performer Cy:\""
    expect run_command("plan slips")
      == refused("slips:3: a performer's name needs a colon after it, and {advice}")
  })
}
