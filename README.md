# Can the Show Go On

`showgo` checks a musical's understudy cover. It says who goes on when people are out, which combinations of absences would cancel the show, and which role to teach next.

    stet build -o tmp/showgo

    tmp/showgo cover examples/lighthouse.txt Bea "Hana Ito"   # tonight's cover sheet
    tmp/showgo sheets examples/lighthouse.txt --up-to 2       # the changes for every one or two absences
    tmp/showgo risks examples/lighthouse.txt                  # the dangerous combinations
    tmp/showgo teach examples/lighthouse.txt                  # the most useful lesson

The first of those prints:

    Absent: Bea, Hana Ito
    The show goes on.

    Keeper    Ada
    Daughter  Eve  in place of Bea
    Captain   Cal
    Mate      Dev
    Landlady  Ivy  in place of Eve
    Ghost     Fin

    Scenes to rehearse: Harbor, Tavern, Storm, Finale

`cover` takes any number of names. `--up-to` takes 1 to 4, and is 1 for `sheets` and 4 for the others unless you give it. A *dangerous* combination cancels the show when no smaller part of it would.

The exit code is 1 if `cover` or `risks` finds that the show is canceled, and 2 for a bad file, name or option, or output that can't be written.

## The file
There can be up to 64 scenes, 64 roles and 64 performers. A role lists its scenes, and a performer lists the roles they've learned, with a star on the one they usually play.

    # A comment
    scene Harbor
    scene Storm
    role Captain: Harbor, Storm
    role Mate: Storm
    performer Ada Quill: *Captain
    performer Bo: *Mate, Captain
    performer Cy: Mate

## Speed
Each set of performers, roles or scenes is one 64-bit word. With 64 performers there are 679,120 sets of up to four absences. On the slowest companies that we tried, `risks` and `teach` took 0.2 s, and `sheets --up-to 4` took 2 s to print 1.5 GB.

## What's proved, and what's tested
**Checked for every set of absences** that `cover`, `sheets` or `risks` looks at. The search itself isn't proved, but the check is, and a wrong answer would stop the program before it was printed.
- A cover sheet fills each role once with someone present who knows it, and gives nobody two roles.
- A failure names a group of roles and everyone present who knows one of them, and there are fewer of those people than roles.

**Proved**
- When there's such a group, no cast at all could perform the show.
- When nobody is absent, the cast that's chosen is the usual one.

**Only tested,** the first three against a plain model in src/model.tests:
- The search always gives an answer that passes the check, and changes as few roles as possible.
- Every set of absences is visited once, and `risks` lists exactly the dangerous ones.
- `teach` counts correctly what each lesson saves, and picks the best.
- Reading the file and the absent people's names, and putting the answers into words.
