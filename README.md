# Can the Show Go On

`showgo` checks a musical's understudy cover. It says who goes on when people are out, which combinations of absences would cancel the show, and which role to teach next.

    stet build -o tmp/showgo

    tmp/showgo cover examples/lighthouse.txt Bea "Hana Ito"   # tonight's cover sheet
    tmp/showgo sheets examples/lighthouse.txt --up-to 2       # the changes for every one or two absences
    tmp/showgo risks examples/lighthouse.txt                  # the dangerous combinations
    tmp/showgo teach examples/lighthouse.txt                  # the most useful lesson

The first of those prints:

    Absent: Bea, Hana Ito
    The show goes on.

    Keeper    Ada
    Daughter  Eve  in place of Bea
    Captain   Cal
    Mate      Dev
    Landlady  Ivy  in place of Eve
    Ghost     Fin

    Scenes to rehearse: Harbor, Tavern, Storm, Finale

`cover` takes any number of names. `--up-to` takes 1 to 4, and is 1 for `sheets` and 4 for the others unless you give it. A *dangerous* combination cancels the show when no smaller part of it would.

The exit code is 1 if `cover` or `risks` finds that the show is canceled, and 2 for a bad file, name or option, or output that can't be written.

## The file
There can be up to 64 scenes, 64 roles and 64 performers. A role lists its scenes, and a performer lists the roles they've learned, with a star on the one they usually play.

    # A comment
    scene Harbor
    scene Storm
    role Captain: Harbor, Storm
    role Mate: Storm
    performer Ada Quill: *Captain
    performer Bo: *Mate, Captain
    performer Cy: Mate

## Speed
Each set of performers, roles or scenes is one 64-bit word. With 64 performers there are 679,120 sets of up to four absences. These times are for a company of 12 leads, 36 in the ensemble, 4 standbys and 12 swings, like the twenty that slow/load.sh runs. Each command uses one core, and about 1 MB of memory.

| Command | Time |
|-|-|
| `risks` or `teach` | 2 ms |
| `sheets --up-to 4`, with its 360 MB thrown away | 30 ms |
| The same into a file | 0.1 s |
| The same into a pipe | 0.2 to 0.4 s |

Where most sets cancel the show, `risks` and `teach` take up to 0.2 s, and `sheets --up-to 4` about 0.4 s before the cost of writing. `sheets` also takes about that long if any name is over 62 bytes, or if a role and someone who knows it have over 59 bytes of name between them.

## What's proved, and what's tested
The rules are:
- A cover fills each role once with someone present who knows it, and gives nobody two roles.
- A failure names a group of roles and everyone present who knows one of them, and there are fewer of those people than roles.

**Checked as the program runs.** The search itself isn't proved, but the check is, and a wrong answer would stop the program before it was printed.
- The cast that `cover` prints, and the usual cast.
- Every failure that `cover` or `sheets` prints, and the failure behind every combination that `risks` lists.

**Proved**
- Every cast that `sheets` finds is a cover. When a repair takes a chain of moves, that rests on a check that each person in it is present and knows their new role.
- When there's a failure, no cast at all could perform the show.
- When nobody is absent, the cast that's chosen is the usual one.

**Only tested,** the first three against a plain model in src/model.tests:
- The search always gives an answer that passes the checks, and changes as few roles as possible.
- `sheets` visits every set of absences once, and `risks` counts those that cancel the show and lists exactly the dangerous ones. `risks` doesn't build or check a cast for the sets that the show survives.
- `teach` counts correctly what each lesson saves, and picks the best.
- Among equally good casts, the search picks the same one as the plain search in src/plain.tests.
- Reading the file and the absent people's names, and putting the answers into words. `sheets` puts its text together from phrases and from the sheet for a smaller set, and that's compared with wording each sheet plainly.
