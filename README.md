# Can the Show Go On

`showgo` is for the stage managers of a musical. You list the performers, the roles that each has learned, and the scenes that each role is in. It tells you who goes on when people are out, which combinations of absences would cancel the show, and which roles to teach next.

## Tonight's cover sheet
Build the program, and then give `cover` a company's file and the names of everyone who is out. The examples here use a small musical called The Lighthouse, and run from this folder.

    stet build -o tmp/showgo
    tmp/showgo cover examples/lighthouse.txt Bea "Hana Ito"

The sheet moves as few people as possible:

    Absent: Bea, Hana Ito
    The show goes on.

    Keeper    Ada
    Daughter  Eve  in place of Bea
    Captain   Cal
    Mate      Dev
    Landlady  Ivy  in place of Eve
    Ghost     Fin

    Scenes to rehearse: Harbor, Tavern, Storm, Finale

If the show can't go on, it names a group of roles that has too few performers instead.

## The other commands
    tmp/showgo sheets examples/lighthouse.txt --up-to 2
    tmp/showgo risks examples/lighthouse.txt
    tmp/showgo teach examples/lighthouse.txt
    tmp/showgo plan examples/lighthouse.txt --lessons 6

- `sheets` prints the usual cast, and the changes to it for every set of absences.
- `risks` lists the *dangerous* combinations of absences, which cancel the show when no smaller part of them would.
- `teach` names the most useful lesson, and lists each role that's worth teaching with its best pupil.
- `plan` gives a schedule of lessons, and shows what each would gain.

`--up-to` is the most people who are out at once. It takes 1 to 4, and is 1 for `sheets` and 4 for the others unless you give it.

The exit code is 1 if `cover` or `risks` finds that the show is canceled, or if some set would still cancel it after a `plan`. It's 2 for a bad file, name or option, or output that can't be written.

## The file
There can be up to 64 scenes, 64 roles and 64 performers. A role lists its scenes, and a performer lists the roles they've learned, with a star on the one they usually play.

    # A comment
    scene Harbor
    scene Storm
    role Captain: Harbor, Storm
    role Mate: Storm
    performer Ada Quill: *Captain
    performer Bo: *Mate, Captain
    performer Cy: Mate
    performer Di:

Every performer's line needs a colon, even if they know no roles yet. A role with no scenes doesn't need one. A list has to be on one line, and a comment has to be a whole line.

## Taking turns
`--turn` says whose turn it is to go on. Here Ivy plays the Mate in place of Dev, although Gus otherwise would:

    tmp/showgo cover examples/lighthouse.txt Dev --turn Ivy

The option can come before or after the absent people. A name that isn't in the file, or that's also given as absent, is refused. So is a second `--turn`, even for the same person.

It starts from the answer without the option.
- If the show can't go on, or the performer is already in place of someone, that answer stands.
- Otherwise they take a role that changes hands on that sheet, and that they know. The other roles are filled around it, including any that they leave. If several roles will do, it's the first in the file.
- If none will do, the sheet is unchanged, and is followed by an empty line and `No turn for Ivy tonight.` The exit code is still 0.

**A turn never makes more roles change hands.** So a role won't do if taking it would cost an extra move, or leave another role empty. With Dev out, Fin gets no turn: Gus can play the Mate in one move, while Fin would need a second for his own Ghost. With Ada out, two roles change hands anyway, so Fin can be the Keeper. Someone with no usual role gets a turn whenever they know a role that changes hands.

## Who could learn what
A learner line lists the roles that a performer could be taught. It never counts as cover, so `cover`, `sheets` and `risks` answer as they would without it.

    learner Gus: Keeper, Mate
    learner Hana Ito: Daughter, Mate
    learner Ivy: Daughter, Captain, Ghost

Once a file has any learner line, even one with an empty list, `teach` and `plan` consider only the lessons that such lines list. Without one, anyone can learn anything. A role that the performer already knows is ignored, so the line can stay after the lesson.

The line can come anywhere in the file. It's refused if it has no colon, a star, or an undeclared performer or role, or if it's the second for its performer.

## Planning lessons
    tmp/showgo plan examples/lighthouse.txt --up-to 3 --lessons 2

That prints a row for today, and one for each lesson:

    The sets of absences that would still cancel the show:
    Lesson  Role      Pupil  Scenes  1 out  2 out  3 out
    Today                                0      1     12
    1       Daughter  Ada         4      0      0      5
    2       Ghost     Bea         1      0      0      4

    More lessons would help.

`--lessons` is the most lessons in all, and is 5 unless you give it. `--each` is the most for one pupil, with no limit unless you give it. Both take 1 to 20.

Each lesson is the one that `teach` would name if the earlier ones had been learned, leaving out pupils who've reached `--each`. A role can be taught to several pupils. The plan stops at `--lessons`, or when no lesson that it may pick saves a set. It never changes the file.

| The last line | When | Exit code |
|-|-|-|
| `Nothing is left to save.` | No set cancels the show after the plan. | 0 |
| `More lessons would help.` | An allowed lesson would save a set, if `--lessons` and `--each` were lifted. | 1 |
| `No further lesson would help.` | Otherwise. | 1 |

**Picking one lesson at a time can miss a better combination.** Say that Cy could learn Mate or Cook, and Di only Mate. With `--each 1`, a plan may give Mate to Cy and leave Cook uncovered, although Mate for Di and Cook for Cy would cover both.

## How names are matched
Case and spaces don't count in matching the names of performers, roles and scenes, in the file or on the command line. All quotes and apostrophes, single or double, count as one character, and all hyphens and dashes as another. So `Pat O'Neil` and `Pat O´Neil` are one name, and so are Mary Ann and Maryann. A file that declares both is refused, and a name is always printed as it was declared.

Names that are merely alike, such as Zoe and Zoë, or Anne-Marie and Anne Marie, are two people. So spell each person's name one way, or she could be cast in place of herself.

## Where a `#` can go
So that a wrapped list such as `#2 Storm, #3 Finale` isn't taken for a comment, a line that begins with `#` and a digit from 0 to 9 is refused, indented or not. A wrapped line such as `# 2 Storm` is still a comment.

So that a note isn't taken for part of a name, every `#` in a performer's name must have a digit from 0 to 9 straight after it. `Swing #2` is a name, and a file with `performer Bo # learning: Mate` is refused. A note that begins with a digit, as in `Bo #2nd cover`, is still read as part of the name. The name of a role or a scene can have a `#` anywhere.

## Speed
Each set of performers, roles or scenes is one 64-bit word. With 64 performers there are 679,120 sets of up to four absences. These times are for a company of 12 leads, 36 in the ensemble, 4 standbys and 12 swings, like the twenty that slow/load.sh runs. Each command uses one core, and about 1 MB of memory.

| Command | Time |
|-|-|
| `risks` or `teach` | 2 ms |
| `plan --lessons 20` | 8 ms |
| `sheets --up-to 4`, with its 360 MB thrown away | 30 ms |
| The same into a file | 0.1 s |
| The same into a pipe | 0.2 to 0.4 s |

Other companies can take much longer. The slowest that has been tried has 60 roles in a ring, each known to about three people, and four performers with no usual role. There `risks` took 0.2 s, and `teach` up to 0.5 s. `plan` does the work of `teach` once for each row of its table, and once more if it stops early. So with a few learner lines, `plan --lessons 20 --each 1` took up to 10 s.

Where most sets cancel the show, `sheets --up-to 4` takes about 0.4 s before the cost of writing. It also takes about that long if any name is over 62 bytes, or if a role and someone who knows it have over 59 bytes of name between them, and up to 3 s if all the names are long.

## What's proved, and what's tested
A *cover* fills each role once with someone present who knows it, and gives nobody two roles. A *true failure* names a group of roles and everyone present who knows one of them, and there are fewer of those people than roles.

A lesson is *allowed* if a learner line lists it, or the file has no such lines. It *saves* a set of absences that cancels the show without it, and wouldn't with it. The *better* of two lessons saves more absences of one person, or if they tie, more of two, and so on. It may save fewer sets in all.

### What is proved
These hold for every company.
- Every file that's accepted gives a usual cast that's a cover.
- In a file that's accepted, every `#` in a performer's name has a digit straight after it.
- In a file that's accepted, every performer's line has a colon, and no line begins with `#` and a digit, indented or not. Splitting the file into lines is only tested.
- For any absences, the answer is a cover or a true failure. When it's a failure, no cast at all could perform the show.
- Nobody is moved when nobody is absent. Otherwise no cover has fewer roles change hands than the one that's chosen.
- With `--turn`, the answer is still a true failure, or a cover with as few roles changing hands as any.
- The performer whose turn it is gets the first role that will do, as "Taking turns" describes. The answer is unchanged if none will, if they're already in place of someone, or if the show can't go on.
- The line `No turn for NAME tonight.` is chosen just when the show goes on and the cast doesn't have them in place of someone.
- After the usual cast, each sheet from `sheets` gives a cover or a true failure for the absences in its heading, with the right scenes. Its text is exactly what src/wording.stet sets out.
- `risks` finds every dangerous combination up to the size that you ask for, and nothing else. So any set of up to that size that cancels the show contains one that it found. Each is listed under roles that it leaves one person short, and the counts of canceling and of dangerous sets are exact.
- Each lesson that `teach` finds is allowed, saves just as many sets of each size as it says, and has its role's best allowed pupil. A role is listed just when an allowed lesson of it could save a set, and no allowed lesson does better than the first.
- Each row of a plan has the exact counts of canceling sets, as `risks` does, for the company with the lessons so far learned.
- Each lesson of a plan saves a set, and keeps within `--lessons` and `--each`. It's allowed, no allowed lesson within those limits does better at that step, and the plan only stops early if none would save a set.
- A plan picks the right one of its three last lines.

### Where the proofs stop
- They're about the company, the names and the options as they were read. They don't say that those are what you wrote.
- After a plan's first lesson, they take "allowed" from the plan's own copy of the learner lines. That this copy still matches the file's is only tested.
- They end before an answer is put into words, except for the line about having no turn, and the sheets that `sheets` gives after the usual cast.
- They don't say that `sheets` prints a sheet for every set. With the long names that "Speed" mentions, they cover a sheet's text but not the printing of it.
- They don't say that a command finishes. The search for a cover can't crash, but that isn't proved of the rest of the program.

### What is also checked as the program runs
These checks are proved to pass. A cast that isn't a cover, or a failure that isn't true, would stop the program before it was printed.
- It checks the cast that `cover` prints, and the usual cast.
- It checks every failure that `cover` or `sheets` prints, and the failure behind every combination that `risks` lists.
- It checks that each person in a chain of moves is present, and knows their new role.

### What is only tested
Most of these tests compare the program with a plain model in src/model.tests.

**Reading the file**
- The file and the absent people's names are read as written. The usual slips in a colon, a comma, a line ending or a wrapped list are refused or harmless. Some others get through: `performer Bo & Cy: Mate` is one person.
- A note after a `#` in a performer's or a learner's line is refused or harmless unless it begins with a digit, and names such as `Swing #2` and `Prelude in C#` are accepted. Other notes aren't caught: `performer Bo (learning): Mate` counts as cover.
- Names that differ only in case, in spaces, or in the form of a quote or a hyphen are one name, so a file can't declare both. Every character of Unicode is tried as a quote and as a hyphen.
- Learner lines are read as written or refused, and change nothing else about the company. So they never count as cover.

**The command line**
- `--lessons`, `--each` and `--up-to` are used as they were given.
- `--turn` reaches the search as it was given or is refused, and a second one is refused.
- The exit codes are right, including that of an answer or help that can't be written.

**What is chosen**
- Among equally good casts, the search without `--turn` picks the same one as src/reference_search.tests.
- Someone with no usual role always gets their turn if they know a role that changes hands.
- Ties between lessons go as NOTES.md says.

**What is printed**
- The words and tables of the answers are right. The sheets that `cover` and `sheets` print are read back and checked against the model.
- The line about having no turn is printed after the sheet.
- `sheets` has one sheet for each set of absences, in order, with the same cast as `cover` gives without `--turn`.
- The table of `risks` has the right number of sets of each size, and its list is in the right order.
- `teach` gives the right reason when it names no lesson.

**Speed**
- Every command finishes within seconds on the companies of 64 performers in test/largest.sh.

The tests cover the proved rules too. In companies of 64, the dangers and the lessons are compared with repairing the casting for every set, and with trying every pupil for every role, and a plan's rows with running `risks` on a file that has its lessons.
