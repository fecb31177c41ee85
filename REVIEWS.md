# Reviews

## 2027-01-07, after `--turn` was added

One bug, in matching names. I found none in the search, the risks, the lessons or the plans.

### Bug: some ways of typing a quote make one person into two
    role Captain
    role Mate
    performer Ada: *Captain
    performer Bo: *Mate
    performer Pat O'Neil: Captain
    performer Pat O´Neil: Mate

The last line has `´` (U+00B4), which is often typed for an apostrophe on European keyboards.

**The right answer** to `cover FILE Ada Bo` is to refuse line 6 with exit code 2, as it does for `Pat O’Neil`. NOTES.md says that names match regardless of "how an accent, a quote or a hyphen was typed", and that two performers can't have names that match.

**What it did.** It said "The show goes on.", with Pat as both the Captain and the Mate, and exited with 0.

- It does the same for `Jo "Red" Lee` and `Jo „Red“ Lee`, which is what a German word processor makes of those quotes.
- Also taken for a second person: ``O`Neil``, `O′Neil`, `‚Red‘` and `«Red»`, and `Anne-Marie` with a minus sign (U+2212) or a full-width hyphen (U+FF0D).
- Without line 6, `cover FILE "Pat O´Neil"` says that there's no such performer.

### For the owner to decide
Each of these is a gap that README.md or NOTES.md names, or is close to one. I saw each happen.

1. **Understudies who have a usual role often can't get a turn.** This is the first open question in NOTES.md. In the Lighthouse, `Dev --turn Fin` gives "No turn for Fin tonight.", with no reason. The ticket would make him the Mate and refill his Ghost, and rule 4 forbids the extra move. In the twenty companies of slow/load.sh, I took each lead out and gave the turn to each of their ensemble understudies, and 248 of the 480 got none. They never go on while the lead's standby is free, so they still get rusty.
2. **A turn can send a different cover home.** `Dev Fin` has Gus as the Mate and Hana Ito as the Ghost. With `--turn Ivy`, Ivy is the Mate, Gus becomes the Ghost and Hana Ito is dropped, although she could have kept that role.
3. **A note without a `#` still gives a false all-clear.** If only Ada knows the Mate, adding `performer Bo (learning): Mate` makes `risks --up-to 1` say "The show goes on in every case." So does `Bo // learning`, or a full-width `＃`. And `performer Ada #2nd cover: Mate` goes on in place of Ada.
4. **A missing colon is only caught if the line ends in the role.** `performer Bo (Mate)`, `performer Bo Mate.` and `performer Bo Mate (cover)` are each someone who knows nothing. So with the Mate out, the show is called off with "Available: nobody".
5. **A space that's left out makes a second person.** NOTES.md says that names match regardless of spacing, but `J.R. Lee` goes on in place of `J. R. Lee`, and `田中太郎` in place of `田中 太郎`. Are those one name, or merely alike?

### What I tried
- An independent brute-force model, on 3,000 random companies of up to 10, with shuffled lines, mixed case, CR LF, learner lines, and names on both sides of the lengths at which `sheets` changes its method. It agreed with the printed answers and exit codes of all five commands, including ties between lessons and about 52,000 turns.
- Every command on 160 companies of 64, with chains, rings, no cover, full cover and long names. None panicked, and the slowest run took 1.4 s.
- Odd options and names, and 27 pairs of ways to type a name.
- Files that are empty, cut short, doubled, in UTF-16, behind a link or piped in slowly, the program's own output as its input, a full disk, and a reader that stalls for 75 s.
- One planted slip, in a copy: a lesson that makes the program forget the learner lines. `plan` then gave a lesson that the file rules out, and every claim was still proved, though src/plans.tests caught it. The committed program doesn't have this fault, but that part of rule 9 is only tested.

## 2027-01-07, a second look at the same code

I found no new bug. The one above is still there, and the Hawaiian `Kaʻiulani` (U+02BB) and `Ka'iulani` are another such pair.

### For the owner to decide
These are in addition to the five above. I saw each happen.

1. **A wrapped line that begins with `#` is lost without warning.** Scenes can be numbered as songs often are, but then this role's second line is taken for a comment:

        scene #1 Opening
        scene #2 Storm
        scene #3 Finale
        role Mate: #1 Opening,
            #2 Storm, #3 Finale
        performer Ada: *Mate
        performer Bo: Mate

   `cover FILE Ada` says "Scenes to rehearse: #1 Opening", so Bo goes on with two scenes unrehearsed. With the `#`s taken out, the wrapped line is refused. Should this one be refused too?
2. **Are these one name, or merely alike?** Each pair is two people today. So if the Mate is known only to `Ștefan` and `Ştefan`, `risks --up-to 1` says "The show goes on in every case." NOTES.md says that names match regardless of case and of how an accent was typed, but also that Zoe and Zoë differ.
   - `Ștefan` (U+0218) and `Ştefan` (U+015E), from the new and the old Romanian keyboard.
   - `Νίκος` and `ΝΙΚΟΣ`, since Greek is written in capitals without its accents.
   - `علی` and `علي`, from a Persian and an Arabic keyboard.
   - `Swing 2` and `Swing ２`, or `タナカ` and `ﾀﾅｶ`, which differ only in width.
3. **Two people on one line become a third.** If Bo and Cy have lines of their own, and `performer Bo & Cy: Mate` is added, then `cover FILE Ada Bo Cy` puts "Bo & Cy" on in place of Ada. With a comma between them, the line is refused.
4. **A second `--turn` drops the first without a word,** as NOTES.md says. In the Lighthouse, `Dev Eve --turn Ivy --turn "Hana Ito"` leaves Ivy off, with no "No turn" line, although both could have gone on.
5. **An invisible direction mark in a name gets the file refused.** Text that's pasted from Hebrew or Arabic often has one (U+200E or U+200F). NOTES.md says that invisible characters don't count, and the message blames "a tab or another control character", which the user can't see.
6. **A plan can take 10 s, where README.md's slowest is 3.5 s.** I searched for slow companies, and got 60 roles in a ring, each known to about three people, with 4 performers who have no usual role. `teach` took 0.5 s, against the 0.2 s in README.md. With a few learner lines, `plan --lessons 20 --each 1` took 10 s, or 8.6 s in a release build. That's still seconds, and I wouldn't expect a real company like it.

### What I tried
The first review compared answers only for companies of up to 10, so I began with large ones.

- An independent model, on 200 companies of 11 to 64, with up to 64 scenes and names in several scripts. I read back all 16.7 million sheets from `sheets`, worked out the whole text of `risks` from them, and checked the fewest moves of a sample, and of 8,400 turns, by the Hungarian method. All agreed, and so did a release build on 40 of those companies.
- Plans for 100 companies of 64 performers and up to 14 roles, at `--up-to 2`, against trying every lesson at every step. The lessons, ties, counts and last lines all agreed.
- Whether "No further lesson would help." can hide lessons that only help together. In 26,000 small plans that ended so, learning every allowed lesson at once saved nothing more.
- Output to a terminal, a socket and a pipe that doesn't block, while being stopped and continued, up to a limit on the file's size, and with standard error closed or full. It came whole, or else the exit code was 2.
- Tables with wide, combining and right-to-left names, names that look like options or like the program's own words, arguments and files that aren't UTF-8, and about 20 more slips in a file.
