# Reviews

## 2027-01-07, after `--turn` was added

One bug, in matching names. I found none in the search, the risks, the lessons or the plans.

### Bug: some ways of typing a quote make one person into two
    role Captain
    role Mate
    performer Ada: *Captain
    performer Bo: *Mate
    performer Pat O'Neil: Captain
    performer Pat O´Neil: Mate

The last line has `´` (U+00B4), which is often typed for an apostrophe on European keyboards.

**The right answer** to `cover FILE Ada Bo` is to refuse line 6 with exit code 2, as it does for `Pat O’Neil`. NOTES.md says that names match regardless of "how an accent, a quote or a hyphen was typed", and that two performers can't have names that match.

**What it did.** It said "The show goes on.", with Pat as both the Captain and the Mate, and exited with 0.

- It does the same for `Jo "Red" Lee` and `Jo „Red“ Lee`, which is what a German word processor makes of those quotes.
- Also taken for a second person: ``O`Neil``, `O′Neil`, `‚Red‘` and `«Red»`, and `Anne-Marie` with a minus sign (U+2212) or a full-width hyphen (U+FF0D).
- Without line 6, `cover FILE "Pat O´Neil"` says that there's no such performer.

### For the owner to decide
Each of these is a gap that README.md or NOTES.md names, or is close to one. I saw each happen.

1. **Understudies who have a usual role often can't get a turn.** This is the first open question in NOTES.md. In the Lighthouse, `Dev --turn Fin` gives "No turn for Fin tonight.", with no reason. The ticket would make him the Mate and refill his Ghost, and rule 4 forbids the extra move. In the twenty companies of slow/load.sh, I took each lead out and gave the turn to each of their ensemble understudies, and 248 of the 480 got none. They never go on while the lead's standby is free, so they still get rusty.
2. **A turn can send a different cover home.** `Dev Fin` has Gus as the Mate and Hana Ito as the Ghost. With `--turn Ivy`, Ivy is the Mate, Gus becomes the Ghost and Hana Ito is dropped, although she could have kept that role.
3. **A note without a `#` still gives a false all-clear.** If only Ada knows the Mate, adding `performer Bo (learning): Mate` makes `risks --up-to 1` say "The show goes on in every case." So does `Bo // learning`, or a full-width `＃`. And `performer Ada #2nd cover: Mate` goes on in place of Ada.
4. **A missing colon is only caught if the line ends in the role.** `performer Bo (Mate)`, `performer Bo Mate.` and `performer Bo Mate (cover)` are each someone who knows nothing. So with the Mate out, the show is called off with "Available: nobody".
5. **A space that's left out makes a second person.** NOTES.md says that names match regardless of spacing, but `J.R. Lee` goes on in place of `J. R. Lee`, and `田中太郎` in place of `田中 太郎`. Are those one name, or merely alike?

### What I tried
- An independent brute-force model, on 3,000 random companies of up to 10, with shuffled lines, mixed case, CR LF, learner lines, and names on both sides of the lengths at which `sheets` changes its method. It agreed with the printed answers and exit codes of all five commands, including ties between lessons and about 52,000 turns.
- Every command on 160 companies of 64, with chains, rings, no cover, full cover and long names. None panicked, and the slowest run took 1.4 s.
- Odd options and names, and 27 pairs of ways to type a name.
- Files that are empty, cut short, doubled, in UTF-16, behind a link or piped in slowly, the program's own output as its input, a full disk, and a reader that stalls for 75 s.
- One planted slip, in a copy: a lesson that makes the program forget the learner lines. `plan` then gave a lesson that the file rules out, and every claim was still proved, though src/plans.tests caught it. The committed program doesn't have this fault, but that part of rule 9 is only tested.
