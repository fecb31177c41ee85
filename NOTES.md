# Notes

## Open questions
None.

## Rules that must always hold
1. A cover sheet fills each role once, with someone who is present and knows it.
2. A cover sheet gives nobody two roles.
3. When the show can't go on, I'm told a group of roles that really has too few available performers. So it's never called off when it could have gone on.
4. Nobody is moved when nobody is absent, and otherwise as few roles as possible change hands. That holds with `--turn` too.
5. No dangerous combination of up to four people is left off the list.
6. The lesson that I'm told to teach saves as many absences as it says, and no other allowed lesson does better.
7. A file is never accepted with a `#` in a performer's name, unless a digit from 0 to 9 comes straight after it.
8. Each row of a plan gives exactly the canceling sets that `risks` would count, had the lessons so far been learned.
9. I'm never told to give a lesson that the file or my limits rule out, or that saves nothing, and none within them does better at that step.
10. A learner line never counts as cover: `cover`, `sheets` and `risks` answer as they would without it.
11. When the show goes on, either the sheet has the performer whose turn it is in place of someone, or it ends by saying that they have no turn. It never does both.
12. A file is never accepted with two performers whose names differ only in spaces, or in the form of a quote or a hyphen.
13. A file is never accepted with a performer's line that has no colon, or a line that begins with `#` and a digit from 0 to 9, indented or not.

## Other rules
- A star marks the usual cast, and a role with no star is refused.
- Nobody plays two roles, even two that share no scene. So scenes never decide whether the show goes on.
- Lessons are ranked by the absences of one person that they save, then of two, and so on.
- Names that are merely alike, such as Zoe and Zoë, are two people. So are `Ștefan` and `Ştefan`, `Νίκος` and `ΝΙΚΟΣ`, and two that differ by Persian and Arabic yeh, by the width of a letter or a digit, or by a Latin and a Cyrillic letter of the same shape.
- `Bo & Cy` and `Bo (learning)` are each one name.
- Names match regardless of case, spaces of any kind, invisible characters, and how an accent, a quote or a hyphen was typed. All quotes and apostrophes, single or double, count as one character, and all hyphens and dashes as another. Turkish dotted and dotless i count as one letter. Two performers, roles or scenes can't have names that match.
- A name needs something visible. It can't have a comma, a star or a control character, and only a scene's can have a colon. A direction mark is a control character.
- The file's lines can come in any order, and names are printed in the order that they were declared.
- Lines end with LF or CR LF. Any other line break inside a line is refused, even in a comment.
- A scene or a role has to be declared on a line of its own, so that a misspelling is refused. So is a file with no roles.
- A role can have no scenes, and a performer no roles. Such a role needs no colon, but the performer does, as in `performer Cy:`. If it's missing, that's reported before any other mistake in their name, except a misplaced `#`.
- Naming an absent person twice counts once.
- A failure names every role that could be the one left empty, even if those are separate problems. The scenes at risk are the scenes of those roles.
- The scenes to rehearse are those with a role that changes hands.
- A turn never makes more roles change hands. If the first role won't do for that reason, or would leave another empty, the performer gets the first later one that will.
- Once a performer takes a role for their turn, the others are filled afresh. So whoever they displace may cover another role, in place of someone who'd have gone on without `--turn`.
- `--turn` is refused if it's given more than once, even with the same name. For the other options, the last one counts.
- `sheets` begins with the whole usual cast, and after that lists only the roles that change hands. Each set gets the same cast as from `cover` without `--turn`. It exits with 0 even if some sets cancel the show.
- `risks` groups the dangerous combinations by the roles that they leave short, beginning with the groups that the fewest absences endanger.
- `teach` lists each role that's worth teaching, with its best allowed pupil. A tie goes to the role with fewer scenes, then the pupil who knows fewer roles, then the earlier role and pupil in the file. Learner lines count neither among the roles that a pupil knows, nor for that order.
- The name in a learner line follows a performer's rules, including the one about `#`. If a file has several mistakes, those in its learner lines are reported last.
- In a plan, earlier lessons count among the roles that a pupil knows, for ties too.
- If a file has learner lines and no allowed lesson saves a set, `teach` gives that as its reason, even when the company simply has too few people.
