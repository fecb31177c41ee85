# Notes

## Rules that must always hold
1. A cover sheet fills each role once, with someone who is present and knows it.
2. A cover sheet gives nobody two roles.
3. When the show can't go on, I'm told a group of roles that really has too few available performers. So it's never called off when it could have gone on.
4. Nobody is moved when nobody is absent, and otherwise as few roles as possible change hands. That holds with `--turn` too.
5. No dangerous combination of up to four people is left off the list.
6. The lesson that I'm told to teach saves as many absences as it says, and no other allowed lesson does better.
7. A file is never accepted with a `#` in a performer's name, unless a digit from 0 to 9 comes straight after it.
8. Each row of a plan gives exactly the canceling sets that `risks` would count, had the lessons so far been learned.
9. I'm never told to give a lesson that the file or my limits rule out, or that saves nothing, and none within them does better at that step.
10. A learner line never counts as cover: `cover`, `sheets` and `risks` answer as they would without it.
11. When the show goes on, either the sheet has the performer whose turn it is in place of someone, or it ends by saying that they have no turn. It never does both.
12. A file is never accepted with two performers whose names differ only in spaces, or in the form of a quote or a hyphen.
13. A file is never accepted with a performer's line that has no colon, or a line that begins with `#` and a digit from 0 to 9, indented or not.

## Other rules
- The file's lines can come in any order, and names are printed in the order that they were declared.
- Lines end with LF or CR LF. Any other line break inside a line is refused, even in a comment.
- A file is refused if it has no roles, if a role has no star, or if a list names a scene or a role that has no line of its own.
- A name needs something visible. It can't have a comma, a star, a control character or a direction mark, and only a scene's can have a colon. The name in a learner line follows a performer's rules, including the one about `#`.
- Besides the differences that README.md lists, names match regardless of invisible characters and of how an accent was typed, and Turkish dotted and dotless i count as one letter. Any other difference makes two names, even one of width or of script, as with `Ștefan` and `Ştefan`, or `Νίκος` and `ΝΙΚΟΣ`.
- If a file has several mistakes, those in its learner lines are reported last. In a performer's line, a missing colon is reported before any other mistake in the name, except a misplaced `#`.
- Naming an absent person twice counts once. If an option other than `--turn` is repeated, the last one counts.
- Nobody plays two roles, even two that share no scene. So scenes never decide whether the show goes on.
- A failure names every role that could be the one left empty, even if those are separate problems.
- The scenes at risk are those of the roles that a failure names, and the scenes to rehearse are those with a role that changes hands.
- Once a performer takes a role for their turn, the others are filled afresh. So whoever they displace may cover another role, in place of someone who'd have gone on without `--turn`.
- `sheets` begins with the whole usual cast, and after that lists only the roles that change hands. It exits with 0 even if some sets cancel the show.
- `risks` groups the dangerous combinations by the roles that they leave short, beginning with the groups that the fewest absences endanger.
- A tie between lessons goes to the role with fewer scenes, then the pupil who knows fewer roles, then the earlier role and pupil in the file. A plan's earlier lessons count among the roles that a pupil knows. Learner lines count neither there nor for the order in the file.
- If a file has learner lines and no allowed lesson saves a set, `teach` gives that as its reason, even when the company simply has too few people.
