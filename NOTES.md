# Notes

## Open questions
- **Where does the usual cast come from?** The spec repairs a casting, but its input doesn't list one. Here the file marks each role's usual performer with `*`, and is refused if a role has none.
- **What are the scenes for?** The spec gives nobody two roles, so two roles that never meet on stage still need two people. Scenes never decide whether the show goes on. They say what to rehearse and what's at risk, and they break ties between lessons.
- **What makes a lesson the most useful?** Here it's saving the most absences of one person, then of two, and so on, because smaller absences are far likelier. One total over all sizes could rank the lessons differently.

## Rules that must always hold
1. A cover sheet fills each role once, with someone who is present and knows it.
2. A cover sheet gives nobody two roles.
3. When the show can't go on, I'm told a group of roles that really has too few available performers. So it's never called off when it could have gone on.
4. Nobody is moved when nobody is absent, and otherwise as few roles as possible change hands.
5. No dangerous combination of up to four people is left off the list.
6. The lesson that I'm told to teach saves as many absences as it says, and no other lesson does better.
