#!/bin/sh
# Runs each command on 64 performers and 64 scenes, with all 679,120 sets of up to four absences.
set -eu

# Prints a company with $1 roles. Performer p usually plays role p, and also knows each role r for
# which the awk condition $2 holds.
company() {
  awk -v roles="$1" 'BEGIN {
    for (s = 0; s < 64; s++) print "scene s" s
    for (r = 0; r < roles; r++) print "role r" r ": s" r ", s63"
    for (p = 0; p < 64; p++) {
      line = "performer p" p ":"
      for (r = 0; r < roles; r++) {
        if (r == p) line = line " *r" r ","
        else if ('"$2"') line = line " r" r ","
      }
      print line
    }
  }'
}

# The spec asks for seconds. This limit leaves room for a slow machine.
showgo() { timeout 30 "$PROGRAM" "$@"; }

expect_same() {
  [ "$2" = "$3" ] || { echo "$1: expected '$3', but got '$2'"; exit 1; }
}

# Saves the risks of the company $1 in $1.risks, and checks that the exit code is $2.
survey() {
  code=0
  showgo risks "$1" > "$1.risks" || code=$?
  expect_same "exit code for $1" "$code" "$2"
}

# Prints how many sets of each size cancel the show of the company $1.
canceling() { sed -n 2,5p "$1.risks" | tr -d , | awk '{ print $3 }' | xargs; }

# Everyone knows everything, so four spare people cover any four absences, and three cover none.
company 60 1 > four_spare
survey four_spare 0
expect_same four_spare "$(canceling four_spare)" "0 0 0 0"

company 61 1 > three_spare
survey three_spare 1
expect_same three_spare "$(canceling three_spare)" "0 0 0 635376"
expect_same "dangers listed" "$(grep -c '^  p' three_spare.risks)" 635376

company 64 1 > none_spare
survey none_spare 1
expect_same none_spare "$(canceling none_spare)" "64 2016 41664 635376"

# Each role is known only to its neighbors and to a few swings, so repairs take long chains.
ladder='(p < 60 && (p - r == 1 || r - p == 1)) || (p >= 60 && r == (p - 60) * 19)'
company 60 "$ladder" > ladder
survey ladder 1

# There's a sheet for every set, and as many failures among them as the risks count.
failures=$(canceling ladder | awk '{ print $1 + $2 + $3 + $4 }')
verdicts=$(showgo sheets ladder --up-to 4 | grep '^The show' |
  awk '/goes on/ { covered++ } END { print NR, NR - covered }')
expect_same "sheets and failures" "$verdicts" "679121 $failures"

# A very long name makes the program word each sheet plainly. No role is in s62, so it's never
# printed, and the sheets have to be the same. In the second company, most repairs take one step.
company 48 '(p >= 48 && (r + 3 * p) % 5 == 0 && r % 7 > 0) || (p == r + 1 && r % 7 == 0)' > swings
for name in ladder swings; do
  sed "s/^scene s62$/scene $(printf '%0100d' 0)/" "$name" > long_name
  expect_same "sheets of $name" \
    "$(showgo sheets "$name" --up-to 4 | cksum)" "$(showgo sheets long_name --up-to 4 | cksum)"
done

# Teaching the best lesson saves just as many sets as it promised to.
showgo teach ladder > advice
sed -n 5p advice | tr -d , > best
read -r role pupil _ promised < best
company 60 "$ladder || (p == ${pupil#p} && r == ${role#r})" > taught
survey taught 1
saved=$(echo "$(canceling ladder) $(canceling taught)" |
  awk '{ print $1 - $5, $2 - $6, $3 - $7, $4 - $8 }')
expect_same "sets saved" "$saved" "$(echo "$promised" | xargs)"

showgo cover ladder p0 p9 p30 p63 > sheet
expect_same "performers on a sheet" "$(awk '/^r/ { print $2 }' sheet | sort -u | grep -c .)" 60

# With 31 roles changing hands, the last swing takes the first. The one usual performer who's
# left is tried in all 31, and each would be an extra move.
company 32 1 > half_spare
absent=$(seq -f p%g 0 30)
showgo cover half_spare $absent --turn p63 > sheet
expect_same "a swing's turn" "$(grep '^r0 ' sheet | xargs)" "r0 p63 in place of p0"
expect_same "moves with a turn" "$(grep -c 'in place of' sheet)" 31
expect_same "no turn" "$(showgo cover half_spare $absent --turn p31)" \
  "$(showgo cover half_spare $absent; printf '\nNo turn for p31 tonight.\n')"

# A plan's last row is what risks counts once its twenty lessons have been learned. The learner
# lines let everyone learn each role that's two steps away, and each swing every third role.
company 60 "$ladder" > learners
company 60 'p - r == 2 || r - p == 2 || (p >= 60 && r % 3 == 0)' |
  sed -n 's/^performer/learner/p' | tr -d '*' >> learners
for name in ladder learners; do
  code=0
  showgo plan "$name" --lessons 20 --each 2 > plan || code=$?
  expect_same "exit code for the plan of $name" "$code" 1
  expect_same "lessons for $name" "$(grep -c '^[0-9]' plan)" 20

  given=$(awk '/^[0-9]/ { printf " || (p == %s && r == %s)", substr($3, 2), substr($2, 2) }' plan)
  company 60 "$ladder$given" > planned
  survey planned 1
  last_row=$(awk '$1 == 20 { print $5, $6, $7, $8 }' plan | tr -d ,)
  expect_same "last row for $name" "$last_row" "$(canceling planned)"
done

# No lesson makes up for too few people, and large counts have commas.
showgo plan none_spare --lessons 20 > plan || true
expect_same "today" "$(grep '^Today' plan | xargs)" "Today 64 2,016 41,664 635,376"
expect_same "outlook" "$(tail -n 1 plan)" "No further lesson would help."
