#!/bin/sh
# The load that the program is tuned on: twenty full-size companies, each run through risks, teach
# and sheets --up-to 4. It prints about 7 GB a round, so choose where that goes:
#
#     time PROGRAM=tmp/showgo slow/load.sh 10 > /dev/null
set -eu

rounds=${1:-1}
folder=$(mktemp -d)
trap 'rm -r "$folder"' EXIT

# Roles 0 to 11 are the leads, and 12 to 47 the ensemble. Performers 0 to 47 usually play them,
# 48 to 51 are standbys, and 52 to 63 are swings.
company() {
  awk -v seed="$1" '
    function below(n) { return int(rand() * n) }
    function name(   text, n) {
      text = sprintf("%c", 65 + below(26))
      for (n = 7 + below(5); n > 0; n--) text = text sprintf("%c", 97 + below(26))
      return text
    }
    function choose(count, first, size,   n) {
      split("", chosen)
      while (count > 0) {
        n = first + below(size)
        if (!(n in chosen)) { chosen[n] = 1; count-- }
      }
    }
    BEGIN {
      srand(seed)
      for (s = 0; s < 40; s++) print "scene " (scene[s] = name())
      for (r = 0; r < 48; r++) {
        line = "role " (role[r] = name()) ":"
        choose(6 + below(15), 0, 40)
        for (s in chosen) line = line " " scene[s] ","
        print line
        learned[r] = " *" role[r] ","
      }
      for (r = 0; r < 48; r++) {
        if (r < 12) choose(2, 12, 36); else choose(2 + below(3), 52, 12)
        for (p in chosen) learned[p] = learned[p] " " role[r] ","
      }
      for (p = 48; p < 52; p++) {
        choose(2, 0, 12)
        for (r in chosen) learned[p] = learned[p] " " role[r] ","
      }
      for (p = 0; p < 64; p++) print "performer " name() ":" learned[p]
    }'
}

for seed in $(seq 20); do company "$seed" > "$folder/$seed"; done

for _ in $(seq "$rounds"); do
  for file in "$folder"/*; do
    "$PROGRAM" risks "$file" || [ $? = 1 ]
    "$PROGRAM" teach "$file"
    "$PROGRAM" sheets "$file" --up-to 4
  done
done
