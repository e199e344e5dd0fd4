#!/bin/sh
# Runs the built program on concerts that are too large to solve by trying everything, and whose
# minimum is known from how they're made.
set -eu

expect_hires() {
  timeout 50 "$PROGRAM" "$1" > out
  [ "$(head -n 1 out)" = "Hire $2 extras:" ] || { echo "$1: $(head -n 1 out), not $2"; exit 1; }
}

# Every section is as large as the shorthand allows. Walks save 499 of the 13 * 999 players.
cat > largest <<END
extra Anything: fl, ob, cl, bn, hn, tpt, tbn, tuba, vn, va, vc, db
extra Violin: vn
work Largest: 999.999.999.999 - 999[500-999 off].999.999.999 - 999.999.999.999.999
walk horn 500-999 with horn 1-499
END
expect_hires largest 12,488

# Each of 21 instruments has a work that needs 3 players, and there's a kind of extra for each of the
# 210 pairs. An extra fills at most two of the 63 parts, so 32 are needed, and they're enough.
instruments="picc afl bfl eh bcl ebcl cbn ssax asax tsax barsax wtuba crt btbn euph timp perc hp pno cel org"
earlier=""
for instrument in $instruments; do
  for other in $earlier; do echo "extra $other and $instrument: $other, $instrument"; done
  echo "work For $instrument: 0 - 0 - 3 $instrument"
  earlier="$earlier $instrument"
done > pairs
expect_hires pairs 32
