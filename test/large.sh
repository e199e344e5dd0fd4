#!/bin/sh
# Runs the built program on concerts that are too large to solve by trying everything, and whose
# minimum is known from how they're made.
set -eu

expect_hires() {
  timeout 50 "$PROGRAM" "$1" > out
  [ "$(head -n 1 out)" = "Hire $2 extras:" ] || { echo "$1: $(head -n 1 out), not $2"; exit 1; }
}

# Every section is as large as the shorthand allows. Walks save 499 of the 13 * 999 players.
cat > largest <<END
extra Anything: fl, ob, cl, bn, hn, tpt, tbn, tuba, vn, va, vc, db
extra Violin: vn
work Largest: 999.999.999.999 - 999[500-999 off].999.999.999 - 999.999.999.999.999
walk horn 500-999 with horn 1-499
END
expect_hires largest 12,488

# Each of 21 instruments has a work that needs 3 players, and there's a kind of extra for each of the
# 210 pairs. An extra fills at most two of the 63 parts, so 32 are needed, and they're enough.
instruments="picc afl bfl eh bcl ebcl cbn ssax asax tsax barsax wtuba crt btbn euph timp perc hp pno cel org"
earlier=""
for instrument in $instruments; do
  for other in $earlier; do echo "extra $other and $instrument: $other, $instrument"; done
  echo "work For $instrument: 0 - 0 - 3 $instrument"
  earlier="$earlier $instrument"
done > pairs
expect_hires pairs 32

# Two full violin sections, and 2,500 violinists in three kinds. Of those who sit first, half are
# away and 100 are seated in the seconds, so the firsts have 300 of their own and 600 who may sit
# anywhere, when the other 200 rest. That leaves 99 chairs, while one second violinist sits out.
awk 'BEGIN {
  for (n = 1; n <= 800; n++) {
    print "musician First " n ": vn; sits first-violin"
    print "musician Either " n ": vn"
  }
  for (n = 1; n <= 900; n++) print "musician Second " n ": vn; sits second-violin"
  print "extra Violin: vn"
  print "work Violins: 0 - 0 - 999.999.0.0.0"
  for (n = 1; n <= 400; n++) print "away First " n
  for (n = 1; n <= 100; n++) print "seat second-violin " n ": First " (400 + n)
  for (n = 1; n <= 200; n++) print "rest Either " n
}' > violins
expect_hires violins 99
[ "$(grep -c ' seated$' out)" = 100 ]

# All 999 flutists may lead, but the first 500 are the only ones who play piccolo. Letting any of
# them lead would take a hire, so the 499 principal chairs go to the rest, in order. Of 600 horns,
# the last 101 lead offstage before the first 399 walk there. Only the oboes need extras.
awk 'BEGIN {
  for (n = 1; n <= 999; n++) print "musician F" n ": fl" (n <= 500 ? ", picc" : "") "; leads fl"
  for (n = 1; n <= 600; n++) print "musician H" n ": hn; leads hn"
  print "extra Woodwind: picc, ob"
  print "work Leaders: 999[1-499p, 500-999=picc].2.0.0 - 999[1-499p, 500-999p off].0.0.0"
  print "walk horn 1-499 with horn 500-999"
}' > leaders
expect_hires leaders 2
[ "$(awk '$1 == "flute" && $3 == "F" ($2 + 500)' out | grep -c principal)" = 499 ]
[ "$(awk '$1 == "horn" && $3 == "H" (($2 - 1) % 600 + 1)' out | grep -c principal)" = 999 ]

# A brass sextet plays sixteen cues, with a walk between any two that are at least $1 apart. There
# are four regulars, who all double, so one band takes two extras, and two that take turns take eight.
sextet() {
  cat <<END
musician A: hn, tpt, crt, tbn, btbn; leads hn, tpt, tbn
musician B: hn, crt; leads hn
musician C: hn, tpt, crt, btbn
musician D: hn, tpt, tbn, btbn; leads tpt, tbn
extra Horn: hn; leads hn
extra Trumpet: tpt, crt; leads tpt
extra Trombone: tbn, btbn; leads tbn
extra Doubler: hn, crt, btbn
END
  awk -v apart="$1" 'BEGIN {
    split("hn tpt tbn", sections)
    split("hn crt btbn", seconds)
    for (s = 1; s <= 3; s++) {
      marks = ""
      for (n = 1; n < 32; n += 2) marks = marks ", " n "p off, " (n + 1) "=" seconds[s] " off"
      brass = brass "32[" substr(marks, 3) "]."
    }
    print "work Opera: 0 - " brass "0"
    for (n = 2 * apart + 1; n < 32; n += 2) for (s = 1; s <= 3; s++) for (t = 1; t <= 3; t++)
      print "walk " sections[s] " " n "-" (n + 1) " with " sections[t] " 1-" (n + 1 - 2 * apart)
  }'
}
sextet 1 > one_band
expect_hires one_band 2
sextet 2 > two_bands
expect_hires two_bands 8
