#!/bin/sh
# Runs the built program, $PROGRAM, on very long files and on the deepest one that it allows.
set -eu

van() {
  cat <<END
van "Large" {
  wheelbase 4 m
  track 2 m
  empty-front 1200 kg
  empty-rear 800 kg
  max-front 1800 kg
  max-rear 2200 kg
  max-total 3500 kg
}
END
}

{
  van
  awk 'BEGIN {
    for (i = 0; i < 200000; i++) printf "part \"Screw %d\" 2 g +- 1 g back 1 m\n", i
    for (i = 0; i < 20; i++) printf "trip \"Trip %d\" {\n}\n", i
  }'
} > long.van
"$PROGRAM" long.van > out
grep -q '^Large: 20 of 20 trips within limits$' out
grep -Eq '^Front axle +1,500.000 +1,650.000 +1,800.000 +150.000$' out

{
  van
  awk 'BEGIN {
    for (i = 0; i < 999; i++) print "assembly \"Box\" back 1 mm {"
    print "part \"Core\" 4 kg back 1 mm"
    print "place \"Nook\" max 5 kg"
    for (i = 0; i < 999; i++) print "}"
    print "trip \"Trip\" {\n}"
  }'
} > deep.van
"$PROGRAM" deep.van --depth 1000 > out
grep -Eq '^ +Core +4.000 +3.000 +1.000 ' out
grep -Eq '^Nook +5.000 +In Nook$' out

# If each place had its own pass over the loads, this would take many minutes.
{
  van
  awk 'BEGIN {
    for (i = 0; i < 200000; i++) printf "part \"Screw\" 2 g +- 1 g in \"Bin %d\"\n", i / 2
    for (i = 0; i < 100000; i++) printf "place \"Bin %d\" max 10 g back 1 m\n", i
    print "trip \"Bare\" {\n}"
    print "trip \"Over\" {\npart \"Bolt\" 7 g in \"Bin 99999\"\n}"
  }'
} > places.van
code=0
"$PROGRAM" places.van > out || code=$?
[ "$code" = 1 ]
grep -Eq '^Bin 99999 +0.004 +In Bin 99999$' out
grep -Eq '^Bin 99999 +0.007 +0.003$' out

# The same goes for each `without` line having its own pass over the fittings.
{
  van
  awk 'BEGIN {
    for (i = 0; i < 50000; i++) {
      printf "assembly \"Unit %d\" back 1 m {\nplace \"Bin %d\" max 10 g\n}\n", i, i
      printf "part \"Screw %d\" 2 g in \"Bin %d\"\n", i, i
    }
    print "trip \"Stripped\" {"
    for (i = 1; i < 50000; i++) printf "without \"Unit %d\"\nwithout \"Screw %d\"\n", i, i
    print "}"
  }'
} > without.van
"$PROGRAM" without.van > out
grep -Eq '^Total +2,000.002 ' out
grep -Eq '^Stays behind +Unit 1, Screw 1, .*, Screw 49999$' out
[ "$(grep -c '^Bin ' out)" = 1 ]

# It also goes for each place that has the name of a fitting that stays behind.
sed 's/"Unit /"Bin /' without.van > namesakes.van
"$PROGRAM" namesakes.van > out
grep -Eq '^Stays behind +Bin 1, Screw 1, .*, Screw 49999$' out
