#!/bin/sh
# Plays the built program, $PROGRAM, in an empty folder.
set -eu

expect_line() {
  grep -qF -- "$1" out || { echo "expected '$1', but the game ended with:"; tail -n 20 out; exit 1; }
}

# Bytes that aren't text don't end the game.
printf '\377\376\nMy horse is as tall as three barns.\nbye\n' | "$PROGRAM" > out
expect_line "So your horse's breakfast must take 45 minutes!"

# Input that can't be read, such as a folder, exits with 2.
status=0
"$PROGRAM" < . > out 2> errors || status=$?
test "$status" = 2
grep -q '^jackalope: ' errors

# A seed repeats a game.
printf 'Al weighs 3 zorps\nBo weighs 5 yurts\nCy weighs 2 Als\n' > in
"$PROGRAM" --seed 7 < in > out
"$PROGRAM" --seed 7 < in | diff out -

# A long night: each of 2,000 critters is ten times the last. The whole chain is yodeled, with its
# exact figure.
awk 'BEGIN {
  for (i = 1; i <= 2000; i++) print "Critter" i " is ten times as tall as Critter" (i - 1)
  print "Critter2000 is as tall as Critter0"
}' | "$PROGRAM" > out
figure=$(awk 'BEGIN { printf "100"; for (i = 0; i < 666; i++) printf ",000" }')
expect_line "So Critter2000 must be $figure times as tall as Critter0!"
test "$(sed -n '/WHOA/,$p' out | grep -c 'You say')" = 2001

# Each of 2,000 critters is a tenth of the last, and the smallest keeps every decimal place.
awk 'BEGIN {
  print "Critter0 is 1.5 meters tall"
  for (i = 1; i <= 2000; i++) print "Critter" i " is a tenth as tall as Critter" (i - 1)
  print "How tall is Critter2000 in meters?"
}' | "$PROGRAM" > out
figure=$(awk 'BEGIN { printf "0."; for (i = 1; i < 2000; i++) printf "0"; printf "15" }')
expect_line "By my figures, Critter2000 is $figure meters tall."

# A night of 500 limits, told so that each longer chain is tighter, which is hardest on the search.
# The whole night gets a tenth of a second a line.
awk 'BEGIN {
  for (i = 1; i <= 250; i++) print "Critter" i " is over 1 foot tall"
  for (i = 2; i <= 251; i++) print "Critter" i " is at least ten times as tall as Critter" (i - 1)
  print "How tall is Critter251 in feet?"
  print "Is Critter251 taller than Critter1?"
  print "Critter251 is 100 feet tall"
}' | timeout 50 "$PROGRAM" > out || { echo "500 limits weren't answered in time"; exit 1; }
figure=$(awk 'BEGIN { printf "10"; for (i = 0; i < 83; i++) printf ",000" }')
expect_line "By my figures, Critter251 is more than $figure feet tall."
expect_line "Yes."
expect_line "By my figures, Critter251 is at least $figure times as tall as Critter1."
expect_line "So Critter251 must be more than 100 feet tall!"
test "$(sed -n '/WHOA/,$p' out | grep -c 'You say')" = 4

# A long line of nonsense is answered promptly.
answers_promptly() {
  awk -v start="$1" -v more="$2" -v ending="${3:-zorp}" 'BEGIN {
    printf "%s", start
    for (i = 0; i < 1000; i++) printf " %s", more
    print " " ending
  }' | timeout 30 "$PROGRAM" > out || { echo "no answer to '$1 $2 $2 ...'"; exit 1; }
}

for start in "I run far" "I am a mile" "How fast am I in"; do
  for more in "and a half hour" "and a half mile" "a hundred" "horse's" "is" "of" "runs his" "runs up to"; do
    answers_promptly "$start" "$more"
  done
done

for more in "and a half hour" "a hundred" "horse's" "much" "over"; do
  answers_promptly "Is my horse" "$more"
  answers_promptly "Does my horse run" "$more"
done

# So is one that ends as a pace or a margin does.
for more in "within" "in just" "as fast as" "twice the speed of" "by a foot"; do
  for ending in "in under a minute" "by 3 feet"; do
    answers_promptly "My horse runs as fast as" "$more" "$ending"
    answers_promptly "Does my horse run" "$more" "$ending"
  done
done

answers_promptly "Is my horse" "within" "height"
