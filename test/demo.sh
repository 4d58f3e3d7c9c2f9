#!/bin/sh
# Runs the built demo, and checks that it kept up with the robot.
. test/helpers.sh

build demo/main.stet
"$program" > "$folder/report"
cat "$folder/report"

grep -q 'of 5000 moves' "$folder/report"
close=$(sed -n 's/^It was at most two cells off after \([0-9]*\)\.$/\1/p' "$folder/report")
[ "$close" -ge 4900 ]

close=$(sed -n 's/^The report was within .* after \([0-9]*\) of 500 drives\.$/\1/p' "$folder/report")
[ "$close" -ge 400 ]
