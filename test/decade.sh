#!/bin/sh
# Plays a whole decade with the built program, $PROGRAM, and checks what it prints.
set -e

orders() {
  printf 'look\nh w b\nh w c\nh w d\nn\nh d f\nh d g\nh t i\nn\nh t j\nh j k\nn\n'
  for season in $(seq 37); do printf 'prune e\nmove j i\nnext\n'; done
}

{ orders; echo grain; } | "$PROGRAM" 3 > first
grep -q "TEN YEARS' ACCOUNTS, SEED 3" first
grep -q 'Crossed the Atlantic' first

# Each of the 40 seasons and the final report prints books that balance, and no line is too wide.
awk '
  length > 80 { bad = 1 }
  /^Books:/ { books++; if ($2 != $5 + $8 + $12 + $16) bad = 1 }
  END { exit bad || books != 41 }
' first

# An idle superintendent is given the same forecasts, rain and dust.
weather() { sed -n -e '/^Last season/s/ landed.*//p' -e '/^Forecast/p' "$1" | uniq; }
{ echo look; yes next | head -n 40; } | "$PROGRAM" 3 > idle
weather first > first.weather
weather idle | diff - first.weather

# Surveys of the most dust, before every season, each fit a screen and leave the game as it was.
{ orders; echo grain; } | awk '/^n(ext)?$/ { print "if 50\nif storm 50\nif showers 50" } { print }' |
  "$PROGRAM" 3 > surveyed
awk '
  /^== / { is_survey = /SURVEY/; surveys += is_survey; rows = 0 }
  is_survey && (++rows > 23 || length > 80) { bad = 1 }
  !is_survey { print }
  END { exit bad || surveys != 120 }
' surveyed > unsurveyed
diff first unsurveyed

# So does each page of every flat's list, asked for after every line. Moss hoards enough for two.
hoard() { printf 'look\nh m b\nh m e\np a\nu\n'; yes next | head -n 40; echo grain; }
hoard | "$PROGRAM" 5 > hoarded
hoard | while read -r line; do
  echo "$line"
  for flat in A B C D E F G H I J K; do printf 'grain %s\ngrain %s 2\n' $flat $flat; done
done | "$PROGRAM" 5 > listed
grep -q 'Type grain E 2 for more' listed
awk '
  /^== GRAINS IN FLAT/ { rows = 0 }
  /^(== GRAINS IN FLAT|No\. |Type grain [A-K] )/ { if (++rows > 23 || length > 80) bad = 1; next }
  !/^(There are no grains in|That flat.s list has no such page)/ { print }
  END { exit bad }
' listed > unlisted
diff hoarded unlisted

# A line of ten megabytes is just another mistake.
{ head -c 10000000 /dev/zero | tr '\0' x; printf '\nquit\n'; } | "$PROGRAM" 3 > long
grep -q 'no form for that' long
grep -q 'seed was 3' long
