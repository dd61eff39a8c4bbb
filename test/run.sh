#!/bin/sh
# Tests the output and exit codes of the built program, $PROGRAM. It runs in an empty folder.
set -eu

# Runs a command, saves what it prints in the files out and err, and checks its exit code.
expect_exit() {
  expected_code=$1
  shift
  code=0
  "$@" > out 2> err || code=$?
  if [ "$code" != "$expected_code" ]; then
    echo "$*: expected exit code $expected_code, but got $code: $(cat err)"
    exit 1
  fi
}

expect_text() {
  grep -qF -- "$2" "$1" || { echo "expected '$2' in $1, but got: $(cat "$1")"; exit 1; }
}

# Writes the costs of seven units, U0 to U6. $1 is the shell's formula for a group's cost, and may use
# its size and the highest unit in it.
seven_units() {
  group=1
  while [ $group -le 127 ]; do
    names= size=0
    for unit in 0 1 2 3 4 5 6; do
      if [ $((group >> unit & 1)) = 1 ]; then
        names="${names:+$names + }U$unit" size=$((size + 1)) highest=$unit
      fi
    done
    echo "$names = $(($1))"
    group=$((group + 1))
  done
}

# A group needs the generator of its largest unit. By Littlechild's formula for such costs, the
# smallest unit pays half of its own cost, the next half of what's left of its own, and so on.
seven_units '6400 * (highest + 1)' > generators
expect_exit 0 "$PROGRAM" generators
shares=$(sed -n '4,11p' out | sed 's/Whole bill/Bill/' | awk '{ printf "%s ", $2 }')
[ "$shares" = '3,200.00 4,800.00 5,600.00 6,000.00 6,200.00 6,300.00 12,700.00 44,800.00 ' ] \
  || { echo "wrong shares: $shares"; exit 1; }
[ "$(wc -l < out)" -eq 139 ]

# Those shares pass as a proposal. Equal shares leave the smallest unit no savings, but pass too.
sed -n '4,10p' out | awk '{ print $1, "=", $2 }' > proposal
expect_exit 0 "$PROGRAM" generators --test proposal
printf 'U%s = 6400\n' 0 1 2 3 4 5 6 > proposal
expect_exit 0 "$PROGRAM" generators --test proposal

# Costs near the largest amount, where every group is as happy as the others of its size.
seven_units '92233720368547751 + size' > largest
expect_exit 0 "$PROGRAM" largest
expect_text out '13,176,245,766,935,394.00'
expect_exit 1 "$PROGRAM" largest --test proposal
expect_text out 'less than the bill'

# Writes a plan of seven units, twenty items of ten sizes, and sixty days, with needs near the largest.
# Size 1 has the best rate, at 1.00, so every hire has as many pieces as it could.
largest_plan() {
  awk 'BEGIN {
    for (item = 0; item < 20; item++) {
      print "[Item " item "]"
      print "1 for 1"
      for (size = 2; size <= 10; size++) print size * size * size * 10, "for", size * size * size * 11
      for (unit = 0; unit < 7; unit++) {
        line = "U" unit " ="
        for (day = 0; day < 60; day++) line = line " " 10000 - unit - day
        print line
      }
    }
  }'
}

# Each unit pays for just its own needs. The limit is loose, to allow for a slow machine.
largest_plan > plan
started=$(date +%s)
expect_exit 0 "$PROGRAM" --rates plan
[ $(($(date +%s) - started)) -le 10 ] || { echo "the largest plan took too long"; exit 1; }
expect_text out 'U6          11,957,400.00'
expect_text out 'Item 19   60  69566  69566 x 1      69,566.00'
expect_text out 'In all                          83,727,000.00'
[ "$(wc -l < out)" -eq 1342 ]

# The file of its costs gets the same report, and --hire gives the same table.
mv out planned
expect_exit 0 "$PROGRAM" --rates plan --costs
mv out costs
expect_exit 0 "$PROGRAM" costs
{ cat out; echo; "$PROGRAM" --rates plan --hire 'U0 + U1 + U2 + U3 + U4 + U5 + U6'; } | cmp - planned

# --top swaps the last 122 of its 126 groups for one line, and keeps all of its hires.
expect_exit 0 "$PROGRAM" --rates plan --top 4
[ "$(sed -n 18p out)" = 'Not shown: 122 more groups.' ]
[ "$(head -n 12 out)" = "$(head -n 12 planned)" ]
[ "$(tail -n +19 out)" = "$(tail -n +140 planned)" ]
"$PROGRAM" --rates plan --top 1000 | cmp - planned

# Output that's lost mustn't look like a verdict. Only some systems have a device that's always full.
printf '[Power]\n1 for 1\nA = 1\n' > small-plan
for arguments in generators 'generators --test proposal' 'largest --test proposal' '--rates small-plan' \
  '--rates small-plan --hire A' '--rates small-plan --costs' --help -h 'generators --help'; do
  expect_exit 3 sh -c "\"\$PROGRAM\" $arguments >&-"
  expect_text err 'the output is incomplete'
  if [ -c /dev/full ]; then
    expect_exit 3 sh -c "\"\$PROGRAM\" $arguments > /dev/full"
    expect_text err 'the output is incomplete'
  fi
done

expect_exit 2 "$PROGRAM" missing
expect_text err 'no such file or folder'

expect_exit 0 "$PROGRAM" --help
expect_text out usage
expect_text out '--top N'
