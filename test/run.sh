#!/bin/sh
# Tests the output and exit codes of the built program, $PROGRAM. It runs in an empty folder.
set -eu

# Runs a command, saves what it prints in the files out and err, and checks its exit code.
expect_exit() {
  expected_code=$1
  shift
  code=0
  "$@" > out 2> err || code=$?
  if [ "$code" != "$expected_code" ]; then
    echo "$*: expected exit code $expected_code, but got $code: $(cat err)"
    exit 1
  fi
}

expect_text() {
  grep -qF -- "$2" "$1" || { echo "expected '$2' in $1, but got: $(cat "$1")"; exit 1; }
}

project="$(dirname "$0")/.."

# Checks that README.md shows the whole of a file, as one indented block.
expect_shown() {
  case "$(sed 's/^    //' "$project/README.md")" in
    *"$(cat "$1")"*) ;;
    *) echo "README.md doesn't show this: $(cat "$1")"; exit 1 ;;
  esac
}

# These are the commands in README.md.
expect_shown "$project/examples/quarto.plan"
expect_exit 0 "$PROGRAM" run "$project/examples/quarto.plan"
expect_text out 'D      0.000  3.600'
expect_shown out

example="$project/examples/sala.plan"
expect_exit 0 "$PROGRAM" compile "$example"
mv out sala.steps
expect_exit 0 "$PROGRAM" run sala.steps
expect_text out 'D      3.288  4.862'
expect_exit 1 "$PROGRAM" run sala.steps --set diagonal=8.87
expect_text out 'D: the circle around C and the circle around A fail to meet by 0.216 m'
expect_exit 0 "$PROGRAM" fit "$example"
expect_text out "A-P: a slip of 0.100 m wouldn't show"
expect_exit 1 "$PROGRAM" fit "$example" --set diagonal=6.05
expect_text out 'diagonal: the others agree without it, and make it 5.870 m'
expect_exit 0 "$PROGRAM" fit "$example" --csv
expect_text out 'C,5.206,3.100'
expect_shown out

if [ -c /dev/full ]; then
  for command in run 'run --csv' 'fit --csv'; do
    code=0
    "$PROGRAM" $command sala.steps > /dev/full 2> err || code=$?
    [ "$code" = 3 ] || { echo "$command: expected exit code 3 for lost output, but got $code"; exit 1; }
  done
fi

# A stepped wall with 2,000 corners, each of which depends on all those before it.
awk 'BEGIN {
  print "distance P0 P1 1"
  for (i = 2; i <= 2000; i++) {
    print "distance P" i - 1, "P" i, 1
    print "right-angle P" i - 2, "P" i - 1, "P" i
    print "P" i, (i % 2 ? "right" : "left"), "of P" i - 2, "P" i - 1
  }
  print "distance P0 P2000 1414.214"
  print "base P0 P1"
}' > stepped.plan
expect_exit 0 "$PROGRAM" compile stepped.plan
mv out stepped.steps
expect_exit 0 "$PROGRAM" run stepped.steps
expect_text out 'P2000  1000.000  1000.000'
expect_exit 0 "$PROGRAM" run stepped.steps --csv
expect_text out 'P2000,1000.000,1000.000'

# Its first 200 corners, with angles that can be off. This should take a second at most, and the
# limit leaves room for a slow machine.
head -n 598 stepped.plan | sed 's/^right-\(angle.*\)/\1 90/' > angled.plan
expect_exit 0 timeout 5 "$PROGRAM" run angled.plan
expect_text out 'P200: 0.1° in P0-P1-P2 moves it by 0.246 m'

# Prints a hall with that many corners, which zigzag between its two long walls. There are seven
# distances for every three corners, each up to 3 mm off.
hall() {
  awk -v count="$1" 'function measure(a, b) {
    meters = sqrt((1.5 * (b - a)) ^ 2 + (3 * ((b - a) % 2)) ^ 2)
    printf "distance P%d P%d %.3f\n", a, b, meters + 0.003 * sin(++made)
  }
  BEGIN {
    measure(0, 1)
    for (i = 2; i < count; i++) {
      measure(i - 2, i)
      measure(i - 1, i)
      print "P" i, (i % 2 ? "left" : "right"), "of P" i - 2, "P" i - 1
    }
    for (i = 0; made < count * 7 / 3; i += 2) measure(i, i + 3)
  }'
}

# A fit of 30 points and 70 measurements should take a second at most. Again the limit leaves room.
hall 30 > hall.plan
expect_exit 0 timeout 3 "$PROGRAM" fit hall.plan
expect_exit 1 timeout 3 "$PROGRAM" fit hall.plan --set P10-P13=5.6
expect_text out 'P10-P13: the others agree without it'
hall 200 > hall.plan
expect_exit 0 timeout 30 "$PROGRAM" fit hall.plan
sed 's/^P101 left/P101 right/' hall.plan > folded.plan
expect_exit 1 timeout 60 "$PROGRAM" fit folded.plan
expect_text out '`P101 right of P99 P100`: all agree with `P101 left of P99 P100`'

# --csv makes no refits, so this should take under a second. The report would take half a minute.
hall 1000 > hall.plan
expect_exit 0 timeout 10 "$PROGRAM" fit hall.plan --csv
expect_text out 'P999,'

expect_exit 2 "$PROGRAM" run missing
expect_text err 'no such file or folder'

expect_exit 0 "$PROGRAM" --help
expect_text out usage
