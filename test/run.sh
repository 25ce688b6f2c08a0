#!/bin/sh
# Runs the built program, $PROGRAM, on the example plans and on large ones. It starts in an empty
# folder.
set -eu

project="$(dirname "$0")/.."
example="$project/examples/flood.plan"

expect_text() {
  grep -qF -- "$2" "$1" || { echo "expected '$2' in $1, but got: $(head -20 "$1")"; exit 1; }
}

# README.md shows its example's plan and report just as they are.
readme_block() { sed -n "/^\`\`\`$1\$/,/^\`\`\`\$/p" "$project/README.md" | sed '1d;$d'; }
readme_block plan | diff - "$project/examples/trip.plan"
"$PROGRAM" "$project/examples/trip.plan" > out
readme_block report | diff - out

"$PROGRAM" "$example" > out
expect_text out '5 of 6 messages arrived.'
expect_text out 'held by survey (no route)'

# The recipient sees a message once, however often it's offered.
"$PROGRAM" "$example" --log > log
expect_text log 'top has already received #1'
[ "$(grep -c 'top receives #1 ' log)" = 1 ]

code=0
echo 'relay sump slots 1' | "$PROGRAM" 2> err || code=$?
[ "$code" = 1 ]
expect_text err 'line 1: a node needs at least 2 slots'

# A chain of 30 relays with the smallest stores, busy in both directions, with every fault.
awk 'BEGIN {
  print "surface n0 slots 8"
  for (i = 1; i <= 30; i++) print "relay n" i " slots 2"
  print "party n31 slots 8"
  for (i = 1; i <= 31; i++) print "contact n" i - 1 " n" i " at " i * 7 "s for 4s every 5m until 365d"
  for (i = 0; i < 1000; i++) {
    print "message n0 n31 at " i * 20 "m: down " i
    print "message n31 n0 at " i * 20 "m" (i % 9 ? "" : " urgent") ": up " i
  }
  print "loss 20%\ndelays 10% up to 5m\nrepeats 5% up to 1h\ncuts 25%\ncrashes 1% up to 10m"
}' > large.plan
"$PROGRAM" large.plan > out
expect_text out '2,000 of 2,000 messages arrived.'
[ "$(grep -c ' nothing$' out)" = 32 ]

# The same chain with no faults, but with its middle relay dead, and a slow way round from end to end.
grep -E '^(surface|relay|party|contact|message) ' large.plan > dead.plan
cat >> dead.plan <<'END'
relay west slots 8
contact n0 west at 1h for 10s every 2h until 365d
contact west n31 at 2h for 10s every 2h until 365d
crash n15 at 0s for 400d
END
"$PROGRAM" dead.plan > out
expect_text out '2,000 of 2,000 messages arrived.'

# 200 alarms reach 50 parties, and each is confirmed, past routine mail that waits for a year.
awk 'BEGIN {
  print "surface top slots 55 reserve 51\nrelay sump slots 55 reserve 51\nrelay far slots 2"
  print "contact top sump at 0s for 3m every 10m until 30d\ncontact sump far at 365d for 9s"
  for (i = 0; i < 9; i++) print "message top far at 0s: Football scores"
  for (i = 1; i <= 200; i++) print "alarm top at " i "h: Flood coming"
  for (i = 0; i < 50; i++) {
    print "party p" i " slots 2\ncontact sump p" i " at 5m for 4s every 10m until 30d"
  }
  print "loss 20%\ndelays 10% up to 5m\nrepeats 5% up to 1h\ncuts 25%\ncrashes 0.1% up to 1m"
}' > alarms.plan
"$PROGRAM" alarms.plan --until 20d > out
expect_text out '20,000 of 20,009 messages arrived.'
[ "$(sed -n '/^Roll call$/,/^$/p' out | grep -cE '^[0-9]+ +p[0-9]+ +[0-9][^ ]* +[0-9]')" = 10000 ]

# The first chain, with every fault, while its relays grow and shrink 100,000 times. The lines are in
# reverse order of time, and each relay is told last to have 3 slots.
awk 'BEGIN {
  for (i = 1; i <= 30; i++) print "resize n" i " at 20d slots 3"
  for (i = 100000; i > 0; i--) print "resize n" 1 + i % 30 " at " i * 15 "s slots " (i % 7 < 4 ? 2 : i % 11 + 3)
}' | cat large.plan - > resizes.plan
"$PROGRAM" resizes.plan > out
expect_text out '2,000 of 2,000 messages arrived.'
[ "$(grep -cE ' 0/3 +nothing$' out)" = 30 ]

# A relay that holds 5,000 messages is told to have 2 slots, and gives one up as each message leaves.
awk 'BEGIN {
  print "surface top slots 2\nrelay sump slots 2"
  print "contact sump top at 1d for 1d\nresize sump at 1h slots 9000\nresize sump at 2h slots 2"
  for (i = 0; i < 5000; i++) print "message sump top at 0s: Survey data"
}' > shrink.plan
"$PROGRAM" shrink.plan --until 3h > out
expect_text out 'sump  5000/5001'
"$PROGRAM" shrink.plan --log > out
expect_text out '5,000 of 5,000 messages arrived.'
expect_text out 'sump  0/2'
[ "$(grep -c 'sump now has ' out)" = 5001 ]
