#!/bin/sh
# Runs the built program on a meeting far larger than any real one: 500 members, 12 logs of about
# 60,000 lines each, and 100 motions. A split takes 300 of the members during every second motion.
set -eu

# With takes_over, the deputy does so on the larger side of each split, and hands back after it.
meeting='BEGIN {
  for (m = 0; m < 500; m++) print "Member " m ": m" m > "members.txt"
  print "chair: Member 0\ndeputy: Member 2\nquorum: more than 1/2" > "rules.txt"
  for (m = 0; m < 500; m++) emit("*** Joins: m" m " (u@h" m ")", -1)
  for (motion = 1; motion <= 100; motion++) {
    now += 200
    emit("<m0> #motion item " motion, -1)
    is_split = motion % 2 == 0
    if (is_split) for (m = 0; m < 500; m++) emit("*** Quits: m" m " (u@h" m ") (a.net b.net)", 1 - side(m))
    if (is_split && takes_over) { now++; emit("<m2> #chair", 1); now++ }
    for (m = 0; m < 500; m++) {
      if (m % 20 == 0) now++
      emit("<m" m "> " (m % 3 ? "+1" : "-1"), is_split ? side(m) : -1)
    }
    emit("<m0> #close", is_split ? 0 : -1)
    if (is_split) for (m = 0; m < 500; m++) emit("*** Joins: m" m " (u@h" m ")", 1 - side(m))
    if (is_split && takes_over) emit("<m2> #chair m0", -1)
  }
}

function side(member) { return member % 5 >= 2 }

# Writes a line to the logs on one side, or to all of them if that is -1.
function emit(text, to,   keeper, time) {
  for (keeper = 0; keeper < 12; keeper++) {
    if (to >= 0 && side(keeper) != to) continue
    time = (now + keeper * 3607) % 86400
    printf "[%02d:%02d:%02d] %s\n", time / 3600, time / 60 % 60, time % 60, text > ("m" keeper ".log")
  }
}'

expect_count() {
  count=$(grep -c -- "$2" minutes.txt || true)
  [ "$count" = "$1" ] || { echo "expected $1 lines with '$2', but got $count"; exit 1; }
}

awk -v takes_over=0 "$meeting"
"$PROGRAM" minutes --members members.txt --rules rules.txt m*.log > minutes.txt
expect_count 50 'Result: CARRIED'
expect_count 50 'Result: NOT DECIDED'
expect_count 15000 'Not counted: Member'
expect_count 15000 'Not counted'

"$PROGRAM" timeline m*.log > timeline.txt
[ "$(grep -c '#motion' timeline.txt)" = 100 ]

# Fifty more members never come, and leave their votes on the chair's side. So do 200 of those whom
# each split takes, who count by proxy since they were all in the room when the motion was put.
awk 'BEGIN {
  for (m = 0; m < 50; m++) {
    print "Absentee " m ": a" m >> "members.txt"
    print "proxy: Absentee " m " -> Member " m * 5 >> "rules.txt"
  }
  for (m = 0; m < 500; m++) if (m % 5 >= 3) print "proxy: Member " m " -> Member 1" >> "rules.txt"
}'
"$PROGRAM" minutes --members members.txt --rules rules.txt m*.log > minutes.txt
expect_count 50 'Toward the quorum of 276 (550)'
expect_count 50 'Toward the quorum of 276 (450)'
expect_count 100 'Result: CARRIED'
expect_count 201 'Absentee 49 (by Member 245)'
expect_count 15000 'Not counted'

awk -v takes_over=1 "$meeting"
"$PROGRAM" minutes --members members.txt --rules rules.txt m*.log > minutes.txt
expect_count 50 'Member 2 took the chair from Member 0'
expect_count 50 'Member 2 handed the chair to Member 0'
expect_count 50 'Result: CARRIED'
expect_count 50 'Result: UNKNOWN, since the chair changed'
expect_count 25000 'when no vote was open'
expect_count 25000 'Not counted'

# One log on each side lacks every join and quit, and the results are the same.
for log in m1.log m3.log; do grep -vF '***' $log > talk.txt && mv talk.txt $log; done
"$PROGRAM" minutes --members members.txt --rules rules.txt m*.log > minutes.txt
expect_count 50 'Member 2 took the chair from Member 0'
expect_count 50 'Result: CARRIED'
expect_count 25000 'Not counted'
