#!/bin/sh
# Runs ten years of five-minute rows for four outlets through the built program. The gate moves
# twice a day. In one file the outlets waver, and one of them changes six times a day. In the other,
# every row is a change, which chains everything into one group.
set -eu

awk 'BEGIN {
  split("31 28 31 30 31 30 31 31 30 31 30 31", days)
  print "time,flow" > "gauge"; print "time,level" > "levels"
  print "time,outlet,flow" > "steady"; print "time,outlet,flow" > "restless"
  print "time,gate,opening" > "log"
  opening = arrived = seed = 1
  for (i = 0; i < 4; i++) flow[i] = 20
  released = 80
  for (year = 2010; year < 2020; year++) for (month = 1; month <= 12; month++)
  for (day = 1; day <= days[month] + (month == 2 && year % 4 == 0); day++)
  for (minute = 0; minute < 1440; minute += 5) {
    time = sprintf("%d-%02d-%02d %02d:%02d", year, month, day, minute / 60, minute % 60)
    seed = seed * 16807 % 2147483647
    if (minute % 720 == 120) {
      opening = (opening + 1 + seed % 4) % 5
      print time ",A," opening > "log"
    }
    if (minute % 720 == 210) arrived = opening
    if (minute % 240 == 0 && rows) flow[seed % 4] = 50 - flow[seed % 4]
    if (minute % 240 == 90) released = flow[0] + flow[1] + flow[2] + flow[3]
    if (minute % 60 == 0) print time ",100" > "levels"
    printf "%s,%.2f\n", time, 20 * arrived + released + seed % 101 / 100 > "gauge"
    rows++
    for (i = 0; i < 4; i++) {
      printf "%s,Turbine %d,%.2f\n", time, i, flow[i] + (seed + i) % 11 / 100 > "steady"
      printf "%s,Turbine %d,%d\n", time, i, flow[i] + 2 * ((rows + i) % 2) - 1 > "restless"
    }
  }
}'
printf 'gate,opening,level,flow\nA,0,100,0\nA,4,100,80\n' > tables

run() { "$PROGRAM" --log log --tables tables --levels levels --gauge gauge "$@" > out; }

run --releases steady
head -n 8 out
grep -q '^7,304 movements: 7,303 confirmed, 0 contradicted, 1 impossible to check' out
grep -q '^Release changes: 21,911\.$' out

run --releases restless --travel 90m
head -n 8 out
grep -q '^7,304 movements: 0 confirmed, 0 contradicted, 7,304 impossible to check' out
[ "$(grep -c 'group 1  release$' out)" = 4207100 ]
