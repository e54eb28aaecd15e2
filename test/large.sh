#!/bin/sh
# Runs ten years of five-minute readings through the built program. The gate moves four times a
# day, and one entry in a hundred is written an hour late.
set -eu

awk 'BEGIN {
  split("31 28 31 30 31 30 31 31 30 31 30 31", days)
  print "time,flow" > "gauge"; print "time,flow" > "side"; print "time,level" > "levels"
  print "time,gate,opening\n2009-12-31 00:00,A,1" > "log"
  opening = arrived = seed = 1
  for (year = 2010; year < 2020; year++) for (month = 1; month <= 12; month++)
  for (day = 1; day <= days[month] + (month == 2 && year % 4 == 0); day++)
  for (minute = 0; minute < 1440; minute += 5) {
    date = sprintf("%d-%02d-%02d", year, month, day)
    time = sprintf("%s %02d:%02d", date, minute / 60, minute % 60)
    seed = seed * 16807 % 2147483647
    if (minute % 360 == 120) {
      opening = (opening + 1 + seed % 4) % 5
      late = ++moves % 100 == 0
      printf "%s %02d:00,A,%d\n", date, minute / 60 + late, opening > "log"
    }
    if (minute % 360 == 210) arrived = opening
    if (minute % 60 == 0) print time ",100" > "levels"
    printf "%s,%.2f\n", time, 20 * arrived + day + 5 + seed % 101 / 100 > "gauge"
    print time "," day > "side"
  }
}'
printf 'gate,opening,level,flow\nA,0,100,0\nA,4,100,80\n' > tables

code=0
"$PROGRAM" --log log --tables tables --levels levels --gauge gauge --side side > out || code=$?
head -n 8 out
[ "$code" = 1 ]
grep -q '^14,609 movements: 14,462 confirmed, 146 contradicted, 1 impossible to check' out
grep -q 'match nothing in the log: none' out
[ "$(grep -c 'daylight saving' out)" = 146 ]

"$PROGRAM" --log log --tables tables --levels levels --gauge gauge --side side --forgive 1h > out
grep -q '^14,609 movements: 14,608 confirmed, 0 contradicted, 1 impossible to check' out
[ "$(grep -c 'daylight saving' out)" = 146 ]
[ "$(grep -c 'confirmed: logged .* late$' out)" = 146 ]

# Now every entry is an hour late, so most have a rival a day away.
awk 'NR > 2 { $0 = sprintf("%s%02d%s", substr($0, 1, 11), int(substr($0, 12, 2) / 6) * 6 + 3, substr($0, 14)) } 1' log > late
"$PROGRAM" --log late --tables tables --levels levels --gauge gauge --side side --travel 90m --forgive 1h > out
[ "$(grep -c 'confirmed: logged 1h0.m late$' out)" = 14608 ]

# And with the first log, the gauge is read only hourly for the first four years.
awk '!/^201[0-3]/ || /:00,/' gauge > uneven
"$PROGRAM" --log log --tables tables --levels levels --gauge uneven --side side --allow-gap 1h --forgive 1h > out
grep -q '^14,609 movements: 14,608 confirmed, 0 contradicted, 1 impossible to check' out
