#!/bin/sh
# Runs each command on the fullest day that a timetable can describe: a bus every minute for 48
# hours, and a ferry with as many different intervals as will fit.
set -eu

{
  printf 'route Bus\nvehicle bus\nfirst 0:00\nevery 1 until 47:59\nroute Ferry\nfirst 0:00\n'
  until=0
  for interval in $(seq 1 75); do
    until=$((until + interval))
    printf 'every %d until %d:%02d\n' $interval $((until / 60)) $((until % 60))
  done
  printf 'connect Bus -> Ferry\nride 0\nwalk 0\nmargin 0\n'
} > full

expect_count() {
  [ "$1" -eq "$2" ] || { echo "$3: expected $2, but got $1"; exit 1; }
}

"$PROGRAM" departures full > out
expect_count "$(grep -o ':' out | wc -l)" $((2880 + 76)) departures

# Each of the ferry's intervals has its own stretch.
"$PROGRAM" cycles full > out
expect_count "$(grep -c 'The cycle is' out)" 75 cycles

# Each ferry has 21 buses within the limit, or fewer if the ferry before it takes them.
"$PROGRAM" expand full --max-wait 20 > out
expect_count "$(grep -c '^ *[0-9].*:.*:.*:.*:' out)" $((1 + 210 + 55 * 21)) 'expanded rows'

"$PROGRAM" cards full --max-wait 20 > out
grep -qF 'Last connection: the 23:30 (next day) bus' out

# The most periods there can be, in reverse order. Each bus at an odd minute misses the last ferry.
{
  cat full
  for minute in $(seq 2878 -1 0); do
    printf 'ride %d from %d:%02d until %d:%02d\n' $((minute % 2 * 2879)) \
      $((minute / 60)) $((minute % 60)) $(((minute + 1) / 60)) $(((minute + 1) % 60))
  done
} > periods

"$PROGRAM" cycles periods > out
expect_count "$(grep -c ', ride 0$' out)" 1426 'stretches with a ride'

for command in cards expand; do
  "$PROGRAM" $command periods --max-wait 20 > out
  expect_count "$(grep -c '^On the' out)" 2879 "periods in $command"

  # The last connection has two times of its own.
  expect_count "$(sed -n '/^Last connection/,$p' out | grep -o '[0-9]:[0-9]' | wc -l)" $((2 + 1425)) \
    "missed buses in $command"
done

# The widest hours leave out only the 47:59, which reaches no ferry, so they add only their line.
for command in cards expand; do
  for file in full periods; do
    "$PROGRAM" $command $file --max-wait 20 > whole
    "$PROGRAM" $command $file --max-wait 20 --hours 0:00-47:59 > out
    sed '/^This card is for/d' out | cmp - whole
  done

  "$PROGRAM" $command periods --max-wait 20 --hours 12:00-36:00 > out
  expect_count "$(grep -c '^On the' out)" 1440 "periods in $command for some hours"
done

# The most night buses there can be, nearly all with a period of their own. The 47:59 has none, so
# a period that holds 23:59 is refused.
{
  sed '3s/0:00/24:00/' full
  for minute in $(seq 1441 2878); do
    printf 'ride 1 from %d:%02d until %d:%02d\n' \
      $((minute / 60)) $((minute % 60)) $(((minute + 1) / 60)) $(((minute + 1) % 60))
  done
} > night

"$PROGRAM" cards night --hours 23:59-24:00 > out
grep -qF 'No bus leaves in those hours. Write times past midnight' out

echo 'ride 1 from 23:59 until 24:01' >> night
code=0
"$PROGRAM" cards night > out 2> err || code=$?
expect_count $code 1 'exit code for an unclear night'
grep -qF "night:$(($(wc -l < night))): Bus leaves at 23:59 (next day)" err
