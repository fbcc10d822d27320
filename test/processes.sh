#!/bin/bash
# Has several processes use a folder, and kills them.
set -e
mkdir -p tmp
stet build drivers/server.stet -o tmp/server
work=$(mktemp -d)
trap 'stop; rm -rf "$work"' EXIT

expect() {
  printed=$(tmp/server "$1" "$work/device")
  [ "$printed" = "$2" ] || { echo "$1 printed \"$printed\", and not \"$2\""; exit 1; }
}

wait_for_lines() {
  for _ in $(seq 5000); do
    [ "$(wc -l < "$work/out")" -lt "$1" ] || return 0
    sleep 0.01
  done
  echo "too little was printed"
  exit 1
}

start() {
  : > "$work/out"
  tmp/server "$1" "$work/$2" > "$work/out" &
  wait_for_lines 1
}

stop() {
  kill -9 $(jobs -pr) 2> /dev/null || true
  wait 2> /dev/null
}

expect show "there's no device in the folder"
mkdir "$work/device"
expect show "there's no device in the folder"

start hold device
expect show "the folder's device is in use"
expect hold "the folder's device is in use"
stop
expect hold "there's already a device in the folder"
expect show "[0, 3, 1, 0]"

# Of several that create a device at once, one has it.
: > "$work/out"
for _ in 1 2 3 4 5 6; do
  tmp/server hold "$work/race" >> "$work/out" &
done
wait_for_lines 6
stop
[ "$(grep -c '^ready$' "$work/out")" = 1 ]
[ "$(grep -c 'in use$' "$work/out")" = 5 ]

# Each finds the last flush that succeeded, or the one that was begun after it.
last=0
for n in $(seq 10 49); do
  start churn churn
  sleep "0.0$n"
  stop
  found=$(head -n 1 "$work/out")
  [ "$found" -eq "$last" ] || [ "$found" -eq $((last + 1)) ]
  last=$(tail -n 1 "$work/out")
done
[ "$last" -gt 0 ]
