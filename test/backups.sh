#!/bin/sh
# Backs up and restores devices with cp, on the real disk.
set -e
mkdir -p tmp
stet build drivers/device.stet --dev -o tmp/device
device=$PWD/tmp/device
work=$(mktemp -d)
trap 'rm -rf "$work"' EXIT
cd "$work"

expect() {
  expected=$1
  shift
  printed=$("$device" "$@")
  [ "$printed" = "$expected" ] || { echo "$* printed \"$printed\", not \"$expected\""; exit 1; }
}

start_again() {
  rm -rf a b s backup
  expect "" create a 1000 100
  expect "" write a 0 1 2
}

expect_refusal() {
  before=$(cksum a/*)
  expect "the folder's device is damaged" show a
  [ "$(cksum a/*)" = "$before" ]
}

# Both folders go on being used, whichever is first.
for order in "a s" "s a"; do
  start_again
  cp -al a s
  for folder in $order $order; do
    if [ "$folder" = a ]; then expect "" write a 1 3; else expect "" write s 2 4; fi
  done
  expect "[1, 3, 0]" show a
  expect "[1, 2, 4]" show s
done

start_again
cp -al a s
expect "" write a 1 3
expect "" write s 0
expect "[1, 3, 0]" show a
expect "[1, 2, 0]" show s

start_again
cp -a a backup
for _ in 1 2 3; do expect "" write a 0 3; done
cp backup/* a/
expect_refusal

# This is how README.md says to restore.
rm a/dedup-* && cp -a backup/dedup-* a/
expect "[1, 2, 0]" show a

expect "" create b 500 50
for _ in 1 2; do expect "" write b 0 3 4; done
cp b/* a/
expect_refusal
