#!/bin/sh
# Builds and runs the programs in checks/, side by side. A .stet script isn't optimized, and
# these would then take four or five times as long, or miss a limit on time.
mkdir -p tmp/optimized

check() {
  program=tmp/optimized/$(basename "$1" .stet)
  stet build "$1" -o "$program" && "$program" || { echo "$1 failed"; exit 1; }
}

started=
for source in checks/*.stet; do
  check "$source" &
  started="$started $!"
done

status=0
for id in $started; do wait "$id" || status=1; done
exit $status
