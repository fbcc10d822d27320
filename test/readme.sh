#!/bin/sh
# Builds and runs README.md's examples in a project of their own, as a user would.
set -e
package=$PWD
work=$(mktemp -d)
trap 'rm -rf "$work"' EXIT

use_example() {
  awk -v n="$1" '/^```/ { inside = /stet/ && ++seen == n; next } inside' "$package/README.md" \
    > src/main.stet
}

stet new "$work/user" tool empty
cd "$work/user"
rm -f src/main.tests
stet add "$package" me/dedup

# A program that keeps no device needs no grant.
use_example 1
stet build --dev -o example
[ "$(./example)" = "42: 2 logical, 1 physical" ]

use_example 2
stet build --dev -o example
[ "$(./example)" = "8 logical, 4 physical
the source and the destination overlap" ]

use_example 3
echo "  may use files" >> package.stet
stet needs src/main.stet --fix
stet build --dev -o example
[ "$(./example)" = "run 1" ]
[ "$(./example)" = "run 2" ]
