#!/bin/sh
# Adds the library to a new project, as its users would, and runs the README's example there.
set -eu

library=$(cd "$(dirname "$0")/.." && pwd)
scratch=$(mktemp -d)
trap 'rm -rf "$scratch"' EXIT
cd "$scratch"

stet new desk tool empty > /dev/null
cd desk
stet add "$library" motel/lodging_tax

cp "$library/examples/motel.json" src/
sed -n '/^```stet/,/^```$/p' "$library/README.md" | grep -v '^```' > src/main.stet
stet run src/main.stet > refunds.out
printf '%s\n' 'Joan Lee 21.88' 'Ann Lee 71.89' 'Acme Paving 112.50' | diff - refunds.out
