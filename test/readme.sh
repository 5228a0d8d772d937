#!/bin/sh
# Runs the README's command with the built program, $PROGRAM, and expects the output that it shows.
set -eu

cd "$(dirname "$0")/.."
printed=$(mktemp)
trap 'rm -f "$printed"' EXIT

"$PROGRAM" $(sed -n 's#^tmp/lodging-tax ##p' README.md) > "$printed"
sed -n '/^```text/,/^```$/p' README.md | grep -v '^```' | diff - "$printed"
