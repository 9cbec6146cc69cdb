#!/bin/sh
# A new program with README.md's first example can be proved and released.
set -eu

example=$(awk '/^```$/ { exit } is_inside { print } /^```stet$/ { is_inside = 1 }' README.md)
printed=$(printf '%s\n' "$example" | scripts/release_importer.sh)
test "$printed" = "left 0, right -64"
