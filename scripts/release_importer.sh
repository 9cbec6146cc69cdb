#!/bin/sh
# Makes a new program around the main.stet on standard input, as README.md tells a user to. Then it
# proves it, releases it and runs the release, whose output is all that goes to standard output.
#
# Such a program proves the package's claims again, with no help from proofs/found/ or from this
# machine's cache. So a proof that only just passes here can stop a user's release.
set -eu

package=$PWD
work=$(mktemp -d)
trap 'rm -rf "$work"' EXIT
export STET_CACHE="$work/cache"

cd "$work"
cat > main.stet
{
  stet new pews tool empty
  cd pews
  stet add "$package" shop/gantry
  mv ../main.stet src/main.stet
  stet prove  # This comes first, since it gives up sooner than a release does.
  stet release
} >&2
out/main
