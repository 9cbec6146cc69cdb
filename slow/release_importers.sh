#!/bin/sh
# Which proofs a program needs, and how their searches go, depends on what it calls. So this
# releases one that only homes, and others that between them make every call. Run it from the
# package's folder after changing a claim or the code under one. It takes about two minutes.
set -eu

for program in slow/only_homes.stet demo/main.stet test/longest_pass.stet; do
  echo "Releasing $program"
  sed 's#^import gantry#import shop/gantry#' "$program" | scripts/release_importer.sh
done
