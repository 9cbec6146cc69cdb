#!/bin/sh
# A copy of a driver would miss the pulses that the original sends, so the limit on the skew would
# mean nothing. A program that makes one mustn't compile.
set -eu

mkdir -p tmp
trap 'rm -f tmp/copied.stet' EXIT
cat > tmp/copied.stet <<'END'
import gantry { Gantry }

pub fn home_twice(take driver: Gantry) {
  var second = copy driver
  second.home()
  driver.home()
}
END

stet check tmp/copied.stet 2>&1 | grep "can't be copied"
