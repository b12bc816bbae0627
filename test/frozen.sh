#!/bin/sh
# Checks that a caller can read a design, and that the compiler refuses each way to change one.
set -eu

mkdir -p tmp
program=tmp/misuse.stet
trap 'rm -f "$program"' EXIT

check() {
  cat > "$program" <<END
import rerandomize { Design, Limit }

pub fn use(edit design: Design, edit limit: Limit) {
  $1
}
END
  stet check "$program" 2>&1
}

check 'Console.print("{design.limits[0].threshold} {limit.sizes} {design.set_aside} {design.small_strata} {design.blanks}")'

for misuse in \
  'design.limits.clear()' \
  'design.set_aside.clear()' \
  'design.small_strata.clear()' \
  'design.blanks.clear()' \
  'design.dealer = design.dealer' \
  'design = Design { ..design, limits: [] }' \
  'limit.threshold = 9.0' \
  'limit.kept = 0.5' \
  'limit.sizes = [1, 5]' \
  'limit.measurements.clear()' \
  'limit = Limit { ..limit, threshold: 9.0 }' \
  '_ = limit.metric.distance([0, 0], [1, 1])'
do
  if ! check "$misuse" | grep -q 'error: private-field'; then
    echo "this should be refused as a use of a private field: $misuse"
    exit 1
  fi
done
