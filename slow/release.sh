#!/bin/sh
# Checks that a new project which adds this package can be released, and what it then prints.
# Run it from the project's top, after any change to a claim or to README.md's examples.
set -eu

package=$PWD
work=$(mktemp -d)
trap 'rm -rf "$work"' EXIT

# Prints one of README.md's blocks, given its language and its number among those, counting from 1.
block() {
  awk -v fence="\`\`\`$1" -v wanted="$2" \
    '/^```/ { inside = $0 == fence && ++seen == wanted; next } inside' README.md
}

# Takes a name and the output that's expected, and reads the program from standard input.
check() (
  stet new "$work/$1" tool empty < /dev/null > /dev/null
  cd "$work/$1"
  cat > src/main.stet
  stet add "$package" trials/rerandomize
  stet release
  printed=$(out/main)
  if [ "$printed" != "$2" ]; then
    echo "$1 printed: $printed"
    exit 1
  fi
)

# Each example is followed by what it prints. That pins its seeds, so don't update it to match.
for number in $(seq "$(grep -c '^```stet$' README.md)"); do
  block stet "$number" | check "example$number" "$(block text "$number")"
done

# What a release has to prove depends on the calls that it reaches, so these make the other ones.
caller() {
  cat <<END
import trials/rerandomize { Roster, Tier, Unit }

fn main() {
  units = List.filled_by(48, n => Unit { id: "store {n}", values: [F64(100 + n * n)] })
  roster = Roster { measurements: ["sales"], units }
  design = rerandomize.freeze(roster, [24, 24], [Tier { measurements: ["sales"], keep: 0.1 }], 1)
  $1
}
END
}

caller 'Console.print("{design.compare(2).draws.size}")' | check comparing 1000

caller ':assigned(trial) = design.draw(2) else return
  groups = design.candidate(2, trial.rejected)
  distance = design.limits[0].distance(groups, design.sizes())
  Console.print("{design.accepts(groups)} {distance == trial.distances[0]}")' |
  check audit "true true"

# This caller has claims of its own, and has to prove its indexes. The proof of an index uses only
# the package's short claims, so one of those can matter though a longer one covers it.
check proving "48 48" <<'END'
must only panic explicitly

import trials/rerandomize { Design, Roster, Tier, Trial, Unit }

fn clean_trial(design: Design) -> Trial? {
  claim if result is some(trial) {
    (every groups in trial.comparison.draws { design.accepts(groups) })
      and (every group, size in design.sizes() { trial.groups.count_of(group) == size })
      and every tier, limit in design.limits { trial.distances[tier] <= limit.threshold }
  }

  :assigned(trial) = design.draw(2) else return none
  _ = trial.comparison.draws[999]
  if not trial.comparison.together.is_empty() { never }
  trial
}

fn main() {
  units = List.filled_by(48, n => Unit { id: "store {n}", values: [F64(n)] })
  roster = Roster { measurements: ["sales"], units }
  design = rerandomize.freeze(roster, [24, 24], [Tier { measurements: ["sales"], keep: 0.1 }], 1)
  trial = clean_trial(design) else return

  comparison = design.compare(2)
  if not comparison.together.is_empty() { Console.print("{comparison.warnings[0]}") }
  if comparison.warnings.is_empty() {
    Console.print("{trial.groups.size} {comparison.draws[999].size}")
  }
}
END
