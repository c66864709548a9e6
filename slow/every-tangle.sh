#!/bin/sh
# Tries the rule that a fork feeds a branch with room on all 65,536 tangles, with and without added
# pairs. The tests draw a few hundred. Run it from the project's top after changing how forks
# choose. It takes minutes.
set -eu

# Each line of the report lists the seeds that fail, out of 256.
report=$(seq 0 256 65535 | xargs -P 4 -I FIRST stet eval site/src/rules/forks.tests \
  'List.filled_by(256, k => FIRST + k).filter(seed => [0, 4].any(pairs => not goes_on_feeding(seed, pairs: pairs)))')

if [ "$(echo "$report" | grep -c '=> \[\]$')" != 256 ]; then
  echo "$report" | grep -v '=> \[\]$'
  exit 1
fi

echo "Every tangle keeps the rule."
