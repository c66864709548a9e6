#!/bin/sh
# The page stands still while a show is planned, so this limits the work of the slowest beats that
# are known. A unit is about a nanosecond, and the count is the same on any machine.
set -eu

most=1000000000
work=$(stet eval --cost site/src/rules/forks.tests 'plan_a_two_way_route(12)' |
  sed -n 's/^ *cost: \([0-9]*\) units of work.*/\1/p')

echo "Twelve beats took $work units of work, and may take $most."
[ "$work" -le "$most" ]
