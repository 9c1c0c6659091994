#!/bin/sh
# Releases the programs in callers/ that are quick to prove, from another project. slow/callers.sh
# releases the others, and callers/README.md has the plan.
set -eu

. callers/project.sh

# Checks that the released program prints just these lines.
expect_lines() {
  out/main > printed.txt
  printf '%s\n' "$@" | diff - printed.txt
}

release callers/no_panic_table.stet
expect_lines 0 0 0

release callers/no_panic_table.stet 's/^must not panic$/must only panic explicitly/'
expect_lines 0 0 0

release callers/no_panic_table.stet '
  s/^fn main/const names: [Str; 2] = ["miss", "hit"]\n\n&/
  s/history.outcomes\[0\]/names[&]/'
expect_lines miss miss miss

release callers/claims_table_switch.stet
expect_lines 0

release callers/claims_named_switch.stet
expect_lines miss

release callers/claims_each_call.stet
