#!/bin/sh
# Releases programs that rely on the package's claims, from another project. Such a release proves
# those claims again, and can fail where they're proved inside this project.
set -eu

. callers/project.sh

# Checks that the released program prints just these lines.
expect_lines() {
  out/main > printed.txt
  printf '%s\n' "$@" | diff - printed.txt
}

release callers/first_outcome.stet
expect_lines 0 0 0

release callers/first_outcome.stet 's/^must not panic$/must only panic explicitly/'
expect_lines 0 0 0

release callers/first_outcome.stet '
  s/^fn main/const names: [Str; 2] = ["miss", "hit"]\n\n&/
  s/history.outcomes\[0\]/names[&]/'
expect_lines miss miss miss

release callers/table_claim.stet
expect_lines 0

release callers/named_claim.stet
expect_lines miss

release callers/promises.stet
