#!/bin/sh
# Releases the programs in callers/ that the gate has no time for, from another project. Run it from
# the project's top. test/callers.sh releases the others, and callers/README.md has the plan.
set -eu

. callers/project.sh

release callers/own_types.stet
out/main | tail -n 1 | grep -x true

release callers/no_panic_unnamed.stet
release callers/no_panic_named.stet
out/main | tail -n 1 | grep '"shot".*"Miss"'
release callers/claims_several_calls.stet
out/main | paste -s -d ' ' - | grep -x 'true true true true true true'
