#!/bin/sh
# Like test/importer.sh, for the programs in callers/. Together they take over a minute, so the gate
# doesn't run this. Run it from the project's top after changing a claim or any generic code.
set -eu

. callers/project.sh

release callers/endings.stet
out/main | tail -n 1 | grep -x true

# These say `must not panic`.
release callers/strict.stet
release callers/named.stet
out/main | tail -n 1 | grep '"shot".*"Miss"'
