#!/bin/sh
# Like test/importer.sh, for more programs in callers/. Together they take over a minute, so the gate
# doesn't run this. Run it from the project's top after changing a claim or any generic code.
set -eu

. callers/project.sh

release callers/endings.stet
out/main | tail -n 1 | grep -x true

# These say `must not panic`.
release callers/strict.stet
release callers/named.stet
out/main | tail -n 1 | grep '"shot".*"Miss"'
release callers/laws.stet
out/main | paste -s -d ' ' - | grep -x 'true true true true true true'
