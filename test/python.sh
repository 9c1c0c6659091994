#!/bin/sh
# Releases a user's library for Python, and calls it from there. Its exports have the package's
# types, which Python only takes from a pub module. callers/README.md has the plan.
set -eu

. callers/project.sh

as_user callers/python_exports.stet > src/lib.stet
stet release --lib python src/lib.stet -o dist
python3 -m zipfile -e dist/*.whl wheel

PYTHONPATH=wheel python3 - <<'PYTHON'
import stet_lib as lib

assert 0 < lib.saved(0) < 100
try:
    lib.saved(2)
except lib.Refusal as refusal:
    assert refusal.step == 0
    assert str(refusal) == "step 0: outcome 2 was observed, but isn't one of the options"
else:
    raise SystemExit("the outcome wasn't refused")

histories, step_counts = lib.sure_hit(lib.shot("miss"))
assert [history.names[0].outcome for history in histories] == ["hit"] * 3
assert step_counts[0].different == 3
try:
    lib.sure_hit(lib.shot("hit\r"))
except lib.Refusal as refusal:
    assert refusal.reason == lib.Reason.named("shot", lib.NamedReason.unknown_outcome("hit\r"))
else:
    raise SystemExit("the named outcome wasn't refused")
PYTHON
