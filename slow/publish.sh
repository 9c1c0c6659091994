#!/bin/sh
# Checks that each claim in the package, however private, is proved for any importer and not just
# for the calls that this project makes. Run it from the project's top. callers/README.md has the
# plan.
set -eu

scratch=$(mktemp -d)
trap 'rm -rf "$scratch"' EXIT

# Publishing writes package.proved, a list of what it proved for just that version of the source. It
# would be stale after the next edit, so this publishes a copy, and git ignores that file.
mkdir "$scratch/package"
cp -R ./* "$scratch/package"
cd "$scratch/package"

# A claim that isn't proved for any importer is only a warning. This uploads nothing.
stet publish "$scratch/release" sameluck 1.0.0 2>&1 | tee "$scratch/printed.txt"
grep -q '^publish: passed' "$scratch/printed.txt"
grep -q 'will assume its claims' "$scratch/printed.txt"
if grep -q not-assumed "$scratch/printed.txt"; then exit 1; fi
