#!/bin/sh
# Adds the package to a new project, as a user would, and releases programs that call it. A release
# checks generic code again for the caller's own types, which nothing inside this project shows.
set -eu

package=$PWD
scratch=$(mktemp -d)
trap 'rm -rf "$scratch"' EXIT

cd "$scratch"
stet new importer tool empty
cd importer
stet add "$package" local/sameluck

# Prints README.md's nth block of code in this language.
readme_block() {
  awk -v start="\`\`\`$1" -v nth="$2" '
    $0 == "```" { inside = 0 }
    inside && count == nth { print }
    $0 == start { inside = 1; count += 1 }
  ' "$package/README.md"
}

for example in 1 2; do
  readme_block stet $example > src/main.stet
  stet release
  out/main > printed.txt
  readme_block text $example | diff - printed.txt
done

# Releases a program from this project, which imports the package by its shorter name.
release() {
  sed 's|^import sameluck|import local/sameluck|' "$package/$1" > src/main.stet
  stet release
}

release callers/endings.stet
out/main | tail -n 1 | grep -x true

# These say `must not panic`. The demo also prints floats, and so calls `is_finite`.
release demo/main.stet
release callers/strict.stet
release callers/named.stet
out/main | tail -n 1 | grep '"shot".*"Miss"'
