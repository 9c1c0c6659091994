#!/bin/sh
# Adds the package to a new project, as a user would, and releases programs that call it. A release
# checks generic code again for the caller's own types, which nothing inside this project shows.
set -eu

. callers/project.sh

# Prints README.md's nth block of code in this language.
readme_block() {
  awk -v start="\`\`\`$1" -v nth="$2" '
    $0 == "```" { inside = 0 }
    inside && count == nth { print }
    $0 == start { inside = 1; count += 1 }
  ' "$package/README.md"
}

for example in 1 2; do
  readme_block stet $example > src/main.stet
  stet release
  out/main > printed.txt
  readme_block text $example | diff - printed.txt
done

# The demo says `must not panic`. It also prints floats, and so calls `is_finite`.
release demo/main.stet
