#!/bin/sh
# Releases README.md's examples and the demo from another project, and checks that each example
# prints what README.md shows. callers/README.md has the plan.
set -eu

. callers/project.sh

# Prints README.md's nth block of code in this language.
readme_block() {
  awk -v start="\`\`\`$1" -v nth="$2" '
    $0 == "```" { inside = 0 }
    inside && count == nth { print }
    $0 == start { inside = 1; count += 1 }
  ' "$package/README.md"
}

for example in $(seq "$(grep -c '^```stet$' "$package/README.md")"); do
  readme_block stet $example > src/main.stet
  stet release
  out/main > printed.txt
  readme_block text $example | diff - printed.txt
done

# The demo says `must not panic`. It also prints floats, and so calls `is_finite`.
release demo/main.stet
