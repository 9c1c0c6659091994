# Adds the package to a new project, as a user would, and goes there. Each script that releases
# programs from another project begins with this.
package=$PWD
scratch=$(mktemp -d)
trap 'rm -rf "$scratch"' EXIT

cd "$scratch"
stet new importer tool empty
cd importer
stet add "$package" local/sameluck

# Prints a file from this project, which imports the package by its shorter name, as a user has it.
as_user() { sed 's|^import sameluck|import local/sameluck|' "$package/$1"; }

# Releases such a program. A second argument is a sed script that edits it first.
release() {
  as_user "$1" | sed "${2:-}" > src/main.stet
  stet release
}
