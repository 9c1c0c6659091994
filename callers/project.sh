# Adds the package to a new project, as a user would, and goes there. Each script that releases
# programs from another project begins with this.
package=$PWD
scratch=$(mktemp -d)
trap 'rm -rf "$scratch"' EXIT

cd "$scratch"
stet new importer tool empty
cd importer
stet add "$package" local/sameluck

# Releases a program from this project, which imports the package by its shorter name. A second
# argument is a sed script that edits it first.
release() {
  sed -e 's|^import sameluck|import local/sameluck|' -e "${2:-}" "$package/$1" > src/main.stet
  stet release
}
