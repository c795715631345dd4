# The scripts in test/ read this with ".". It gives each a $folder, which is removed when it ends.
set -eu
package=$PWD
folder=$(mktemp -d)
trap 'rm -rf "$folder"' EXIT

# Makes that folder a program that imports the package, as a user's would, and goes there.
enter_importer() {
  cd "$folder"
  stet new . tool empty
  stet add "$package" sim/columns
  rm -f src/main.tests
}
