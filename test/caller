# A script that builds a caller's program begins with `. test/caller`, in the package's folder. It
# moves to a new project that adds the package, where the script then writes src/main.stet.
set -eu

package=$(pwd)
project=$(mktemp -d)
log=$project/log
trap 'rm -rf "$project"' EXIT
cd "$project"

# Runs a command, and only shows what it printed if it fails.
quietly() {
  "$@" > "$log" 2>&1 || { echo "This failed: $*"; cat "$log"; exit 1; }
}

# Returns whether the program compiles.
compiles() {
  stet check > "$log" 2>&1
}

# Ends the script with a message, the program, and what the compiler last said of it.
complain() {
  echo "$1"
  cat src/main.stet "$log"
  exit 1
}

# Prints one of README.md's examples. The first is number 1.
example() {
  awk -v wanted="$1" '/^```$/ { inside = 0 } inside; /^```stet$/ { inside = ++seen == wanted }' \
    "$package/README.md"
}

quietly stet new caller tool empty
cd caller
quietly stet add "$package" local/fairdraw
