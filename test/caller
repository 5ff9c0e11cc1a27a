# A script that builds a caller's program begins with `. test/caller`, in the package's folder. It
# moves to a new project that adds the package, where the script then writes src/main.stet.
set -eu

package=$(pwd)
project=$(mktemp -d)
log=$project/log
trap 'rm -rf "$project"' EXIT
cd "$project"

# Runs a command, and only shows what it printed if it fails.
quietly() {
  "$@" > "$log" 2>&1 || { echo "This failed: $*"; cat "$log"; exit 1; }
}

# Returns whether the program compiles.
compiles() {
  stet check > "$log" 2>&1
}

# Ends the script with a message, the program, and what the compiler last said of it.
complain() {
  echo "$1"
  cat src/main.stet "$log"
  exit 1
}

# Prints the block of README.md whose opening fence ends with name=NAME.
example() {
  awk -v wanted="name=$1" '
    /^```/ { inside = $NF == wanted; found += inside; next }
    inside
    END { exit found != 1 }
  ' "$package/README.md" || { echo "README.md should have one block named $1" >&2; exit 1; }
}

quietly stet new caller tool empty
cd caller
quietly stet add "$package" local/fairdraw
