# Callers copy README.md's examples, so the scripts that try them begin with `. test/caller`, in the
# package's folder. It moves to a new project that adds the package, as a caller's would.
set -eu

package=$(pwd)
project=$(mktemp -d)
trap 'rm -rf "$project"' EXIT
cd "$project"

# Runs a command, and only shows what it printed if it fails.
quietly() {
  "$@" > "$project/log" 2>&1 || { echo "This failed: $*"; cat "$project/log"; exit 1; }
}

# Prints one of README.md's examples. The first is number 1.
example() {
  awk -v wanted="$1" '/^```$/ { inside = 0 } inside; /^```stet$/ { inside = ++seen == wanted }' \
    "$package/README.md"
}

quietly stet new caller tool empty
cd caller
quietly stet add "$package" local/fairdraw
