#!/bin/sh
# Follows README.md's commands to run its first example, and then releases both examples. Each has
# to print the lines that README.md shows.
set -eu
. test/support/importer/project.sh

# Prints one of README.md's blocks, given its language and its number among those.
block() {
  awk -v fence="\`\`\`$1" -v wanted="$2" \
    '/^```/ { inside = $0 == fence && ++seen == wanted; next } inside' "$package/README.md"
}

printed=$(
  cd "$scratch"
  eval "$(block sh 1 | sed 's|PATH/TO/ROSTER|"$package"|')" >&2
  block stet 1 > src/main.stet
  stet run
)
[ -n "$printed" ] && [ "$printed" = "$(block text 1)" ] ||
  { printf 'The first example printed:\n%s\n' "$printed" >&2; exit 1; }

expect_releases "The first example" "$(block stet 1)" "$(block text 1)"
expect_releases "The second example" "$(block stet 2)" "$(block text 2)"
