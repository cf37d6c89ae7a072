#!/bin/sh
# Releases README.md's examples in a project of their own.
set -eu
. test/support/importer/project.sh

example() {
  awk -v wanted="$1" '/^```/ { inside = /stet/ && ++seen == wanted; next } inside' README.md
}

expect_releases "The first example" "$(example 1)" 'blue would hold 3, and its maximum is 2
blue
dan, ann'

expect_releases "The second example" "$(example 2)" 'red would hold 4, and its maximum is 3
bob (red, none)
zed (none, red)'
