#!/bin/sh
# If an importer promises to panic only explicitly, and one of its own guards rests on what a call
# returns, its release proves the package's claims for its keys. That takes minutes for each pair.
# Run this from the package's folder.
set -eu
. test/importer/project.sh

# Takes the two types of key, and two values of each.
expect_proved_release() {
  echo "Releasing with keys $1"
  expect_release "A program with keys $1" "must only panic explicitly

$(sed '/board.merge(/a\
  for at in 0..board.group_count() { _ = board.groups()[at] }' test/importer/every_call.txt)

fn main() { make_every_call<$1>($2) }" ok
}

expect_proved_release 'Column, Card' \
  ':todo, :done, Card { project: "p", number: 1 }, Card { project: "p", number: 2 }'
expect_proved_release 'Text?, (Int, u8)' 'none, "b", (1, 2), (3, 4)'
