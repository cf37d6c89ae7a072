#!/bin/sh
# If an importer promises to panic only explicitly, and one of its own guards rests on what a call
# returns, its release proves the package's claims for its keys. That takes a minute or two for each
# pair of keys. Run this from the package's folder.
set -eu
. test/support/importer/project.sh
. test/support/importer/keys.sh

with_revisions=$(sed '/board.merge(/a\
  if board.position(a) is some(position) { _ = position + 1 }\
  groups = board.groups()\
  for at in 0..board.group_count() { _ = groups[at] }' test/support/importer/every_call.txt)

# NOTES.md's rule on releasing leaves out a revision with recursive keys, but no other call.
without_revisions=$(printf '%s\n' "$with_revisions" |
  sed -e '/tried/d' -e 's/made = board.revise.*/board.move(a, y)/')

printf '%s\n' "$calls" | while read -r call; do
  case $call in
    *Tree*) program=$without_revisions ;;
    *) program=$with_revisions ;;
  esac

  echo "Releasing ${call%%>(*}>"
  expect_release "That program" "must only panic explicitly

$program

fn main() {
  $call
}" ok < /dev/null
done
