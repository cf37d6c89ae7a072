#!/bin/sh
# Releases a program that makes every call, with each kind of key as a group's and as a member's.
set -eu
. test/support/importer/project.sh
. test/support/importer/keys.sh

expect_releases "A program that makes every call" "$(cat test/support/importer/every_call.txt)

fn main() {
$calls
}" "$(printf '%s\n' "$calls" | sed 's/.*/ok/')"
