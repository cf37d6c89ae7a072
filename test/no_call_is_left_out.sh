#!/bin/sh
# The claim that no call panics only covers the methods that make_any_call calls, and an importer is
# only released with those that make_every_call does. So this fails if either leaves out a public
# one.
set -eu

methods=$(sed -nE 's/^(pub|export) fn [A-Za-z]+\.([a-z_0-9]+).*/\2/p' ./*.stet)
[ -n "$methods" ]

# Takes a function and its file.
expect_every_call() {
  calls=$(sed -nE "/^(pub )?fn $1/,/^}/p" "$2")
  for method in $methods; do
    case $calls in
      *".$method("*) ;;
      *) echo "$1, in $2, doesn't call $method" >&2; exit 1 ;;
    esac
  done
}

expect_every_call make_any_call proved.stet
expect_every_call make_every_call test/support/importer/every_call.txt
