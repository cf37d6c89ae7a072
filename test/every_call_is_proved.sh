#!/bin/sh
# The claim that no call panics only covers the methods that make_any_call calls, so this fails if
# it leaves a public one out.
set -eu

calls=$(sed -n '/^pub fn make_any_call/,/^}/p' proved.stet)
methods=$(sed -nE 's/^(pub|export) fn [A-Za-z]+\.([a-z_0-9]+).*/\2/p' ./*.stet)
[ -n "$methods" ]

for method in $methods; do
  case $calls in
    *".$method("*) ;;
    *) echo "make_any_call, in proved.stet, doesn't call $method" >&2; exit 1 ;;
  esac
done
