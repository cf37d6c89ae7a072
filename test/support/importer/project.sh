# For scripts that release a program which imports this package. It makes a new project in $app, and
# adds the package to it as README.md says.
package=$PWD
scratch=$(mktemp -d)
trap 'rm -rf "$scratch"' EXIT
app=$scratch/app

# Runs stet in a folder, and only shows what it printed if it fails.
stet_in() {
  (cd "$1" && shift && stet "$@") > "$scratch/log" 2>&1 || { cat "$scratch/log" >&2; return 1; }
}

stet_in "$scratch" new app tool empty
stet_in "$app" add "$package" local/roster

# Takes a title, a program, and what it should print once it's released.
expect_release() {
  printf '%s\n' "$2" > "$app/src/main.stet"
  stet_in "$app" release || { echo "$1 wasn't released" >&2; exit 1; }
  printed=$("$app/out/main")
  [ "$printed" = "$3" ] || { printf '%s printed:\n%s\n' "$1" "$printed" >&2; exit 1; }
}

# The same, both without and with the promise to panic only explicitly.
expect_releases() {
  expect_release "$1" "$2" "$3"
  expect_release "$1, with the promise," "must only panic explicitly

$2" "$3"
}
