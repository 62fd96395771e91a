#!/bin/sh
# Builds README.md's examples as they're shown, in a project of their own, and runs the first.
set -e
package=$PWD
work=$(mktemp -d)
trap 'rm -rf "$work"' EXIT
stet new "$work/user" tool empty
cd "$work/user"
stet add "$package" desk/filmscan

awk '/^```/ { is_code = !is_code; next } is_code' "$package/README.md" > src/main.stet
stet run src/main.stet > rows.txt
test "$(grep -c '^row [0-9]* starts with red [0-9]*$' rows.txt)" -eq 709
