#!/bin/sh
# Adds the package to an empty program, as a user would, and runs the README's example there. It has
# to print what README.md shows. The user mustn't be shown any unproved guard, or any loop that may
# not end.
set -eu

package=$PWD
folder=$(mktemp -d)
trap 'rm -rf "$folder"' EXIT
stet new "$folder/user" tool empty > /dev/null
cd "$folder/user"
stet add "$package" pilots/harbor > ../added 2>&1 || { cat ../added; exit 1; }
if grep -E "unproved guard|may not terminate" ../added; then exit 1; fi

# The lines of README.md's code block in this language.
block() { sed -n '/^```'"$1"'$/,/^```$/p' "$package/README.md" | grep -v '^```'; }

block stet > src/main.stet
stet build -o ../example
../example > ../printed
block text | diff - ../printed
