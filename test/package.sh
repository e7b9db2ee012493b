#!/bin/sh
# Adds the package to an empty program, as a user would, and runs the README's example there. They
# mustn't be shown any unproved guard, or any loop that may not end.
set -eu

package=$PWD
folder=$(mktemp -d)
trap 'rm -rf "$folder"' EXIT
stet new "$folder/user" tool empty > /dev/null
cd "$folder/user"
stet add "$package" pilots/harbor > ../added 2>&1 || { cat ../added; exit 1; }
if grep -E "unproved guard|may not terminate" ../added; then exit 1; fi

sed -n '/^```stet$/,/^```$/p' "$package/README.md" | grep -v '^```' > src/main.stet
stet build -o ../example
../example > ../printed
grep "^1 and 2: 0 m in 220 s$" ../printed
grep "and turn back in 180s. She's on course in" ../printed
