#!/bin/sh
# Follows README.md's first example as a new user would, and checks that it prints what's shown.
set -eu

package=$PWD
scratch=$(mktemp -d)
trap 'rm -rf "$scratch"' EXIT

# Prints README.md's first block of code in a language.
block() {
  awk -v start="\`\`\`$1" 'inside && /^```/ { exit } inside; $0 == start { inside = 1 }' \
    "$package/README.md"
}

cd "$scratch"
eval "$(block sh | sed 's|PATH/TO/THIS/FOLDER|"$package"|')"
block stet > src/main.stet

expected=$(block text)
actual=$(stet run)
if [ "$actual" != "$expected" ]; then
  printf 'Expected:\n%s\nbut the example printed:\n%s\n' "$expected" "$actual"
  exit 1
fi
