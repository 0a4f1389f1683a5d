#!/bin/sh
# Runs each example in README.md as a user would, and checks that it prints what the page shows.
set -e
. test/support/new_user.sh

# Prints the page's nth fenced block. Each example is followed by its output.
block() {
  awk -v n="$1" '/^```/ { fences += 1; next } fences == 2 * n - 1' "$package/README.md"
}

for example in $(seq "$(grep -c '^```stet' "$package/README.md")"); do
  block $((2 * example - 1)) > src/main.stet
  stet run src/main.stet > printed
  block $((2 * example)) | diff - printed
done

test -s printed
