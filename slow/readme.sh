#!/bin/sh
# README.md's two examples can be released from a new project, and print what it shows. An importer
# has none of the saved proofs, so its release can fail while the gate passes.
set -eu

package=$(cd "$(dirname "$0")/.." && pwd)
work=$(mktemp -d)
trap 'rm -rf "$work"' EXIT

# Prints the nth block in this language, as in `block stet 1`.
block() {
  awk -v fence="\`\`\`$1" -v wanted="$2" '
    /^```/ { inside = $0 == fence && ++seen == wanted; next }
    inside' "$package/README.md"
}

cd "$work"
head -n 1 "$package/package.stet" > package.stet
stet add "$package" sloop/boatbus

for n in 1 2; do
  block stet $n > example.stet
  stet release example.stet -o example
  ./example > printed.txt
  block text $n | diff - printed.txt
done

echo "Both examples print what README.md shows."
