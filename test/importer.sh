#!/bin/sh
# Runs and proves README.md's sample in a project of its own. A program that imports the package
# proves part of it again, without the searches that are saved in proofs/found/.
set -eu

package=$PWD
folder=$(mktemp -d)
trap 'rm -rf "$folder"' EXIT

stet new "$folder/studio" tool empty
cd "$folder/studio"
stet add "$package" studio/faders
rm -f src/main.tests
sed -n '/^```stet/,/^```$/p' "$package/README.md" | grep -v '^```' > src/main.stet

stet run src/main.stet | grep 'kind: end'
stet prove
