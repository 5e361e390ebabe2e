#!/bin/sh
# Runs and proves README.md's samples in a project of its own. A program that imports the package
# proves part of it again, without the searches that are saved in proofs/found/.
set -eu

package=$PWD
folder=$(mktemp -d)
trap 'rm -rf "$folder"' EXIT

stet new "$folder/studio" tool empty
cd "$folder/studio"
stet add "$package" studio/faders
rm -f src/main.tests

use_sample() {
  awk -v wanted="$1" '/^```/ { inside = $0 == "```stet" && ++seen == wanted; next } inside' \
    "$package/README.md" > src/main.stet
}

use_sample 1
stet run src/main.stet | grep 'kind: end'
stet prove

use_sample 2
stet run src/main.stet | grep 'time: 2500, position: 2250'
stet prove
