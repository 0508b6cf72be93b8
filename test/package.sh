#!/bin/sh
# Adds the library to a new project, as README.md says to, and runs the example there.
set -eu

library=$(cd "$(dirname "$0")/.." && pwd)
scratch=$(mktemp -d)
trap 'rm -rf "$scratch"' EXIT

stet new "$scratch/caller" tool empty
cd "$scratch/caller"
stet add "$library" detector/shares
cp "$library/examples/detector.json" src/
sed 's|^import shares|import detector/shares|' "$library/examples/what_if.stet" > src/main.stet
stet run > printed

diff - printed <<END
Without Aarhus, 1,754,417 francs are unfunded.
Without Bologna, 1,156,868 francs are unfunded.
Without Zürich, 739,973 francs are unfunded.
END
