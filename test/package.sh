#!/bin/sh
# Adds the library to a new project, as README.md says to, and runs the example there, and then
# the program that README.md shows.
set -eu

library=$(cd "$(dirname "$0")/.." && pwd)
scratch=$(mktemp -d)
trap 'rm -rf "$scratch"' EXIT

stet new "$scratch/caller" tool empty
cd "$scratch/caller"
stet add "$library" detector/shares
cp "$library/examples/detector.json" src/
sed 's|^import shares|import detector/shares|' "$library/examples/what_if.stet" > src/main.stet
stet run > printed

diff - printed <<END
Without Aarhus, 1,754,417 francs are unfunded.
Without Bologna, 1,156,868 francs are unfunded.
Without Zürich, 739,973 francs are unfunded.
END

# The README's program is its one block of Stet, and the block of text after it is what it prints.
sed -n '/^```stet$/,/^```$/p' "$library/README.md" | sed '/^```/d' > src/main.stet
stet run > printed
sed '1,/^```stet$/d' "$library/README.md" | sed -n '/^```text$/,/^```$/p' | sed '/^```/d' > shown
diff shown printed
