#!/bin/sh
# Adds the package to a new program, and proves and runs README.md's example there.
#
# An importer proves some of the package's claims again, and has no copy of proofs/found/. So a proof
# that only just passes here can fail there. Run this from the package's folder after changing one.
set -e
package=$(pwd)
program=$(mktemp -d)
trap 'rm -rf "$program"' EXIT

stet new "$program" tool empty
cd "$program"
stet add "$package" video/gallery
rm -f src/*.tests
sed -n '/^```stet$/,/^```$/p' "$package/README.md" | grep -v '^```' > src/main.stet
stet prove --fresh
stet prove deps --fresh
test "$(stet run src/main.stet)" = "3600 blocks
[1], 920 blocks
[1024, 256]
[1]
921600 230400"
