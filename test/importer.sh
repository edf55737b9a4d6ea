#!/bin/sh
# Runs and proves README.md's program in a project of its own. An importer has to prove each
# `proved require` in the package again, and that can fail even when the package's own proof passes.
set -eu
package=$PWD
folder=$(mktemp -d)
trap 'rm -rf "$folder"' EXIT

stet new "$folder/user" tool empty
cd "$folder/user"
stet add "$package" ocr/readings
awk '/^```stet/ { inside = 1; next } /^```/ { inside = 0 } inside' "$package/README.md" > src/main.stet
test "$(stet run src/main.stet)" = "net=13.00 tax=2.60 total=15.60"
stet prove
