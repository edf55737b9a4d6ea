#!/bin/sh
# Runs and proves README.md's program in a project of its own. An importer has to prove each
# `proved require` in the package again, and that can fail even when the package's own proof passes.
set -eu
package=$PWD
folder=$(mktemp -d)
trap 'rm -rf "$folder"' EXIT

stet new "$folder/user" tool empty
cd "$folder/user"
stet add "$package" ocr/readings
awk '/^```stet/ { inside = 1; next } /^```/ { inside = 0 } inside' "$package/README.md" > src/main.stet
test "$(stet run src/main.stet)" = "net=13.00 tax=2.60 total=15.60"
cat > src/main.tests <<'END'
test "the loop settles a page elsewhere, and stops if the person can read nothing" {
  form = Form(["a", "b"].map(name => Field(name, :digits)), [Check.sum(["a"], total: "b")])
  var scan = Scan()
  for field in form.fields {
    scan.set_text(field.name, "3")
    scan.offer(field.name, 0, '8', score: -100)
  }

  legible = each("a", "b", "neither")
  report = settle(form, edit scan, at => if at.field == legible { '8' } else { none })
  expect (report.verdict is :accepted(_)) == (legible != "neither")
}
END
stet test
stet prove
