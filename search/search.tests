import ../rules/forms { Field, Form }
import ../scans { Alternative }
import ./splitting { split }

// Three fields of one digit, a + b = c. Each list has the scores of the digits from 0 up.
fn addition(scores: [[i8; 4]; 3]) -> Search {
  form =
    Form(["a", "b", "c"].map(name => Field(name, :digits)), [Check.sum(["a", "b"], total: "c")])
  var page = List<List<List<Alternative>>>()
  for row in scores {
    page.push([List.filled_by(4, digit => Alternative(Char("0123"[digit]), row[digit]))])
  }

  Search(split(form, page)[0])
}

test "it finds each valid combination once, with the most plausible first" (scores: [[i8; 4]; 3]) {
  var search = addition(scores)
  while search.ceiling() is some(ceiling) {
    known = search.found.size
    search.step()
    expect search.found[known..].all(candidate => candidate.score == ceiling)
    if search.ceiling() is some(next) { expect next <= ceiling }
  }

  sums = search.found.map(
    found => Text.from_chars(List.filled_by(3, slot => search.group.char(slot, found.ranks)))
  )
  expect sums.sorted().join(" ") == "000 011 022 033 101 112 123 202 213 303"
  expect search.steps == 4 * 4 * 4 - 1
}

test "a failed check rules out every combination of the fields that it doesn't read" {
  form = Form(
    [Field("long", :digits), Field("short", :digits)],
    [Check.in_order(["short", "long"]), Check.range("short", low: "9")],
  )
  doubt: List<Alternative> = [Alternative('3', 0), Alternative('8', -1)]
  var search = Search(split(form, [List.filled(60, doubt), [doubt]])[0])
  search.step()
  expect search.ceiling() is none and search.found.is_empty()
  expect search.failed_checks().map(check => check.name) == ["range of short"]
}
