// Times pairs of jobs that should take about as long as each other, to catch a cost that grows with
// the wrong thing. Comparing two times makes the speed of the machine irrelevant.

import readings { Alternative, Field, Form, Format, Scan, choose }

fn time_of<E>(job: fn() fails E) -> Duration {
  start = Clock.monotonic()
  job()
  Clock.monotonic() - start
}

// The factor and the retries leave room for a busy machine.
fn is_as_quick<E>(name: Str, small: fn() fails E, large: fn() fails E) -> Bool {
  for _ in 0..3 {
    (usual, taken) = (time_of(small), time_of(large))
    Console.print("{name}: {taken}, against {usual}")
    if taken < usual * 5 { return true }
  }

  false
}

fn form_of(format: Format) -> Form { Form([Field("a", format)]) }

fn use_up(form: Form, scan: Scan, work_limit: Int) {
  if choose(form, scan, margin: 0, work_limit).work != work_limit { panic("it settled early") }
}

// Each letter could also be one of the three before it.
fn doubtful_word(word: Str) -> Scan {
  var scan = Scan()
  scan.set("a", word.bytes.map(byte => {
    List.filled_by(4, back => Alternative(Char(byte - u8(back)), -back))
  }))

  scan
}

// The last four words keep all of the doubtful letters in the search.
fn towns(others: Size) -> Form {
  var words = List.filled_by(others, number => "TOWN {number.zero_pad(5)}")
  words.extend(["WWWWWWWWWW", "XXXXXXXXXX", "YYYYYYYYYY", "ZZZZZZZZZZ"])
  form_of(:one_of(words))
}

fn main() -> u8 {
  (few, many, town) = (towns(0), towns(40_000), doubtful_word("ZZZZZZZZZZ"))
  is_quick = is_as_quick(
    "a list of 40,000 towns",
    () => use_up(few, town, 10_000),
    () => use_up(many, town, 10_000),
  )

  if is_quick { 0 } else { 1 }
}
