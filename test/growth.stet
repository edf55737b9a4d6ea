// Times pairs of jobs that should take about as long as each other, to catch a cost that grows with
// the wrong thing. Comparing two times makes the speed of the machine irrelevant.

import readings { Alternative, Check, Field, Form, Format, Limits, Scan, Weighting, choose }
import ./row_pages { holds_every_row, marked_rows, row_names }

fn time_of<E>(job: fn() fails E) -> Duration {
  start = Clock.monotonic()
  job()
  Clock.monotonic() - start
}

// The allowance and the retries leave room for a busy machine.
fn is_as_quick<E>(name: Str, small: fn() fails E, large: fn() fails E) -> Bool {
  for _ in 0..3 {
    (usual, taken) = (time_of(small), time_of(large))
    Console.print("{name}: {taken}, against {usual}")
    if taken < usual * 5 + 50ms { return true }
  }

  false
}

fn refuse(_texts: [Text]) -> Bool { false }

// No record passes, so a page uses all the work that it's allowed.
fn hopeless_form(format: Format) -> Form {
  Form([Field("a", format)], [Check.custom("refuse", ["a"], refuse)])
}

fn use_up(form: Form, scan: Scan, work_limit: Int, pages: Int) {
  for _ in 0..pages {
    if choose(form, scan, margin: 0, work_limit).work != work_limit { panic("it settled early") }
  }
}

// Each character could also be one of the three after it.
fn doubtful_scan(text: Str) -> Scan {
  var scan = Scan()
  scan.set("a", text.bytes.map(byte => {
    List.filled_by(4, rank => Alternative(Char(byte + u8(rank)), -rank))
  }))

  scan
}

// Both formats allow the same doubts in this text. It's tried as one hard page and as many easy
// ones.
fn costs_no_more(name: Str, text: Str, small: Format, large: Format) -> Bool {
  (usual, form, scan) = (hopeless_form(small), hopeless_form(large), doubtful_scan(text))
  [(5000, 1), (1, 500)].count(
    ((work, pages)) => not is_as_quick(
      "{name}, {pages.with_noun("page", "pages")}",
      () => use_up(usual, scan, work, pages),
      () => use_up(form, scan, work, pages),
    )
  ) == 0
}

fn ideograph(number: Size) -> Char { Char.of(u32(0x4e00 + number)) else panic("there are more") }

// The ways in which a page can be large.
type Dimension = alternatives | positions | separate_fields | fields_in_a_sum | chained_fields

// Makes a form and a scan, and reads the scanner's first choices.
fn read_page(dimension: Dimension, size: Size) {
  doubt: List<Alternative> = [Alternative('0', 0), Alternative('8', -1)]
  positions = match dimension {
    :alternatives => List.filled(20, List.filled_by(size, rank => {
      Alternative(ideograph(rank), -(rank * 7919 % 10_007))
    }))
    :positions => List.filled(size, doubt)
    :separate_fields | :fields_in_a_sum | :chained_fields => List.filled(1, doubt)
  }

  is_one_field = dimension is :alternatives | :positions
  names = row_names(if is_one_field { 1 } else { size })
  checks: List<Check> = match dimension {
    :alternatives | :positions | :separate_fields => []
    :fields_in_a_sum => [Check.sum(names[1..], total: names[0])]
    :chained_fields => List.filled_by(size - 1, row => Check.in_order(names[row..row + 2]))
  }

  var scan = Scan()
  for name in names { scan.set(name, positions) }
  form =
    Form(names.map(name => Field(name, if is_one_field { :anything } else { :digits })), checks)
  use_up(form, scan, work_limit: 0, pages: 1)
}

// One large page should take as long as a hundred that are each a hundredth of its size.
fn grows_in_step<E>(name: Str, job: readonly fn(Size) fails E) -> Bool {
  is_as_quick(
    "many {name}",
    () => {
      for _ in 0..100 { job(200) }
    },
    () => job(20_000),
  )
}

fn hold_page(size: Size) {
  if not holds_every_row(size, :separate) { panic("it wasn't held") }
}

// Every position is marked, and then each field is scanned again.
fn mark_page(size: Size) {
  var (form, scan) = marked_rows(size, :separate)
  if choose(form, scan, margin: 0, limits: Limits { page: 0 }).verdict is not :held(_) {
    panic("it wasn't held")
  }

  for field in form.fields { scan.set_text(field.name, "03") }
}

fn account(number: Int) -> Text { (7919 * number).zero_pad(10) }

fn is_known(texts: [Text], known: Set<Text>) -> Bool { known.has(texts[0]) }

// The ways in which a check can store any amount, and how much of each is tried.
table Store | large_size: Size {
  set       | 1_000_000
  list      | 4_000_000
  weights   | 4_000_000
  range_end | 200_000
}

fn is_listed(texts: [Text], numbers: List<Int>) -> Bool { texts[0].to_int() == numbers[0] }

// Of the texts below, each check passes 0000000000 alone.
fn check_storing(store: Store, size: Size) -> Check {
  match store {
    :set => Check.custom("set", ["a"], is_known(_, Set.of(List.filled_by(size, at => account(at)))))
    :list => Check.custom("list", ["a"], is_listed(_, List.filled(size, 0)))
    :weights =>
      Check.check_digit(:weighted(Weighting { weights: List.filled(size, 1), modulus: 10 }), ["a"])
    :range_end => Check.range("a", high: "0".repeat(size))
  }
}

// Each way in which a page can end. The last character of `a` may be a 0, and `day` may be the
// 21st.
table Ending      | a: Str       | day: Str | margin: Size | work: Size | verdict: Str {
  accepted        | "0000000001" | "270231" | 0            | 9          | "accepted"
  too_close       | "0000000000" | "270211" | 100          | 9          | "too_close"
  held            | "000000000O" | "270211" | 0            | 9          | "held"
  out_of_work     | "0000000001" | "270211" | 0            | 0          | "out_of_work"
  out_on_a_field  | "0000000000" | "270231" | 0            | 0          | "out_of_work"
  failed_check    | "1000000000" | "270211" | 0            | 9          | "no_valid_reading"
  failed_format   | "0000000000" | "270239" | 0            | 9          | "no_valid_reading"
  failed_position | "O000000000" | "270211" | 0            | 9          | "no_valid_reading"
}

// It gives up after five seconds, which is far too slow already.
fn read_to(ending: Ending, form: Form) {
  var scan = Scan()
  scan.set_text("a", ending.a)
  scan.offer("a", 9, '0', score: if ending is :held { -200 } else { -100 })
  scan.set_text("day", ending.day)
  scan.offer("day", 4, '2', score: -100)
  start = Clock.monotonic()
  for _ in 0..10_000 {
    report = choose(form, scan, ending.margin, ending.work, Limits { page: 100 })
    if not "{report.verdict}".starts_with(ending.verdict) { panic("a page wasn't {ending.name}") }
    if Clock.monotonic() - start > 5s { return }
  }
}

fn storing_costs_nothing(store: Store) -> Bool {
  fields: List<Field> = [Field("a", :digits), Field("day", :date("YYMMDD"))]
  small = Form(fields, [check_storing(store, 1)])
  large = Form(fields, [check_storing(store, store.large_size)])
  Ending.all.count(
    ending => not is_as_quick(
      "a stored {store.name}, {ending.name}",
      () => read_to(ending, small),
      () => read_to(ending, large),
    )
  ) == 0
}

fn main() -> u8 {
  words = ["W", "X", "Y", "Z"].map(letter => letter.repeat(10))
  towns = List.filled_by(40_000, number => "TOWN {number.zero_pad(5)}")
  ideographs = Text.from_chars(List.filled_by(20_000, ideograph))
  gap = "_".repeat(2000)

  results: List<Bool> = [
    costs_no_more("40,000 words", words[0], :one_of(words), :one_of(towns + words)),
    costs_no_more(
      "an alphabet of 20,000",
      words[0],
      :characters("WXYZ"),
      :characters(ideographs + "WXYZ"),
    ),
    costs_no_more(
      "a long pattern",
      "11111111{gap}",
      :characters("1234_"),
      :pattern("99999999{gap}"),
    ),
    costs_no_more("a long layout", "{gap}11111111", :characters("1234_"), :date("{gap}YYYYMMDD")),
    grows_in_step("corrections", hold_page),
    grows_in_step("marks", mark_page),
  ]
    + Dimension.all.map(
      dimension => grows_in_step(dimension.name, size => read_page(dimension, size))
    )
    + Store.all.map(storing_costs_nothing)

  if results.all(is_quick => is_quick) { 0 } else { 1 }
}
