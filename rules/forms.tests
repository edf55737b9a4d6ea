// A form with one check, whose fields are named a, b, c and so on.
fn form_of(formats: [Format], check: Check) -> Form {
  Form(List.filled_by(formats.size, at => Field("abcd"[at..at + 1], formats[at])), [check])
}

test "a check digit can be in a field of its own" {
  form = form_of([:digits, :pattern("XXXXXXXXX")], Check.check_digit(:icao, ["b", "a"]))
  expect form.passes(["6", "L898902C3"]) and not form.passes(["5", "L898902C3"])
  expect not form.passes(["6"])
}

test "a range includes its ends" {
  form = form_of([:decimal(0)], Check.range("a", low: "-2", high: "10"))
  for number in -20..20 { expect form.passes(["{number}"]) == (-2 <= number <= 10) }
}

test "a range may be open at one end" {
  since = form_of([:date("DD/MM/YYYY")], Check.range("a", low: "31/12/2026"))
  expect since.passes(["01/01/9999"]) and not since.passes(["30/12/2026"])
  up_to = form_of([:digits], Check.range("a", high: "12"))
  expect up_to.passes(["007"]) and not up_to.passes(["13"]) and not up_to.passes([""])
}

test "dates in different layouts are put in order by the calendar" {
  form = form_of([:date("DD/MM/YYYY"), :date("YYYY-MM-DD")], Check.in_order(["a", "b"]))
  expect form.passes(["31/01/2027", "2027-02-01"]) and form.passes(["31/01/2027", "2027-01-31"])
  expect not form.passes(["01/02/2027", "2027-01-31"])
}

test "a sum lines up decimal places, and can subtract" {
  form = form_of(
    [:digits, :decimal(1), :decimal_comma(2), :decimal(2)],
    Check.sum(["a", "b"], total: "d", minus: ["c"]),
  )
  expect form.passes(["10", "2.5", "0,25", "12.25"])
    and form.passes(["1", "-2.5", "-1,50", "-0.00"])
  expect not form.passes(["10", "2.5", "0,25", "12.75"])
}

test "a sum is exact for numbers of any size" (a: Int, b: Int, error: i8) {
  form = form_of([:decimal(0), :decimal(0), :decimal(0)], Check.sum(["a", "b"], total: "c"))
  expect form.passes(["{a}", "{b}", "{i128(a) + b + error}"]) == (error == 0)
}

fn is_even(texts: [Text]) -> Bool { (texts[0].to_int() else panic("it has two digits")) % 2 == 0 }

test "a custom check sees only fields that fit their formats" {
  form = form_of([:pattern("99")], Check.custom("even", ["a"], is_even))
  expect form.passes(["42"]) and not form.passes(["43"]) and not form.passes(["4Z"])
}

test "a mistake in a form's fields is refused" {
  expect Form([Field("a", :digits), Field("a", :letters)]) fails :duplicate_field("a")
  expect Form([Field("a", :date("MM/YY"))]) fails :bad_date_layout("a")
  expect form_of([:digits], Check.range("z", low: "1")) fails :unknown_field("z")
}

test "of two fields with mistakes, the first is blamed" {
  (pattern, date) = (Format.pattern(`99\`), Format.date("MM/YY"))
  expect Form([Field("a", pattern), Field("b", date)]) fails :bad_pattern("a")
  expect Form([Field("a", date), Field("b", pattern)]) fails :bad_date_layout("a")
}

test "a check that makes no sense for its fields is refused" {
  formats: List<Format> = [:digits, :letters, :date("YYYYMMDD"), :date("YYMMDD")]
  expect form_of(formats, Check.in_order([])) fails :bad_check(_, :no_fields)
  expect form_of(formats, Check.sum(["a"], total: "c")) fails :bad_check("a = c", :not_numbers)
  expect form_of(formats, Check.in_order(["a", "c"])) fails :bad_check("a <= c", :not_comparable)
  expect form_of(formats, Check.range("b", low: "A")) fails :bad_check(_, :not_comparable)
  expect form_of(formats, Check.range("d", low: "991231")) fails :bad_check(_, :not_comparable)
  expect form_of(formats, Check.range("a", high: "1.5")) fails :bad_check(_, :bad_bound)
  expect form_of(formats, Check.range("a", low: "")) fails :bad_check(_, :bad_bound)
  expect form_of(formats, Check.range("a", low: "10", high: "9")) fails :bad_check(_, :empty_range)
}
