// American bank routing numbers weigh their digits 3, 7, 1 from the left.
const routing = Scheme.weighted(Weighting { weights: [1, 7, 3], modulus: 10 })

const published: List<(Scheme, Text)> = [
  (:luhn, "79927398713"),
  (:luhn, "4111 1111 1111 1111"),
  (:luhn, "490154203237518"),
  (:gs1, "4006381333931"),
  (:gs1, "036000291452"),
  (:gs1, "978-0-306-40615-7"),
  (:isbn10, "0-306-40615-2"),
  (:isbn10, "080442957X"),
  (:iban, "GB82 WEST 1234 5698 7654 32"),
  (:iban, "DE89370400440532013000"),
  (:icao, "L898902C36"),
  (:icao, "7408122"),
  (:icao, "ZE184226B<<<<<1"),
  (routing, "011000015"),
  (routing, "111000025"),
]

test "a published code passes, and fails with any one digit changed" {
  for (scheme, code) in published {
    expect scheme.passes(code)
    for index, byte in code.bytes {
      right = byte.to_digit(10) else continue
      for digit in 0..10 {
        expect scheme.passes("{code[..index]}{digit}{code[index + 1..]}") == (digit == right)
      }
    }
  }
}

test "a blank or a lone digit never passes" {
  scheme: Scheme = each(:luhn, :gs1, :isbn10, :iban, :icao, routing)
  expect not scheme.passes(each("", "  ", "--", "0", "0 "))
}

test "a character that a scheme doesn't know is never skipped" {
  for (scheme, code) in published {
    for stray in ["o", "é", "."] {
      expect not scheme.passes("{stray}{code}") and not scheme.passes("{code}{stray}")
    }
  }
}

test "an account has exactly one pair of IBAN check digits" {
  for account in 100..200 {
    expect List
        .filled_by(100, pair => "DE{pair.zero_pad(2)}{account.zero_pad(18)}")
        .count(code => Scheme.iban.passes(code))
      == 1
  }
}

expect Scheme.icao.passes("<<<<") and Scheme.icao.passes("<<<0") and not Scheme.icao.passes("A<<<")
expect not Scheme.isbn10.passes("X000000001")

test "no scheme panics on any text" (scheme: Scheme, code: Text) { _ = scheme.passes(code) }
