import ./scans { Alternative }

test "the last check on a record refuses a character that wasn't offered at its position" {
  page: List<List<List<Alternative>>> = [
    [[Alternative('3', 0), Alternative('8', -1)], [Alternative('£', 0)]],
  ]
  expect is_offered(page, ["8£"])
  expect not is_offered(page, [each("£8", "88", "8", "8£8", "")])
}
