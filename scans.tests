test "a position is a character, however many bytes it takes" {
  var scan = Scan()
  scan.set_text("price", "£3")
  scan.offer("price", 1, '8', score: -40)
  expect scan.at("price", 1) == [Alternative('3', 0), Alternative('8', -40)]
  expect scan.offer("price", 2, '8', 0) fails :unknown_position(Position {
    field: "price",
    index: 2,
  })
}

test "a person can confirm a character that the scanner never offered" {
  var scan = Scan()
  scan.set("code", [[Alternative('3', -1), Alternative('8', -2)]])
  scan.confirm(Position { field: "code", index: 0 }, 'B')
  expect scan.at("code", 0) == [Alternative('B', 0)]
  expect scan.confirm(Position { field: "name", index: 0 }, 'B') fails :unknown_position(_)
}

test "likelihoods become scores that add" {
  expect score_of(1.0) == 0 and score_of(0.5) == -301 and score_of(100.0) == 2000
  expect score_of(1e-300) == -300_000
  expect score_of(each(0.0, -0.5, F64.infinity(), 0.0 / 0.0)) is none
}
