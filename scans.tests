test "a position is a character, however many bytes it takes" {
  var scan = Scan()
  scan.set_text("price", "£3")
  scan.offer("price", 1, '8', score: -40)
  expect scan.at("price", 1) == [Alternative('3', 0), Alternative('8', -40)]
  expect scan.offer("price", 2, '8', 0) fails :unknown_position(Position {
    field: "price",
    index: 2,
  })
}

test "a person can confirm a character that the scanner never offered" {
  var scan = Scan()
  scan.set("code", [[Alternative('3', -1), Alternative('8', -2)]])
  scan.confirm(Position { field: "code", index: 0 }, 'B')
  expect scan.at("code", 0) == [Alternative('B', 0)]
  expect scan.confirm(Position { field: "name", index: 0 }, 'B') fails :unknown_position(_)
}
