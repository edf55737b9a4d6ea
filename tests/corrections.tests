// What a record says of the places where it overrules the scanner.

import readings { Alternative, Correction, Field, Form, Position, Reading, Scan, choose }

fn best_digits(positions: List<List<Alternative>>) -> Reading {
  var scan = Scan()
  scan.set("a", positions)
  :accepted(choice) | :too_close(choice) =
    choose(Form([Field("a", :digits)]), scan, margin: 0).verdict else panic("no best record")
  choice.best
}

test "taking a character that ties for the top is no correction" {
  expect best_digits([[Alternative(' ', 7), Alternative('5', 7)]]).corrections.is_empty()
}

test "of the characters that tie for the top, the scanner's is the lowest in Unicode order" {
  offered: List<Alternative> = [Alternative('é', 9), Alternative('S', 9), Alternative('s', 9)]
  expect best_digits([offered + [Alternative('5', 2)]]).corrections == [
    Correction { position: Position { field: "a", index: 0 }, scanned: 'S', chosen: '5', cost: 7 },
  ]
}

test "a character that was offered twice is costed at its higher score" {
  offered: List<Alternative> = [Alternative('5', -90), Alternative('S', 0), Alternative('5', -30)]
  expect best_digits([offered]).corrections.map(each => each.cost) == [30]
  expect best_digits([offered + [Alternative('5', 0)]]).corrections.is_empty()
}

test "a cost can span the highest and lowest scores" {
  best = best_digits([[Alternative('O', 2_147_483_647), Alternative('0', -2_147_483_648)]])
  expect best.corrections.map(each => each.cost) == [4_294_967_295]
}

test "a person can read a correction" {
  best = best_digits([[Alternative('1', 0)], [Alternative('O', 0), Alternative('0', -300)]])
  expect "{best.corrections[0]}" == "character 2 of a: 'O' changed to '0', costing 300"
}
