import ../rules/checks { Check }
import ../rules/forms { Field }
import ../scans { Alternative, Position }

const three_or_eight: List<Alternative> = [Alternative('8', -5), Alternative('3', -1)]

test "fields share a group only if a chain of checks connects them" {
  form = Form(["a", "b", "c", "d"].map(name => Field(name, :digits)), [
    Check.in_order(["d", "a"]),
    Check.in_order(["c", "d"]),
  ])
  groups = split(form, List.filled(4, [three_or_eight]))
  expect groups.map(group => group.spans.keys()) == [[0, 2, 3], [1]]
}

test "a slot has each character that suits its format once, with the best first" {
  offered = three_or_eight + [Alternative('B', 0), Alternative('8', -9), Alternative('0', -5)]
  groups = split(Form([Field("a", :digits)]), [[offered]])
  expect groups[0].slots[0].options
    == [Alternative('3', -1), Alternative('0', -5), Alternative('8', -5)]
}

test "a position with nothing that suits its format is named" {
  offered: List<Alternative> = each([], [Alternative('B', 0)])
  expect split(Form([Field("a", :digits)]), [[three_or_eight, offered]]) fails Hopeless {
    position: Position { field: "a", index: 1 },
    can_be_mended: true,
  }
}

test "a combination's conflict is the narrowest check that it fails" {
  form = Form(
    [Field("a", :digits), Field("b", :digits)],
    [Check.sum(["a"], total: "b"), Check.range("b", high: "5")],
  )
  groups = split(form, [[three_or_eight], [three_or_eight]])
  group = groups[0]
  (a, b, score, name) =
    each((0, 0, -2, none), (1, 0, -6, some("a = b")), (0, 1, -6, some("range of b")))
  expect group.score([a, b]) == score
  expect group.conflict([a, b]).map(link => group.links[link].constraint.check.name) == name
}
