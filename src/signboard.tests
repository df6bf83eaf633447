const sign = Area { left: -2, top: -1, right: 2, bottom: 1 }

test "a sign stays where it's wanted if that's free, and otherwise goes where it hides least" {
  var board = Signboard { room: sign.grown(50), taken: [] }
  expect board.place(sign, 3, _ => (0, 0)) == sign
  expect board.place(sign, 3, area => (0, if area.left > 0 { 0 } else { 1 })) == sign.moved(5, 0)
}

test "a sign slides along to stay in the room" {
  var board = Signboard { room: Area { left: 0, top: -9, right: 9, bottom: 9 }, taken: [] }
  expect board.place(sign, 3, _ => (0, 0)) == sign.moved(2, 0)
}

test "signs that can't all fit in the room still get places of their own" {
  var board = Signboard { room: sign, taken: [] }
  for _ in 0..20 { _ = board.place(sign, 3, _ => (0, 0)) }
  expect Set.of(board.taken.flat_map(area => area.points())).size == 20 * 15
}

test "the free moves include a gap that's only just wide enough, and nothing else" {
  room = Area { left: 0, top: 0, right: 20, bottom: 2 }
  west = Area { ..room, right: 9 }
  expect Signboard { room, taken: [west, Area { ..room, left: 15 }] }.free_moves(sign)
    == [Area { left: 12, top: 1, right: 12, bottom: 1 }]
  expect Signboard { room, taken: [west, Area { ..room, left: 14 }] }.free_moves(sign).is_empty()
}
