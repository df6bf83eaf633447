const sign = Area { left: -2, top: -1, right: 2, bottom: 1 }

test "a sign stays where it's wanted if that's free, and otherwise goes where it hides least" {
  var board = Signboard { bounds: sign.grown(50), taken: [] }
  expect board.place(sign, 3, [], _ => (0, 0)) == sign
  expect board.place(sign, 3, [], area => (0, if area.left > 0 { 0 } else { 1 }))
    == sign.moved(5, 0)
}

test "a sign slides along to stay within the bounds" {
  var board = Signboard { bounds: Area { left: 0, top: -9, right: 9, bottom: 9 }, taken: [] }
  expect board.place(sign, 3, [], _ => (0, 0)) == sign.moved(2, 0)
}

test "a sign gets no place if the board is full, or too small" {
  var board = Signboard { bounds: sign, taken: [] }
  expect board.place(sign.grown(1), 3, [], _ => (0, 0)) is none
  expect board.place(sign, 3, [], _ => (0, 0)) == sign
  expect board.place(sign, 3, [], _ => (0, 0)) is none and board.taken == [sign]
}

test "a sign finds the last gap, wherever that is" {
  bounds = sign.grown(50)
  gap = sign.moved(31, 7)
  var board = Signboard {
    bounds,
    taken: [
      Area { ..bounds, right: gap.left - 1 },
      Area { ..bounds, left: gap.right + 1 },
      Area { ..bounds, bottom: gap.top - 1 },
      Area { ..bounds, top: gap.bottom + 1 },
    ],
  }

  expect board.place(sign, 3, [], _ => (0, 0)) == gap
}

test "the free moves include a gap that's only just wide enough, and nothing else" {
  bounds = Area { left: 0, top: 0, right: 20, bottom: 2 }
  west = Area { ..bounds, right: 9 }
  expect Signboard { bounds, taken: [west, Area { ..bounds, left: 15 }] }.free_moves(sign)
    == [Area { left: 12, top: 1, right: 12, bottom: 1 }]
  expect Signboard { bounds, taken: [west, Area { ..bounds, left: 14 }] }.free_moves(sign)
    .is_empty()
}
