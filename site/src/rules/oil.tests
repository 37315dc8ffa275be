fn oiled_to(length: Int) -> Oil {
  Oil.laid((foot, _) => if foot < length { 1000 } else { 0 })
}

fn straight_down(board: Board) -> List<Board> { List<Board>.filled(60, board) }

test "a ball lifts most from the middle of its track" {
  var oil = oiled_to(40)
  _ = oil.wear(straight_down(10))
  expect List.filled_by(7, at => oil.at(0, at + 7)) == [1000, 976, 936, 912, 936, 976, 1000]
}

test "a ball smears oil on the dry boards beyond, and only in its track" {
  var oil = oiled_to(40)
  _ = oil.wear(straight_down(10))
  for foot in 40..60 { expect oil.at(foot, 10) > 0 and oil.at(foot, 13) == 0 }
}

test "a ball that drops into the gutter moves no oil beyond that point" {
  var oil = oiled_to(40)
  _ = oil.wear([3, 2, 1])
  expect oil.at(2, 1) < 1000 and oil.at(3, 1) == 1000 and oil.at(45, 1) == 0
}

test "a dry lane stays dry" {
  var oil = oiled_to(0)
  expect oil.wear(straight_down(20)) == 0 and oil.total() == 0
}

test "the oil beneath a place is that of its square" {
  oil = Oil.laid((foot, board) => foot * 10 + board)
  expect oil.beneath(Vector { x: 10.6, y: 40.0 }) == 40
  expect oil.beneath(Vector { x: 25.0, y: 40.0 }) == 0
}
