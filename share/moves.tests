test "a wording is followed through just the moves that came later" {
  all = [Move { from: 5, to: 7 }, Move { from: 3, to: 5 }, Move { from: 7, to: 9 }]
  expect [0, 1, 2, 3].map(seen => Int(follow(5, all, seen))) == [9, 5, 5, 5]
  expect follow(3, all, 0) == 5 and follow(7, all, 1) == 9
}

test "a range has shifted if either end has moved since, even if it came back" {
  all = [Move { from: 5, to: 7 }, Move { from: 7, to: 5 }]
  ranges = [Pumps { first: 1, last: 4 }, Pumps { first: 5, last: 9 }, Pumps { first: 10, last: 20 }]
  expect ranges.map(it => has_shifted(it, all, 0)) == [true, true, false]
  expect not ranges.any(it => has_shifted(it, all, 2))
}
