test "a wording is followed through just the moves that came later" {
  all = [Move { from: 5, to: 7 }, Move { from: 3, to: 5 }, Move { from: 7, to: 9 }]
  expect [0, 1, 2, 3].map(seen => Int(follow(5, all, seen))) == [9, 5, 5, 5]
  expect follow(3, all, 0) == 5 and follow(7, all, 1) == 9
}
