test "a saved twin can keep its number, trimmed or not, but can't be given another that's taken" {
  twin = "4-a\u{200B}"
  expect not is_taken(each(Text(twin), " {twin} "), twin, 2)
  expect is_taken(twin, each("4-A\u{200B}", "4\u{2013}a"), 2)
  expect is_taken(twin, "5", 1) and not is_taken(twin, "5", 0)
}

test "a gap, a dash, an accent or another alphabet's letter makes a different number" {
  numbers = ["MS-200", "MS 200", "MS200", "MS--200", "MS - 200", "MŚ-200", "\u{41C}S-200"]
  expect Set.of(numbers.map(it => number_key(it))).size == numbers.size
}
