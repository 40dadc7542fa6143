test "trimming a saved number doesn't make a new one, but any other edit does" {
  twin = "4-a\u{200B}"
  expect not is_new_number(each(Text(twin), " {twin} "), twin) and is_new_number(none, twin)
  expect is_new_number(twin, each("4-A\u{200B}", "4-a", "5"))
}

test "a gap, a dash, an accent or another alphabet's letter makes a different number" {
  numbers = ["MS-200", "MS 200", "MS200", "MS--200", "MS - 200", "MŚ-200", "\u{41C}S-200"]
  expect Set.of(numbers.map(it => number_key(it))).size == numbers.size
}
