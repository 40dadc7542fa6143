test "a range is cut at just the serials that leave a pump on both sides" {
  pieces = Pumps { first: 10, last: 20 }.cut_at(Set.of([21, 20, 5, 12, 10]))
  expect pieces.map(it => it.label()) == ["Pumps 10 to 11", "Pumps 12 to 19", "Pump 20"]
  expect every_pump.cut_at(Set.of([1, last_serial + 1])) == [every_pump]
}
