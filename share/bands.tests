fn described(marks: [(Serial, Status)]) -> Text {
  band = Band(marks.map(((first_serial, status)) => Mark { first_serial, status }))
  describe(band.stretches(1, last_serial))
}

test "a band changes color at exactly the first serial affected, whatever order the marks are in" {
  expect described([(300, :wrong), (1, :confirmed), (200, :unchecked), (100, :confirmed)])
    == "Confirmed up to 199 · Unchecked from 200 to 299 · Wrong from 300"
}

test "clearing a later change doesn't cover for an earlier one" {
  expect described([(100, :unchecked), (200, :confirmed)])
    == "Confirmed up to 99 · Unchecked from 100"
  expect described([(100, :wrong), (200, each(:confirmed, :unchecked))])
    == "Confirmed up to 99 · Wrong from 100"
}

test "of two changes at one serial number, the worse counts" {
  expect described([(100, :confirmed), (100, :wrong), (100, :unchecked)])
    == "Confirmed up to 99 · Wrong from 100"
}

test "a run can be one pump, or all of them" {
  expect described([(1, :unchecked)]) == "Unchecked for every pump"
  expect described([(2, :unchecked), (3, :wrong)])
    == "Confirmed for 1 · Unchecked for 2 · Wrong from 3"
  expect described([(last_serial, :wrong)])
    == "Confirmed up to 999999999998 · Wrong from 999999999999"
}
