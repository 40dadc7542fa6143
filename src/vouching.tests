fn change_to(part_id: Str, first_serial: Serial) -> Change {
  Change { part_id, first_serial, summary: "New", engineer_id: "eli", at: Moment.epoch() }
}

// Describes a section about the seal and the shaft. Change 3 was logged last, but starts earliest.
fn described(given: [(Subject, Finding)]) -> Text {
  changes = [(1, change_to("seal", 300)), (2, change_to("motor", 50)), (3, change_to("shaft", 100))]
  verdicts = given.map(((subject, finding)) => Verdict {
    subject,
    finding,
    note: "Why",
    engineer_id: "eli",
    at: Moment.epoch(),
  })

  band(["seal", "shaft"], changes, verdicts).describe()
}

test "a section is confirmed only as far as its changes are cleared without a gap" {
  expect described([]) == "Unchecked for every pump"
  expect described([(:original, :still_right), (:change(1), :still_right)])
    == "Confirmed up to 99 · Unchecked from 100"
  expect described([(:original, :still_right), (:change(3), :still_right)])
    == "Confirmed up to 299 · Unchecked from 300"
}

test "the latest verdict stands" {
  expect described([(:original, :still_right), (:original, :needs_rewrite)])
    == "Wrong for every pump"
  expect described([(:original, :needs_rewrite), (:original, :still_right)])
    == "Confirmed up to 99 · Unchecked from 100"
}
