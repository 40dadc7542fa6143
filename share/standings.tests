import ./bands { Mark }

// Each wording has its first serial, and one mark.
fn section_with(wordings: [(Serial, Serial, Status)]) -> Standing {
  Standing {
    id: "s",
    number: "1",
    former_numbers: [],
    revision: wordings.size,
    verdict_count: 0,
    is_mine: false,
    wordings: List.filled_by(wordings.size, i => {
      (first, first_serial, status) = wordings[i]
      last = if wordings.get(i + 1) is some(next) { next.0 - 1 } else { last_serial }
      band = Band([Mark { first_serial, status }])
      WordingStanding {
        revision: i + 1,
        pumps: Pumps { first, last },
        title: "",
        parts: [],
        band,
        checks: [],
      }
    }),
  }
}

test "a band can improve where a wording begins, and joins neighbors that stand the same way" {
  expect section_with([(1, 50, :wrong), (60, 70, :unchecked)]).describe()
    == "Confirmed up to 49 · Wrong from 50 to 59 · Confirmed from 60 to 69 · Unchecked from 70"
  expect section_with([(1, 50, :wrong), (60, 1, :wrong), (61, 50, :wrong)]).describe()
    == "Confirmed up to 49 · Wrong from 50"
  expect section_with([(1, 50, :wrong), (50, 1, :confirmed)]).describe()
    == "Confirmed for every pump"
}

test "a zoomed band has just the pumps in view" {
  runs = section_with([(1, 5, :wrong), (10, 1, :confirmed), (20, 1, :wrong)]).stretches(9, 12)
  expect runs.map(it => (it.status, it.first, it.last)) == [(:wrong, 9, 9), (:confirmed, 10, 12)]
}
