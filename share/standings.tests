import ./bands { Mark }

// Each wording has its first serial, and one mark.
fn section_with(wordings: [(Serial, Serial, Status)]) -> Standing {
  Standing {
    id: "s",
    number: "1",
    former_numbers: [],
    revision: wordings.size,
    verdict_count: 0,
    moves: [],
    is_mine: false,
    wordings: List.filled_by(wordings.size, i => {
      (first, first_serial, status) = wordings[i]
      last = if wordings.get(i + 1) is some(next) { next.0 - 1 } else { last_serial }
      band = Band([Mark { first_serial, status }])
      pumps = Pumps { first, last }
      batches: List<Batch> = [Batch { pumps, band, checks: [] }]
      WordingStanding { revision: i + 1, pumps, title: "", parts: [], batches }
    }),
  }
}

test "a band can improve where a wording begins, and joins neighbors that stand the same way" {
  expect section_with([(1, 50, :wrong), (60, 70, :unchecked)]).describe()
    == "Confirmed up to 49 · Wrong from 50 to 59 · Confirmed from 60 to 69 · Unchecked from 70"
  expect section_with([(1, 50, :wrong), (60, 1, :wrong), (61, 50, :wrong)]).describe()
    == "Confirmed up to 49 · Wrong from 50"
  expect section_with([(1, 50, :wrong), (50, 1, :confirmed)]).describe()
    == "Confirmed for every pump"
}

test "a zoomed band has just the pumps in view" {
  runs = section_with([(1, 5, :wrong), (10, 1, :confirmed), (20, 1, :wrong)]).stretches(9, 12)
  expect runs.map(it => (it.status, it.first, it.last)) == [(:wrong, 9, 9), (:confirmed, 10, 12)]
}

// Each step has its change's number, its first serial and its status.
fn batch_of(first: Serial, last: Serial, steps: [(Int, Serial, Status)]) -> Batch {
  checks = steps.map(((number, first_serial, status)) => {
    subject = Subject.change(number)
    Check {
      label: subject.label(),
      subject,
      first_serial,
      summary: "",
      status,
      verdict: none,
      objection: none,
    }
  })

  band = Band(checks.map(it => Mark { first_serial: it.first_serial, status: it.status }))
  Batch { pumps: Pumps { first, last }, band, checks }
}

// DC-3 no longer counts, but the middle batch has an objection over it.
fn uneven_wording() -> WordingStanding {
  batches: List<Batch> = [
    batch_of(1, 9, [(2, 5, :unchecked)]),
    batch_of(10, 19, [(2, 5, :confirmed), (3, 15, :wrong)]),
    batch_of(20, 29, [(2, 5, :confirmed), (1, 25, :confirmed)]),
  ]

  WordingStanding {
    revision: 1,
    pumps: Pumps { first: 1, last: 29 },
    title: "",
    parts: [],
    batches,
  }
}

test "a wording has the worst of its batches' checks, in order, and each batch's own band" {
  wording = uneven_wording()
  expect wording.checks().map(it => "{it.label} {it.status.name}")
    == ["DC-2 unchecked", "DC-3 wrong", "DC-1 confirmed"]
  expect wording.describe()
    == "Confirmed up to 4 · Unchecked from 5 to 9 · Confirmed from 10 to 14 · Wrong from 15 to 19 · Confirmed from 20 to 29"
}

test "a check lists its ranges only if the pumps that have its change differ" {
  var wording = uneven_wording()
  wording.batches[0].checks[0].status = :confirmed
  expect wording.checks().map(check => check.ranges.map(it => it.pumps.label()).join(", "))
    == ["", "Pumps 15 to 19", ""]
}
