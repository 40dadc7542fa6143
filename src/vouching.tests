import server/scenarios
import ../share/pumps { every_pump }
import ./changes
import ./helpers { Works }
import ./main { play }
import ./standing
import ./verdicts { Answer }

fn change_to(part_id: Str, first_serial: Serial) -> Change {
  Change { part_id, first_serial, summary: "New", engineer_id: "eli", at: Moment.epoch() }
}

// Describes a section about the seal and the shaft. Change 3 was logged last, but starts earliest.
fn described(given: [(Subject, Finding)]) -> Text {
  changes = [(1, change_to("seal", 300)), (2, change_to("motor", 50)), (3, change_to("shaft", 100))]
  shown_verdicts = Map.of(given, ((subject, finding)) => {
    verdict = Verdict { subject, finding, note: "Why", engineer_id: "eli", at: Moment.epoch() }
    (subject, ShownVerdict { verdict, revision: 1 })
  })

  section = Section { number: "1", revision: 1, writer_ids: ["wren"] }
  points = checkpoints(section, ["seal", "shaft"], changes, every_pump, shown_verdicts)
  bands.describe(band(points).stretches(1, every_pump.last))
}

test "a section is confirmed only as far as its changes are cleared without a gap" {
  expect described([]) == "Unchecked for every pump"
  expect described([(:original, :still_right), (:change(1), :still_right)])
    == "Confirmed up to 99 · Unchecked from 100"
  expect described([(:original, :still_right), (:change(3), :still_right)])
    == "Confirmed up to 299 · Unchecked from 300"
}

test "the latest verdict stands" with scenarios {
  play(() => {
    works = helpers.open_works()
    _ = helpers.log_change(works.eli, works.seal, 100)
    for (finding, shown) in [
      (Finding.still_right, "Confirmed up to 99 · Unchecked from 100"),
      (:needs_rewrite, "Wrong for every pump"),
      (:still_right, "Confirmed up to 99 · Unchecked from 100"),
    ] {
      helpers.vouch(works.eli, works.section, [Answer { subject: :original, finding, note: "Why" }])
      expect helpers.band_of(works) == shown
    }
  })
}

// ## One section, beside a plain model
// Every step here is about the same section. model.tests has several, and people whose roles
// change.

type Pump = Int where 1 <= it <= 5

type Step =
  | log(to_seal: Bool, first_serial: Pump)
  | withdraw(choice: u8)
  | revise(has_impeller: Bool)
  | give(choice: u8, finding: Finding)
  | clear_all

// The model has a line for the original design, and one for each change.
data Line {
  subject: Subject,
  is_impeller: Bool,
  first_serial: Int,
  finding: Finding? = none,
  is_withdrawn: Bool = false,
}

data Model { lines: List<Line>, has_impeller: Bool = false }

fn Model.involves(self, line: Line) -> Bool {
  line.finding == :needs_rewrite
    or (not line.is_withdrawn and (@has_impeller or not line.is_impeller))
}

fn Model.status(self, pump: Int) -> Status {
  built_in = @lines.filter(it => it.first_serial <= pump and @involves(it))
  if built_in.any(it => it.finding == :needs_rewrite) { return :wrong }
  if built_in.all(it => it.finding == :still_right) { :confirmed } else { :unchecked }
}

fn Model.give(edit self, works: Works, index: Int, finding: Finding) {
  answer = Answer { subject: @lines[index].subject, finding, note: "Why" }
  is_involved = @involves(@lines[index])
  expect is_involved != (helpers.vouch(works.eli, works.section, [answer]) fails _)
  if is_involved { @lines[index].finding = finding }
}

fn Model.follow(edit self, works: Works, step: Step) {
  match step {
    :log(to_seal, first_serial) => {
      number = helpers.log_change(
        works.eli,
        if to_seal { works.seal } else { works.impeller },
        first_serial,
      )
      @lines.push(Line { subject: :change(number), is_impeller: not to_seal, first_serial })
    }
    :withdraw(choice) => {
      index = Int(choice) % @lines.size
      :change(number) = @lines[index].subject else return
      if @lines[index].is_withdrawn { return }
      works.eli.send(Server.changes.withdraw(number, "Why"))
      @lines[index].is_withdrawn = true
    }
    :revise(has_impeller) => {
      helpers.revise(works.wren, works.section, typed => {
        typed.text = "{typed.text}!"
        typed.part_ids = [copy works.seal]
        if has_impeller { typed.part_ids = [copy works.seal, copy works.impeller] }
      })

      @has_impeller = has_impeller
      for edit line in @lines {
        if line.finding == :still_right { line.finding = none }
      }
    }
    :give(choice, finding) => @give(works, Int(choice) % @lines.size, finding)
    :clear_all => {
      for index in 0..@lines.size { @give(works, index, :still_right) }
    }
  }
}

test "the board agrees with the model after every step" (steps: [Step; 30]) with scenarios {
  set_time_limit(5m)
  play(() => {
    works = helpers.open_works()
    var model = Model { lines: [Line { subject: :original, is_impeller: false, first_serial: 1 }] }
    for step in steps {
      model.follow(works, step)
      shown = works.wren.send(Server.standing.all())[0]
      for pump in 1..=6 { expect shown.status(pump) == model.status(pump) }
    }
  })
}
