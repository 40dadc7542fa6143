// The whole server beside a plain model of NOTES.md, over random histories with several people and
// sections. The proofs would pass a server that refused everything, or saved something other than
// what it was sent, but this wouldn't.
import calls { Seen }
import test_tabs { BrowserTab, css }
import server/scenarios { TestClient }
import ../share/bands { Status, last_serial }
import ../share/findings { Finding, Subject }
import ../share/roles { Role }
import ./account { signed_in }
import ./changes
import ./helpers
import ./history
import ./main { play }
import ./manual
import ./parts { PartDetails }
import ./people { invited }
import ./records { Deed }
import ./sections
import ./standing
import ./verdicts { Answer }

// There are few of each thing, so that steps often meet.
type Person = Int where 0 <= it < 4
type PartIndex = Int where 0 <= it < 3
type SectionIndex = Int where 0 <= it < 3
type Pump = Int where 1 <= it <= 4

// A step with a `pump` is on the wording that this pump has. A new wording starts at that pump too,
// unless there's a `from`.
type Step =
  | set_role(person: Person, role: Role)
  | revise(section: SectionIndex, pump: Pump, words: Words)
  | start(section: SectionIndex, pump: Pump, words: Words, from: Pump?)
  | move(section: SectionIndex, wording: u8, to: Pump)
  | renumber(section: SectionIndex, has_letter: Bool)
  | set_retired(section: SectionIndex, is_retired: Bool)
  | log(part: PartIndex, first_serial: Pump)
  | withdraw(change: u8)
  | give(section: SectionIndex, pump: Pump, change: u8, finding: Finding, has_note: Bool)
  | object(section: SectionIndex, pump: Pump, line: u8)
  | overturn(section: SectionIndex, pump: Pump, objection: u8, has_note: Bool)
  | clear_the_rest(section: SectionIndex, pump: Pump)

data Words { part: PartIndex, other_part: PartIndex, is_reworded: Bool }

// `choice` picks who takes the step, from among those who may.
data Turn { step: Step, choice: u8 }

// ## The model
// It calls the original design change 0. Nothing begins after pump 4, so 5 stands for all the rest.

data PlainChange { part: Int, first_serial: Int, withdrawn_by: Int? = none }

data PlainSection {
  number: Text,
  wordings: List<PlainWording>,
  parts_ever: List<Int>,
  writers: List<Int>,
  // each one's first serial, and what it was written from
  revisions: List<(Int, Int?)> = [(1, none)],
  is_retired: Bool = false,
  history: List<(Int, Deed)> = [],                           // who did what
  objections: Map<(Int, Int), Set<PlainObjection>> = Map(),  // by the pump and the change
  verdict_count: Int = 0,
}

data PlainWording {
  parts: List<Int>,
  first: Int = 1,
  last: Int = last_serial,
  text: Text = "Tighten to 20 Nm.",
  revision: Int = 1,
  cleared: Set<(Int, Int)> = Set(),  // by the pump and the change
  unanswered: Set<Int> = Set(),      // each change whose last verdict on this wording objected
}

fn PlainWording.pumps(self) -> List<Int> { [1, 2, 3, 4, 5].filter(it => @first <= it <= @last) }

// A verdict's note has its `number`, which counts up within its section.
data PlainObjection { revision: Int, number: Int }

// Gives the latest to the words that the pump now has, or failing that the latest.
fn PlainSection.shown_objection(self, pump: Int, change: Int) -> PlainObjection? {
  all = (try @objections.get((pump, change))).keys()
  to_these_words = all.filter(it => it.revision == @wordings[@wording_index(pump)].revision)
  if to_these_words.is_empty() {
    all.max_by(it => it.number)
  } else {
    to_these_words.max_by(it => it.number)
  }
}

fn PlainSection.wording_index(self, pump: Int) -> Int { @wordings.count(it => it.last < pump) }

data Model { roles: List<Role>, sections: List<PlainSection>, changes: List<PlainChange> = [] }

// One change that a section has to be cleared for.
data Line {
  change: Int,
  first_serial: Int,
  status: Status,
  is_revised_since: Bool,
  is_withdrawn: Bool,
  objection_note: Text?,
}

data PlainAnswer { change: Int, finding: Finding, has_note: Bool }

fn Model.wording(self, index: Int, pump: Int) -> read PlainWording {
  @sections[index].wordings[@sections[index].wording_index(pump)]
}

// Gives one pump's lines.
fn Model.built_in(self, index: Int, pump: Int) -> List<Line> {
  (section, wording) = (@sections[index], @wording(index, pump))
  var found: List<(Int, Int)> = [(1, 0)]
  for i, change in @changes {
    if change.first_serial > pump { continue }
    is_withdrawn = change.withdrawn_by is some(who) and not section.writers.has(who)
    if (wording.parts.has(change.part) and not is_withdrawn)
        or section.objections.has((pump, i + 1)) {
      found.push((change.first_serial, i + 1))
    }
  }

  found.sorted().map(((first_serial, change)) => {
    objection = section.shown_objection(pump, change)
    var status = Status.unchecked
    if wording.cleared.has((pump, change)) { status = :confirmed }
    if objection is not none { status = :wrong }
    Line {
      change,
      first_serial,
      status,
      is_revised_since: objection is some(it) and it.revision != wording.revision,
      is_withdrawn: change > 0 and @changes[change - 1].withdrawn_by is not none,
      objection_note: objection.map(it => "Why {it.number}"),
    }
  })
}

// Gives the lines of every pump that shares this one's wording.
fn Model.all_lines(self, index: Int, pump: Int) -> List<Line> {
  @wording(index, pump).pumps().flat_map(it => @built_in(index, it))
}

// Gives the worst of those for each change.
fn Model.lines(self, index: Int, pump: Int) -> List<Line> {
  var worst = List<Line>()
  for line in @all_lines(index, pump)
      .sorted_by(it => (it.first_serial, it.change, Int(it.status), it.is_revised_since)) {
    if worst.last()?.change != line.change { worst.push(line) }
  }

  worst
}

fn Model.status(self, index: Int, pump: Int) -> Status {
  built_in = @built_in(index, pump)
  if built_in.any(it => it.status is :wrong) { return :wrong }
  if built_in.all(it => it.status is :confirmed) { :confirmed } else { :unchecked }
}

// Until an objection is answered on the wording that it was given on, that wording is wrong for
// each of its pumps that has the step. This knows nothing of what a move does with objections.
fn Model.must_warn(self, index: Int, pump: Int) -> Bool {
  for change in @wording(index, pump).unanswered {
    if change == 0 or @changes[change - 1].first_serial <= pump { return true }
  }

  false
}

fn Model.listed(self, is_retired: Bool = false) -> List<Int> {
  [0, 1, 2].filter(index => @sections[index].is_retired == is_retired)
}

// A letter leaves the sections in the same order.
fn number_for(index: Int, has_letter: Bool) -> Text {
  if has_letter { "{index}a" } else { "{index}" }
}

fn Model.is_writer(self, who: Int) -> Bool { @roles[who] is :writer | :engineer_writer | :admin }
fn Model.is_engineer(self, who: Int) -> Bool { @roles[who] is :engineer | :engineer_writer }

// This may pick the original design, or the next change to be logged.
fn Model.pick_change(self, choice: u8) -> Int { Int(choice) % (@changes.size + 2) }

fn Model.answers(self, step: Step) -> List<PlainAnswer> {
  match step {
    :give(_, _, choice, finding, has_note) => [
      PlainAnswer { change: @pick_change(choice), finding, has_note },
    ]
    :object(index, pump, choice) => {
      lines = @lines(index, pump)
      change = lines[Int(choice) % lines.size].change
      [PlainAnswer { change, finding: :needs_rewrite, has_note: true }]
    }
    :overturn(index, pump, choice, has_note) => {
      objections = @lines(index, pump).filter(it => it.status is :wrong)
      if objections.is_empty() { return [] }
      change = objections[Int(choice) % objections.size].change
      [PlainAnswer { change, finding: :still_right, has_note }]
    }
    :clear_the_rest(index, pump) => @lines(index, pump)
      .filter(it => it.status is :unchecked)
      .map(it => PlainAnswer { change: it.change, finding: :still_right, has_note: false })
    else => []
  }
}

// Gives the words to a wording, or to its pumps from `from` on. Returns none if that's refused.
fn PlainSection.written(self, who: Int, pump: Int, words: Words, from: Int?) -> PlainSection? {
  var next = copy self
  at = @wording_index(pump)
  var wording = copy @wordings[at]
  chosen = [0, 1, 2].filter(it => it == words.part or it == words.other_part)
  if not words.is_reworded and chosen == wording.parts {
    return if from is none { some(next) } else { none }
  }

  if from is some(serial) and not (wording.first < serial <= wording.last) { return none }
  wording.first = from else wording.first
  next.revisions.push((wording.first, wording.revision))
  next.writers.push(who)
  next.parts_ever.extend(chosen)
  wording.revision = next.revisions.size
  wording.cleared = Set()
  wording.parts = chosen
  if words.is_reworded { wording.text.add(" {wording.revision}") }
  if from is some(serial) {
    wording.unanswered = Set()
    next.wordings[at].last = serial - 1
    next.wordings.insert(at + 1, wording)
  } else {
    next.wordings[at] = wording
  }

  next
}

fn PlainSection.record(edit self, at: Int, answer: PlainAnswer) {
  _ = @wordings[at].unanswered.swap_remove(answer.change)
  if answer.finding is :needs_rewrite { _ = @wordings[at].unanswered.add(answer.change) }
  given_for = @wordings[at].pumps()
  for pump in 1..=5 {
    key = (pump, answer.change)
    if answer.finding is :needs_rewrite {
      _ = @wordings[at].cleared.swap_remove(key)
      if given_for.has(pump) {
        @objections[key] =
          Set.of([PlainObjection { revision: @wordings[at].revision, number: @verdict_count }])
      }
    } else if given_for.has(pump) {
      _ = @objections.swap_remove(key)
      _ = @wordings[at].cleared.add(key)
    }
  }

  @verdict_count += 1
}

// This picks any wording but the first, if there is one.
fn PlainSection.pick_wording(self, choice: u8) -> Int {
  if @wordings.size == 1 { 0 } else { 1 + Int(choice) % (@wordings.size - 1) }
}

// Returns none if the move is refused.
fn PlainSection.moved(self, who: Int, at: Int, to: Int) -> PlainSection? {
  from = @wordings[at].first
  if at == 0 or to == from or not (@wordings[at - 1].first < to <= @wordings[at].last) {
    return none
  }

  var next = copy self
  next.wordings[at - 1].last = to - 1
  next.wordings[at].first = to
  next.history.push((who, :moved(from, to, "Typo")))
  joined = @wordings[if to > from { at - 1 } else { at }].pumps()
  for (pump, change), objections in @objections {
    if not joined.has(pump) { continue }
    for passed in min(from, to)..max(from, to) {
      for objection in objections {
        _ = next.objections.get_or_insert((passed, change), Set()).add(objection)
      }
    }
  }

  next
}

// Returns none if `who` has to be refused.
fn Model.after(self, who: Int, step: Step) -> Model? {
  var next = copy self
  match step {
    :set_role(person, role) => next.roles[person] = role
    :revise(index, pump, words) => {
      if not @is_writer(who) or @sections[index].is_retired { return none }
      next.sections[index] = try @sections[index].written(who, pump, words, none)
    }
    :start(index, pump, words, from) => {
      if not @is_writer(who) or @sections[index].is_retired { return none }
      next.sections[index] = try @sections[index].written(who, pump, words, from else pump)
    }
    :move(index, choice, to) => {
      section = @sections[index]
      if not @is_writer(who) or section.is_retired { return none }
      next.sections[index] = try section.moved(who, section.pick_wording(choice), to)
    }
    :renumber(index, has_letter) => {
      edit section = next.sections[index]
      if not @is_writer(who) or section.is_retired { return none }
      number = number_for(index, has_letter)
      if number != section.number {
        section.history.push((who, :renumbered(section.number, number)))
      }

      section.number = number
    }
    :set_retired(index, is_retired) => {
      edit section = next.sections[index]
      if not @is_writer(who) or (section.is_retired and is_retired) { return none }
      if section.is_retired != is_retired {
        section.history.push((who, if is_retired { :retired("Why") } else { :restored }))
      }

      section.is_retired = is_retired
    }
    :log(part, first_serial) => {
      if not @is_engineer(who) { return none }
      next.changes.push(PlainChange { part, first_serial })
    }
    :withdraw(choice) => {
      at = @pick_change(choice) - 1
      change = try @changes.get(at)
      if not @is_engineer(who) or change.withdrawn_by is not none { return none }
      if @sections.any(it => it.writers.has(who) and it.parts_ever.has(change.part)) { return none }
      next.changes[at].withdrawn_by = who
    }
    :give(index, pump, _, _, _)
        | :object(index, pump, _)
        | :overturn(index, pump, _, _)
        | :clear_the_rest(index, pump) => {
      section = @sections[index]
      if not @is_engineer(who) or section.is_retired or section.writers.has(who) { return none }
      if @answers(step).is_empty() { return none }
      lines = @lines(index, pump)
      for answer in @answers(step) {
        line = try lines.first_where(it => it.change == answer.change)
        needs_note = answer.finding is :needs_rewrite or line.status is :wrong
        if needs_note and not answer.has_note { return none }
        next.sections[index].record(section.wording_index(pump), answer)
      }
    }
  }

  next
}

// ## The server

data Firm {
  admin: TestClient,
  staff: List<(TestClient, Text)>,
  part_ids: List<Text>,
  section_ids: List<Text>,
}

// Person n has written section n, about part n. The last person has written nothing.
fn open_firm() -> (Firm, Model) {
  first_roles: List<Role> = [:writer, :engineer_writer, :engineer_writer, :engineer]
  admin = signed_in("admin")
  staff = [0, 1, 2, 3].map(n => invited("person{n}", first_roles[n]))
  part_ids =
    [0, 1, 2].map(n => admin.send(Server.parts.add(PartDetails { code: "{n}", name: "Part {n}" })))
  section_ids =
    [0, 1, 2].map(n => helpers.add_section(staff[n].0, "{n}", "Section", [copy part_ids[n]]))
  written = [0, 1, 2].map(n => PlainSection {
    number: "{n}",
    wordings: [PlainWording { parts: [n] }],
    parts_ever: [n],
    writers: [n],
  })

  (Firm { admin, staff, part_ids, section_ids }, Model { roles: first_roles, sections: written })
}

fn subject_of(change: Int) -> Subject {
  if change == 0 { :original } else { :change(change) }
}

fn Firm.write(self, model: Model, who: Int, index: Int, pump: Pump, words: Words, from: Pump?) {
  helpers.rewrite(@staff[who].0, @section_ids[index], pump, typed => {
    if from is some(serial) { typed.new_from = serial }
    typed.details.part_ids = [copy @part_ids[words.part], copy @part_ids[words.other_part]]
    revision = model.sections[index].revisions.size + 1
    if words.is_reworded { typed.details.text = "{typed.details.text} {revision}" }
  })
}

fn Firm.send(self, model: Model, who: Int, step: Step) {
  caller = @staff[who].0
  match step {
    :set_role(person, role) => @admin.send(Server.people.set_role(@staff[person].1, role))
    :revise(index, pump, words) => @write(model, who, index, pump, words, none)
    :start(index, pump, words, from) => @write(model, who, index, pump, words, from else pump)
    :move(index, choice, to) => {
      section = model.sections[index]
      helpers.move(
        caller,
        @section_ids[index],
        section.wordings[section.pick_wording(choice)].first,
        to,
      )
    }
    :renumber(index, has_letter) => {
      helpers.revise(caller, @section_ids[index], typed => {
        typed.number = number_for(index, has_letter)
      })
    }
    :set_retired(index, is_retired) => {
      seen = Seen.of(model.sections[index].revisions.size)
      if is_retired {
        caller.send(Server.sections.retire(@section_ids[index], seen, "Why"))
      } else {
        caller.send(Server.sections.restore(@section_ids[index], seen))
      }
    }
    :log(part, first_serial) => _ = helpers.log_change(caller, @part_ids[part], first_serial)
    :withdraw(choice) => caller.send(Server.changes.withdraw(model.pick_change(choice), "Why"))
    :give(index, pump, _, _, _)
        | :object(index, pump, _)
        | :overturn(index, pump, _, _)
        | :clear_the_rest(index, pump) => {
      answers = model.answers(step).map(it => Answer {
        subject: subject_of(it.change),
        finding: it.finding,
        note: if it.has_note { "Why {model.sections[index].verdict_count}" } else { "" },
      })

      helpers.vouch(caller, @section_ids[index], answers, from: model.wording(index, pump).first)
    }
  }
}

// Everyone who has to be refused tries the step first. One who may then takes it.
fn Firm.play_turn(self, edit model: Model, turn: Turn) {
  var allowed = List<(Int, Model)>()
  for who in 0..@staff.size {
    if model.after(who, turn.step) is some(next) {
      allowed.push((who, next))
    } else {
      expect @send(model, who, turn.step) fails e and e.kind is :forbidden | :invalid | :not_found
    }
  }

  if allowed.is_empty() { return }
  (who, next) = allowed[Int(turn.choice) % allowed.size]
  @send(model, who, turn.step)
  model = copy next
}

fn Firm.compare_board(self, model: Model) {
  (board, retired) = (@admin.send(Server.standing.all()), @admin.send(Server.standing.retired()))
  expect board.map(it => it.id) == model.listed().map(n => @section_ids[n])
  expect retired.map(it => it.id) == model.listed(is_retired: true).map(n => @section_ids[n])
  for shown in board + retired {
    index = @section_ids.find(shown.id) else panic("it was listed above")
    section = model.sections[index]
    expect shown.revision == section.revisions.size
    expect shown.wordings.map(it => (Int(it.pumps.first), Int(it.pumps.last), it.revision))
      == section.wordings.map(it => (it.first, it.last, it.revision))
    for pump in 1..=5 {
      if model.must_warn(index, pump) { expect shown.status(pump) is :wrong }
      expect shown.status(pump) == model.status(index, pump)
      expect shown.batch_for(pump).checks
          .filter(it => it.first_serial <= pump)
          .map(it => (it.status, if it.status is :wrong { it.verdict?.note } else { none }))
        == model.built_in(index, pump).map(it => (it.status, it.objection_note))
      expect shown.wording_for(pump)
          .checks()
          .map(
            it => (
              it.subject,
              Int(it.first_serial),
              it.status,
              it.objection?.is_revised_since == true,
            )
          )
        == model.lines(index, pump)
          .map(it => (subject_of(it.change), it.first_serial, it.status, it.is_revised_since))
    }
  }
}

test "the server accepts and refuses what the model does, and has the same board and history" (
  turns: [Turn; 60],
) with scenarios {
  set_time_limit(5m)
  play(() => {
    (firm, first) = open_firm()
    var model = copy first
    for turn in turns {
      firm.play_turn(edit model, turn)
      firm.compare_board(model)
    }

    for index, section in model.sections {
      past = firm.admin.send(Server.history.of_section(firm.section_ids[index]))
      expect past.revisions.map(it => (Int(it.first_serial), it.written_from)) == section.revisions
      expect past.events.map(it => (it.writer, it.deed))
        == section.history.map(((who, deed)) => ("person{who}", deed))
    }

    for pump in 1..=5 {
      expect firm.admin.send(Server.manual.for_pump(pump)).pages.map(it => it.text)
        == model.listed().map(n => model.wording(n, pump).text)
    }
  })
}

// Moves only get interesting among many verdicts on one section, which the test above seldom has.
type Shuffle =
  | move(wording: u8, to: Pump)
  | revise(pump: Pump, part: PartIndex)
  | object(pump: Pump, line: u8)
  | overturn(pump: Pump, objection: u8)
  | clear_the_rest(pump: Pump)

test "however wordings are moved among verdicts, the board is the model's, and no warning is lost" (
  split_at: (Pump, Pump),
  shuffles: [Shuffle; 40],
) with scenarios {
  set_time_limit(5m)
  play(() => {
    (firm, first) = open_firm()
    var model = copy first
    words = Words { part: 0, other_part: 0, is_reworded: true }
    opening: List<Step> = [
      :log(0, 2), :log(0, 3), :clear_the_rest(0, 1), :object(0, 1, 2),
      :start(0, split_at.0, words, none), :start(0, split_at.1, words, none),
    ]

    for step in opening + shuffles.map(step_for) {
      before = [1, 2, 3, 4, 5].map(pump => model.status(0, pump))
      firm.play_turn(edit model, Turn { step, choice: 0 })
      firm.compare_board(model)
      if step is :move(_, _, _) {
        for i, status in before {
          expect status is not :wrong or model.status(0, i + 1) is :wrong
        }
      }
    }
  })
}

fn step_for(shuffle: Shuffle) -> Step {
  match shuffle {
    :move(wording, to) => :move(0, wording, to)
    :revise(pump, part) => :revise(0, pump, Words { part, other_part: part, is_reworded: true })
    :object(pump, line) => :object(0, pump, line)
    :overturn(pump, objection) => :overturn(0, pump, objection, true)
    :clear_the_rest(pump) => :clear_the_rest(0, pump)
  }
}

// ## The screens

fn Model.headings(self, indexes: [Int]) -> List<Text> {
  indexes.map(n => "{@sections[n].number} Section")
}

fn Model.with_status(self, status: Status, pump: Int) -> List<Int> {
  @listed().filter(n => @status(n, pump) == status)
}

fn compare_tally(tab: BrowserTab, model: Model, pump: Int) {
  counts = [Status.confirmed, :unchecked, :wrong].map(it => model.with_status(it, pump).size)
  expect tab.texts(css(".tally dt")) == ["Confirmed", "Unchecked", "Wrong"]
  expect tab.texts(css(".tally dd")) == counts.map(count => "{count} of {model.listed().size}")
}

fn compare_board_screen(tab: BrowserTab, model: Model, pump: Int) {
  expect tab.texts(css("tbody a")) == model.headings(model.listed())
  expect tab.texts(css("tbody .badge"))
    == model.listed().map(n => Text(model.status(n, pump).label))
  if not model.listed().is_empty() { compare_tally(tab, model, pump) }
}

fn compare_report(tab: BrowserTab, model: Model, pump: Int) {
  compare_tally(tab, model, pump)
  for status in Status.all {
    (group, indexes) = (".report[aria-label={status.label}]", model.with_status(status, pump))
    expect tab.texts(css("{group} .two-lines > a")) == model.headings(indexes)
    doubts = indexes.flat_map(n => {
      built_in = model.built_in(n, pump)
      built_in.filter(it => it.status is :wrong) + built_in.filter(it => it.status is :unchecked)
    })

    expect tab.texts(css("{group} .checks .badge"))
      == doubts.map(it => Text(if it.status is :wrong { "Rewrite needed" } else { "No verdict" }))
    expect tab.texts(css("{group} .objection small"))
        .map(it => { (it.contains("revised since"), it.contains("was withdrawn")) })
      == doubts.filter(it => it.status is :wrong).map(it => (it.is_revised_since, it.is_withdrawn))
    expect tab.texts(css("{group} .check-heading small")) == doubts.map(step_in_words)
  }
}

// A retired section is on the report of each pump that it's wrong for, with just its objections.
fn compare_retired_on_report(tab: BrowserTab, model: Model, pump: Int) {
  group = ".report[aria-label=Retired]"
  indexes = model.listed(is_retired: true).filter(n => model.status(n, pump) is :wrong)
  expect tab.texts(css("{group} .two-lines > a")) == model.headings(indexes)
  objections = indexes.flat_map(n => model.built_in(n, pump)).filter(it => it.status is :wrong)
  expect tab.texts(css("{group} .check-heading small")) == objections.map(step_in_words)
}

fn compare_manual(tab: BrowserTab, model: Model, pump: Int) {
  expect tab.texts(css(".manual-page")) == model.listed().map(n => model.wording(n, pump).text)
  expect tab.texts(css(".pump-page b")).map(it => Text(it.split(' ').list()[0].cut(':').0))
    == model.listed().map(n => Text(model.status(n, pump).label))
  objections =
    model.listed().flat_map(n => model.built_in(n, pump)).filter(it => it.status is :wrong)
  expect tab.texts(css(".pump-page .check-heading small")) == objections.map(step_in_words)
  compare_retired_on_report(tab, model, pump)
}

fn step_in_words(line: Line) -> Text {
  if line.change == 0 { return "The parts as they were first built" }
  "DC-{line.change} · from serial {line.first_serial}"
}

fn Model.jobs(self, who: Int, index: Int, pump: Int) -> List<Text> {
  var jobs = List<Text>()
  is_theirs = @sections[index].writers.has(who)
  is_unchecked = @all_lines(index, pump).any(it => it.status is :unchecked)
  objections = @all_lines(index, pump).filter(it => it.status is :wrong)
  if @is_engineer(who)
      and not is_theirs
      and (is_unchecked or objections.any(it => it.is_revised_since or it.is_withdrawn)) {
    jobs.push("check")
  }

  if not @is_writer(who) { return jobs }
  if objections.any(it => not it.is_revised_since) {
    jobs.push(if is_theirs { "rewrite" } else { "lend_a_hand" })
  }

  if is_theirs and (is_unchecked or objections.any(it => it.is_revised_since)) {
    jobs.push("await_check")
  }

  jobs
}

fn range_in_words(wording: PlainWording) -> Text {
  match (wording.first, wording.last) {
    (1, 999_999_999_999) => "Every pump"
    (first, 999_999_999_999) => "Pumps from {first}"
    (first, last) if first == last => "Pump {first}"
    (first, last) => "Pumps {first} to {last}"
  }
}

fn compare_to_do(tab: BrowserTab, model: Model, who: Int) {
  var piles = Map<Text, List<Text>>(), counted = Set<Int>()
  for n in model.listed() {
    for wording in model.sections[n].wordings {
      for job in model.jobs(who, n, wording.first) {
        piles.get_or_insert(job, []).extend(model.headings([n]) + [range_in_words(wording)])
        if job == "check" or job == "rewrite" { _ = counted.add(n) }
      }
    }
  }

  for job in ["check", "rewrite", "await_check", "lend_a_hand"] {
    expect tab.texts(css(".job-{job} .two-lines > a, .job-{job} .range"))
      == (piles.get(job) else [])
  }

  expect tab.texts(css("nav .badge")).join("")
    == if counted.is_empty() { "" } else { "{counted.size}" }
}

fn compare_change_log(tab: BrowserTab, model: Model) {
  lines_by_section =
    model.listed().map(n => model.sections[n].wordings.flat_map(it => model.lines(n, it.first)))
  var counts = List<Text>()
  for change in reverse 1..=model.changes.size {
    involved = lines_by_section.filter(lines => lines.any(it => it.change == change))
    cleared =
      involved.count(lines => lines.all(it => it.change != change or it.status is :confirmed))
    counts.push(if involved.is_empty() { "" } else { "{cleared} of {involved.size}" })
  }

  var shown = tab.texts(css("tbody td:nth-child(4)"))
  while tab.is_visible("Next page") and not tab.is_disabled("Next page") {
    tab.click("Next page")
    shown.extend(tab.texts(css("tbody td:nth-child(4)")))
  }

  expect shown == counts
}

// Whatever has been revised or withdrawn since, each objection that stands has a row to answer.
fn compare_check_ins(tab: BrowserTab, firm: Firm, model: Model, who: Int, pump: Int) {
  for index in model.listed() {
    section = model.sections[index]
    if not model.is_engineer(who) or section.writers.has(who) { continue }
    (id, from) = (firm.section_ids[index], model.wording(index, pump).first)
    move_count = section.history.count(it => it.1 is :moved(_, _, _))
    tab.visit(
      "/sections/{id}/check?revision={section.revisions.size}&from={from}&moves={move_count}"
    )
    expect tab.count(css("form li:not(.built-in):has(.objection)"))
      == model.lines(index, pump).count(it => it.status is :wrong)
    expect tab.count(css(".built-in li"))
      == if from == 1 {
        0
      } else {
        model.lines(index, from).count(it => it.first_serial <= from)
      }
  }
}

test "the screens show the model's statuses, counts and reasons" (
  turns: [Turn; 40],
  who: Person,
  pump: Pump,
) with scenarios, test_tabs {
  set_time_limit(5m)
  play(() => {
    (firm, first) = open_firm()
    var model = copy first
    for turn in turns { firm.play_turn(edit model, turn) }

    // Every change starts before pump 5, so that stands for the newest pumps.
    tab = firm.staff[who].0.open_tab("/")
    compare_board_screen(tab, model, 5)
    tab.visit("/?pump={pump}")
    compare_board_screen(tab, model, pump)
    tab.visit("/pumps/{pump}")
    compare_report(tab, model, pump)
    tab.click("This pump's own manual")
    compare_manual(tab, model, pump)
    tab.visit("/to-do")
    compare_to_do(tab, model, who)
    tab.visit("/changes")
    compare_change_log(tab, model)
    compare_check_ins(tab, firm, model, who, pump)

    // Few histories end with a section that's both retired and wrong, so retire them all.
    tab.visit("/pumps/{pump}")
    compare_retired_on_report(tab, model, pump)
    firm.play_turn(edit model, Turn { step: :set_role(0, :writer), choice: 0 })
    for n in model.listed() {
      firm.play_turn(edit model, Turn { step: :set_retired(n, true), choice: 0 })
    }

    tab.reload()
    compare_retired_on_report(tab, model, pump)
  })
}
