// These tests break each rule on purpose. The mutations never do, so nothing else would notice if
// one were weakened.

const seal = Part { code: "MS-200", name: "Seal" }

const words = Words { title: "Seals", part_ids: ["seal"], text: "Tighten it." }

const logged = Change {
  part_id: "seal",
  first_serial: 100,
  summary: "Harder",
  engineer_id: "eli",
  at: Moment.epoch(),
}

// Wren has written two revisions of the section "s". Eli has logged a change, and given a verdict.
fn sample_state() -> State {
  var sample = State {}
  sample.parts.insert("seal", seal)
  sample.add_section(tx_of("wren"), "s", "4.2", words)
  sample.add_revision(tx_of("wren"), "s", 1, words, "")
  _ = sample.add_change(logged)
  sample.add_verdicts("s", 2, [verdict_by("eli")])
  sample
}

fn tx_of(user_id: Str, role: Role = :reader) -> Tx {
  saved_state.fake_tx(user_id, Moment.epoch(), role.rank)
}

// Returns the first rule that the edit breaks.
fn rule_broken(before: State, user_id: Str, role: Role, make_edit: fn(edit State)) -> Text? {
  var after = copy before, tx = tx_of(user_id, role)
  make_edit(edit after)
  saved_state.run_rules(before, after, edit tx)
  tx.broken_rule.map(name => "{name}")
}

fn is_allowed(user_id: Str, role: Role, make_edit: fn(edit State)) -> Bool {
  rule_broken(sample_state(), user_id, role, make_edit) is none
}

test "only an admin sets someone else's name" {
  expect is_allowed("ann", :reader, db => db.names.put("ann", "Ann"))
  expect is_allowed("bo", :admin, db => db.names.put("ann", "Ann"))
  expect not is_allowed("bo", :engineer_writer, db => db.names.put("ann", "Ann"))
}

test "a reader can't change a part, and nobody removes one" {
  expect is_allowed("ann", each(Role.writer, Role.engineer), db => db.parts.put("seal", Part {
    ..seal,
    name: "Shaft seal",
  }))

  expect not is_allowed("ann", :reader, db => db.parts.put("seal", Part {
    ..seal,
    name: "Shaft seal",
  }))

  expect not is_allowed("ann", :admin, db => db.parts.remove("seal"))
}

fn rule_broken_by_renumbering(before: State, id: Str, code: Str) -> Text? {
  rule_broken(before, "eva", :engineer, db => db.parts.put(id, Part { ..seal, code }))
}

test "a part keeps its number once any revision or change names it, even an old or withdrawn one" {
  var sample = sample_state()
  sample.parts.insert("shaft", Part { code: "SH-1", name: "Shaft" })
  expect rule_broken_by_renumbering(sample, "shaft", "SH-2") is none
  if each(true, false) {
    sample.changes.put(2, Change { ..withdrawn_by("eli"), part_id: "shaft" })
  } else {
    sample.add_revision(tx_of("wren"), "s", 1, Words { ..words, part_ids: ["shaft"] }, "")
    sample.add_revision(tx_of("wren"), "s", 1, words, "")
  }

  expect rule_broken_by_renumbering(sample, "shaft", "SH-2")
    == "a part keeps its number once a revision or a change names it"
  expect rule_broken_by_renumbering(sample, "shaft", "sh-1") is none
}

const twin_rule = "no part or section is given a number that counts as another's"

test "no part is given a number that counts as another's, but a saved twin can be renamed" {
  var sample = sample_state()
  sample.parts.insert("shaft", Part { code: "SH-1", name: "Shaft" })
  twin = "MS\u{2013}200"
  expect rule_broken_by_renumbering(sample, each("shaft", "new"), twin) == twin_rule
  sample.parts.put("shaft", Part { code: twin, name: "Shaft" })
  expect rule_broken_by_renumbering(sample, "shaft", twin) is none
  expect rule_broken_by_renumbering(sample, "shaft", "ms\u{2013}200") == twin_rule
}

test "nor is a section, but a saved twin can be revised" {
  var sample = sample_state()
  adding = rule_broken(
    sample,
    "wren",
    :writer,
    db => db.add_section(tx_of("wren"), "t", "4.2\u{200B}", words),
  )
  expect adding == twin_rule
  sample.add_section(tx_of("wren"), "t", "5\u{200B}", words)
  expect rule_broken(sample, "wren", :writer, db => renumber_as(edit db, "wren")) == twin_rule
  renumber_as(edit sample, "wren")
  expect rule_broken(
    sample,
    "wren",
    :writer,
    db => db.add_revision(tx_of("wren"), "t", 1, words, ""),
  ) is none
}

fn edit_section(edit db: State, make_edit: fn(edit Section)) {
  _ = db.sections.update("s", make_edit)
}

fn event_by(writer_id: Str, take deed: Deed) -> Event {
  Event { deed, revision: 2, writer_id, at: Moment.epoch() }
}

fn renumber_as(edit db: State, writer_id: Str) {
  edit_section(edit db, it => { it.number = "5" })
  db.events.insert(("s", 0), event_by(writer_id, :renumbered("4.2", "5")))
}

test "only writers change a section, and it keeps its past" {
  expect is_allowed("will", :writer, db => renumber_as(edit db, "will"))
  expect rule_broken(sample_state(), "eli", :engineer, db => renumber_as(edit db, "eli"))
    == "only writers change a section, and it keeps its past"
  expect not is_allowed("wren", :writer, db => edit_section(edit db, it => { it.revision = 1 }))
  expect not is_allowed("wren", :writer, db => edit_section(edit db, it => it.writer_ids.clear()))
  expect not is_allowed("wren", :admin, db => db.sections.remove("s"))
}

test "a revision is its writer's own, and is never altered" {
  by_will = Revision { words, note: "", writer_id: "will", at: Moment.epoch() }
  by_wren = Revision { ..by_will, writer_id: "wren", note: "Altered" }
  expect is_allowed("will", :writer, db => db.add_revision(tx_of("will"), "s", 1, words, ""))
  expect not is_allowed("wren", :writer, db => db.add_revision(tx_of("will"), "s", 1, words, ""))
  expect not is_allowed("wren", :writer, db => db.revisions.put(("s", each(2, 3)), by_wren))
  expect not is_allowed("wren", :writer, db => db.revisions.remove(("s", 1)))
  expect not is_allowed("will", :writer, db => {
    db.revisions.put(("s", 3), by_will)
    edit_section(edit db, it => { it.revision = 3 })
  })
}

fn withdrawn_by(engineer_id: Str) -> Change {
  Change {
    ..logged,
    withdrawal: records.Withdrawal { reason: "A typo", engineer_id, at: Moment.epoch() },
  }
}

test "an engineer logs a change, and it can then only be withdrawn" {
  expect is_allowed("eli", :engineer, db => db.changes.put(2, logged))
  expect not is_allowed("eli", each(Role.writer, Role.admin), db => db.changes.put(2, logged))
  expect not is_allowed("eva", :engineer, db => db.changes.put(2, logged))
  expect not is_allowed("eli", :engineer, db => db.changes.remove(1))

  expect is_allowed("eva", :engineer, db => db.changes.put(1, withdrawn_by("eva")))
  expect not is_allowed("eva", :engineer, db => db.changes.put(1, withdrawn_by("eli")))
  expect not is_allowed("wren", :engineer, db => db.changes.put(1, withdrawn_by("wren")))
  moved = Change { ..withdrawn_by("eli"), first_serial: 200 }
  expect not is_allowed("eli", :engineer, db => db.changes.put(1, moved))
}

fn verdict_by(engineer_id: Str, note: Str = "") -> Verdict {
  Verdict { subject: :original, finding: :still_right, note, engineer_id, at: Moment.epoch() }
}

test "a verdict is an engineer's own, and is never altered" {
  expect is_allowed("eva", :engineer, db => db.add_verdicts("s", 2, [verdict_by("eva")]))
  expect not is_allowed("eva", :admin, db => db.add_verdicts("s", 2, [verdict_by("eva")]))
  expect not is_allowed("eva", :engineer, db => db.add_verdicts("s", 2, [verdict_by("eli")]))
  expect not is_allowed(
    "eli",
    :engineer,
    db => db.verdicts.put(("s", 2, 0), verdict_by("eli", note: "No")),
  )
  expect not is_allowed("eli", :engineer, db => db.verdicts.remove(("s", 2, 0)))
}

test "nobody gives a verdict on their own section" {
  expect not is_allowed("wren", :engineer, db => db.add_verdicts("s", 2, [verdict_by("wren")]))
}

// Wren has also started a wording from 100, which is revision 3.
fn split_state() -> State {
  var sample = sample_state()
  sample.add_revision(tx_of("wren"), "s", 100, Words { ..words, text: "Harder." }, "")
  sample
}

const early = Pumps { first: 1, last: 99 }
const late = Pumps { first: 100, last: last_serial }

fn rule_broken_by_verdict(before: State, revision: Int, pumps: Pumps, subject: Subject) -> Text? {
  verdict = Verdict { ..verdict_by("eva"), subject, pumps }
  rule_broken(before, "eva", :engineer, db => db.add_verdicts("s", revision, [copy verdict]))
}

test "a verdict speaks for all the pumps of the wording that it's on, and no others" {
  revision = each(1..=4)
  pumps = each(
    early,
    late,
    Pumps { first: 1, last: last_serial },
    Pumps { first: 1, last: 98 },
    Pumps { first: 101, last: last_serial },
  )
  broken = rule_broken_by_verdict(split_state(), revision, pumps, :original)
  if (revision, pumps) == (2, early) or (revision, pumps) == (3, late) {
    expect broken is none
  } else {
    expect broken
      == "a verdict is only given on a wording's latest revision, and for just its pumps"
  }
}

test "a verdict isn't about a change that none of its wording's pumps has" {
  expect rule_broken_by_verdict(split_state(), 2, early, :change(1)) == subject_rule
  expect rule_broken_by_verdict(split_state(), 3, late, :change(1)) is none
}

test "an objection for other pumps doesn't let a change that no longer counts take a verdict" {
  var sample = split_state()
  sample.changes.put(1, Change { ..withdrawn_by("eli"), first_serial: 50 })
  objection = Verdict {
    ..verdict_by("eli", note: "Why"),
    subject: :change(1),
    finding: :needs_rewrite,
    pumps: early,
  }

  sample.add_verdicts("s", 2, [objection])
  expect rule_broken_by_verdict(sample, 2, early, :change(1)) is none
  expect rule_broken_by_verdict(sample, 3, late, :change(1)) == subject_rule
}

test "a verdict is only given on a section's latest revision" {
  expect not is_allowed("eva", :engineer, db => db.add_verdicts("s", each(1, 3), [
    verdict_by("eva"),
  ]))
}

fn rule_broken_by_clearing(before: State, change: Int) -> Text? {
  latest = before.sections.get("s")?.revision else panic("the sample has this section")
  verdict = Verdict { ..verdict_by("eva"), subject: :change(change) }
  rule_broken(before, "eva", :engineer, db => db.add_verdicts("s", latest, [copy verdict]))
}

const subject_rule = "a verdict is on a logged change that counts, or that an objection stands over"

test "a verdict can't be saved ahead of its change, or along with it" {
  expect rule_broken_by_clearing(sample_state(), 1) is none
  expect rule_broken_by_clearing(sample_state(), 2) == subject_rule
  both_at_once = rule_broken(sample_state(), "eli", :engineer, db => {
    number = db.add_change(logged)
    db.add_verdicts("s", 2, [Verdict { ..verdict_by("eli"), subject: :change(number) }])
  })

  expect both_at_once == subject_rule
}

test "a verdict isn't about a part that only an earlier revision described" {
  var sample = sample_state()
  sample.parts.insert("shaft", Part { code: "SH-1", name: "Shaft" })
  sample.add_revision(tx_of("wren"), "s", 1, Words { ..words, part_ids: ["shaft"] }, "")
  expect rule_broken_by_clearing(sample, 1) == subject_rule
}

test "a withdrawn change with no objection takes no verdicts, unless the section's own writer withdrew it" {
  var sample = sample_state()
  sample.changes.put(1, withdrawn_by("eli"))
  expect rule_broken_by_clearing(sample, 1) == subject_rule
  sample.changes.put(1, withdrawn_by("wren"))
  expect rule_broken_by_clearing(sample, 1) is none
}

test "a change that no longer counts takes a verdict only while an objection stands over it" {
  var sample = sample_state()
  cleared = Verdict { ..verdict_by("eli", note: "Why"), subject: :change(1) }
  sample.add_verdicts("s", 2, [Verdict { ..cleared, finding: :needs_rewrite }, verdict_by("eli")])
  sample.parts.insert("shaft", Part { code: "SH-1", name: "Shaft" })
  sample.add_revision(
    tx_of("wren"),
    "s",
    1,
    Words { ..words, part_ids: [each("seal", "shaft")] },
    "",
  )
  sample.changes.put(1, withdrawn_by("eli"))
  expect rule_broken_by_clearing(sample, 1) is none
  sample.add_verdicts("s", 3, [cleared])
  expect rule_broken_by_clearing(sample, 1) == subject_rule
}

test "a verdict is saved after all the earlier ones, and before any that are to come" {
  expect is_allowed("eva", :engineer, db => db.verdicts.put(("s", 2, 1), verdict_by("eva")))
  key = ("s", 2, each(-1, 2))
  expect rule_broken(
    sample_state(),
    "eva",
    :engineer,
    db => db.verdicts.put(key, verdict_by("eva")),
  ) == "a verdict is saved after all the earlier ones"
}

test "a retired section takes no revisions, moves or verdicts, but can be restored" {
  var sample = sample_state()
  edit_section(edit sample, it => { it.is_retired = true })
  rule = "a retired section takes no revisions, moves or verdicts"
  expect rule_broken_by_clearing(sample, 1) == rule
  expect rule_broken(
    sample,
    "wren",
    :writer,
    db => db.add_revision(tx_of("wren"), "s", 1, words, ""),
  ) == rule
  restoring = rule_broken(sample, "wren", :writer, db => {
    edit_section(edit db, it => { it.is_retired = false })
    db.events.insert(("s", 0), event_by("wren", :restored))
  })

  expect restoring is none
}

test "the rule on withdrawals counts a writer's old revisions, and their retired sections" {
  var sample = sample_state()
  sample.parts.insert("shaft", Part { code: "SH-1", name: "Shaft" })
  sample.add_revision(tx_of("wren"), "s", 1, Words { ..words, part_ids: ["shaft"] }, "")
  edit_section(edit sample, it => { it.is_retired = each(false, true) })
  expect rule_broken(sample, "wren", :engineer, db => db.changes.put(1, withdrawn_by("wren")))
    == "an engineer logs a change, and it can then only be withdrawn"
}

test "a record in a section's history is its writer's own, and is never altered" {
  var sample = sample_state()
  renumber_as(edit sample, "wren")
  rule = "a record in a section's history is its writer's own, and is never altered"
  own = event_by("wren", :restored)
  for (key, event) in [
    (("s", 0), copy own),
    (("s", 1), event_by("will", :restored)),
    (("s", 1), Event { ..own, at: Moment.epoch() + 1h }),
  ] {
    expect rule_broken(sample, "wren", :writer, db => db.events.put(key, event)) == rule
  }

  expect rule_broken(sample, "wren", :engineer, db => db.events.put(("s", 1), own)) == rule
  expect rule_broken(sample, "wren", :admin, db => db.events.remove(("s", 0))) == rule
}

test "retiring, restoring and renumbering each need their own record, on that section" {
  deeds: List<Deed> = [
    :retired("Moved"), :restored, :renumbered("4.2", "5"), :renumbered("4.2", "6"),
  ]
  (done, recorded, recorded_on) = (each(0..3), each(0..5), each("s", "t"))
  var sample = sample_state()
  edit_section(edit sample, it => { it.is_retired = deeds[done] is :restored })
  broken = rule_broken(sample, "wren", :writer, db => {
    edit_section(edit db, it => {
      if deeds[done] is :renumbered(_, to) {
        it.number = to
      } else {
        it.is_retired = not it.is_retired
      }
    })

    if deeds.get(recorded) is some(deed) {
      db.events.insert((recorded_on, 0), event_by("wren", deed))
    }
  })

  if done == recorded and recorded_on == "s" {
    expect broken is none
  } else {
    expect broken == "each retiring, restoring and renumbering is recorded"
  }
}

fn move_as(edit db: State, writer_id: Str, from: Serial, to: Serial) {
  db.apply_deed(tx_of(writer_id), "s", :moved(from, to, "Typo"))
}

test "only a writer moves a wording, under their own account, while its section isn't retired" {
  var sample = split_state()
  expect rule_broken(sample, "will", :writer, db => move_as(edit db, "will", 100, 200)) is none
  expect rule_broken(sample, "eli", :engineer, db => move_as(edit db, "eli", 100, 200))
    == "only writers change a section, and it keeps its past"
  expect rule_broken(sample, "will", :writer, db => move_as(edit db, "wren", 100, 200))
    == "a record in a section's history is its writer's own, and is never altered"
  edit_section(edit sample, it => { it.is_retired = true })
  expect rule_broken(sample, "will", :writer, db => move_as(edit db, "will", 100, 200))
    == "a retired section takes no revisions, moves or verdicts"
}

test "a move needs a record with both of its serials" {
  deeds: List<Deed> = [:moved(100, 300, "Typo"), :moved(50, 200, "Typo"), :restored]
  recorded = deeds.get(each(0..4))
  broken = rule_broken(split_state(), "wren", :writer, db => {
    edit_section(edit db, it => { it.moved_to[3] = 200 })
    if recorded is some(deed) { db.events.insert(("s", 0), event_by("wren", deed)) }
  })

  expect broken == "a wording's first serial changes only by a recorded move"
}

test "a handover comes after all the verdicts so far, and before the next" {
  verdict_count = each(0..=2)
  handover = Handover { pumps: late, objections: [], verdict_count }
  broken = rule_broken(split_state(), "wren", :writer, db => {
    db.apply_deed(tx_of("wren"), "s", :moved(100, 200, "Typo"), handover: handover)
  })

  if verdict_count == 1 {
    expect broken is none
  } else {
    expect broken == "an objection that's handed over stands until the next verdict"
  }
}

// ## Invariants

test "a section's revision number names a revision that exists" {
  rule = "a section's latest revision exists"
  skipping = rule_broken(sample_state(), "wren", :writer, db => edit_section(edit db, it => {
    it.revision = 3
  }))

  expect skipping == rule
  bare = Section { number: "5", revision: 1, writer_ids: ["wren"] }
  expect rule_broken(sample_state(), "wren", :writer, db => db.sections.put("t", bare)) == rule
}

test "a section's first wording begins at serial 1" {
  broken = rule_broken(sample_state(), "wren", :writer, db => {
    db.sections.put("t", Section { number: "5", revision: 0, writer_ids: [] })
    db.add_revision(tx_of("wren"), "t", 2, words, "")
  })

  expect broken == "a section's first wording begins at serial 1"
  expect rule_broken(sample_state(), "wren", :writer, db => move_as(edit db, "wren", 1, 2))
    == broken
}

test "neither a revision nor a change skips a number" {
  skipping = rule_broken(sample_state(), "wren", :writer, db => {
    edit_section(edit db, it => { it.revision = 3 })
    db.add_revision(tx_of("wren"), "s", 1, words, "")
  })

  expect skipping == "a section's revisions count up from 1, with no gaps"
  expect rule_broken(sample_state(), "eli", :engineer, db => db.changes.put(each(0, 3), logged))
    == "the changes count up from 1, with no gaps"
}

test "every part that a revision or a change names exists" {
  rule = "every part that a revision or a change names exists"
  change = Change { ..logged, part_id: "made-up" }
  expect rule_broken(sample_state(), "eli", :engineer, db => db.changes.put(2, change)) == rule
  revising = rule_broken(sample_state(), "wren", :writer, db => {
    db.add_revision(tx_of("wren"), "s", 1, Words { ..words, part_ids: ["seal", "made-up"] }, "")
  })

  expect revising == rule
}
