// Different words for different pumps.
import calls { Seen }
import tasks
import server/scenarios
import ../share/bands { last_serial }
import ./changes
import ./helpers {
  Works, band_of, log_change, needs_rewrite, objected_works, only_wording, overturned, reword,
  split_works, start_wording, still_right, unmoved, vouch,
}
import ./main { play }
import ./people { invited }
import ./sections
import ./standing
import ./verdicts

with scenarios

// Gives the labels of each wording's checks.
fn checks_of(works: Works) -> List<Text> {
  works.eli.send(Server.standing.all())[0].wordings
    .map(wording => wording.checks().map(it => it.label).join(", "))
}

test "a new wording inherits the objection, and the old pumps keep their confirmed words" {
  play(() => {
    (works, eva) = objected_works()
    start_wording(works.wren, works.section, 5000, "Tighten to 35 Nm.")
    section = eva.send(Server.standing.all())[0]
    expect section.revision == 2 and section.wordings.map(it => it.revision) == [1, 2]
    expect band_of(works) == "Confirmed up to 4999 · Wrong from 5000"
    inherited = section.wordings[1].checks()[1]
    expect inherited.verdict?.note == "It has no spring now."
    expect inherited.objection?.is_revised_since == true
    expect checks_of(works) == ["Original design", "Original design, DC-1"]
    expect vouch(eva, works.section, [overturned(:change(1))]) fails e
      and e.message == "DC-1 has been withdrawn, or isn't about this wording's parts and pumps."

    expect vouch(
      eva,
      works.section,
      [still_right(:original), still_right(:change(1))],
      from: 5000,
    ) fails e and e.message == "DC-1: add a note that says why."
    vouch(eva, works.section, [still_right(:original), overturned(:change(1))], from: 5000)
    expect band_of(works) == "Confirmed for every pump"
  })
}

test "each wording's objection is answered separately, whichever is first" {
  play(() => {
    (works, eva) = objected_works()
    start_wording(works.wren, works.section, 6000, "Tighten to 35 Nm.")
    expect band_of(works) == "Confirmed up to 4999 · Wrong from 5000"
    if each(true, false) {
      vouch(eva, works.section, [still_right(:original), overturned(:change(1))], from: 6000)
      expect band_of(works)
        == "Confirmed up to 4999 · Wrong from 5000 to 5999 · Confirmed from 6000"
    } else {
      vouch(eva, works.section, [overturned(:change(1))])
      expect band_of(works) == "Confirmed up to 5999 · Wrong from 6000"
    }
  })
}

test "a later objection to the words that a wording was written from isn't inherited" {
  play(() => {
    (works, eva) = split_works()
    start_wording(works.wren, works.section, 2000, "Tighten to 25 Nm.")
    vouch(eva, works.section, [needs_rewrite(:original, "It's 21 Nm.")])
    expect band_of(works) == "Wrong up to 1999 · Unchecked from 2000 to 4999 · Confirmed from 5000"
  })
}

test "a wording about another part inherits the objection too, until that's cleared" {
  play(() => {
    (works, eva) = helpers.retitled_works()
    expect band_of(works) == "Confirmed up to 2999 · Unchecked from 3000 to 4999 · Wrong from 5000"
    vouch(eva, works.section, [still_right(:original)], from: 3000)
    expect band_of(works) == "Confirmed up to 4999 · Wrong from 5000"
    vouch(eva, works.section, [overturned(:change(1))], from: 3000)
    expect band_of(works) == "Confirmed for every pump"
    expect checks_of(works) == ["Original design", "Original design"]
  })
}

test "a change is checked on each wording whose pumps have it" {
  play(() => {
    (works, _) = helpers.disputed_works()
    expect checks_of(works) == ["Original design, DC-2", "Original design, DC-2, DC-1, DC-3"]
    expect band_of(works)
      == "Confirmed up to 1999 · Wrong from 2000 to 4999 · Confirmed from 5000 to 6999 · Unchecked from 7000"
  })
}

test "revising one wording keeps the other's clearances, but refuses an open check-in on it" {
  play(() => {
    (works, eva) = split_works()
    opened = Server.verdicts.check_in(works.section, 5000, unmoved(2), Seen.of(4), [
      still_right(:original),
    ])
    reword(works.wren, works.section, "Tighten to 21 Nm.")
    expect band_of(works) == "Unchecked up to 4999 · Confirmed from 5000"
    expect eva.send(opened) fails e and e.message.contains("revised after you opened it")
  })
}

test "a check-in has to name the serial that a wording begins at" {
  play(() => {
    (works, eva) = split_works()
    expect vouch(eva, works.section, [still_right(:original)], from: each(2, 4999, 5001)) fails e
      and e.message == "There's no such wording."
  })
}

test "a new wording starts within the one that's open, after its first pump, and has new words" {
  play(() => {
    (works, _) = split_works()
    for (opened, from) in [(5000, 4000), (5000, 5000), (1, 1), (1, 5000), (1, 6000)] {
      expect helpers.rewrite(works.wren, works.section, opened, typed => {
        typed.new_from = from
        typed.details.text = "Tighten to 40 Nm."
      }) fails e and e.message.starts_with("A new wording has to start")
    }

    expect helpers.rewrite(works.wren, works.section, 5000, typed => {
      typed.new_from = 6000
      typed.details.number = each("4.2", "4.3")
    }) fails e and e.message == "A new wording needs a different title, parts or text."

    expect band_of(works) == "Confirmed for every pump"
    start_wording(works.wren, works.section, 4999, "Tighten to 40 Nm.")
    expect band_of(works) == "Confirmed up to 4998 · Unchecked for 4999 · Confirmed from 5000"
  })
}

test "whoever writes one wording can't give a verdict on another" {
  play(() => {
    (works, _) = split_works()
    (bo, _) = invited("Bo", :engineer_writer)
    start_wording(bo, works.section, last_serial, "Tighten to 40 Nm.")
    expect band_of(works) == "Confirmed up to 999999999998 · Unchecked from 999999999999"
    expect vouch(bo, works.section, [still_right(:original)]) fails e
      and e.message == "You wrote this section, so another engineer has to check it."
  })
}

test "a new writer's withdrawal stops counting for all of the section's wordings" {
  play(() => {
    (works, _) = split_works()
    (bo, _) = invited("Bo", :engineer_writer)
    bo.send(Server.changes.withdraw(log_change(bo, works.seal, 100), "A typo"))
    reword(bo, works.section, "Tighten to 40 Nm.", pump: 5000)
    expect band_of(works) == "Confirmed up to 99 · Unchecked from 100"
  })
}

// ## At the same moment

test "of two writers who start a wording at once, one is refused" {
  play(() => {
    (works, _) = objected_works()
    writers = [copy works.wren, invited("Will", :writer).0]
    starts = [3000, 6000].map(from => {
      Server.sections.revise(
        works.section,
        only_wording,
        helpers.rewording(works, new_from: from),
        "",
      )
    })

    simulate(only: [], () => {
      saved = tasks.map_index(2, i => writers[i].post_call(starts[i]).status() < 300)
      expect saved[0] != saved[1]
      expect works.eli.send(Server.standing.all())[0].wordings.map(it => Int(it.pumps.first))
        == [1, if saved[0] { 3000 } else { 6000 }]
    })
  })
}

test "an answer that races a new wording is for all the pumps that were read, or for none" {
  play(() => {
    (works, eva) = objected_works()
    answering =
      Server.verdicts.check_in(works.section, 1, unmoved(1), Seen.of(2), [overturned(:change(1))])
    starting = Server.sections.revise(
      works.section,
      only_wording,
      helpers.rewording(works, new_from: 6000),
      "",
    )
    simulate(only: [], () => {
      saved = tasks.map_index(2, i => {
        reply = if i == 0 { eva.post_call(answering) } else { works.wren.post_call(starting) }
        reply.status() < 300
      })

      expect saved[1]
      expect band_of(works)
        == if saved[0] {
          "Confirmed up to 5999 · Unchecked from 6000"
        } else {
          "Confirmed up to 4999 · Wrong from 5000"
        }
    })
  })
}
