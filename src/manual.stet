// One pump's own manual: the words that each section has for it.
import server/backend { User }
import ../share/bands { Serial, Status }
import ../share/checks { Check, objections_for }
import ../share/findings { Subject }
import ../share/pumps { Pumps }
import ../share/standings { Standing }
import ./standing
import ./state { Span, State }

pub data Page {
  key id: Text,
  number: Text,
  former_numbers: List<Text>,
  title: Text,
  pumps: Pumps,
  revision: Int,
  status: Status,
  objections: List<Check>,
  text: Text,
}

// The words are the pump's own, and the status and the objections above them are for those words.
spec fn Page.is_true_to(self, db: State, serial: Serial) -> Bool {
  has_right_words = db.shows(@id, @revision, serial)
    and db.is_span(@id, Span { revision: @revision, pumps: @pumps })
    and db.saved_words(@id, @revision) is some(saved)
    and saved.title == @title
    and saved.text == @text
  has_right_objections = every subject: Subject {
    @objections.any(it => it.subject == subject)
      == (db.has_to_clear(@id, subject, serial) and db.objection_stands(@id, subject, serial))
  }

  has_right_words and has_right_objections and @status == db.status_for(@id, serial)
}

// `retired` has the same warnings as the pump's report.
pub data Manual { pages: List<Page>, retired: List<Standing> }

export query for_pump(user: User, db: State, serial: Serial) -> Manual {
  claim if succeeds {
    every page in result.pages { page.is_true_to(db, serial) }
      and is_permutation(result.pages.map(it => it.id), db.section_ids(is_retired: false))
  }

  claim if succeeds {
    every id: Text {
      (any section in result.retired { section.id == id })
        == (db.section_ids(is_retired: true).has(id) and db.status_for(id, serial) is :wrong)
    }
  }

  report = standing.report(user, db, serial)
  pages = report.sections.map(section => page_for(user, db, section, serial))
  Manual { pages, retired: take report.retired }
}

fn page_for(user: User, db: State, section: Standing, serial: Serial) -> Page {
  proved require standing.is_true_to(section, db)
  claim if succeeds { result.id == section.id and result.is_true_to(db, serial) }

  wording = section.wording_for(serial)
  batch = wording.batch_for(serial)
  prove standing.is_true_of(wording, section.id, db)
  prove standing.is_true_batch(batch, section.id, db)
  prove batch.band.at(serial) == db.status_for(section.id, serial)
  prove standing.are_true_checks(batch.checks, section.id, db, serial)
  Page {
    id: section.id,
    number: section.number,
    former_numbers: section.former_numbers,
    title: wording.title,
    pumps: wording.pumps,
    revision: wording.revision,
    status: batch.band.at(serial),
    objections: objections_for(serial, batch.checks),
    text: db.revision(user, section.id, wording.revision).words.text,
  }
}
