// One pump's own manual: the words that each section has for it.
import server/backend { User }
import ../share/bands { Serial, Status }
import ../share/checks { Check, objections_for }
import ../share/pumps { Pumps }
import ../share/standings { Standing }
import ./standing
import ./state { State }

pub data Page {
  key id: Text,
  number: Text,
  former_numbers: List<Text>,
  title: Text,
  pumps: Pumps,
  revision: Int,
  status: Status,
  objections: List<Check>,
  text: Text,
}

// `retired` has the same warnings as the pump's report.
pub data Manual { pages: List<Page>, retired: List<Standing> }

export query for_pump(user: User, db: State, serial: Serial) -> Manual {
  report = standing.report(user, db, serial)
  pages = report.sections.map(section => page_for(user, db, section, serial))
  Manual { pages, retired: take report.retired }
}

fn page_for(user: User, db: State, section: Standing, serial: Serial) -> Page {
  wording = section.wording_for(serial)
  Page {
    id: section.id,
    number: section.number,
    former_numbers: section.former_numbers,
    title: wording.title,
    pumps: wording.pumps,
    revision: wording.revision,
    status: wording.band.at(serial),
    objections: objections_for(serial, wording.checks),
    text: db.revision(user, section.id, wording.revision).wording.text,
  }
}
