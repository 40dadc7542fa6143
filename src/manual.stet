// One pump's own manual: the words that each section has for it.
import server/backend { User }
import ../share/bands { Serial }
import ../share/standings { Standing }
import ./standing { Report }
import ./state { State }

pub data Page { section: Standing, text: Text }

// `retired` has the same warnings as the pump's report.
pub data Manual { pages: List<Page>, retired: List<Standing> }

export query for_pump(user: User, db: State, serial: Serial) -> Manual {
  Report { sections, retired } = standing.report(user, db, serial)
  Manual { pages: sections.map(section => page_for(user, db, section, serial)), retired }
}

fn page_for(user: User, db: State, section: Standing, serial: Serial) -> Page {
  revision = section.wording_for(serial).revision
  Page { section, text: db.revision(user, section.id, revision).wording.text }
}
