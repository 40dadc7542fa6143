// The links that open a wording. Each address says how things stood, so that neither a live update
// nor a reload can change what was opened.
import ../../share/opened { Version }
import ../../share/pumps { Pumps, every_pump }

pub view CheckInLink(id: Text, version: Version, pumps: Pumps, label: Str, children: view(), ...a) {
  <a
    href="/sections/{id}/check?revision={version.revision}&from={pumps.first}&moves={version.move_count}"
    aria-label={with_range(label, pumps)}
    ...
  >
    children()
  </a>
}

pub view ReviseLink(id: Text, version: Version, pumps: Pumps, label: Str, children: view(), ...a) {
  <a
    href="/sections/{id}/revise?from={pumps.first}&to={pumps.last}&moves={version.move_count}"
    aria-label={with_range(label, pumps)}
    ...
  >
    children()
  </a>
}

// This tells a section's links apart, if it has several wordings.
fn with_range(label: Str, pumps: Pumps) -> Text {
  if pumps == every_pump { Text(label) } else { "{label}: {pumps.label()}" }
}
