// The links that open a wording. Each address says how things stood, so that neither a live update
// nor a reload can change what was opened.
import ../../share/pumps { Pumps, every_pump }

// `revision` is the section's latest.
pub view CheckInLink(
  id: Text,
  revision: Int,
  move_count: Int,
  pumps: Pumps,
  label: Str,
  children: view(),
  ...a,
) {
  <a
    href="/sections/{id}/check?revision={revision}&from={pumps.first}&moves={move_count}"
    aria-label={with_range(label, pumps)}
    ...
  >
    children()
  </a>
}

pub view ReviseLink(id: Text, move_count: Int, pumps: Pumps, label: Str, children: view(), ...a) {
  <a
    href="/sections/{id}/revise?from={pumps.first}&to={pumps.last}&moves={move_count}"
    aria-label={with_range(label, pumps)}
    ...
  >
    children()
  </a>
}

// This tells a section's links apart, if it has several wordings.
fn with_range(label: Str, pumps: Pumps) -> Text {
  if pumps == every_pump { Text(label) } else { "{label}: {pumps.label()}" }
}
