// Parts may share a name, as a pump's seals and O-rings do, so a name is never shown by itself.
pub fn part_label(name: Str, code: Str) -> Text { "{name} ({code})" }
