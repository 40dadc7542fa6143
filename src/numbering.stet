// Which numbers a part or a section may be given. numbers.stet says when two count as the same.
part of state

// A part can always keep the number that it has, even if an earlier release saved a twin.
pub fn State.is_part_number_taken(self, id: Str, code: Str) -> Bool {
  is_new_number(@parts.get(id)?.code, code) and @another_part_has(id, number_key(code))
}

fn State.another_part_has(self, id: Str, key: Text) -> Bool {
  claim result == any other: Text {
    other != id and @parts.row(other) is some(it) and number_key(it.code) == key
  }

  @parts.all_with_key(it => it.number_key, key).keys().any(other => other != id)
}

pub fn State.may_number_part(self, id: Str, code: Str) -> Bool {
  part = @parts.get(id) else return true
  unicode.name_key(part.code) == unicode.name_key(code) or not @is_part_in_use(id)
}

fn State.is_part_in_use(self, part_id: Str) -> Bool {
  claim result
    == ((any number: Int { @changes.row(number) is some(it) and it.part_id == part_id })
      or any key: (Text, Int) {
        @revisions.row(key) is some(it) and it.words.part_ids.has(part_id)
      })

  for row in @changes.all() {
    if row.read(it => it.part_id == part_id) { return true }
  }

  for row in @revisions.all() {
    if row.read(it => it.words.part_ids.has(part_id)) { return true }
  }

  false
}

pub fn State.is_section_number_taken(self, id: Str, number: Str) -> Bool {
  is_new_number(@sections.get(id)?.number, number) and @another_section_has(id, number_key(number))
}

fn State.another_section_has(self, id: Str, key: Text) -> Bool {
  claim result == any other: Text {
    other != id and @sections.row(other) is some(it) and number_key(it.number) == key
  }

  @sections.all_with_key(it => it.number_key, key).keys().any(other => other != id)
}
