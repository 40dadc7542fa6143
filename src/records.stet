// The rows that the server saves. A form shows the message that follows each `where`.

pub type UserName = Text
  where not it.is_blank() and it.char_count() <= 100, "Enter a name of up to 100 characters."

// ## Parts

pub type PartCode = Text
  where not it.is_blank() and it.char_count() <= 30, "Enter a part number of up to 30 characters."

pub type PartName = Text
  where not it.is_blank() and it.char_count() <= 80, "Name the part, in up to 80 characters."

pub data Part { code: PartCode, name: PartName }
