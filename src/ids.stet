// The id of a place, a segment or an elevator. It's sent as one word of a line, so it has no
// spaces.
pub type Id = Text
  where 1 <= it.size <= 32 and is_printable(it), "must be 1 to 32 ASCII characters, with no spaces"

pub fn is_printable(word: Str) -> Bool { word.bytes.all(byte => byte is '!'..='~') }

pub fn is_lowercase_hex(word: Str) -> Bool { word.bytes.all(byte => byte is '0'..='9' | 'a'..='f') }
