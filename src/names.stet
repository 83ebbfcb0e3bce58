// The names that people choose.

// Ids appear in paths, and have just one spelling, so that "Nassau" isn't a second station.
fn is_slug(text: Str) -> Bool {
  1 <= text.size <= 64 and text.bytes.all(byte => byte is 'a'..='z' | '0'..='9' | '-')
}

pub type CustomerId = Text where is_slug(it), "must be 1 to 64 lower-case letters, digits or dashes"
pub type StationId = Text where is_slug(it), "must be 1 to 64 lower-case letters, digits or dashes"

// A name or a reason, for people to read.
pub type Label = Text where not it.is_blank() and it.size <= 500, "must be 1 to 500 bytes of text"
