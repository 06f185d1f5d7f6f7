// The name of a junction, a station or a person. None of its characters mean anything else in the
// protocol, so it's never quoted.
pub type Name = Text where is_name(it)

pub const description: Literal = "a name of up to 40 lower-case letters, digits and hyphens"

pub fn is_name(text: Str) -> Bool {
  1 <= text.size <= 40 and text.bytes.all(byte => byte is 'a'..='z' | '0'..='9' | '-')
}
