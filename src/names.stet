// The names of branches, packets, runs and forms. They have no capitals, so that each has only one
// spelling, and none of the characters that separate the parts of a request.
pub type Name = Text where is_name(it)

fn is_name(text: Str) -> Bool {
  1 <= text.size <= 64 and text.bytes.all(c => c is 'a'..='z' | '0'..='9' | '-' | '_' | '.')
}
