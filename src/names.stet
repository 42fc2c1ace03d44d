// Names are kept in lower case, so that players can type them either way.

pub type FamilyName = Text where 2 <= it.size <= 16 and it.bytes.all(c => c is 'a'..='z')

pub fn capitalized(name: Str) -> Text {
  initial = name.first_bytes(1)
  "{initial.upper_ascii()}{name.trim_prefix(initial)}"
}

expect capitalized("reed") == "Reed"
