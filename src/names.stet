// Names are kept in lower case, so that players can type them either way.

pub type FamilyName = Text where 2 <= it.size <= 16 and it.bytes.all(c => c is 'a'..='z')

pub fn capitalized(name: Str) -> Text {
  initial = name.first_bytes(1)
  "{initial.upper_ascii()}{name.trim_prefix(initial)}"
}

expect capitalized("reed") == "Reed"

pub fn listed(names: [Text]) -> Text {
  if names.size < 2 { return names.join("") }
  "{names[..names.size - 1].join(", ")} and {names[names.size - 1]}"
}

expect listed(["Ash"]) == "Ash"
expect listed(["Ash", "Ivy", "Oat"]) == "Ash, Ivy and Oat"
