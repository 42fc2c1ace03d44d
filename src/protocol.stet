// Turns a player's line into a request.
import ./names { FamilyName }
import ./refusal { Refusal }

pub type Request = | found(FamilyName)

table Verb | form: Str    | purpose: Str {
  found    | "found NAME" | "start a family, and get its key"
}

pub fn parse(line: [u8]) -> Request fails Refusal {
  text = line.lower_ascii().utf8_lossy()
  words = text.words().list()
  first = words.first() else fail Refusal.unknown_command
  verb = Verb.from_name(first) else fail Refusal.unknown_command
  match (verb, words[1..]) {
    (:found, [name]) => :found(family_name(name))
    else => fail Refusal.usage(verb.form)
  }
}

fn family_name(word: Str) -> FamilyName { FamilyName.of(word) else fail Refusal.bad_name }
