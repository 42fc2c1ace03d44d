// Turns a player's line into a request.
import unicode
import ./names { FamilyName }
import ./refusal { Refusal }

pub type Request = found(FamilyName) | login(FamilyName, key: Text) | help | quit

table Verb | form: Str        | purpose: Str {
  found    | "found NAME"     | "start a family, and get its key"
  login    | "login NAME KEY" | "come back to your family"
  help     | "help"           | "this list"
  quit     | "quit"           | "leave your flock to itself"
}

pub fn help() -> Text {
  rows: List<List<Text>> = Verb.all.map(verb => ["  {verb.form}", verb.purpose])
  "Commands:\n{unicode.format_table(rows, []).trim_end()}"
}

pub fn parse(line: [u8]) -> Request fails Refusal {
  text = line.lower_ascii().utf8_lossy()
  words = text.words().list()
  first = words.first() else fail Refusal.unknown_command
  verb = Verb.from_name(first) else fail Refusal.unknown_command
  match (verb, words[1..]) {
    (:found, [name]) => :found(family_name(name))
    (:login, [name, key]) => :login(family_name(name), key)
    (:help, []) => :help
    (:quit, []) => :quit
    else => fail Refusal.usage(verb.form)
  }
}

fn family_name(word: Str) -> FamilyName { FamilyName.of(word) else fail Refusal.bad_name }
