// Turns a player's line into a request.
import unicode
import ./customs { Custom }
import ./land { Place, Stretch }
import ./names { FamilyName }
import ./refusal { Refusal }

pub type Request =
  | found(FamilyName)
  | login(FamilyName, key: Text)
  | query(Query)
  | command(Command)
  | help
  | quit

pub type Query =
  | look
  | journal
  | map
  | stretches
  | families
  | customs
  | chronicle(in_full: Bool)
  | flock(FamilyName?)
  | trace(Stretch, bird: Text?)

pub type Command =
  | fly(Place?)
  | follow(FamilyName)
  | follow_across(FamilyName)
  | scout(bird: Text, Place)
  | rest
  | lend(bird: Text, FamilyName)
  | custom(Custom, is_on: Bool)
  | anew

table Verb  | form: Str                  | purpose: Str {
  found     | "found NAME"               | "start a family, and get its key"
  login     | "login NAME KEY"           | "come back to your family"
  fly       | "fly [PLACE]"              | "today: fly a stretch that one of your flock knows"
  follow    | "follow FAMILY [across]"   | "today, or all the way: fly behind a flock that is here"
  scout     | "scout BIRD PLACE"         | "today: risk a grown bird to learn a stretch"
  rest      | "rest"                     | "today: stay where you are"
  lend      | "lend BIRD FAMILY"         | "send another flock a leader for this crossing"
  custom    | "custom [NAME on|off]"     | "list or set your customs: shelter, teach and guide"
  anew      | "anew"                     | "start again, if your family has died out"
  look      | "look"                     | "where your flock is, and the ways from there"
  map       | "map"                      | "the whole flyway"
  stretches | "stretches"                | "each stretch's danger, and who knows it"
  families  | "families"                 | "where everyone is, and what they're doing"
  journal   | "journal"                  | "what has happened to your family lately"
  flock     | "flock [FAMILY]"           | "each bird, and what it knows"
  trace     | "trace PLACE PLACE [BIRD]" | "a stretch's teachers, back to its scout"
  chronicle | "chronicle [all]"          | "history, and what is down to one last bird"
  help      | "help"                     | "this list"
  quit      | "quit"                     | "leave your flock to itself"
}

const advice = """
  Reach the Tundra each spring to raise chicks, and the Delta each autumn.
  Your flock can fly a stretch if one of its birds knows it, or behind a flock
  that does. Only youngsters learn by following. Grown birds have to scout.
  Give one order each day, or your flock will go by what it remembers.
  Customs say how it goes while you're away, and whether it helps others.
  A place's first letter is enough, as in `fly b`.
  """

pub fn help() -> Text {
  rows: List<List<Text>> = Verb.all.map(verb => ["  {verb.form}", verb.purpose])
  "{advice}\nCommands:\n{unicode.format_table(rows, []).trim_end()}"
}

pub fn parse(line: [u8]) -> Request fails Refusal {
  text = line.lower_ascii().utf8_lossy().replace("-", " ")  // Stretches are shown as Fern-Knife.
  words = text.words().list()
  first = words.first() else fail Refusal.unknown_command
  verb = Verb.from_name(first) else fail Refusal.unknown_command
  match (verb, words[1..]) {
    (:found, [name]) => :found(family_name(name))
    (:login, [name, key]) => :login(family_name(name), key)
    (:fly, []) => :command(:fly(none))
    (:fly, [to]) => :command(:fly(place(to)))
    (:follow, [name]) => :command(:follow(family_name(name)))
    (:follow, [name, "across"]) => :command(:follow_across(family_name(name)))
    (:scout, [bird, to]) => :command(:scout(bird, place(to)))
    (:rest, []) => :command(:rest)
    (:lend, [bird, name]) => :command(:lend(bird, family_name(name)))
    (:custom, []) => :query(:customs)
    (:custom, [name, "on"]) => :command(:custom(custom(name), true))
    (:custom, [name, "off"]) => :command(:custom(custom(name), false))
    (:anew, []) => :command(:anew)
    (:look, []) => :query(:look)
    (:map, []) => :query(:map)
    (:stretches, []) => :query(:stretches)
    (:families, []) => :query(:families)
    (:journal, []) => :query(:journal)
    (:flock, []) => :query(:flock(none))
    (:flock, [name]) => :query(:flock(family_name(name)))
    (:trace, [from, to]) => :query(:trace(stretch(from, to), none))
    (:trace, [from, to, bird]) => :query(:trace(stretch(from, to), bird))
    (:chronicle, []) => :query(:chronicle(false))
    (:chronicle, ["all"]) => :query(:chronicle(true))
    (:help, []) => :help
    (:quit, []) => :quit
    else => fail Refusal.usage(verb.form)
  }
}

fn family_name(word: Str) -> FamilyName { FamilyName.of(word) else fail Refusal.bad_name }

fn custom(word: Str) -> Custom { Custom.from_name(word) else fail Refusal.no_such_custom }

// Any start of a name will do, since no two places have the same first letter.
fn place(word: Str) -> Place {
  Place.all.first_where(it => it.name.starts_with(word)) else fail Refusal.no_such_place
}

fn stretch(from: Str, to: Str) -> Stretch {
  (start, end) = (place(from), place(to))
  land.leg_between(start, end)?.stretch else fail Refusal.no_stretch(start, end)
}
