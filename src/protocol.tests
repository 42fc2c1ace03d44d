test "case and spacing don't matter" { expect parse("  FOUND \t Reed ") == :found("reed") }

test "a bad line says what's wrong with it" {
  expect parse("dance") fails :unknown_command
  expect parse("found") fails :usage("found NAME")
  expect parse("found {each("x", "r2d2", "grü", "abcdefghijklmnopq")}") fails :bad_name
}

test "no line makes the parser panic" (verb: Verb, rest: List<u8>) {
  _ = parse(concat([verb.name, " ", rest])) catch _ { return }
}

test "a stretch is named by its ends, in either order" {
  expect parse(each("trace Fern-Knife", "trace k f")) == :query(:trace(:fern_knife, none))
  expect parse("trace delta tundra") fails :no_stretch(:delta, :tundra)
  expect parse("trace delta zoo") fails :no_such_place
}
