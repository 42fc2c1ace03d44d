import ./fixtures { world_with }

fn State.wipe_out(edit self, family: Str) {
  for bird in @world.kin(family) { @world.lose_bird(bird, "died") }
}

test "a family can start anew only once it has died out, and then knows nothing" {
  var state = State { world: world_with([]) }, rng = random.new(1)
  login = Login { family: "reed", key: "key" }
  state.found("reed", "key", edit rng)
  state.world.lore.scout(:delta_alder, state.world.kin("reed")[0], 1)
  expect state.run(login, :anew, edit rng) fails :still_alive

  for family in ["reed", "wild"] { state.wipe_out(family) }
  expect state.answer(login, :look).contains("`anew`")
  _ = state.run(login, :anew, edit rng)
  expect state.answer(login, :flock(none)).count("knows nothing") == 5
  expect state.world.family("reed").place == :tundra
}

test "a full world gives a dead family's place to a newcomer, and its old key stops working" {
  var state = State { world: world_with([]) }, rng = random.new(1)
  state.found("reed", "old", edit rng)
  for i in 1..max_players {
    name = "{Char(u8(97 + i / 26))}{Char(u8(97 + i % 26))}"
    state.accounts.insert(name, Account { key_hash: "" })
    state.world.families.insert(name, world.Family { place: :delta, founded: 1, is_awaited: true })
  }

  state.world.edit_family("reed", family => { family.is_awaited = false })
  expect state.found("moss", "key", edit rng) fails :world_full
  state.wipe_out("reed")
  state.found("moss", "key", edit rng)
  stale = Login { family: "reed", key: "old" }
  expect state.answer(stale, :look) fails :wrong_key

  state.world.edit_family("ab", family => { family.is_awaited = false })
  state.found("reed", "new", edit rng)
  expect state.run(stale, :rest, edit rng) fails :wrong_key
  expect state.answer(Login { family: "reed", key: "new" }, :journal)
    .contains("Nothing has happened")
}

// Whether the rules allow an edit to a new world. The game itself never breaks them.
fn is_allowed(make_edit: fn(edit World)) -> Bool {
  before = State { world: world_with(["reed"]) }
  var after = copy before, tx = saved_state.fake_tx("", Moment.epoch())
  make_edit(edit after.world)
  saved_state.run_rules(before, after, edit tx)
  tx.broken_rule is none
}

test "an unattended flight over an unknown stretch can't be saved" {
  expect is_allowed(world => world.edit_family("wild", family => { family.place = :bittern }))
  expect not is_allowed(world => world.edit_family("reed", family => { family.place = :bittern }))
  expect not is_allowed(world => world.edit_family("wild", family => { family.place = :fern }))
}

test "a death that leaves knowledge behind can't be saved" {
  expect is_allowed(world => world.lose_bird(world.kin("wild")[0], "died"))
  expect not is_allowed(world => {
    lore = copy world.lore
    world.lose_bird(world.kin("wild")[0], "died")
    world.lore = lore
  })
}
