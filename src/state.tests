import ./fixtures { can_save, eldest, pass_safely, save, world_with }
import ./loans

fn State.wipe_out(edit self, family: Str) {
  for bird in @world.kin(family) { @world.lose_bird(bird, "died") }
}

test "a family can start anew only once it has died out, and then knows nothing" {
  var state = State { world: world_with([]) }, rng = random.new(1)
  login = Login { family: "reed", key: "key" }
  state.found("reed", "key", edit rng)
  state.world.lore.scout(:delta_alder, state.world.kin("reed")[0], 1)
  expect state.run(login, :anew, edit rng) fails :still_alive

  for family in ["reed", "wild"] { state.wipe_out(family) }
  expect state.answer(login, :look).contains("`anew`")
  _ = state.run(login, :anew, edit rng)
  expect state.answer(login, :flock(none)).count("knows nothing") == 5
  expect state.world.family("reed").place == :tundra
}

test "a full world gives a dead family's place to a newcomer, and its old key stops working" {
  var state = State { world: world_with([]) }, rng = random.new(1)
  state.found("reed", "old", edit rng)
  for i in 1..max_players {
    name = "{Char(u8(97 + i / 26))}{Char(u8(97 + i % 26))}"
    state.accounts.insert(name, Account { key_hash: "" })
    state.world.families.insert(name, world.Family { place: :delta, founded: 1, is_awaited: true })
  }

  state.world.edit_family("reed", family => { family.is_awaited = false })
  expect state.found("moss", "key", edit rng) fails :world_full
  state.wipe_out("reed")
  state.found("moss", "key", edit rng)
  stale = Login { family: "reed", key: "old" }
  expect state.answer(stale, :look) fails :wrong_key

  state.world.edit_family("ab", family => { family.is_awaited = false })
  state.found("reed", "new", edit rng)
  expect state.run(stale, :rest, edit rng) fails :wrong_key
  expect state.answer(Login { family: "reed", key: "new" }, :journal)
    .contains("Nothing has happened")
}

// Whether the rules allow an edit to a new world. The game itself never breaks them.
fn is_allowed(make_edit: fn(edit World)) -> Bool { can_save(world_with(["reed"]), make_edit) }

test "an unattended flight over an unknown stretch can't be saved" {
  expect is_allowed(world => world.edit_family("wild", family => { family.place = :bittern }))
  expect not is_allowed(world => world.edit_family("reed", family => { family.place = :bittern }))
  expect not is_allowed(world => world.edit_family("wild", family => { family.place = :fern }))
}

test "a death that leaves knowledge behind can't be saved" {
  expect is_allowed(world => world.lose_bird(world.kin("wild")[0], "died"))
  expect not is_allowed(world => {
    lore = copy world.lore
    world.lose_bird(world.kin("wild")[0], "died")
    world.lore = lore
  })
}

// The last day of a spring. Reed's own birds are all lent to the wild flock, which has reached the
// Tundra, and Reed's flock at the Delta is just a bird on loan from Moss.
fn world_with_reed_away() -> World {
  var world = world_with(["moss", "reed"])
  world.date.year = 4
  _ = loans.lend(edit world, "moss", eldest(world, "moss").name, "reed")
  for bird in world.kin("reed") { _ = loans.lend(edit world, "reed", bird.name, "wild") }
  for _ in 1..14 { pass_safely(edit world) }
  world
}

test "a day can be saved on which a family's last guest leaves, and it starts again elsewhere" {
  var world = world_with_reed_away()
  expect save(edit world, after => pass_safely(edit after))
  expect world.family("reed").place == :tundra and world.flock("reed") == world.kin("reed")
}

test "starting again is no way to carry a flock over stretches that it doesn't know" {
  var world = world_with_reed_away()
  guest = world.flock("reed")[0]
  expect not can_save(world, after => after.edit_family("reed", it => { it.place = :tundra }))

  // Moss has no bird away with another flock, once this one has come home.
  world.move_bird(guest.id, "moss")
  expect not can_save(world, after => {
    for bird in after.flock("moss") { after.lose_bird(bird, "died") }
    after.edit_family("moss", it => { it.place = :tundra })
  })

  // Nor does any family start again before the season's last day.
  world.move_bird(guest.id, "reed")
  world.date.day = 13
  expect not can_save(world, after => {
    after.move_bird(guest.id, "moss")
    after.edit_family("reed", it => { it.place = :tundra })
  })
}

test "what's in a journal makes no difference to what anyone else reads" (query: Query) {
  var state = State { world: world_with([]) }, rng = random.new(1)
  for family in ["reed", "reeds", "re"] { state.found(family, "key", edit rng) }
  var told = copy state
  for _ in 0..45 { told.world.tell("reed", "a private matter") }
  expect told.answer(Login { family: "reed", key: "key" }, :journal).contains("a private matter")

  viewer: FamilyName? = each(none, some("reeds"), some("re"))
  login = viewer.map(family => Login { family, key: "key" })
  for asked in [query, :journal, :chronicle(true), :flock("reed"), :families] {
    expect reply(() => told.answer(login, asked)) == reply(() => state.answer(login, asked))
  }

  if viewer is some(name) {
    expect told.world.news.unread(name, 0) == state.world.news.unread(name, 0)
  }
}
