import ../fixtures { noon, wipe_out, world_with }

test "a family can start anew only once it has died out, and then knows nothing" {
  var state = State { world: world_with([]) }, rng = random.new(1)
  login = Login { family: "reed", key: "key" }
  state.found("reed", "key", noon, 1h, edit rng)
  state.world.lore.scout(:delta_alder, state.world.kin("reed")[0], 1)
  expect state.run(login, :anew, noon, edit rng) fails :still_alive

  for family in ["reed", "wild"] { wipe_out(edit state.world, family) }
  expect state.answer(login, :look).contains("`anew`")
  _ = state.run(login, :anew, noon, edit rng)
  expect state.answer(login, :flock(none)).count("knows nothing") == 5
  expect state.world.family("reed").place == :tundra
}

test "what's in a journal makes no difference to what anyone else reads" (query: Query) {
  var state = State { world: world_with([]) }, rng = random.new(1)
  for family in ["reed", "reeds", "re"] { state.found(family, "key", noon, 1h, edit rng) }
  var told = copy state
  for _ in 0..45 {
    told.world.tell("reed", "a private matter")
    told.world.tell_of_guest("reed", "a private visit")
  }

  expect told.answer(Login { family: "reed", key: "key" }, :journal).contains("a private matter")

  viewer: FamilyName? = each(none, some("reeds"), some("re"))
  login = viewer.map(family => Login { family, key: "key" })
  for asked in [query, :journal, :chronicle(true), :flock("reed"), :families] {
    expect reply(() => told.answer(login, asked)) == reply(() => state.answer(login, asked))
  }

  if viewer is some(name) {
    expect told.world.news.unread(name, 0) == state.world.news.unread(name, 0)
  }
}
