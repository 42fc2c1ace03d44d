import ../fixtures { noon, wipe_out, world_with }

test "a family can start anew only once it has died out, and then knows nothing" {
  var state = State { world: world_with([]) }, rng = random.new(1)
  login = Login { family: "reed", key: "key" }
  state.found("reed", "key", noon, 1h, edit rng)
  state.world.lore.scout(:delta_alder, state.world.kin("reed")[0], 1)
  expect state.run(login, :anew, noon, edit rng) fails :still_alive

  for family in ["reed", "wild"] { wipe_out(edit state.world, family) }
  expect state.answer(login, :look).contains("`anew`")
  _ = state.run(login, :anew, noon, edit rng)
  expect state.answer(login, :flock(none)).count("knows nothing") == 5
  expect state.world.family("reed").place == :tundra
}

test "starting anew clears a family's order and its credit, and keeps the rest of its record" {
  var state = State { world: world_with([]) }, rng = random.new(1)
  login = Login { family: "reed", key: "key" }
  state.found("reed", "key", noon, 1h, edit rng)
  wipe_out(edit state.world, "reed")
  state.world.date.year = 3
  kept = world.Family { place: :delta, founded: 3, customs: [:teach], sign_ins: 2 }
  state.world.families.put("reed", world.Family {
    ..kept,
    place: :fern,
    order: :rest,
    founded: 1,
    discoveries: 4,
    lessons_given: 5,
  })

  _ = state.run(login, :anew, noon, edit rng)
  last_visit = world.Visit { date: state.world.date, time: noon }
  expect state.world.family("reed") == world.Family { ..kept, is_awaited: true, last_visit }
}

test "what's in a journal makes no difference to what anyone else reads" (query: Query) {
  var state = State { world: world_with([]) }, rng = random.new(1)
  for family in ["reed", "reeds", "re"] { state.found(family, "key", noon, 1h, edit rng) }
  var told = copy state
  for _ in 0..45 {
    told.world.tell("reed", "a private matter")
    told.world.tell_of_guest("reed", "a private visit")
  }

  expect told.answer(Login { family: "reed", key: "key" }, :journal).contains("a private matter")

  viewer: FamilyName? = each(none, some("reeds"), some("re"))
  login = viewer.map(family => Login { family, key: "key" })
  for asked in [query, :journal, :chronicle(true), :flock("reed"), :families] {
    expect reply(() => told.answer(login, asked)) == reply(() => state.answer(login, asked))
  }

  if viewer is some(name) {
    expect told.world.news.unread(name, 0) == state.world.news.unread(name, 0)
  }
}
