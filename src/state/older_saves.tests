import ../fixtures { noon, world_with }
import ../orders

test "an older save's families count from when it's first opened, and its rests end no day" {
  var state = State { world: world_with(["moss", "reed"]) }
  for name in ["moss", "reed"] { state.accounts.insert(name, Account { key_hash: "" }) }
  state.world.families.put("moss", world.Family { place: :delta, founded: 1 })
  state.world.families.put("reed", world.Family { place: :tundra, order: :rest, founded: 1 })

  state.adopt_older_save(noon)
  expect state.world.family("moss").last_visit == world.Visit { date: calendar.Date {}, time: noon }
  expect state.world.family("wild").last_visit is none
  expect not dusk.are_all_in(state.world)

  _ = orders.rest(edit state.world, "reed")
  families = state.world.families.all().to_list()
  state.adopt_older_save(noon + 1h)
  expect state.world.families.all().to_list() == families
}
