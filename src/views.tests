import /test/support/crowd { nth_name }
import ./commands
import ./fixtures { eldest, enter, pass_safely, scouted, world_with }
import ./orders
import ./protocol

test "stretches that meet are shown as one chain" {
  expect chains([:delta_alder, :delta_bittern, :alder_fern, :moon_quill])
    == "Delta-Alder-Fern, Delta-Bittern, Moon-Quill"
}

test "the wild birds know the old way, and newcomers know nothing" {
  world = world_with(["reed"])
  expect flock(world, "wild").count("knows Delta-Bittern-Fern-Knife-Plover-Sedge-Tundra") == 5
  expect flock(world, "reed").count("knows nothing") == 5
  expect flock(world, "moss") fails :no_such_family
}

test "a trace ends at the scout" {
  world = world_with(["reed"])
  text = lineage(world, :fern_knife, none, none)
  expect text.starts_with("Fern-Knife is known to 5 birds (Wild 5).")
  expect text.ends_with("{eldest(world, "wild")}, who scouted it before the chronicle began.")
  expect lineage(world, :moon_quill, none, none).starts_with("No living bird knows")
  expect lineage(world, :fern_knife, "reed", eldest(world, "reed")).contains("doesn't know")
}

test "the chronicle names a stretch's last bird, and then records its loss" {
  var world = world_with([])
  kin = world.kin("wild")
  for bird in kin[..3] { world.lose_bird(bird, "died") }
  expect chronicle(world, false).ends_with("None is down to one last bird.")

  world.lose_bird(kin[3], "died")
  expect chronicle(world, false).cut_text("Down to one last bird:\n").1 is some(list)
    and list.count("{kin[4]}") == 6
  expect lineage(world, :fern_knife, none, none).contains("{kin[0]} (dead), who scouted it")

  world.lose_bird(kin[4], "died")
  text = chronicle(world, false)
  expect text.contains("Fern-Knife is forgotten. {kin[4]} was the last to know it.")
  expect text.ends_with("remember 0 of the 34 stretches.\nNone is down to one last bird.")
}

test "the chronicle says what a retired family leaves forgotten, or down to one bird" {
  var world = world_with(["reed", "moss"])
  (scout, pupil) = (eldest(world, "reed"), world.kin("moss")[4])
  scouted(edit world, scout, [:delta_alder, :delta_cattail])
  _ = world.lore.fly(:delta_cattail, [scout, pupil], 1)

  // It makes no difference how many of the family knew them.
  if each(false, true) {
    for stretch in world.lore.known_to([scout]) {
      _ = world.lore.fly(stretch, world.kin("reed"), 1)
    }
  }

  latest = world.news.latest
  world.retire_birds("reed")
  expect world.news.unread("moss", latest).map(entry => entry.text) == [
    "The Reed family left the flyway.",
    "Delta-Alder is forgotten. The Reed family was the last to know it.",
    "Only {pupil} still remembers Delta-Cattail.",
  ]
  expect chronicle(world, false).cut_text("Down to one last bird:\n").1
    == "  Delta-Cattail  {pupil}  age 0, youngster"
  expect lineage(world, :delta_cattail, "moss", pupil)
    .ends_with("{scout} (dead), who scouted it in year 1.")
  expect lineage(world, :delta_alder, none, none).starts_with("No living bird knows")

  _ = orders.scout(edit world, "moss", eldest(world, "moss").name, :alder)
  pass_safely(edit world)
  expect chronicle(world, false).contains("rediscovered Delta-Alder")
}

test "families get credit for discoveries, and for teaching others" {
  var world = world_with(["reed"])
  _ = orders.follow(edit world, "reed", "wild")
  pass_safely(edit world)
  _ = orders.scout(edit world, "reed", eldest(world, "reed").name, :glimmer)
  pass_safely(edit world)
  expect families(world).lines()[1..].map(line => line.words().list().join(" "))
    == ["Reed 1 5 Bittern 2 1 0 deciding", "Wild 1 5 Fern 6 0 2 unattended"]
  expect stretches(world, "reed").count("only other flocks know it") == 5
}

test "a newcomer is shown what to type" {
  world = world_with(["reed"])
  expect look(world, "reed")
    .ends_with("You could: follow wild | scout {eldest(world, "reed").name} bittern | rest")
}

test "an arrived player is told of others who are crossing, only if nothing else holds up the day" {
  var world = world_with(["reed", "moss"])
  world.edit_family("reed", family => { family.place = :tundra })
  if each(false, true) { _ = orders.rest(edit world, "reed") }
  pass_safely(edit world)
  expect not look(world, "reed").contains("still crossing")  // Moss isn't playing.

  world.note_visit("moss", Moment.epoch())
  expect look(world, "reed").contains("still crossing")
  expect not look(world, "moss").contains("still crossing")

  match each("moss signs in", "moss rests", "reed rests") {
    "moss signs in" => dusk.await_player(edit world, "moss")
    "moss rests" => _ = orders.rest(edit world, "moss")
    else => _ = orders.rest(edit world, "reed")
  }

  expect not look(world, "reed").contains("still crossing")
}

test "the view says whom a flock is following across, in place of what it would do by itself" {
  var world = world_with(["reed"])
  _ = orders.follow_across(edit world, "reed", "wild")
  for _ in 0..each(0, 2) { pass_safely(edit world, present: ["reed"]) }
  expect look(world, "reed").ends_with("Your flock is following Wild across.")
  expect not look(world, "reed").contains(each("to itself", "stay"))
  expect families(world).contains("behind Wild")

  _ = orders.follow(edit world, "reed", "wild")
  expect look(world, "reed").contains("to itself") and not look(world, "reed").contains("across")
}

fn row_of_reed(world: World) -> Text {
  families(world).lines().first_where(row => row.starts_with("Reed")) else panic("Reed has no row")
}

test "a scouting flight shows in the list of families, and then in the view of the next day" {
  var world = world_with(["reed"])
  scout = capitalized(eldest(world, "reed").name)
  enter(edit world, "reed", "scout {scout} alder")
  expect row_of_reed(world).ends_with("scouting Alder")

  pass_safely(edit world)
  view = look(world, "reed")
  expect view.contains("of your flock, only {scout} knows it")
  expect view.contains("Left to itself it will fly to Alder, and be stuck there.")
  enter(edit world, "reed", "fly")
  expect row_of_reed(world).ends_with("to Alder")
}

test "a view names eight neighbors, and the chronicle has 15 entries unless it's asked for all" {
  crowd = List.filled_by(20, nth_name)
  world = world_with(crowd.map(name => name[..]))
  expect look(world, "aa")
    .contains("Here too: Ab, Ac, Ad, Ae, Af, Ag, Ah, Ai and 12 more of the families.")

  (line, expected) = each(("chronicle", crowd[5..]), ("chronicle all", crowd[..]))
  :query(query) = protocol.parse(line) else panic("that isn't a query")
  foundings = commands.answer(world, "aa", query)
    .lines()
    .filter_map(entry => entry.strip_suffix(" family joined the flyway.")?.words().last())
  expect foundings.join(" ").lower_ascii() == expected.join(" ")
}
