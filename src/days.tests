// Erratic players live through generations, while a witness holds each day to the rules in
// NOTES.md. It keeps its own account of who knows what, from nothing but where each bird went.
import /test/support/crowd { nth_name }
import ./birds { Bird, BirdId }
import ./commands
import ./customs { Custom }
import ./fixtures { keep, save, scouted, world_with }
import ./land { Stretch }
import ./protocol { Command }
import ./troubles { Trouble }
import ./views
import ./world { Family }

const players: List<FamilyName> = ["fen", "moss", "reed"]

// For each bird and stretch that it knows: that bird, its teacher, and so on back to the scout.
type Witness { lines: Map<(BirdId, Stretch), List<BirdId>> = Map() }

fn Witness.of_new_world(world: World) -> Witness {
  var witness = Witness {}
  scout = world.kin("wild")[0]
  for stretch in world.lore.known_to([scout]) {
    for bird in world.kin("wild") {
      witness.lines[(bird.id, stretch)] = if bird == scout {
        [scout.id]
      } else {
        [bird.id, scout.id]
      }
    }
  }

  witness
}

fn Witness.watch_day(edit self, dawn: World, dusk: World, present: Set<FamilyName>) {
  known = copy @lines
  everyone = dawn.birds.all().values()
  for (name, family) in dawn.families.all().to_list() {
    flock = everyone.filter(bird => bird.flock == name)
    if family.order is some(:scout(id, leg)) and flock.any(bird => bird.id == id) {
      @lines[(id, leg.stretch)] = [id]
    }

    (from, to) = trip(dawn, dusk, name)
    if from == to { continue }
    expect not dawn.troubles.any(trouble => trouble.place == to and trouble.is_closed)
    stretch = Stretch.all.first_where(it => [(from, to), (to, from)].has((it.south, it.north)))
      else panic("a flock jumped")
    is_led = family.order is some(:follow(_) | :follow_across(_))
      or (family.order is some(:keep_following(_)) and present.has(name))
    if not is_led { expect flock.any(bird => known.has((bird.id, stretch))) }
    if family.order is some(:follow(leader) | :follow_across(leader) | :keep_following(leader)) {
      expect trip(dawn, dusk, leader) == (from, to)
    }

    guides = everyone.filter(
      it => known.has((it.id, stretch)) and trip(dawn, dusk, it.flock) == (from, to)
    )
    elder = guides.sorted_by(it => (it.hatched, it.flock[..])).first() else panic("nobody led")
    for bird in flock {
      if dawn.date.year - bird.hatched < 3
          and elder.hatched < bird.hatched
          and not known.has((bird.id, stretch)) {
        @lines[(bird.id, stretch)] = [bird.id] + known[(elder.id, stretch)]
      }
    }
  }
}

// Once the flocks have landed, a bird moves only to go home, by open stretches that it knows. When
// the season turns, it stays away only if its family has a flock somewhere that it can't reach.
fn Witness.watch_homecomings(self, landed: World, turned: World) {
  for bird in landed.birds.all().values() {
    flock = turned.birds.get(bird.id)?.flock else continue
    home = turned.family(bird.family).place
    if flock != bird.flock {
      expect flock == bird.family and @reach(landed, bird).has(home)
    } else {
      expect turned.family(flock).place == landed.family(flock).place
    }

    if flock != bird.family and turned.date.day == 1 {
      expect not turned.flock(bird.family).is_empty() and not @reach(landed, bird).has(home)
    }
  }
}

// At dawn a bird moves only if its family keeps `guide`, by open stretches that it knows, and its
// flock still knows all that it did.
fn Witness.watch_guides(self, night: World, dawn: World) {
  expect dawn.birds.all().keys() == night.birds.all().keys()
  for (name, family) in night.families.all().to_list() {
    expect dawn.family(name).place == family.place
  }

  for bird in night.birds.all().values() {
    flock = dawn.bird(bird.id).flock
    if flock == bird.flock { continue }
    expect bird.flock == bird.family and night.family(bird.family).customs.has(:guide)
    expect @reach(night, bird).has(dawn.family(flock).place)
    for stretch in Stretch.all.filter(it => @lines.has((bird.id, it))) {
      expect dawn.flock(bird.family).any(other => @lines.has((other.id, stretch)))
    }
  }
}

// The places that a bird could get to alone.
fn Witness.reach(self, world: World, bird: Bird) -> List<land.Place> {
  var reach: List<land.Place> = [world.family(bird.flock).place]
  known = Stretch.all.filter(stretch => @lines.has((bird.id, stretch)))
  for _ in known {
    for stretch in known {
      for (from, to) in [(stretch.south, stretch.north), (stretch.north, stretch.south)] {
        is_closed = world.troubles.any(trouble => trouble.place == to and trouble.is_closed)
        if reach.has(from) and not is_closed { reach.push_unique(to) }
      }
    }
  }

  reach
}

fn trip(dawn: World, dusk: World, flock: Str) -> (land.Place, land.Place) {
  (dawn.family(flock).place, dusk.family(flock).place)
}

fn Witness.compare(edit self, world: World) {
  @lines.retain((key, _) => world.birds.has(key.0))
  last_birds = Text(views.chronicle(world, false).cut_text("Down to one last bird:").1 else "")
  for stretch in Stretch.all {
    way = world.lore.tradition(stretch)
    knowers = @lines.keys().filter(key => key.1 == stretch).map(key => key.0)
    expect way.knowers == Set.of(knowers)
    for id in knowers {
      expect way.lineage(id).map(lesson => lesson.bird.id) == @lines[(id, stretch)]
    }

    // No lesson is kept that nothing traces back through.
    expect Set.of(way.lessons.keys()) == Set.of(knowers.flat_map(id => @lines[(id, stretch)]))

    listing = last_birds.lines().first_where(line => line.contains("{stretch}"))
    expect (listing is not none) == (knowers.size == 1)
    if listing is some(line) { expect line.contains("{world.bird(knowers[0])}") }
  }
}

fn whim(world: World, name: Str, edit rng: random.Rng) -> Command {
  bird = rng.choice(world.kin(name)) else return :anew
  leg = rng.choice(land.legs_from(world.family(name).place)) else panic("a place has no stretch")
  other = rng.choice(players + ["wild"]) else panic("there are no players")
  match rng.below(12) {
    0 => :scout(bird.name, leg.to)
    1 => :lend(bird.name, other)
    2 => :fly(leg.to)
    3 => :rest
    4..=6 => :fly(none)
    else => :follow(other)
  }
}

fn obey(edit world: World, name: Str, command: Command, edit rng: random.Rng) {
  expect save(edit world, draft => {
    _ = commands.run(edit draft, name, command, edit rng) catch _ { return }
  })
}

fn Witness.end_day(edit self, edit world: World, present: Set<FamilyName>, edit rng: random.Rng) {
  // At the season's turn a family can start again elsewhere, which isn't a flight, and at dawn
  // birds are lent. So the witness watches the same day with the same luck, and stops it sooner.
  var dusk = copy world, dusk_luck = copy rng
  flights.fly_all(edit dusk, present, edit dusk_luck)
  scouting.send_all(edit dusk, edit dusk_luck)
  @watch_day(world, dusk, present)

  var night = copy world, night_luck = copy rng
  pass_until_dawn(edit night, present, edit night_luck)
  @watch_homecomings(dusk, night)

  expect save(edit world, draft => pass(edit draft, present, edit rng))
  @watch_guides(night, world)
  @compare(world)
}

test "the rules hold for twenty years, and each change can be saved" {
  set_time_limit(120s)
  play_twenty_years(each(0..6), with_customs: false)
}

test "the rules hold for twenty years of changing customs, and each change can be saved" {
  set_time_limit(120s)
  play_twenty_years(each(0..4), with_customs: true)
}

test "the rules hold for twenty years of following across, as players come and go" {
  set_time_limit(120s)
  play_twenty_years(each(0..4), with_customs: true, with_across: true)
}

fn play_twenty_years(seed: Int, with_customs: Bool, with_across: Bool = false) {
  var world = world_with(["fen", "moss", "reed"]), rng = random.new(seed)
  var witness = Witness.of_new_world(world)
  while world.date.year <= 20 {
    if with_customs {
      setting = Command.custom(Custom.all[rng.below(3)], rng.below(4) > 0)
      obey(edit world, players[rng.below(players.size)], setting, edit rng)
    }

    for _ in 0..rng.below(6) {
      name = players[rng.below(players.size)]
      command: Command = match whim(world, name, edit rng) {
        :follow(leader) if with_across => :follow_across(leader)
        other => other
      }

      obey(edit world, name, command, edit rng)
    }

    present = players.filter(_ => with_across and rng.below(2) == 0)
    witness.end_day(edit world, Set.of(present), edit rng)
    for name in players { _ = views.look(world, name) + views.flock(world, name) }
  }
}

// Erratic players seldom lend a whole flock. These do, so that flocks are scattered, and empty as
// their guests die or go home.
test "the rules hold through a year of reckless lending, and each change can be saved" (seed: Int) {
  set_time_limit(120s)
  lend_recklessly(seed, each(0, 15, 80), [])
}

test "the rules hold through a year of reckless lending with every custom" (seed: Int) {
  set_time_limit(120s)
  lend_recklessly(seed, each(50, 80), Custom.all)
}

fn lend_recklessly(seed: Int, percent_known: Int, kept: [Custom]) {
  var world = world_with(["fen", "moss", "reed"]), rng = random.new(seed)
  var witness = Witness.of_new_world(world)
  world.date.year = 4  // Every bird is grown.
  for name in players { keep(edit world, name, kept) }
  for bird in players.flat_map(name => world.kin(name)) {
    for stretch in Stretch.all.filter(_ => rng.below(100) < percent_known) {
      scouted(edit world, bird, [stretch])
      witness.lines[(bird.id, stretch)] = [bird.id]
    }
  }

  hosts = players + ["wild", "wild", "wild"]
  while world.date.year == 4 {
    if world.date.day == 1 {
      for bird in players.flat_map(name => world.kin(name)) {
        host = rng.choice(hosts.filter(it => it != bird.family)) else panic("there's no host")
        obey(edit world, bird.family, :lend(bird.name, host), edit rng)
      }
    }

    witness.end_day(edit world, Set(), edit rng)
  }
}

// As many players as there can be, each with 15 birds. In the last `knowing` families, they all
// know every stretch. It's the last day of autumn, and they're all stranded on the Tundra.
fn crowded_world(edit rng: random.Rng, knowing: Int = 500) -> World {
  var world = World.new(), skein = List<Bird>()
  world.date = calendar.Date { season: :autumn, day: 14 }
  for i in 0..500 {
    name = nth_name(i)
    world.families.insert(name, Family { place: :tundra, founded: 1 })
    flock = List.filled_by(15, age => world.add_bird(name, age, edit rng))
    if i >= 500 - knowing { skein.append(flock) }
  }

  scout = world.add_bird("tf", 15, edit rng)
  skein.push(scout)
  for stretch in Stretch.all {
    world.lore.scout(stretch, scout, -20)
    _ = world.lore.fly(stretch, skein, -20)  // as if they had all been young together
  }

  world
}

// Nobody can give an order while a day is being worked out. This takes some 8 s, unoptimized, and
// runs out of time if each death copies what everyone knows.
test "the hardest winter in a full world doesn't hold up the game" {
  set_time_limit(60s)
  var rng = random.new(1), world = crowded_world(edit rng)
  expect save(edit world, draft => pass(edit draft, Set(), edit rng))
  expect world.birds.size() < 6_000
  expect Stretch.all.all(stretch => world.lore.count_knowers(stretch) == world.birds.size())
}

// This runs out of time if each stuck flock tries each bird in turn.
test "customs in a full world don't hold up the game" {
  set_time_limit(60s)
  var rng = random.new(1), world = crowded_world(edit rng, knowing: 250)
  world.date.day = 1
  world.weather = :stormy
  for name in world.families.all().keys() { keep(edit world, name, Custom.all) }

  // The flocks that know nothing come first. Most are out of any bird's reach, at a closed place.
  world.troubles = [Trouble { place: :moon, is_closed: true }]
  for name in world.families.all().keys()[..200] {
    world.edit_family(name, family => { family.place = :moon })
  }

  expect save(edit world, draft => pass(edit draft, Set(), edit rng))
  expect world.birds.all().values().count(bird => bird.flock != bird.family) == 50
}

test "one line of every family, with nobody connected, doesn't hold up the game" {
  set_time_limit(120s)
  var rng = random.new(1), world = crowded_world(edit rng)
  world.date.day = 2
  line = world.families.all().keys()
  for i in 1..line.size {
    world.edit_family(line[i], family => { family.order = :keep_following(line[i - 1]) })
  }

  expect save(edit world, draft => pass(edit draft, Set(), edit rng))
  expect line.all(name => world.family(name).place.row == 5)
}
