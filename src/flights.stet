// A day's flying: where each flock goes, and who learns the way.
import random
import ./birds { BirdId }
import ./land { Leg, Place, Stretch }
import ./laws
import ./luck { happens }
import ./names { FamilyName, capitalized, listed }
import ./routes
import ./tradition { Teaching }
import ./world { World }

// The route that a flock pieces together when it's left to itself.
pub fn own_route(world: World, name: FamilyName) -> List<Leg> {
  claim every leg in result {
    any bird in world.flock(name) { world.lore.knows(bird.id, leg.stretch) }
  }

  claim if laws.is_sound(world) and result.first() is some(leg) {
    laws.place_of(world, name) is some(place)
      and laws.is_open_from(world, place, leg)
      and laws.flock_remembers(world, name, leg.stretch)
  }

  claim if laws.is_sound(world) and laws.place_of(world, name) is some(place) {
    laws.customs_keep_time(world, name, result.first()?.to else place)
  }

  (goal, from) = (world.date.season.goal, world.family(name).place)
  (known, closed) = (world.lore.known_to(world.flock(name)), world.closed())
  spec legs = routes.open_legs(known, closed)
  spec days = world.date.days_left()
  spec rows = from.rows_from(goal)
  prove if laws.is_sound(world) { are_its_legs(world, name, legs) }
  proof time_is_by_its_legs(world, name, legs, days)
  proof time_is_by_its_legs(world, name, legs, days - 1)
  proof time_is_by_its_legs(world, name, legs, rows)
  proof time_is_by_its_legs(world, name, legs, rows - 1)
  proof routes.each_row_takes_a_day(days, goal, legs)
  proof routes.more_days_do_no_harm(rows - 1, days - 1, goal, legs)
  if world.keeps(name, :teach)
      and routes.most_instructive(goal, from, known, closed, untaught(world, name)) is some(route) {
    route.legs
  } else if world.keeps(name, :shelter) {
    routes.nearest_in(world.date.days_left(), goal, from, known, closed).legs
  } else {
    routes.toward(goal, from, known, closed)
  }
}

// The stretches that none of a flock's youngsters knows, if it has any youngsters.
fn untaught(world: World, name: FamilyName) -> List<Stretch> {
  youngsters = world.flock(name).filter(bird => bird.is_youngster(world.date.year))
  taught = world.lore.known_to(youngsters)
  if youngsters.is_empty() { [] } else { Stretch.all.filter(stretch => not taught.has(stretch)) }
}

// Whether a flock that has somewhere to fly stays put today, as it would lose nothing by that.
pub fn waits_out_storm(world: World, name: FamilyName) -> Bool {
  claim if result and laws.is_sound(world) and laws.place_of(world, name) is some(place) {
    laws.customs_keep_time(world, name, place)
  }

  family = world.family(name)
  if world.weather is not :stormy or family.order is not none or not world.keeps(name, :shelter) {
    return false
  }

  (goal, days) = (world.date.season.goal, world.date.days_left())
  (known, closed) = (world.lore.known_to(world.flock(name)), world.closed())
  spec legs = routes.open_legs(known, closed)
  prove if laws.is_sound(world) { are_its_legs(world, name, legs) }
  proof time_is_by_its_legs(world, name, legs, days)
  proof time_is_by_its_legs(world, name, legs, days - 1)
  today = routes.nearest_in(days, goal, family.place, known, closed)
  tomorrow = routes.nearest_in(days - 1, goal, family.place, known, closed)
  not today.legs.is_empty() and tomorrow.end.rows_from(goal) == today.end.rows_from(goal)
}

spec fn are_its_legs(world: World, name: FamilyName, legs: [Leg]) -> Bool {
  every leg: Leg {
    legs.has(leg)
      == (laws.is_open_from(world, leg.from, leg)
        and laws.flock_remembers(world, name, leg.stretch))
  }
}

proof fn time_is_by_its_legs(world: World, name: FamilyName, legs: [Leg], days: Int) {
  claim if are_its_legs(world, name, legs) {
    every from: Place {
      laws.is_in_time(world, name, from, days)
        == routes.can_arrive(days, world.date.season.goal, from, legs)
    }
  }

  decreases max(days, 0)

  if days > 0 { time_is_by_its_legs(world, name, legs, days - 1) }
}

// Whether a flock has birds, hasn't arrived, and knows no whole route to its goal.
pub fn is_stuck(world: World, name: FamilyName) -> Bool {
  claim if result { laws.place_of(world, name) != world.date.season.goal }

  known = world.lore.known_to(world.flock(name))
  world.has_flock(name)
    and not routes.reachable(world.family(name).place, known, world.closed())
      .has(world.date.season.goal)
}

// Where a flock flies today, if it does.
fn heading(world: World, name: FamilyName, present: Set<FamilyName>) -> Leg? {
  // An unattended flock uses only stretches that one of its living members knows.
  claim if world.families.row(name) is some(family)
      and family.order is none
      and result is some(leg) {
    any bird in world.flock(name) { world.lore.knows(bird.id, leg.stretch) }
  }

  claim if laws.is_valid(world) and result is some(leg) {
    laws.may_fly(world, present, name, leg.stretch, leg.to)
  }

  claim if laws.is_sound(world) and laws.place_of(world, name) is some(place) {
    laws.customs_keep_time(world, name, result?.to else place)
  }

  if world.flock(name).is_empty() { return none }
  (leader, followers) = try line_from(world, name)
  leg = try own_heading(world, leader)
  is_held_back = followers.any(it => {
    follows_unwatched(world, it, present) and not world.flock_knows(it, leg.stretch)
  })

  if is_held_back { none } else { leg }
}

// Where a flock flies today with nobody in front of it, if it does.
fn own_heading(world: World, name: FamilyName) -> Leg? {
  match world.family(name).action() {
    none => if waits_out_storm(world, name) { none } else { own_route(world, name).first() }

    // The bird who knew the way may have left the flock since the order was given.
    some(:fly(leg)) => if world.flock_knows(name, leg.stretch) { leg } else { none }
    some(:follow(_) | :scout(_, _) | :stay) => none
  }
}

// Its order was carried over, and its player is away, so it may fly only what it knows.
fn follows_unwatched(world: World, name: FamilyName, present: Set<FamilyName>) -> Bool {
  not present.has(name) and world.family(name).has_carried_over_order()
}

// The flock at the front of a line, and its followers from this one on, or none if they follow each
// other in a ring.
fn line_from(world: World, name: FamilyName) -> (FamilyName, Set<FamilyName>)? {
  claim if result is some((leader, followers)) {
    laws.place_of(world, leader) == laws.place_of(world, name)
      and (leader == name or (laws.is_following(world, name) and followers.has(name)))
  }

  claim laws.is_following(world, name)
    or (result is some((leader, followers)) and leader == name and followers.is_empty())

  place = world.family(name).place
  var leader = name, followers = Set<FamilyName>()
  while world.family(leader).action() is some(:follow(next)) {
    if not followers.add(leader) { return none }

    // The flock that it follows may have gone, or lent all its birds, since the order was given.
    if not world.has_flock_at(next, place) { return none }
    leader = next
  }

  (leader, followers)
}

// `present` has the families whose players are connected.
pub fn fly_all(edit world: World, present: Set<FamilyName>, edit rng: random.Rng) {
  claim laws.life_goes_on(old world, world)
  claim laws.nothing_is_discovered(old world, world)
  claim laws.orders_stand(old world, world)
  claim if laws.is_valid(old world) { laws.flocks_fly_by_memory(old world, present, world) }
  claim if laws.is_valid(old world) { laws.only_pupils_learn(old world, present, world) }
  claim if laws.is_valid(old world) {
    every name: FamilyName {
      if laws.place_of(world, name) is some(stop) { laws.customs_keep_time(old world, name, stop) }
    }
  }

  // Every heading is settled before anyone moves.
  departures =
    world.families.all().keys().filter_map(name => (try heading(world, name, present), name))
  for (name, family) in world.families.all().to_list() {
    if family.action() is some(:fly(_) | :follow(_)) and departures.all(it => it.1 != name) {
      world.tell(name, "{why_it_stays(world, name, present)}, so your flock stayed where it was.")
    } else if waits_out_storm(world, name) {
      world.tell(name, "Your flock waited out the storm at {family.place}.")
    }
  }

  spec dawn = old world
  prove every name: FamilyName {
    if laws.place_of(dawn, name) is not none and heading(dawn, name, present) is some(leg) {
      departures.has((leg, name))
    }
  }

  skeins = departures.group_by(departure => departure.0)
  for leg, group in skeins {
    invariant every (flown, name) in departures {
      _rest.has(flown) or laws.place_of(world, name) == flown.to
    }

    invariant every name: FamilyName {
      laws.place_of(world, name) == laws.place_of(dawn, name)
        or (heading(dawn, name, present) is some(flown) and laws.place_of(world, name) == flown.to)
    }

    invariant if laws.is_sound(dawn) {
      every id: BirdId {
        every stretch: Stretch {
          if world.lore.remembers(id, stretch) and not dawn.lore.remembers(id, stretch) {
            dawn.birds.row(id) is some(bird)
              and dawn.date.year - bird.hatched < birds.grown_age
              and heading(dawn, bird.flock, present) is some(flown)
              and flown.stretch == stretch
              and laws.place_of(world, bird.flock) == flown.to
          }
        }
      }
    }

    names = group.map(departure => departure.1)
    prove every departure in group { departures.has(departure) and departure.0 == leg }
    prove every name in names { heading(dawn, name, present) == leg }
    prove every departure in departures { departure.0 != leg or group.has(departure) }
    fly_together(edit world, leg, names)
  }

  prove every name: FamilyName {
    if laws.place_of(dawn, name) is some(place) {
      laws.place_of(world, name) == (heading(dawn, name, present)?.to else place)
    }
  }

  for (leg, name) in departures { face_danger(edit world, leg, name, edit rng) }
}

fn why_it_stays(world: World, name: FamilyName, present: Set<FamilyName>) -> Text {
  if follows_unwatched(world, name, present)
      and heading(world, name, present.union(Set.of([name]))) is some(leg) {
    "You were away, and none of your birds knew the way to {leg.to}"
  } else {
    "Nobody led the way"
  }
}

// Flocks that fly the same leg on the same day make one skein, with one leader.
fn fly_together(edit world: World, leg: Leg, names: [FamilyName]) {
  claim laws.life_goes_on(old world, world)
  claim laws.nothing_is_discovered(old world, world)
  claim laws.orders_stand(old world, world)
  claim every name: FamilyName {
    laws.place_of(world, name)
      == if names.has(name) { leg.to } else { laws.place_of(old world, name) }
  }

  claim if laws.is_sound(old world) {
    every id: BirdId {
      every stretch: Stretch {
        if world.lore.remembers(id, stretch) and not (old world).lore.remembers(id, stretch) {
          stretch == leg.stretch
            and world.birds.row(id) is some(bird)
            and names.has(bird.flock)
            and world.date.year - bird.hatched < birds.grown_age
        }
      }
    }
  }

  skein = names.flat_map(name => world.flock(name))
  prove every bird in skein { names.has(bird.flock) }
  teaching = world.lore.fly(leg.stretch, skein, world.date.year)
  prove if laws.is_sound(old world) {
    every bird in skein { world.birds.row(bird.id) == bird }
  }

  strangers = teaching.pupils.count(pupil => pupil.family != teaching.teacher.family)
  world.edit_family(teaching.teacher.family, family => { family.lessons_given += strangers })
  for name in names {
    world.edit_family(name, family => { family.place = leg.to })
    world.tell(name, report(leg, teaching, name))
  }
}

fn report(leg: Leg, teaching: Teaching, name: FamilyName) -> Text {
  flight = "{teaching.teacher} led your flock to {leg.to}."
  pupils = teaching.pupils.filter(bird => bird.flock == name).map(bird => capitalized(bird.name))
  if pupils.is_empty() { flight } else { "{flight} {listed(pupils)} learned the way." }
}

fn face_danger(edit world: World, leg: Leg, name: FamilyName, edit rng: random.Rng) {
  claim laws.life_goes_on(old world, world) and laws.nobody_learns(old world, world)

  if not happens(edit rng, world.weather.risk_factor * leg.stretch.danger.flock_risk) { return }
  victim = rng.choice(world.flock(name)) else panic("an empty flock flew")
  cause = if world.weather is :stormy { "in the storm" } else { "on the wing" }
  world.lose_bird(victim, "was lost {cause} near {leg.to}")
}
