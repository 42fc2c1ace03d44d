// A scout flies a stretch alone, there and back, while its flock waits.
import random
import ./birds { Bird }
import ./land { Leg }
import ./laws
import ./luck { happens }
import ./world { World }

// The percent chance that a scout who sets out today never returns.
pub fn risk(world: World, leg: Leg) -> Int {
  world.weather.risk_factor * leg.stretch.danger.scout_risk
}

pub fn send_all(edit world: World, edit rng: random.Rng) {
  claim laws.life_goes_on(old world, world)
  claim if laws.is_sound(old world) { laws.only_scouts_learn(old world, world) }
  claim laws.orders_stand(old world, world) and laws.families_keep_their_places(old world, world)

  for (name, family) in world.families.all().to_list() {
    some(:scout(id, leg)) = family.order else continue
    match world.flock(name).first_where(bird => bird.id == id) {
      some(scout) => send(edit world, scout, leg, edit rng)
      none => world.tell(name, "Your scout had left the flock, so nobody went.")
    }
  }
}

fn send(edit world: World, scout: Bird, leg: Leg, edit rng: random.Rng) {
  claim if laws.is_scout(old world, scout.id, leg.stretch) {
    laws.life_goes_on(old world, world) and laws.only_scouts_learn(old world, world)
  }

  claim laws.orders_stand(old world, world) and laws.families_keep_their_places(old world, world)

  if happens(edit rng, risk(world, leg)) {
    return world.lose_bird(scout, "never came back from scouting {leg.to}")
  }

  if world.lore.count_knowers(leg.stretch) == 0 {
    deed = if world.lore.was_ever_known(leg.stretch) { "rediscovered" } else { "discovered" }
    world.record("{scout} {deed} {leg.stretch}.")
    world.edit_family(scout.family, family => { family.discoveries += 1 })
  }

  world.lore.scout(leg.stretch, scout, world.date.year)
  world.tell(scout.family, "{scout} is back, and can lead the way to {leg.to}.")
}
