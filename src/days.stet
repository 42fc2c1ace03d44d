// All that happens between one dawn and the next.
import random
import ./calendar
import ./flights
import ./guides
import ./laws
import ./luck { happens }
import ./names { FamilyName }
import ./orders
import ./scouting
import ./seasons
import ./world { World }

const storm_chance = 20

// The new day's loans are part of the same change, so nobody sees that day without them.
// `present` has the families whose players are connected.
pub fn pass(edit world: World, present: Set<FamilyName>, edit rng: random.Rng) {
  claim laws.memories_last(old world, world)
  claim laws.no_family_is_removed(old world, world)
  claim if laws.is_sound(old world) { laws.only_scouts_discover(old world, world) }
  claim if laws.is_valid(old world) { laws.is_valid(world) }
  claim if laws.is_valid(old world) { laws.families_travel_by_memory(old world, present, world) }
  claim if laws.is_valid(old world) {
    any night: World {
      laws.birds_learn_by_flying(old world, present, night)
        and laws.birds_travel_by_memory(old world, present, night)
        and laws.is_fair_dawn(night, world)
    }
  }

  claim if laws.is_sound(old world) and (old world).date.day == calendar.days_in_season {
    laws.the_living_have_flocks(world)
  }

  // Whatever its player last typed, a flock doesn't idle, or follow beyond the season.
  claim laws.orders_expire(old world, world)

  pass_until_dawn(edit world, present, edit rng)
  guides.lend_all(edit world)
}

fn pass_until_dawn(edit world: World, present: Set<FamilyName>, edit rng: random.Rng) {
  claim laws.memories_last(old world, world)
  claim laws.no_family_is_removed(old world, world)
  claim if laws.is_sound(old world) { laws.only_scouts_discover(old world, world) }
  claim if laws.is_valid(old world) { laws.is_valid(world) }
  claim if laws.is_valid(old world) { laws.birds_learn_by_flying(old world, present, world) }
  claim if laws.is_valid(old world) { laws.birds_travel_by_memory(old world, present, world) }
  claim if laws.is_valid(old world) { laws.families_travel_by_memory(old world, present, world) }
  claim if laws.is_sound(old world) and (old world).date.day == calendar.days_in_season {
    laws.the_living_have_flocks(world) and laws.only_the_lost_stay_away(world, (old world).troubles)
  }

  claim laws.orders_expire(old world, world)
  claim every name: FamilyName { laws.following_goes_on(old world, world, name) }

  flights.fly_all(edit world, present, edit rng)
  scouting.send_all(edit world, edit rng)
  if world.date.day == calendar.days_in_season { seasons.turn(edit world, edit rng) }
  world.date = world.date.next()
  world.weather = if happens(edit rng, storm_chance) { :stormy } else { :clear }
  orders.expire_all(edit world)
}
