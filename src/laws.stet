// The rules in NOTES.md, as terms for claims. Most compare the world before and after a change.
// They read the tables themselves, so that they can't share a mistake with the game's lookups.
import ./birds { Bird, BirdId, grown_age }
import ./calendar { days_in_season }
import ./customs { Custom }
import ./land { Leg, Place, Stretch }
import ./lore { Lore }
import ./names { FamilyName }
import ./protocol { Command }
import ./troubles { Trouble, is_open }
import ./world { World }

// Each bird is kept under its own id, which won't be given out again, and only the living know
// anything.
pub spec fn is_sound(world: World) -> Bool {
  every id: BirdId {
    if world.birds.row(id) is some(bird) { bird.id == id and Int(id) <= world.birds_ever }
  }
    and every id: BirdId {
      every stretch: Stretch {
        if world.lore.remembers(id, stretch) { world.birds.row(id) is not none }
      }
    }
}

// ## What birds know

pub spec fn the_living_remember(before: World, after: World) -> Bool {
  every id: BirdId {
    every stretch: Stretch {
      if before.lore.remembers(id, stretch) and after.birds.row(id) is not none {
        after.lore.remembers(id, stretch)
      }
    }
  }
}

pub spec fn nobody_learns(before: World, after: World) -> Bool {
  every id: BirdId {
    every stretch: Stretch {
      if after.lore.remembers(id, stretch) { before.lore.remembers(id, stretch) }
    }
  }
}

pub spec fn is_remembered(world: World, stretch: Stretch) -> Bool {
  any id: BirdId { world.lore.remembers(id, stretch) }
}

// Whether this bird's flock has the order to send it along this stretch today.
pub spec fn is_scout(world: World, id: BirdId, stretch: Stretch) -> Bool {
  world.birds.row(id) is some(bird)
    and world.families.row(bird.flock) is some(family)
    and family.order is some(:scout(chosen, leg))
    and chosen == id
    and leg.stretch == stretch
}

pub spec fn only_scouts_learn(before: World, after: World) -> Bool {
  every id: BirdId {
    every stretch: Stretch {
      if after.lore.remembers(id, stretch) {
        before.lore.remembers(id, stretch) or is_scout(before, id, stretch)
      }
    }
  }
}

// If nobody knew a stretch, whoever knows it now was sent to scout it.
pub spec fn only_scouts_discover(before: World, after: World) -> Bool {
  every id: BirdId {
    every stretch: Stretch {
      if after.lore.remembers(id, stretch) {
        is_remembered(before, stretch) or is_scout(before, id, stretch)
      }
    }
  }
}

pub spec fn nothing_is_discovered(before: World, after: World) -> Bool {
  every id: BirdId {
    every stretch: Stretch {
      if after.lore.remembers(id, stretch) { is_remembered(before, stretch) }
    }
  }
}

// A sound world stays sound, no living bird forgets, and no dead one comes back.
pub spec fn memories_last(before: World, after: World) -> Bool {
  if not is_sound(before) { return true }
  is_sound(after)
    and the_living_remember(before, after)
    and before.birds_ever <= after.birds_ever
    and every id: BirdId {
      if after.birds.row(id) is not none {
        before.birds.row(id) is not none or Int(id) > before.birds_ever
      }
    }
}

// Birds may hatch and die, and the others keep their flocks and their memories.
pub spec fn life_goes_on(before: World, after: World) -> Bool {
  if not is_sound(before) { return true }
  memories_last(before, after) and every id: BirdId {
    if after.birds.row(id) is some(bird) {
      before.birds.row(id) == bird or (Int(id) > before.birds_ever and bird.flock == bird.family)
    }
  }
}

// This bird is gone with all that it knew, and every other bird and memory is as it was.
pub spec fn just_one_dies(before: World, after: World, dead: BirdId) -> Bool {
  every id: BirdId {
    after.birds.row(id) == if id == dead { none } else { before.birds.row(id) }
  }
    and every id: BirdId {
      every stretch: Stretch {
        after.lore.remembers(id, stretch) == (before.lore.remembers(id, stretch) and id != dead)
      }
    }
}

// No bird hatches, dies or changes, except that some go home.
pub spec fn birds_only_go_home(before: World, after: World) -> Bool {
  every id: BirdId {
    match before.birds.row(id) {
      some(bird) => after.birds.row(id) == bird
        or after.birds.row(id) == Bird { ..bird, flock: bird.family }
      none => after.birds.row(id) is none
    }
  }
}

pub spec fn orders_stand(before: World, after: World) -> Bool {
  every name: FamilyName {
    match before.families.row(name) {
      some(was) => after.families.row(name) is some(now) and now.order == was.order
      none => after.families.row(name) is none
    }
  }
}

// ## Where flocks fly

pub spec fn place_of(world: World, name: FamilyName) -> Place? { world.families.row(name)?.place }

pub spec fn flock_remembers(world: World, name: FamilyName, stretch: Stretch) -> Bool {
  any id: BirdId {
    world.birds.row(id) is some(bird) and bird.flock == name and world.lore.remembers(id, stretch)
  }
}

pub spec fn is_open_from(world: World, place: Place, leg: Leg) -> Bool {
  leg.from == place and leg.stretch.joins(place, leg.to) and is_open(world.troubles, leg.to)
}

// Each order sets out from where its flock is, for an open place. A scout is the family's own.
pub spec fn orders_fit(world: World) -> Bool {
  every name: FamilyName {
    if world.families.row(name) is some(family) {
      match family.order {
        some(:fly(leg)) => is_open_from(world, family.place, leg)
        some(:scout(id, leg)) =>
          is_open_from(world, family.place, leg) and world.birds.row(id)?.family == name
        some(:follow(_) | :follow_across(_) | :keep_following(_) | :rest | :roost) | none => true
      }
    }
  }
}

// Its player told it to follow today, or told it to follow across and is still connected.
pub spec fn is_led(dawn: World, present: Set<FamilyName>, name: FamilyName) -> Bool {
  match dawn.families.row(name)?.order {
    some(:follow(_) | :follow_across(_)) => true
    some(:keep_following(_)) => present.has(name)
    else => false
  }
}

// A flock flies only what one of its living members knows. If it's led, it will do for a member of
// any flock at the same place to know it.
pub spec fn may_fly(
  dawn: World,
  present: Set<FamilyName>,
  name: FamilyName,
  stretch: Stretch,
  to: Place,
) -> Bool {
  dawn.families.row(name) is some(family)
    and stretch.joins(family.place, to)
    and is_open(dawn.troubles, to)
    and any leader: FamilyName {
      (leader == name or is_led(dawn, present, name))
        and place_of(dawn, leader) == family.place
        and flock_remembers(dawn, leader, stretch)
    }
}

// Whether a flock may be at this place once the day's flights have landed.
pub spec fn may_land(dawn: World, present: Set<FamilyName>, name: FamilyName, stop: Place) -> Bool {
  place_of(dawn, name) == stop
    or any stretch: Stretch { may_fly(dawn, present, name, stretch, stop) }
}

pub spec fn flocks_fly_by_memory(dawn: World, present: Set<FamilyName>, landed: World) -> Bool {
  every name: FamilyName {
    if place_of(landed, name) is some(stop) { may_land(dawn, present, name, stop) }
  }
}

// Whoever learned a stretch is a youngster, whose flock has just flown it.
pub spec fn only_pupils_learn(dawn: World, present: Set<FamilyName>, landed: World) -> Bool {
  every id: BirdId {
    every stretch: Stretch {
      if landed.lore.remembers(id, stretch) and not dawn.lore.remembers(id, stretch) {
        dawn.birds.row(id) is some(bird)
          and dawn.date.year - bird.hatched < grown_age
          and place_of(landed, bird.flock) is some(stop)
          and may_fly(dawn, present, bird.flock, stretch, stop)
      }
    }
  }
}

// ## Where lent birds go

// Whether a bird could get from one place to another alone, by open stretches that it knows.
pub spec fn knows_a_way(
  lore: Lore,
  troubles: [Trouble],
  id: BirdId,
  from: Place,
  to: Place,
) -> Bool {
  opaque
  any trail: List<Place> {
    trail.has(to) and knows_trail(lore, troubles, id, from, trail)
  }
}

// Each place on the trail is its start, or is open and one known stretch from an earlier one.
pub spec fn knows_trail(
  lore: Lore,
  troubles: [Trouble],
  id: BirdId,
  from: Place,
  trail: [Place],
) -> Bool {
  every at, place in trail {
    place == from
      or (is_open(troubles, place) and any earlier in 0..at {
        any stretch: Stretch {
          stretch.joins(trail[earlier], place) and lore.remembers(id, stretch)
        }
      })
  }
}

// A bird whose flock was at `stop` is still there with it, or has gone home by a way that it knows.
pub spec fn stays_or_goes_home(before: World, after: World, bird: Bird, stop: Place) -> Bool {
  now = after.birds.row(bird.id) else return true
  end = place_of(after, now.flock) else return false
  if now.flock == bird.flock { return end == stop }
  now.flock == bird.family and knows_a_way(after.lore, before.troubles, bird.id, stop, end)
}

pub spec fn birds_stay_or_go_home(before: World, after: World) -> Bool {
  every id: BirdId {
    if before.birds.row(id) is some(bird) and place_of(before, bird.flock) is some(stop) {
      stays_or_goes_home(before, after, bird, stop)
    }
  }
}

// None of the birds that flew with this family still does.
pub spec fn has_new_flock(before: World, after: World, name: FamilyName) -> Bool {
  every id: BirdId {
    if before.birds.row(id)?.flock == name { after.birds.row(id)?.flock != name }
  }
}

// A family moves only to start again, without its old flock, where a lent bird of its own was.
pub spec fn families_stay_or_start_again(before: World, after: World) -> Bool {
  every name: FamilyName {
    place_of(after, name) == place_of(before, name)
      or (has_new_flock(before, after, name) and any id: BirdId {
        before.birds.row(id) is some(bird)
          and bird.family == name
          and bird.flock != name
          and place_of(before, bird.flock) == place_of(after, name)
      })
  }
}

// Each family that has a living bird has a flock to guide, if only of guests.
pub spec fn the_living_have_flocks(world: World) -> Bool {
  every id: BirdId {
    if world.birds.row(id) is some(bird) {
      any member: BirdId { world.birds.row(member)?.flock == bird.family }
    }
  }
}

// A bird is away from its family only if it's somewhere else, and knows no open way there.
pub spec fn only_the_lost_stay_away(world: World, troubles: [Trouble]) -> Bool {
  every id: BirdId {
    if world.birds.row(id) is some(bird) and bird.flock != bird.family {
      place_of(world, bird.flock) is some(from)
        and place_of(world, bird.family) is some(home)
        and from != home
        and not knows_a_way(world.lore, troubles, id, from, home)
    }
  }
}

// ## Customs

// Whether the flock knows a route from this place to its goal that takes at most this many days.
pub spec fn is_in_time(world: World, name: FamilyName, from: Place, days: Int) -> Bool {
  decreases max(days, 0)

  from == world.date.season.goal
    or (days > 0 and any leg: Leg {
      is_open_from(world, from, leg)
        and flock_remembers(world, name, leg.stretch)
        and is_in_time(world, name, leg.to, days - 1)
    })
}

// A flock that's left to its customs, and ends the day at `stop`, isn't made late by them. With
// `shelter`, it's still in time if it was. With `teach` alone, it's a day nearer if it knew a route
// that goes onward every day.
pub spec fn customs_keep_time(dawn: World, name: FamilyName, stop: Place) -> Bool {
  family = dawn.families.row(name) else return true
  if family.order is not none { return true }
  days = if family.customs.has(:shelter) {
    days_in_season - dawn.date.day + 1
  } else {
    (family.place.row - dawn.date.season.goal.row).abs()
  }

  if (family.customs.has(:shelter) or family.customs.has(:teach))
      and is_in_time(dawn, name, family.place, days) {
    is_in_time(dawn, name, stop, days - 1)
  } else {
    true
  }
}

pub spec fn keeps(world: World, name: FamilyName, custom: Custom) -> Bool {
  world.families.row(name) is some(family) and family.customs.has(custom)
}

// It keeps `guide`, and has no bird out on loan.
pub spec fn may_lend_guide(world: World, name: FamilyName) -> Bool {
  keeps(world, name, :guide) and every id: BirdId {
    if world.birds.row(id) is some(bird) and bird.family == name { bird.flock == name }
  }
}

pub spec fn may_guide(world: World, bird: Bird) -> Bool {
  may_lend_guide(world, bird.family) and world.date.year - bird.hatched >= grown_age
}

// No bird hatches, dies or changes, except that guides join other flocks, by ways that they know.
pub spec fn only_guides_move(before: World, after: World) -> Bool {
  every id: BirdId {
    match before.birds.row(id) {
      some(bird) => after.birds.row(id) == bird
        or (may_guide(before, bird)
          and after.birds.row(id) is some(now)
          and now == Bird { ..bird, flock: now.flock }
          and place_of(before, bird.flock) is some(from)
          and place_of(before, now.flock) is some(to)
          and knows_a_way(before.lore, before.troubles, id, from, to))
      none => after.birds.row(id) is none
    }
  }
}

pub spec fn flocks_keep_their_ways(before: World, after: World) -> Bool {
  every name: FamilyName {
    every stretch: Stretch {
      if flock_remembers(before, name, stretch) { flock_remembers(after, name, stretch) }
    }
  }
}

// All that's promised of a dawn's loans. A family's record has its order, and when it last played.
pub spec fn is_fair_dawn(before: World, after: World) -> Bool {
  identical(after.families, before.families)
    and identical(after.lore, before.lore)
    and after.date == before.date
    and after.birds_ever == before.birds_ever
    and if is_sound(before) {
      only_guides_move(before, after) and flocks_keep_their_ways(before, after)
    } else {
      true
    }
}

// ## A whole day

// What's true of every world that the game saves.
pub spec fn is_valid(world: World) -> Bool { is_sound(world) and orders_fit(world) }

// A flock that has finished this crossing may roost, and one that hasn't may go on following
// across, except into a new season. No other order outlasts its day.
pub spec fn order_expires(before: World, after: World, name: FamilyName) -> Bool {
  family = after.families.row(name) else return true
  order = family.order else return true
  if family.place == after.date.season.goal { return order is :roost }
  order is :keep_following(leader) and leader_across(before, name) == leader and after.date.day != 1
}

pub spec fn orders_expire(before: World, after: World) -> Bool {
  every name: FamilyName { order_expires(before, after, name) }
}

// Each bird ends the day where its flock could fly, or has gone home from there.
pub spec fn birds_travel_by_memory(dawn: World, present: Set<FamilyName>, dusk: World) -> Bool {
  every id: BirdId {
    if dawn.birds.row(id) is some(bird) and place_of(dawn, bird.flock) is not none {
      any stop: Place {
        may_land(dawn, present, bird.flock, stop) and stays_or_goes_home(dawn, dusk, bird, stop)
      }
    }
  }
}

// Any bird that flew with this family and still does is a guest, whose own family keeps `guide`.
pub spec fn has_new_flock_but_for_guides(before: World, after: World, name: FamilyName) -> Bool {
  every id: BirdId {
    if before.birds.row(id)?.flock == name
        and after.birds.row(id) is some(bird)
        and bird.flock == name {
      bird.family != name and keeps(after, bird.family, :guide)
    }
  }
}

// Each family ends the day where its flock could fly. Or else the season has turned, and it has
// started again without that flock, where the hosts of one of its birds could fly.
pub spec fn families_travel_by_memory(dawn: World, present: Set<FamilyName>, dusk: World) -> Bool {
  every name: FamilyName {
    if place_of(dusk, name) is some(end) {
      may_land(dawn, present, name, end)
        or (dawn.date.day == days_in_season
          and has_new_flock_but_for_guides(dawn, dusk, name)
          and any id: BirdId {
            dawn.birds.row(id) is some(bird)
              and bird.family == name
              and bird.flock != name
              and may_land(dawn, present, bird.flock, end)
          })
    }
  }
}

// A bird learns a stretch only by scouting it, or as a youngster whose flock flew it that day.
pub spec fn birds_learn_by_flying(dawn: World, present: Set<FamilyName>, dusk: World) -> Bool {
  every id: BirdId {
    every stretch: Stretch {
      if dusk.lore.remembers(id, stretch) and not dawn.lore.remembers(id, stretch) {
        is_scout(dawn, id, stretch)
          or (dawn.birds.row(id) is some(bird)
            and dawn.date.year - bird.hatched < grown_age
            and any stop: Place {
              may_fly(dawn, present, bird.flock, stretch, stop)
                and stays_or_goes_home(dawn, dusk, bird, stop)
            })
      }
    }
  }
}

pub spec fn families_stay(before: World, after: World) -> Bool {
  every name: FamilyName { place_of(after, name) == place_of(before, name) }
}

// ## When a day ends

pub spec fn has_just_played(world: World, name: FamilyName, now: Moment) -> Bool {
  world.families.row(name)?.last_visit is some(visit)
    and visit.date == world.date
    and visit.time == now
}

// Its player was here this season or last, and its flock has birds that haven't arrived.
pub spec fn is_player_crossing(world: World, name: FamilyName) -> Bool {
  world.families.row(name) is some(family)
    and family.last_visit is some(visit)
    and (visit.date.year >= world.date.year
      or (visit.date.year == world.date.year - 1
        and visit.date.season is :autumn
        and world.date.season is :spring))
    and family.place != world.date.season.goal
    and any id: BirdId { world.birds.row(id)?.flock == name }
}

pub spec fn an_order_was_typed(world: World) -> Bool {
  any name: FamilyName {
    world.families.row(name)?.order is some(order) and order is not :roost | :keep_following(_)
  }
}

pub spec fn the_awaited_have_orders(world: World) -> Bool {
  every name: FamilyName {
    if world.families.row(name) is some(family) and family.is_awaited { family.order is not none }
  }
}

pub spec fn day_may_end_early(world: World) -> Bool {
  the_awaited_have_orders(world)
    and (an_order_was_typed(world)
      or (any name: FamilyName { world.families.row(name)?.order is some(:roost) }
        and every name: FamilyName { not is_player_crossing(world, name) }))
}

// ## Who follows

pub spec fn is_following(world: World, name: FamilyName) -> Bool {
  world.families.row(name)?.order is some(:follow(_) | :follow_across(_) | :keep_following(_))
}

pub spec fn leader_across(world: World, name: FamilyName) -> FamilyName? {
  match world.families.row(name)?.order {
    some(:follow_across(leader) | :keep_following(leader)) => leader
    else => none
  }
}

pub spec fn has_flock_at(world: World, name: FamilyName, place: Place) -> Bool {
  place_of(world, name) == place and any id: BirdId { world.birds.row(id)?.flock == name }
}

// A flock that was following across still is, unless it has arrived, the season has turned, it's
// empty, or the flock in front isn't beside it.
pub spec fn following_goes_on(before: World, after: World, name: FamilyName) -> Bool {
  leader = leader_across(before, name) else return true
  family = after.families.row(name) else return false
  (family.order == :keep_following(leader))
    == (family.place != after.date.season.goal
      and after.date.day != 1
      and has_flock_at(after, name, family.place)
      and has_flock_at(after, leader, family.place))
}

pub spec fn nobody_starts_following(before: World, after: World) -> Bool {
  every name: FamilyName {
    if is_following(after, name) { is_following(before, name) }
  }
}

// ## A whole command

// An order or `anew` that's accepted replaces following across. Other commands leave orders alone.
pub spec fn replaces_following(
  before: World,
  after: World,
  name: FamilyName,
  command: Command,
) -> Bool {
  match command {
    :follow_across(leader) => after.families.row(name)?.order == :follow_across(leader)
    :fly(_) | :follow(_) | :scout(_, _) | :rest | :anew => leader_across(after, name) is none
    :lend(_, _) | :custom(_, _) => orders_stand(before, after)
  }
}

// Every other family's birds are as they were, and where they were, even those that fly with this
// one. No bird is added to another family.
pub spec fn others_birds_stay(before: World, after: World, name: FamilyName) -> Bool {
  every id: BirdId {
    match before.birds.row(id) {
      some(bird) => bird.family == name
        or (after.birds.row(id) == bird
          and place_of(after, bird.flock) == place_of(before, bird.flock))
      none => after.birds.row(id) is none or after.birds.row(id)?.family == name
    }
  }
}

// Every other family has the same order, place and record as before.
pub spec fn other_families_stay(before: World, after: World, name: FamilyName) -> Bool {
  every other: FamilyName {
    other == name or after.families.row(other) == before.families.row(other)
  }
}

// No bird dies, and each is where it was, or has gone by open stretches that it knows.
pub spec fn birds_go_by_known_ways(before: World, after: World) -> Bool {
  every id: BirdId {
    if before.birds.row(id) is some(bird) and place_of(before, bird.flock) is some(from) {
      after.birds.row(id) is some(now)
        and place_of(after, now.flock) is some(to)
        and (from == to or knows_a_way(before.lore, before.troubles, id, from, to))
    }
  }
}

// All that's promised of anything that this family's player does.
pub spec fn is_fair_play(before: World, after: World, name: FamilyName) -> Bool {
  identical(after.lore, before.lore)
    and after.date == before.date
    and other_families_stay(before, after, name)
    and if is_valid(before) {
      is_valid(after)
        and others_birds_stay(before, after, name)
        and birds_go_by_known_ways(before, after)
    } else {
      true
    }
}

// ## Making room

pub spec fn is_extinct(world: World, name: FamilyName) -> Bool {
  every id: BirdId {
    if world.birds.row(id) is some(bird) { bird.family != name and bird.flock != name }
  }
}

// It has no guest, and no bird out on loan.
pub spec fn keeps_to_itself(world: World, name: FamilyName) -> Bool {
  every id: BirdId {
    if world.birds.row(id) is some(bird) { (bird.family == name) == (bird.flock == name) }
  }
}

pub spec fn may_retire(world: World, name: FamilyName, now: Moment, keep: Duration) -> Bool {
  world.families.row(name)?.last_visit is some(visit)
    and now - visit.time >= keep
    and keeps_to_itself(world, name)
}

// Every family is as it was, unless it was extinct or could be retired, and has been removed.
pub spec fn only_the_extinct_or_abandoned_go(
  before: World,
  after: World,
  now: Moment,
  keep: Duration,
) -> Bool {
  every name: FamilyName {
    if before.families.row(name) is some(family) and after.families.row(name) != family {
      after.families.row(name) is none
        and (is_extinct(before, name) or may_retire(before, name, now, keep))
    }
  }
}

pub spec fn has_gone(before: World, after: World, name: FamilyName) -> Bool {
  before.families.row(name) is not none and after.families.row(name) is none
}

pub spec fn no_family_goes(before: World, after: World) -> Bool {
  every name: FamilyName { not has_gone(before, after, name) }
}

pub spec fn at_most_one_goes(before: World, after: World) -> Bool {
  every name: FamilyName {
    every other: FamilyName {
      if has_gone(before, after, name) and has_gone(before, after, other) { other == name }
    }
  }
}

// A family that has gone leaves no birds. Every other bird is as it was, and where it was, and only
// the newcomer gains any.
pub spec fn remaining_birds_stay(before: World, after: World, newcomer: FamilyName) -> Bool {
  every id: BirdId {
    match before.birds.row(id) {
      some(bird) if has_gone(before, after, bird.family) => after.birds.row(id) is none
      some(bird) =>
        after.birds.row(id) == bird and place_of(after, bird.flock) == place_of(before, bird.flock)
      none => after.birds.row(id) is none or after.birds.row(id)?.family == newcomer
    }
  }
}

// Lessons may be dropped, but none is added or rewritten.
pub spec fn lessons_stand(before: World, after: World) -> Bool {
  every id: BirdId {
    every stretch: Stretch {
      if after.lore.lesson(id, stretch) is some(lesson) {
        before.lore.lesson(id, stretch) == lesson
      }
    }
  }
}

// Whoever knows a stretch has the same lesson as before, and so has its teacher, and so on back.
pub spec fn lines_of_teachers_stay(before: World, after: World) -> Bool {
  lessons_stand(before, after) and every id: BirdId {
    every stretch: Stretch {
      match after.lore.lesson(id, stretch) {
        some(lesson) => if lesson.teacher is some(teacher) {
          after.lore.lesson(teacher, stretch) is not none
        } else {
          true
        }
        none => not after.lore.remembers(id, stretch)
      }
    }
  }
}
