// When a day may end early.
part of laws

pub spec fn has_just_played(world: World, name: FamilyName, now: Moment) -> Bool {
  world.families.row(name)?.last_visit is some(visit)
    and visit.date == world.date
    and visit.time == now
}

// Its player was here this season or last, and its flock has birds that haven't arrived.
pub spec fn is_player_crossing(world: World, name: FamilyName) -> Bool {
  world.families.row(name) is some(family)
    and family.last_visit is some(visit)
    and (visit.date.year >= world.date.year
      or (visit.date.year == world.date.year - 1
        and visit.date.season is :autumn
        and world.date.season is :spring))
    and family.place != world.date.season.goal
    and any id: BirdId { world.birds.row(id)?.flock == name }
}

pub spec fn an_order_was_typed(world: World) -> Bool {
  any name: FamilyName {
    world.families.row(name)?.order is some(order) and order is not :roost | :keep_following(_)
  }
}

pub spec fn the_awaited_have_orders(world: World) -> Bool {
  every name: FamilyName {
    if world.families.row(name) is some(family) and family.is_awaited { family.order is not none }
  }
}

pub spec fn day_may_end_early(world: World) -> Bool {
  the_awaited_have_orders(world)
    and (an_order_was_typed(world)
      or (any name: FamilyName { world.families.row(name)?.order is some(:roost) }
        and every name: FamilyName { not is_player_crossing(world, name) }))
}
