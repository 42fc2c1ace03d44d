// How long orders last, and who follows.
part of laws

// ## Any order

pub spec fn orders_stand(before: World, after: World) -> Bool {
  every name: FamilyName {
    match before.families.row(name) {
      some(was) => after.families.row(name) is some(now) and now.order == was.order
      none => after.families.row(name) is none
    }
  }
}

// A flock that has finished this crossing may roost, and one that hasn't may go on following
// across, except into a new season. No other order outlasts its day.
pub spec fn order_expires(before: World, after: World, name: FamilyName) -> Bool {
  family = after.families.row(name) else return true
  order = family.order else return true
  if family.place == after.date.season.goal { return order is :roost }
  order is :keep_following(leader) and leader_across(before, name) == leader and after.date.day != 1
}

pub spec fn orders_expire(before: World, after: World) -> Bool {
  every name: FamilyName { order_expires(before, after, name) }
}

// ## Following

pub spec fn is_following(world: World, name: FamilyName) -> Bool {
  world.families.row(name)?.order is some(:follow(_) | :follow_across(_) | :keep_following(_))
}

pub spec fn leader_across(world: World, name: FamilyName) -> FamilyName? {
  match world.families.row(name)?.order {
    some(:follow_across(leader) | :keep_following(leader)) => leader
    else => none
  }
}

// A flock that was following across still is, unless it has arrived, the season has turned, it's
// empty, or the flock in front isn't beside it.
pub spec fn following_goes_on(before: World, after: World, name: FamilyName) -> Bool {
  leader = leader_across(before, name) else return true
  family = after.families.row(name) else return false
  (family.order == :keep_following(leader))
    == (family.place != after.date.season.goal
      and after.date.day != 1
      and has_flock_at(after, name, family.place)
      and has_flock_at(after, leader, family.place))
}

pub spec fn nobody_starts_following(before: World, after: World) -> Bool {
  every name: FamilyName {
    if is_following(after, name) { is_following(before, name) }
  }
}

// An order or `anew` that's accepted replaces following across. Other commands leave orders alone.
pub spec fn replaces_following(
  before: World,
  after: World,
  name: FamilyName,
  command: Command,
) -> Bool {
  match command {
    :follow_across(leader) => after.families.row(name)?.order == :follow_across(leader)
    :fly(_) | :follow(_) | :scout(_, _) | :rest | :anew => leader_across(after, name) is none
    :lend(_, _) | :custom(_, _) => orders_stand(before, after)
  }
}
