import random
import ./calendar
import ./customs
import ./fixtures { noon, pass_safely, wipe_out, world_with }
import ./land
import ./orders
import ./state { Login }

test "the day waits for whoever gave an order yesterday, and for nobody else" {
  var world = world_with(["reed", "moss"])
  _ = orders.rest(edit world, "reed")
  expect not are_all_in(world)
  _ = orders.rest(edit world, "moss")
  expect are_all_in(world)

  pass_safely(edit world)
  _ = orders.rest(edit world, "reed")
  expect not are_all_in(world)

  pass_safely(edit world)
  _ = orders.rest(edit world, "reed")
  expect are_all_in(world)

  for _ in 0..2 { pass_safely(edit world) }
  expect not are_all_in(world)
}

// ## When a day may end early, against an account of what the players did

type Player = fen | moss | reed

// Flocks are placed and emptied by hand, so that a short run meets every mix of them.
type Deed =
  | join
  | look
  | rest
  | fly
  | follow
  | follow_across
  | lend
  | keep_customs
  | anew
  | be_at_goal
  | be_with_wild
  | die_out

type Event = deed(Player, Deed) | dusk | last_dusk

// An account of the players that's kept from nothing but what they typed, and what was accepted.
type Attendance {
  season: Int = 0,
  played_in: Map<Text, Int> = Map(),
  awaited: Set<Text> = Set(),
  ordered: Set<Text> = Set(),
  resting: Set<Text> = Set(),
  following_across: Set<Text> = Set(),
}

fn Attendance.act(edit self, edit state: State, name: Str, deed: Deed) {
  var rng = random.new(1)
  login = Login { family: name, key: "key" }
  if not state.world.families.has(name) {
    state.found(name, login.key, noon, 1h, edit rng)
    @awaited.add(name)
    @played_in[name] = @season
  }

  match deed {
    :join => state.sign_in(login, noon)
    :look => _ = state.answer(login, :look)
    :rest => _ = state.run(login, :rest, noon, edit rng)
    :fly => _ = state.run(login, :fly(none), noon, edit rng)
    :follow => _ = state.run(login, :follow("wild"), noon, edit rng)
    :follow_across => _ = state.run(login, :follow_across("wild"), noon, edit rng)
    :lend => {
      bird = state.world.kin(name).first() else return
      _ = state.run(login, :lend(bird.name, "wild"), noon, edit rng)
    }
    :keep_customs => {
      for custom in customs.Custom.all {
        _ = state.run(login, :custom(custom, true), noon, edit rng)
      }
    }
    :anew => _ = state.run(login, :anew, noon, edit rng)
    :be_at_goal => place_flock(edit state.world, name, state.world.date.season.goal)
    :be_with_wild => place_flock(edit state.world, name, state.world.family("wild").place)
    :die_out => wipe_out(edit state.world, name)
  }

  if deed is :join | :rest | :fly | :follow | :follow_across | :lend | :keep_customs | :anew {
    @played_in[name] = @season
  }

  if deed is :join | :anew { @awaited.add(name) }
  if deed is :rest | :fly | :follow | :follow_across { @ordered.add(name) }
  if deed is :follow_across { @following_across.add(name) }
  if deed is :rest | :fly | :follow | :anew { @following_across.swap_remove(name) }
  if deed is :anew {
    @ordered.swap_remove(name)
    @resting.swap_remove(name)
  }
}

// An order to fly starts from where the flock is, so that flock stays there.
fn place_flock(edit world: World, name: Str, place: land.Place) {
  if world.family(name).order is some(:fly(_)) { return }
  world.edit_family(name, family => { family.place = place })
}

fn Attendance.end_day(edit self, edit world: World) {
  pass_safely(edit world)
  if world.date.day == 1 { @season += 1 }
  @awaited = @ordered.union(@resting).union(@following_across)
  @resting = Set.of(@awaited.keys().filter(name => world.has_arrived(name)))
  @ordered = Set()
  @following_across.retain(name => {
    world.date.day != 1
      and not world.has_arrived(name)
      and not world.flock(name).is_empty()
      and could_follow_wild(copy world, name)
  })
}

fn could_follow_wild(take world: World, name: Str) -> Bool {
  _ = orders.follow(edit world, name, "wild") catch _ { return false }
  true
}

fn Attendance.may_end_early(self, world: World) -> Bool {
  if not @ordered.union(@resting).union(@following_across).has_all(@awaited) { return false }
  if not @ordered.is_empty() { return true }
  not @resting.is_empty() and @played_in.all((name, season) => {
    season < @season - 1 or world.has_arrived(name) or world.flock(name).is_empty()
  })
}

fn expect_fair_days(events: [Event]) {
  var state = State.new(), attendance = Attendance {}
  state.world = world_with([])
  for event in events {
    match event {
      :deed(player, deed) => attendance.act(edit state, player.name, deed) catch _ {}
      :dusk => attendance.end_day(edit state.world)
      :last_dusk => {
        state.world.date.day = calendar.days_in_season
        attendance.end_day(edit state.world)
      }
    }

    expect are_all_in(state.world) == attendance.may_end_early(state.world)
    for (name, family) in state.world.families.all().to_list() {
      expect (family.leader_across() is not none) == attendance.following_across.has(name)
    }
  }
}

test "a day ends early just for a typed order, or when no player is crossing" (events: [Event]) {
  arrival: List<Event> = [:deed(:reed, :be_at_goal), :deed(:reed, :rest)]
  expect_fair_days(if each(false, true) { arrival + events + [:dusk, :dusk] } else { events })
}

test "whatever a player last did, it counts for this season and the next, or not at all" {
  var events: List<Event> = [:deed(:moss, :join), :last_dusk, :last_dusk]
  if each(false, true) { events.push(:deed(:moss, :die_out)) }
  events += [:deed(:moss, :be_with_wild), :deed(:moss, each(Deed.all))]
  for _ in 0..3 {
    events += [:deed(:reed, :be_at_goal), :deed(:reed, :rest), :dusk]
    events += [:deed(:moss, :be_with_wild), :dusk, :last_dusk]
  }

  expect_fair_days(events)
}

test "whatever a player does while following across, on any day, it ends just when it should" {
  var events: List<Event> = [
    :deed(:moss, :follow_across),
    :deed(:reed, :be_at_goal),
    :deed(:reed, :rest),
  ]
  for _ in 0..each(0..7) { events.push(:dusk) }
  events += [:deed(:moss, each(Deed.all)), :dusk, :last_dusk, :dusk]
  expect_fair_days(events)
}
