import /test/support/crowd { nth_name }
import ./customs
import ./fixtures {
  can_save, eldest, keep, old_way, pass_safely, save, scouted, was_told, wipe_out, world_with,
}
import ./loans

const noon = Moment.epoch() + 12h

test "a family can start anew only once it has died out, and then knows nothing" {
  var state = State { world: world_with([]) }, rng = random.new(1)
  login = Login { family: "reed", key: "key" }
  state.found("reed", "key", noon, 1h, edit rng)
  state.world.lore.scout(:delta_alder, state.world.kin("reed")[0], 1)
  expect state.run(login, :anew, noon, edit rng) fails :still_alive

  for family in ["reed", "wild"] { wipe_out(edit state.world, family) }
  expect state.answer(login, :look).contains("`anew`")
  _ = state.run(login, :anew, noon, edit rng)
  expect state.answer(login, :flock(none)).count("knows nothing") == 5
  expect state.world.family("reed").place == :tundra
}

test "a full world gives a dead family's place to a newcomer, and its old key stops working" {
  var state = State { world: world_with([]) }, rng = random.new(1)
  state.found("reed", "old", noon, 1h, edit rng)
  for i in 1..max_players {
    name = nth_name(i)
    state.accounts.insert(name, Account { key_hash: "" })
    state.world.families.insert(name, world.Family { place: :delta, founded: 1, is_awaited: true })
  }

  state.world.edit_family("reed", family => { family.is_awaited = false })
  expect state.found("moss", "key", noon, 1h, edit rng) fails :world_full
  wipe_out(edit state.world, "reed")
  state.found("moss", "key", noon, 1h, edit rng)
  stale = Login { family: "reed", key: "old" }
  expect state.answer(stale, :look) fails :wrong_key

  state.world.edit_family("ab", family => { family.is_awaited = false })
  state.found("reed", "new", noon, 1h, edit rng)
  expect state.run(stale, :rest, noon, edit rng) fails :wrong_key
  expect state.families_of([stale, Login { family: "moss", key: "key" }]).keys() == ["moss"]
  expect state.answer(Login { family: "reed", key: "new" }, :journal)
    .contains("Nothing has happened")
}

// Whether the rules allow an edit to a new world. The game itself never breaks them.
fn is_allowed(make_edit: fn(edit World)) -> Bool { can_save(world_with(["reed"]), make_edit) }

test "an unattended flight over an unknown stretch can't be saved" {
  expect is_allowed(world => world.edit_family("wild", family => { family.place = :bittern }))
  expect not is_allowed(world => world.edit_family("reed", family => { family.place = :bittern }))
  expect not is_allowed(world => world.edit_family("wild", family => { family.place = :fern }))
}

test "a death that leaves knowledge behind can't be saved" {
  expect is_allowed(world => world.lose_bird(world.kin("wild")[0], "died"))
  expect not is_allowed(world => {
    lore = copy world.lore
    world.lose_bird(world.kin("wild")[0], "died")
    world.lore = lore
  })
}

// The last day of a spring. Reed's own birds are all lent to the wild flock, which has reached the
// Tundra, and Reed's flock at the Delta is just a bird on loan from Moss.
fn world_with_reed_away() -> World {
  var world = world_with(["moss", "reed"])
  world.date.year = 4
  _ = loans.lend(edit world, "moss", eldest(world, "moss").name, "reed")
  for bird in world.kin("reed") { _ = loans.lend(edit world, "reed", bird.name, "wild") }
  for _ in 1..14 { pass_safely(edit world) }
  world
}

test "a day can be saved on which a family's last guest leaves, and it starts again elsewhere" {
  var world = world_with_reed_away()
  expect save(edit world, after => pass_safely(edit after))
  expect world.family("reed").place == :tundra and world.flock("reed") == world.kin("reed")
}

test "a day can be saved on which a family starts again, and its last guest is lent to it again" {
  var world = world_with_reed_away()
  guest = world.flock("reed")[0]
  for bird in world.kin("moss") { scouted(edit world, bird, old_way) }
  keep(edit world, "moss", [:guide])

  expect save(edit world, after => pass_safely(edit after))
  expect world.family("reed").place == :tundra and world.bird(guest.id).flock == "reed"
}

test "starting again is no way to carry a flock over stretches that it doesn't know" {
  var world = world_with_reed_away()
  guest = world.flock("reed")[0]
  expect not can_save(world, after => after.edit_family("reed", it => { it.place = :tundra }))

  // Keeping `guide` doesn't excuse a family's own bird, nor another family's guest.
  var keeper = copy world
  keep(edit keeper, "reed", [:guide])
  if each(false, true) {
    keeper.move_bird(guest.id, "moss")
    keeper.move_bird(eldest(keeper, "reed").id, "reed")
  }

  expect not can_save(keeper, after => after.edit_family("reed", it => { it.place = :tundra }))

  // Moss has no bird away with another flock, once this one has come home.
  world.move_bird(guest.id, "moss")
  expect not can_save(world, after => {
    wipe_out(edit after, "moss")
    after.edit_family("moss", it => { it.place = :tundra })
  })

  // Nor does any family start again before the season's last day.
  world.move_bird(guest.id, "reed")
  world.date.day = 13
  expect not can_save(world, after => {
    after.move_bird(guest.id, "moss")
    after.edit_family("reed", it => { it.place = :tundra })
  })
}

test "what's in a journal makes no difference to what anyone else reads" (query: Query) {
  var state = State { world: world_with([]) }, rng = random.new(1)
  for family in ["reed", "reeds", "re"] { state.found(family, "key", noon, 1h, edit rng) }
  var told = copy state
  for _ in 0..45 {
    told.world.tell("reed", "a private matter")
    told.world.tell_of_guest("reed", "a private visit")
  }

  expect told.answer(Login { family: "reed", key: "key" }, :journal).contains("a private matter")

  viewer: FamilyName? = each(none, some("reeds"), some("re"))
  login = viewer.map(family => Login { family, key: "key" })
  for asked in [query, :journal, :chronicle(true), :flock("reed"), :families] {
    expect reply(() => told.answer(login, asked)) == reply(() => state.answer(login, asked))
  }

  if viewer is some(name) {
    expect told.world.news.unread(name, 0) == state.world.news.unread(name, 0)
  }
}

test "an older save's families count from when it's first opened, and its rests end no day" {
  var state = State { world: world_with(["moss", "reed"]) }
  for name in ["moss", "reed"] { state.accounts.insert(name, Account { key_hash: "" }) }
  state.world.families.put("moss", world.Family { place: :delta, founded: 1 })
  state.world.families.put("reed", world.Family { place: :tundra, order: :rest, founded: 1 })

  state.adopt_older_save(noon)
  expect state.world.family("moss").last_visit == world.Visit { date: calendar.Date {}, time: noon }
  expect state.world.family("wild").last_visit is none
  expect not orders.are_all_in(state.world)

  _ = orders.rest(edit state.world, "reed")
  families = state.world.families.all().to_list()
  state.adopt_older_save(noon + 1h)
  expect state.world.families.all().to_list() == families
}

// ## Making room in a full world

// Aa, Ab, Ac and so on, founded a second apart from noon. To be quick, each has just two birds.
fn state_with_players(count: Int) -> State {
  var state = State { world: world_with([]) }, rng = random.new(1)
  for i in 0..count {
    name = nth_name(i)
    state.accounts.insert(name, Account { key_hash: hash_of("key") })
    state.world.families.insert(name, world.Family { place: :delta, founded: 1 })
    for age in [8, 1] { _ = state.world.add_bird(name, age, edit rng) }
    state.world.note_visit(name, noon + 1s * i)
  }

  state
}

// Founds a family with `--keep 1h`, and returns those that gave up their places.
fn State.admit(edit self, name: Str, now: Moment) -> List<FamilyName> {
  var rng = random.new(1)
  before = @world.families.all().keys()
  @found(name, "new", now, 1h, edit rng)
  before.filter(it => not @world.families.has(it))
}

test "a newcomer to a full world retires the family that has been abandoned longest" {
  var state = state_with_players(500)
  state.world.tell("ab", "a private matter")
  state.world.tell_of_guest("ab", "a private visit")
  expect state.admit("late", noon + 30m) fails :world_full

  later = noon + 2h
  state.sign_in(Login { family: "aa", key: "key" }, later)
  expect state.admit("ab", later) fails :name_taken
  expect state.admit("late", later) == ["ab"]
  expect state.world.kin("ab").is_empty()
  expect state.sign_in(Login { family: "ab", key: "key" }, later) fails :wrong_key

  expect state.admit("ab", later) == ["ac"]
  expect state.answer(Login { family: "ab", key: "new" }, :journal).contains("Nothing has happened")
  expect state.sign_in(Login { family: "ab", key: "key" }, later) fails :wrong_key
}

test "a family is kept for the whole of --keep, even if the clock is set back" {
  var state = state_with_players(500)
  for now in [noon - 24h, noon + 1h - 1ms] { expect state.admit("late", now) fails :world_full }
  expect state.admit("late", noon + 1h) == ["aa"]
}

test "of families that were abandoned together, the first name goes" {
  var state = state_with_players(500)
  for name in ["ca", "bz", "da"] { state.world.note_visit(name, noon - 1s) }
  expect state.admit("late", noon + 2h) == ["bz"]
}

test "a family with a guest, or a bird out on loan, is passed over" {
  var state = state_with_players(500)
  state.sign_in(Login { family: "aa", key: "key" }, noon + 2h)
  _ = loans.lend(edit state.world, "ab", eldest(state.world, "ab").name, "ac")
  expect state.admit("late", noon + 1h + 2s) fails :world_full
  expect state.admit("late", noon + 2h) == ["ad"]
}

test "a family that has died out goes before any that's abandoned" {
  var state = state_with_players(500)
  state.world.note_visit("mm", noon + 2h)
  wipe_out(edit state.world, "mm")
  expect state.admit("late", noon + 2h) == ["mm"]
  expect not was_told(state.world, "late", "left the flyway")
}

test "nobody is retired while there's room" {
  var state = state_with_players(499)
  expect state.admit("late", noon + 2h).is_empty()
}

test "an accepted command keeps a family's place, and reading or a refused command doesn't" {
  var state = state_with_players(500), rng = random.new(1)
  later = noon + 2h
  _ = state.run(Login { family: "aa", key: "key" }, :rest, later, edit rng)
  wipe_out(edit state.world, "ab")
  _ = state.run(Login { family: "ab", key: "key" }, :anew, later, edit rng)

  idler = Login { family: "ac", key: "key" }
  _ = state.answer(idler, :look)
  expect state.run(idler, :fly(none), later, edit rng) fails :no_leader
  expect state.sign_in(Login { family: "ac", key: "guess" }, later) fails :wrong_key
  expect state.admit("late", later) == ["ac"]
}

test "setting a custom keeps a family's place, and listing its customs doesn't" {
  var state = state_with_players(500), rng = random.new(1)
  later = noon + 2h
  _ = state.run(Login { family: "aa", key: "key" }, :custom(:guide, false), later, edit rng)
  _ = state.answer(Login { family: "ab", key: "key" }, :customs)
  expect state.admit("late", later) == ["ab"]
}

test "customs survive `anew`, but don't pass to a newcomer who takes a retired family's name" {
  var state = state_with_players(500), rng = random.new(1)
  login = Login { family: "aa", key: "key" }
  _ = state.run(login, :custom(:teach, true), noon, edit rng)
  wipe_out(edit state.world, "aa")
  _ = state.run(login, :anew, noon, edit rng)
  expect state.world.family("aa").customs == [:teach]

  expect state.admit("late", noon + 2h) == ["aa"]
  _ = state.admit("aa", noon + 2h)
  expect state.world.family("aa").customs.is_empty()
}

test "a flock that was to follow a retired one stays where it is" {
  var state = state_with_players(500)
  state.world.lore.scout(:delta_alder, eldest(state.world, "aa"), 1)
  _ = orders.follow(edit state.world, "ab", "aa")
  expect state.admit("late", noon + 2h) == ["aa"]
  expect save(edit state.world, after => pass_safely(edit after))
  expect was_told(state.world, "ab", "Nobody led the way")
}

// ## When a day may end early

type Player = fen | moss | reed

// Flocks are placed and emptied by hand, so that a short run meets every mix of them.
type Deed =
  | join
  | look
  | rest
  | fly
  | follow
  | follow_across
  | lend
  | keep_customs
  | anew
  | be_at_goal
  | be_with_wild
  | die_out

type Event = deed(Player, Deed) | dusk | last_dusk

// An account of the players that's kept from nothing but what they typed, and what was accepted.
type Attendance {
  season: Int = 0,
  played_in: Map<Text, Int> = Map(),
  awaited: Set<Text> = Set(),
  ordered: Set<Text> = Set(),
  resting: Set<Text> = Set(),
  following_across: Set<Text> = Set(),
}

fn Attendance.act(edit self, edit state: State, name: Str, deed: Deed) {
  var rng = random.new(1)
  login = Login { family: name, key: "key" }
  if not state.world.families.has(name) {
    state.found(name, login.key, noon, 1h, edit rng)
    @awaited.add(name)
    @played_in[name] = @season
  }

  match deed {
    :join => state.sign_in(login, noon)
    :look => _ = state.answer(login, :look)
    :rest => _ = state.run(login, :rest, noon, edit rng)
    :fly => _ = state.run(login, :fly(none), noon, edit rng)
    :follow => _ = state.run(login, :follow("wild"), noon, edit rng)
    :follow_across => _ = state.run(login, :follow_across("wild"), noon, edit rng)
    :lend => {
      bird = state.world.kin(name).first() else return
      _ = state.run(login, :lend(bird.name, "wild"), noon, edit rng)
    }
    :keep_customs => {
      for custom in customs.Custom.all {
        _ = state.run(login, :custom(custom, true), noon, edit rng)
      }
    }
    :anew => _ = state.run(login, :anew, noon, edit rng)
    :be_at_goal => state.place(name, state.world.date.season.goal)
    :be_with_wild => state.place(name, state.world.family("wild").place)
    :die_out => wipe_out(edit state.world, name)
  }

  if deed is :join | :rest | :fly | :follow | :follow_across | :lend | :keep_customs | :anew {
    @played_in[name] = @season
  }

  if deed is :join | :anew { @awaited.add(name) }
  if deed is :rest | :fly | :follow | :follow_across { @ordered.add(name) }
  if deed is :follow_across { @following_across.add(name) }
  if deed is :rest | :fly | :follow | :anew { @following_across.swap_remove(name) }
  if deed is :anew {
    @ordered.swap_remove(name)
    @resting.swap_remove(name)
  }
}

// An order to fly starts from where the flock is, so that flock stays there.
fn State.place(edit self, name: Str, place: land.Place) {
  if @world.family(name).order is some(:fly(_)) { return }
  @world.edit_family(name, family => { family.place = place })
}

fn Attendance.end_day(edit self, edit world: World) {
  pass_safely(edit world)
  if world.date.day == 1 { @season += 1 }
  @awaited = @ordered.union(@resting).union(@following_across)
  @resting = Set.of(@awaited.keys().filter(name => world.has_arrived(name)))
  @ordered = Set()
  @following_across.retain(name => {
    world.date.day != 1
      and not world.has_arrived(name)
      and not world.flock(name).is_empty()
      and could_follow_wild(copy world, name)
  })
}

fn could_follow_wild(take world: World, name: Str) -> Bool {
  _ = orders.follow(edit world, name, "wild") catch _ { return false }
  true
}

fn Attendance.may_end_early(self, world: World) -> Bool {
  if not @ordered.union(@resting).union(@following_across).has_all(@awaited) { return false }
  if not @ordered.is_empty() { return true }
  not @resting.is_empty() and @played_in.all((name, season) => {
    season < @season - 1 or world.has_arrived(name) or world.flock(name).is_empty()
  })
}

fn expect_fair_days(events: [Event]) {
  var state = State { world: world_with([]) }, attendance = Attendance {}
  for event in events {
    match event {
      :deed(player, deed) => attendance.act(edit state, player.name, deed) catch _ {}
      :dusk => attendance.end_day(edit state.world)
      :last_dusk => {
        state.world.date.day = calendar.days_in_season
        attendance.end_day(edit state.world)
      }
    }

    expect orders.are_all_in(state.world) == attendance.may_end_early(state.world)
    for (name, family) in state.world.families.all().to_list() {
      expect (family.leader_across() is not none) == attendance.following_across.has(name)
    }
  }
}

test "a day ends early just for a typed order, or when no player is crossing" (events: [Event]) {
  arrival: List<Event> = [:deed(:reed, :be_at_goal), :deed(:reed, :rest)]
  expect_fair_days(if each(false, true) { arrival + events + [:dusk, :dusk] } else { events })
}

test "whatever a player last did, it counts for this season and the next, or not at all" {
  var events: List<Event> = [:deed(:moss, :join), :last_dusk, :last_dusk]
  if each(false, true) { events.push(:deed(:moss, :die_out)) }
  events += [:deed(:moss, :be_with_wild), :deed(:moss, each(Deed.all))]
  for _ in 0..3 {
    events += [:deed(:reed, :be_at_goal), :deed(:reed, :rest), :dusk]
    events += [:deed(:moss, :be_with_wild), :dusk, :last_dusk]
  }

  expect_fair_days(events)
}

test "whatever a player does while following across, on any day, it ends just when it should" {
  var events: List<Event> = [
    :deed(:moss, :follow_across),
    :deed(:reed, :be_at_goal),
    :deed(:reed, :rest),
  ]
  for _ in 0..each(0..7) { events.push(:dusk) }
  events += [:deed(:moss, each(Deed.all)), :dusk, :last_dusk, :dusk]
  expect_fair_days(events)
}

test "a carried-over order doesn't count as playing" {
  var state = state_with_players(1), rng = random.new(1)
  _ = state.run(Login { family: "aa", key: "key" }, :follow_across("wild"), noon, edit rng)
  for _ in 0..6 { pass_safely(edit state.world, present: ["aa"]) }
  expect state.world.has_arrived("aa")
  expect state.world.family("aa").last_visit == world.Visit { date: calendar.Date {}, time: noon }
}
