import /test/support/crowd { nth_name }
import ../fixtures { eldest, noon, pass_safely, save, was_told, wipe_out, world_with }
import ../loans
import ../orders

// Aa, Ab, Ac and so on, founded a second apart from noon. To be quick, each has just two birds.
fn state_with_players(count: Int) -> State {
  var state = State { world: world_with([]) }, rng = random.new(1)
  for i in 0..count {
    name = nth_name(i)
    state.accounts.insert(name, Account { key_hash: hash_of("key") })
    state.world.families.insert(name, world.Family { place: :delta, founded: 1 })
    for age in [8, 1] { _ = state.world.add_bird(name, age, edit rng) }
    state.world.note_visit(name, noon + 1s * i)
  }

  state
}

// Founds a family with `--keep 1h`, and returns those that gave up their places.
fn State.admit(edit self, name: Str, now: Moment) -> List<FamilyName> {
  var rng = random.new(1)
  before = @world.families.all().keys()
  @found(name, "new", now, 1h, edit rng)
  before.filter(it => not @world.families.has(it))
}

test "a full world gives a dead family's place to a newcomer, and its old key stops working" {
  var state = State { world: world_with([]) }, rng = random.new(1)
  state.found("reed", "old", noon, 1h, edit rng)
  for i in 1..max_players {
    name = nth_name(i)
    state.accounts.insert(name, Account { key_hash: "" })
    state.world.families.insert(name, world.Family { place: :delta, founded: 1, is_awaited: true })
  }

  state.world.edit_family("reed", family => { family.is_awaited = false })
  expect state.found("moss", "key", noon, 1h, edit rng) fails :world_full
  wipe_out(edit state.world, "reed")
  state.found("moss", "key", noon, 1h, edit rng)
  stale = Login { family: "reed", key: "old" }
  expect state.answer(stale, :look) fails :wrong_key

  state.world.edit_family("ab", family => { family.is_awaited = false })
  state.found("reed", "new", noon, 1h, edit rng)
  expect state.run(stale, :rest, noon, edit rng) fails :wrong_key
  expect state.families_of([stale, Login { family: "moss", key: "key" }]).keys() == ["moss"]
  expect state.answer(Login { family: "reed", key: "new" }, :journal)
    .contains("Nothing has happened")
}

test "a newcomer to a full world retires the family that has been abandoned longest" {
  var state = state_with_players(500)
  state.world.tell("ab", "a private matter")
  state.world.tell_of_guest("ab", "a private visit")
  expect state.admit("late", noon + 30m) fails :world_full

  later = noon + 2h
  state.sign_in(Login { family: "aa", key: "key" }, later)
  expect state.admit("ab", later) fails :name_taken
  expect state.admit("late", later) == ["ab"]
  expect state.world.kin("ab").is_empty()
  expect state.sign_in(Login { family: "ab", key: "key" }, later) fails :wrong_key

  expect state.admit("ab", later) == ["ac"]
  expect state.answer(Login { family: "ab", key: "new" }, :journal).contains("Nothing has happened")
  expect state.sign_in(Login { family: "ab", key: "key" }, later) fails :wrong_key
}

test "a family is kept for the whole of --keep, even if the clock is set back" {
  var state = state_with_players(500)
  for now in [noon - 24h, noon + 1h - 1ms] { expect state.admit("late", now) fails :world_full }
  expect state.admit("late", noon + 1h) == ["aa"]
}

test "of families that were abandoned together, the first name goes" {
  var state = state_with_players(500)
  for name in ["ca", "bz", "da"] { state.world.note_visit(name, noon - 1s) }
  expect state.admit("late", noon + 2h) == ["bz"]
}

test "a family with a guest, or a bird out on loan, is passed over" {
  var state = state_with_players(500)
  state.sign_in(Login { family: "aa", key: "key" }, noon + 2h)
  _ = loans.lend(edit state.world, "ab", eldest(state.world, "ab").name, "ac")
  expect state.admit("late", noon + 1h + 2s) fails :world_full
  expect state.admit("late", noon + 2h) == ["ad"]
}

test "a family that has died out goes before any that's abandoned" {
  var state = state_with_players(500)
  state.world.note_visit("mm", noon + 2h)
  wipe_out(edit state.world, "mm")
  expect state.admit("late", noon + 2h) == ["mm"]
  expect not was_told(state.world, "late", "left the flyway")
}

test "nobody is retired while there's room" {
  var state = state_with_players(499)
  expect state.admit("late", noon + 2h).is_empty()
}

test "an accepted command keeps a family's place, and reading or a refused command doesn't" {
  var state = state_with_players(500), rng = random.new(1)
  later = noon + 2h
  _ = state.run(Login { family: "aa", key: "key" }, :rest, later, edit rng)
  wipe_out(edit state.world, "ab")
  _ = state.run(Login { family: "ab", key: "key" }, :anew, later, edit rng)

  idler = Login { family: "ac", key: "key" }
  _ = state.answer(idler, :look)
  expect state.run(idler, :fly(none), later, edit rng) fails :no_leader
  expect state.sign_in(Login { family: "ac", key: "guess" }, later) fails :wrong_key
  expect state.admit("late", later) == ["ac"]
}

test "setting a custom keeps a family's place, and listing its customs doesn't" {
  var state = state_with_players(500), rng = random.new(1)
  later = noon + 2h
  _ = state.run(Login { family: "aa", key: "key" }, :custom(:guide, false), later, edit rng)
  _ = state.answer(Login { family: "ab", key: "key" }, :customs)
  expect state.admit("late", later) == ["ab"]
}

test "customs survive `anew`, but don't pass to a newcomer who takes a retired family's name" {
  var state = state_with_players(500), rng = random.new(1)
  login = Login { family: "aa", key: "key" }
  _ = state.run(login, :custom(:teach, true), noon, edit rng)
  wipe_out(edit state.world, "aa")
  _ = state.run(login, :anew, noon, edit rng)
  expect state.world.family("aa").customs == [:teach]

  expect state.admit("late", noon + 2h) == ["aa"]
  _ = state.admit("aa", noon + 2h)
  expect state.world.family("aa").customs.is_empty()
}

test "a flock that was to follow a retired one stays where it is" {
  var state = state_with_players(500)
  state.world.lore.scout(:delta_alder, eldest(state.world, "aa"), 1)
  _ = orders.follow(edit state.world, "ab", "aa")
  expect state.admit("late", noon + 2h) == ["aa"]
  expect save(edit state.world, after => pass_safely(edit after))
  expect was_told(state.world, "ab", "Nobody led the way")
}

test "a carried-over order doesn't count as playing" {
  var state = state_with_players(1), rng = random.new(1)
  _ = state.run(Login { family: "aa", key: "key" }, :follow_across("wild"), noon, edit rng)
  for _ in 0..6 { pass_safely(edit state.world, present: ["aa"]) }
  expect state.world.has_arrived("aa")
  expect state.world.family("aa").last_visit == world.Visit { date: calendar.Date {}, time: noon }
}
