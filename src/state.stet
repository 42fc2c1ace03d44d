// All that's saved, and the rules that every change to it has to follow.
import codec
import random
import sha256
import server/saved_state
import server/store
import ./calendar
import ./commands
import ./founding
import ./land
import ./laws
import ./names { FamilyName }
import ./orders
import ./protocol { Command, Query }
import ./refusal { Refusal }
import ./world { World }

const max_players = 500

data Account { key_hash: Text }

pub type State {
  accounts: store.Table<FamilyName, Account> = store.Table(),
  pub world: World = World.new(),

  // Its one row is written just to check for disk space.
  pub ballast: store.Table<Int, Text> = store.Table(),
}

pub State is store.Tables

pub fn State.new() -> State { State {} }

pub const database = saved_state.Database<State>.new()

pub State is saved_state.Stored {
  fn rules(before: State, after: State, edit tx: saved_state.Tx) {
    knew_the_way = unattended_knew_the_way(before.world, after.world)
    have_forgotten = the_dead_forgot(before.world, after.world)
    tx.guard_rule("an unattended flock flies only what it knows", knew_the_way)
    tx.guard_rule("the dead know nothing", have_forgotten)

    // These are proved of every day, command and founding, and of any change that's added later.
    if not tx.skips_proof {
      prove if laws.families_stay(before.world, after.world) {
        laws.families_travel_by_memory(before.world, Set(), after.world)
      }

      proved require if laws.is_valid(before.world) { laws.is_valid(after.world) }
      proved require if laws.is_valid(before.world) {
        laws.the_living_remember(before.world, after.world)
      }

      // A world's first change gives it a past, in which its first bird scouted.
      proved require if laws.is_valid(before.world) and before.world.birds_ever > 0 {
        laws.only_scouts_discover(before.world, after.world)
      }

      // A family goes only from a full world.
      proved require if before.accounts.size() < max_players and laws.is_valid(before.world) {
        laws.no_family_goes(before.world, after.world)
      }

      // The checks above never reject the game's own change, which would stop time if it's a day.
      proved require if laws.is_valid(before.world) { have_forgotten }
      proved require if laws.is_valid(before.world) { knew_the_way }
    }
  }
}

pub proof fn a_new_world_is_valid() { claim laws.is_valid(State {}.world) }

fn unattended_knew_the_way(before: World, after: World) -> Bool {
  claim if laws.is_sound(before)
      and laws.is_sound(after)
      and laws.memories_last(before, after)
      and any present: Set<FamilyName> { laws.families_travel_by_memory(before, present, after) } {
    result
  }

  after.families.all_changes(before.families, (name, old_row, new_row) => {
    (some(was), some(now)) = (old_row, new_row) else return true
    if was.place == now.place or was.order is not none or before.flock(name).is_empty() {
      return true
    }

    knew_the_way =
      land.leg_between(was.place, now.place) is some(leg) and before.flock_knows(name, leg.stretch)
    knew_the_way or has_started_again(before, after, name)
  })
}

// A flock can empty on the season's last day, as its birds die or go home. Its family then starts
// again where a lent bird of its own is. That's no flight, since none of the old flock goes there
// with it. But a guest that went home may be lent to it again at dawn, by `guide`.
fn has_started_again(before: World, after: World, name: FamilyName) -> Bool {
  before.date.day == calendar.days_in_season
    and before.kin(name).any(bird => bird.flock != name)
    and after.flock(name).all(bird => {
      before.birds.get(bird.id)?.flock != name
        or (bird.family != name and after.keeps(bird.family, :guide))
    })
}

fn the_dead_forgot(before: World, after: World) -> Bool {
  claim if laws.is_sound(after) { result }

  after.birds.all_old_rows(before.birds, bird => {
    after.birds.has(bird.id) or after.lore.known_to([bird]).is_empty()
  })
}

// An older save has no visits, so its families count from when it's first opened. Nor does it say
// whether an arrived flock's rest was typed, and it's safer to suppose that it wasn't.
pub fn State.adopt_older_save(edit self, now: Moment) {
  claim laws.families_stay(old @world, @world)

  for name in @accounts.all().keys() {
    family = @world.family(name)
    if family.last_visit is not none { continue }
    if family.order is some(:rest) and @world.has_arrived(name) {
      @world.edit_family(name, it => { it.order = :roost })
    }

    @world.note_visit(name, now)
  }
}

// Keys are long and random, so a fast hash is enough.
fn hash_of(key: Str) -> Text { codec.hex(sha256.sha256(key)) }

pub fn State.found(
  edit self,
  name: FamilyName,
  key: Str,
  now: Moment,
  keep: Duration,
  edit rng: random.Rng,
) {
  // A newcomer takes over no family, and takes the place of one only in a full world.
  claim if (old @world).families.row(name) is not none { fails }
  claim if fails { identical(self, old self) } else { laws.has_just_played(@world, name, now) }
  claim if (old @accounts).size() < max_players {
    laws.other_families_stay(old @world, @world, name)
  }

  claim laws.only_the_extinct_or_abandoned_go(old @world, @world, now, keep)
  claim laws.at_most_one_goes(old @world, @world)
  claim laws.nobody_starts_following(old @world, @world)
  claim if laws.is_valid(old @world) {
    laws.is_valid(@world) and laws.remaining_birds_stay(old @world, @world, name)
  }

  claim laws.memories_last(old @world, @world) and laws.nobody_learns(old @world, @world)
  claim laws.lines_of_teachers_stay(old @world, @world)
  claim every other: FamilyName {
    if laws.has_gone(old @world, @world, other) { @accounts.row(other) is none }
  }

  claim every other: FamilyName {
    other == name
      or @accounts.row(other) == (old @accounts).row(other)
      or (@accounts.row(other) is none and @world.families.row(other) is none)
  }

  @make_room(name, now, keep)
  @accounts.insert(name, Account { key_hash: hash_of(key) })
  founding.found(edit @world, name, edit rng)
  @world.note_visit(name, now)
}

fn State.make_room(edit self, name: FamilyName, now: Moment, keep: Duration) {
  claim laws.only_the_extinct_or_abandoned_go(old @world, @world, now, keep)
  claim laws.memories_last(old @world, @world) and laws.nobody_learns(old @world, @world)
  claim if laws.is_valid(old @world) {
    laws.is_valid(@world) and laws.remaining_birds_stay(old @world, @world, name)
  }

  match @room_for(name, now, keep) {
    :free => {}
    :extinct(other) => @remove(other)
    :abandoned(other) => {
      @world.retire_birds(other)
      @remove(other)
    }
  }
}

pub fn State.is_full(self) -> Bool { @accounts.size() >= max_players }

// A newcomer's place, and the family that has to give it up.
pub type Room = free | extinct(FamilyName) | abandoned(FamilyName)

// Fails if this family can't be founded.
pub fn State.room_for(self, name: FamilyName, now: Moment, keep: Duration) -> Room {
  claim if succeeds {
    match result {
      :free => @accounts.size() < max_players
      :extinct(other) => laws.is_extinct(@world, other)
      :abandoned(other) => laws.may_retire(@world, other, now, keep)
    }
  }

  if @world.families.has(name) { fail Refusal.name_taken }
  if not @is_full() { return :free }

  players = @accounts.all().keys()  // The wild flock has no account.
  extinct = players.first_where(it => {
    @world.has_died_out(it) and @world.flock(it).is_empty() and not @world.family(it).is_awaited
  })

  if extinct is some(other) { return :extinct(other) }
  abandoned = players
    .filter(it => not @world.has_loan(it))
    .filter_map(it => (try @world.abandoned_since(it, now, keep), it))
  (_, longest) = abandoned.min() else fail Refusal.world_full
  :abandoned(longest)
}

fn State.remove(edit self, name: FamilyName) {
  @accounts.remove(name)
  @world.families.remove(name)
  @world.news.erase(:journal(name))
}

// What a player signed in with.
pub data Login { family: FamilyName, key: Text }

spec fn State.has_key(self, login: Login) -> Bool {
  @accounts.row(login.family) is some(account) and account.key_hash == hash_of(login.key)
}

// Check this at every use, since a connection can outlast its family, whose name may be taken
// again.
pub fn State.check_login(self, login: Login) {
  claim succeeds == @has_key(login)

  if @accounts.get(login.family)?.key_hash != hash_of(login.key) { fail Refusal.wrong_key }
}

// The families that these logins are still good for.
pub fn State.families_of(self, logins: [Login]) -> Set<FamilyName> {
  var families = Set<FamilyName>()
  for login in logins {
    @check_login(login) catch _ { continue }
    _ = families.add(login.family)
  }

  families
}

pub fn State.sign_in(edit self, login: Login, now: Moment) {
  claim succeeds == (old self).has_key(login)
  claim if succeeds { laws.has_just_played(@world, login.family, now) }
  claim laws.is_fair_play(old @world, @world, login.family)
  claim laws.nobody_starts_following(old @world, @world)
  claim laws.orders_stand(old @world, @world)

  @check_login(login)
  orders.await_player(edit @world, login.family)
  @world.note_visit(login.family, now)
}

pub fn State.run(
  edit self,
  login: Login,
  command: Command,
  now: Moment,
  edit rng: random.Rng,
) -> Text {
  claim if not (old self).has_key(login) { fails and identical(self, old self) }
  claim if succeeds { laws.has_just_played(@world, login.family, now) }
  claim identical(@accounts, old @accounts)
  claim laws.is_fair_play(old @world, @world, login.family)
  claim command is :follow(_) | :follow_across(_)
    or laws.nobody_starts_following(old @world, @world)
  claim if succeeds {
    laws.replaces_following(old @world, @world, login.family, command)
  }

  claim if fails { laws.orders_stand(old @world, @world) }

  @check_login(login)
  confirmation = commands.run(edit @world, login.family, command, edit rng)
  @world.note_visit(login.family, now)
  confirmation
}

pub fn State.answer(self, login: Login?, query: Query) -> Text {
  if login is some(given) { @check_login(given) }
  commands.answer(@world, login?.family, query)
}

// Unless it's given a family's key, no query, command or sign-in gets a different reply if that key
// is another. Nothing calls this, as it's only here to be proved.
pub fn keeps_keys_secret(
  state: State,
  family: FamilyName,
  other_key: Str,
  login: Login,
  query: Query,
  command: Command,
  now: Moment,
  rng: random.Rng,
) -> Bool fails nothing {
  claim result

  real = state.accounts.get(family) else return true
  other = Account { key_hash: hash_of(other_key) }
  given = Account { key_hash: hash_of(login.key) }
  if login.family == family and (given == real or given == other) { return true }

  var first = copy state, second = copy state, first_rng = copy rng, second_rng = copy rng

  // allow(lost-edit): it's a dry run
  second.accounts.put(family, other)

  // allow(lost-edit): so are these
  reply(() => first.answer(none, query)) == reply(() => second.answer(none, query))
    and reply(() => first.answer(login, query)) == reply(() => second.answer(login, query))
    and reply(() => first.run(login, command, now, edit first_rng))
      == reply(() => second.run(login, command, now, edit second_rng))
    and reply(() => first.sign_in(login, now)) == reply(() => second.sign_in(login, now))
}

type Reply<T> = given(T) | refused(Refusal)

fn reply<T>(ask: fn() -> T fails Refusal) -> Reply<T> {
  :given(ask() catch refusal { return :refused(refusal) })
}
