// Accounts and keys, and all that a player can do with one.
part of state

data Account { key_hash: Text }

// Keys are long and random, so a fast hash is enough.
fn hash_of(key: Str) -> Text { codec.hex(sha256.sha256(key)) }

// What a player signed in with.
pub data Login { family: FamilyName, key: Text }

spec fn State.has_key(self, login: Login) -> Bool {
  @accounts.row(login.family) is some(account) and account.key_hash == hash_of(login.key)
}

// Ask this at every use, since a connection can outlast its family, whose name may be taken again.
pub fn State.accepts(self, login: Login) -> Bool {
  claim result == @has_key(login)

  @accounts.get(login.family)?.key_hash == hash_of(login.key)
}

fn State.check_login(self, login: Login) {
  claim succeeds == @has_key(login)

  if not @accepts(login) { fail Refusal.wrong_key }
}

// The families that these logins are still good for.
pub fn State.families_of(self, logins: [Login]) -> Set<FamilyName> {
  var families = Set<FamilyName>()
  for login in logins {
    if @accepts(login) { _ = families.add(login.family) }
  }

  families
}

pub fn State.sign_in(edit self, login: Login, now: Moment) {
  claim succeeds == (old self).has_key(login)
  claim if succeeds { laws.has_just_played(@world, login.family, now) }
  claim laws.is_fair_play(old @world, @world, login.family)
  claim laws.nobody_starts_following(old @world, @world)
  claim laws.orders_stand(old @world, @world)

  @check_login(login)
  dusk.await_player(edit @world, login.family)
  @world.note_visit(login.family, now)
}

pub fn State.run(
  edit self,
  login: Login,
  command: Command,
  now: Moment,
  edit rng: random.Rng,
) -> Text {
  claim if not (old self).has_key(login) { fails and identical(self, old self) }
  claim if succeeds { laws.has_just_played(@world, login.family, now) }
  claim identical(@accounts, old @accounts)
  claim laws.is_fair_play(old @world, @world, login.family)
  claim command is :follow(_) | :follow_across(_)
    or laws.nobody_starts_following(old @world, @world)
  claim if succeeds {
    laws.replaces_following(old @world, @world, login.family, command)
  }

  claim if fails { laws.orders_stand(old @world, @world) }

  @check_login(login)
  confirmation = commands.run(edit @world, login.family, command, edit rng)
  @world.note_visit(login.family, now)
  confirmation
}

pub fn State.answer(self, login: Login?, query: Query) -> Text {
  if login is some(given) { @check_login(given) }
  commands.answer(@world, login?.family, query)
}
