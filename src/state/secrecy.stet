// The proof that replies don't give keys away. The server never runs any of this.
part of state

// Unless it's given a family's key, no query, command or sign-in gets a different reply if that key
// is another. Nothing calls this, as it's only here to be proved.
pub fn keeps_keys_secret(
  state: State,
  family: FamilyName,
  other_key: Str,
  login: Login,
  query: Query,
  command: Command,
  now: Moment,
  rng: random.Rng,
) -> Bool fails nothing {
  claim result

  real = state.accounts.get(family) else return true
  other = Account { key_hash: hash_of(other_key) }
  given = Account { key_hash: hash_of(login.key) }
  if login.family == family and (given == real or given == other) { return true }

  var first = copy state, second = copy state, first_rng = copy rng, second_rng = copy rng

  // allow(lost-edit): it's a dry run
  second.accounts.put(family, other)

  // allow(lost-edit): so are these
  reply(() => first.answer(none, query)) == reply(() => second.answer(none, query))
    and reply(() => first.answer(login, query)) == reply(() => second.answer(login, query))
    and reply(() => first.run(login, command, now, edit first_rng))
      == reply(() => second.run(login, command, now, edit second_rng))
    and reply(() => first.sign_in(login, now)) == reply(() => second.sign_in(login, now))
}

type Reply<T> = given(T) | refused(Refusal)

fn reply<T>(ask: fn() -> T fails Refusal) -> Reply<T> {
  :given(ask() catch refusal { return :refused(refusal) })
}
