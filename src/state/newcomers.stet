// Founding a family, and choosing the one that has to make room for it in a full world.
part of state

const max_players = 500

pub fn State.found(
  edit self,
  name: FamilyName,
  key: Str,
  now: Moment,
  keep: Duration,
  edit rng: random.Rng,
) {
  // A newcomer takes over no family, and takes the place of one only in a full world.
  claim if (old @world).families.row(name) is not none { fails }
  claim if fails { identical(self, old self) } else { laws.has_just_played(@world, name, now) }
  claim if (old @accounts).size() < max_players {
    laws.other_families_are_unchanged(old @world, @world, name)
  }

  claim laws.removes_only_extinct_or_abandoned(old @world, @world, now, keep)
  claim laws.at_most_one_is_removed(old @world, @world)
  claim laws.nobody_starts_following(old @world, @world)
  claim if laws.is_valid(old @world) {
    laws.is_valid(@world) and laws.remaining_birds_stay(old @world, @world, name)
  }

  claim laws.memories_last(old @world, @world) and laws.nobody_learns(old @world, @world)
  claim laws.lines_of_teachers_stay(old @world, @world)
  claim every other: FamilyName {
    if laws.was_removed(old @world, @world, other) { @accounts.row(other) is none }
  }

  claim every other: FamilyName {
    other == name
      or @accounts.row(other) == (old @accounts).row(other)
      or (@accounts.row(other) is none and @world.families.row(other) is none)
  }

  @make_room(name, now, keep)
  @accounts.insert(name, Account { key_hash: hash_of(key) })
  founding.found(edit @world, name, edit rng)
  @world.note_visit(name, now)
}

fn State.make_room(edit self, name: FamilyName, now: Moment, keep: Duration) {
  claim laws.removes_only_extinct_or_abandoned(old @world, @world, now, keep)
  claim laws.memories_last(old @world, @world) and laws.nobody_learns(old @world, @world)
  claim if laws.is_valid(old @world) {
    laws.is_valid(@world) and laws.remaining_birds_stay(old @world, @world, name)
  }

  match @room_for(name, now, keep) {
    :free => {}
    :extinct(other) => @remove(other)
    :abandoned(other) => {
      @world.retire_birds(other)
      @remove(other)
    }
  }
}

pub fn State.is_full(self) -> Bool { @accounts.size() >= max_players }

// A newcomer's place, and the family that has to give it up.
pub type Room = free | extinct(FamilyName) | abandoned(FamilyName)

// Fails if this family can't be founded.
pub fn State.room_for(self, name: FamilyName, now: Moment, keep: Duration) -> Room {
  claim if succeeds {
    match result {
      :free => @accounts.size() < max_players
      :extinct(other) => laws.is_extinct(@world, other)
      :abandoned(other) => laws.may_retire(@world, other, now, keep)
    }
  }

  if @world.families.has(name) { fail Refusal.name_taken }
  if not @is_full() { return :free }

  players = @accounts.all().keys()  // The wild flock has no account.
  extinct = players.first_where(it => {
    @world.has_died_out(it) and @world.flock(it).is_empty() and not @world.family(it).is_awaited
  })

  if extinct is some(other) { return :extinct(other) }
  abandoned = players
    .filter(it => not @world.has_loan(it))
    .filter_map(it => (try @world.abandoned_since(it, now, keep), it))
  (_, longest) = abandoned.min() else fail Refusal.world_full
  :abandoned(longest)
}

fn State.remove(edit self, name: FamilyName) {
  @accounts.remove(name)
  @world.families.remove(name)
  @world.news.erase(:journal(name))
}
