// The world's tables, and the ways to look things up in them.
import random
import server/store
import ./birds { Bird, BirdId, unused_name }
import ./calendar { Date, Weather }
import ./customs { Custom }
import ./land { Leg, Place, Stretch }
import ./laws
import ./lore { Lore }
import ./names { FamilyName, capitalized }
import ./news { News }
import ./refusal { Refusal }
import ./troubles { Trouble }

// What a player wants their flock to do today. Nobody types `roost`, which is the rest that a
// guided flock takes by itself once it has arrived. Nor does anyone type `keep_following`, which is
// what `follow_across` becomes when it's carried over to another day.
pub type Order =
  | fly(Leg)
  | follow(FamilyName)
  | scout(BirdId, Leg)
  | rest
  | roost
  | follow_across(FamilyName)
  | keep_following(FamilyName)

// What an order has its flock do today, however that order came about.
pub type Action = fly(Leg) | follow(FamilyName) | scout(BirdId, Leg) | stay

pub fn Order.action(self) -> Action {
  match self {
    :fly(leg) => :fly(leg)
    :follow(leader) | :follow_across(leader) | :keep_following(leader) => :follow(leader)
    :scout(bird, leg) => :scout(bird, leg)
    :rest | :roost => :stay
  }
}

// Whether its player typed it today.
pub fn Order.is_typed(self) -> Bool {
  match self {
    :fly(_) | :follow(_) | :follow_across(_) | :scout(_, _) | :rest => true
    :roost | :keep_following(_) => false
  }
}

// When a player founded a family, signed in, or had a command accepted.
pub data Visit { date: Date, time: Moment }

pub data Family {
  place: Place,                // where its flock is
  order: Order? = none,        // With none, the flock is unattended.
  is_awaited: Bool = false,    // whether the day waits for its player while it has no order
  founded: Int,                // the year
  discoveries: Int = 0,        // the stretches that its scouts found when no living bird knew them
  lessons_given: Int = 0,      // by its birds, to the youngsters of other families
  last_visit: Visit? = none,   // The wild flock has none.
  customs: List<Custom> = [],  // those that are on
  sign_ins: Int = 0,           // how often its player has signed in, for `dusk.Timer.has_latecomer`
}

// What its flock has been ordered to do today, or none if it's unattended.
pub fn Family.action(self) -> Action? { (try @order).action() }

pub fn Family.has_carried_over_order(self) -> Bool { @order is some(:keep_following(_)) }

// The family that it's following across, whether that was typed today or carried over.
pub fn Family.leader_across(self) -> FamilyName? {
  some(:follow_across(leader) | :keep_following(leader)) = @order else return none
  leader
}

pub data BirdIndexes { family: store.Index<Text>, flock: store.Index<Text> }

pub BirdIndexes is store.Indexes<BirdId, Bird> {
  fn add_keys(edit self, _id: BirdId, bird: Bird) {
    @family.add(bird.family)
    @flock.add(bird.flock)
  }
}

pub type World {
  pub date: Date = Date {},
  pub weather: Weather = :clear,
  pub troubles: List<Trouble> = [],
  pub families: store.Table<FamilyName, Family> = store.Table(),

  // Only the living.
  pub readonly birds: store.Table<BirdId, Bird, store.InMemory, BirdIndexes> = store.Table(),
  pub readonly birds_ever: Int = 0,
  pub lore: Lore = Lore.new(),
  pub news: News = News.new(),
}

pub World is store.Tables

pub fn World.new() -> World { World {} }

pub fn World.closed(self) -> List<Place> { troubles.closed(@troubles) }

pub fn World.trouble_at(self, place: Place) -> Trouble? {
  @troubles.first_where(it => it.place == place)
}

pub fn World.record(edit self, text: Str) { @news.write(:chronicle, @date, text) }

// ## Families

// Call this on a name that a player gave. The other lookups expect the family to exist.
pub fn World.check_family(self, name: FamilyName) {
  if not @families.has(name) { fail Refusal.no_such_family }
}

pub fn World.family(self, name: FamilyName) -> Family {
  @families.get(name) else panic("there's no such family")
}

pub fn World.edit_family(edit self, name: FamilyName, make_edit: fn(edit Family)) {
  if not @families.update(name, make_edit) { panic("there's no such family") }
}

pub fn World.has_arrived(self, name: FamilyName) -> Bool {
  @family(name).place == @date.season.goal
}

pub fn World.keeps(self, name: FamilyName, custom: Custom) -> Bool {
  @family(name).customs.has(custom)
}

pub fn World.note_visit(edit self, name: FamilyName, now: Moment) {
  visit = Visit { date: @date, time: now }
  @edit_family(name, family => { family.last_visit = visit })
}

pub fn World.is_playing(self, name: FamilyName) -> Bool {
  @family(name).last_visit is some(visit) and @date.seasons_since(visit.date) <= 1
}

// When its player was last here, if that's at least `keep` ago.
pub fn World.abandoned_since(self, name: FamilyName, now: Moment, keep: Duration) -> Moment? {
  visit = try @family(name).last_visit
  if now - visit.time >= keep { visit.time } else { none }
}

// Whether it has a guest, or a bird out on loan.
pub fn World.has_loan(self, name: FamilyName) -> Bool {
  claim result == not laws.keeps_to_itself(self, name)

  @flock(name).any(bird => bird.family != name) or @kin(name).any(bird => bird.flock != name)
}

// The other flocks that are at the same place.
pub fn World.neighbors(self, name: FamilyName) -> List<FamilyName> {
  place = @family(name).place
  @families.all().keys().filter(other => other != name and @has_flock_at(other, place))
}

pub fn World.has_flock(self, name: FamilyName) -> Bool {
  claim result == any id: BirdId { @birds.row(id)?.flock == name }

  @birds.count_by(it => it.flock, name) > 0
}

pub fn World.has_flock_at(self, name: FamilyName, place: Place) -> Bool {
  @families.get(name)?.place == place and @has_flock(name)
}

pub fn World.has_died_out(self, name: FamilyName) -> Bool {
  @birds.count_by(it => it.family, name) == 0
}

pub fn World.tell(edit self, name: FamilyName, text: Str) {
  @news.write(:own_news(name), @date, text)
}

// Tells a family that another's bird has joined its flock, gone home from it or died in it.
pub fn World.tell_of_guest(edit self, host: FamilyName, text: Str) {
  @news.write(:guest_notices(host), @date, text)
}

// ## Birds

// The birds that fly with a family, including any that were lent to it.
pub fn World.flock(self, name: FamilyName) -> List<Bird> {
  claim every bird in result {
    bird.flock == name and any id: BirdId { @birds.row(id) == bird }
  }

  claim every id: BirdId {
    if @birds.row(id) is some(bird) and bird.flock == name { result.has(bird) }
  }

  @birds.all_with_key(it => it.flock, name).values()
}

// A family's own birds, wherever they are.
pub fn World.kin(self, name: FamilyName) -> List<Bird> {
  claim every bird in result {
    bird.family == name and any id: BirdId { @birds.row(id) == bird }
  }

  claim every id: BirdId {
    if @birds.row(id) is some(bird) and bird.family == name { result.has(bird) }
  }

  @birds.all_with_key(it => it.family, name).values()
}

pub fn World.flock_knows(self, name: FamilyName, stretch: Stretch) -> Bool {
  claim if laws.is_sound(self) { result == laws.flock_remembers(self, name, stretch) }

  @flock(name).any(bird => @lore.knows(bird.id, stretch))
}

pub fn World.bird(self, id: BirdId) -> Bird { @birds.get(id) else panic("that bird isn't alive") }

pub fn World.own_bird(self, family: FamilyName, name: Str) -> Bird {
  @kin(family).first_where(bird => bird.name == name) else fail Refusal.no_such_bird
}

pub fn World.grown_bird_at_home(self, family: FamilyName, name: Str) -> Bird {
  bird = @own_bird(family, name)
  if bird.is_youngster(@date.year) { fail Refusal.too_young }
  if bird.flock != family { fail Refusal.lent_out }
  bird
}

pub fn World.add_bird(edit self, family: FamilyName, age: Int, edit rng: random.Rng) -> Bird {
  claim laws.life_goes_on(old self, self)
  claim result.family == family and result.flock == family and (old @birds).row(result.id) is none
  claim every id: BirdId {
    @birds.row(id) == if id == result.id { result } else { (old @birds).row(id) }
  }

  @birds_ever += 1
  name = unused_name(@kin(family), edit rng)
  bird = Bird { id: BirdId(@birds_ever), name, hatched: @date.year - age, family, flock: family }
  @birds.insert(bird.id, bird)
  bird
}

pub fn World.move_bird(edit self, id: BirdId, flock: FamilyName) {
  claim (old @birds).row(id) is some(bird) and @birds.row(id) == Bird { ..bird, flock }
  claim every other: BirdId { other == id or @birds.row(other) == (old @birds).row(other) }

  if not @birds.update(id, bird => { bird.flock = flock }) { panic("that bird isn't alive") }
}

// `how` follows the bird's name in a sentence.
pub fn World.lose_bird(edit self, bird: Bird, how: Str) {
  claim laws.life_goes_on(old self, self) and laws.nobody_learns(old self, self)
  claim laws.just_one_dies(old self, self, bird.id)

  known = @remove_bird(bird)
  @tell(bird.family, "{bird} {how}.")
  if bird.flock != bird.family { @tell_of_guest(bird.flock, "{bird} {how}.") }
  @record_losses(known, "{bird}")
  if @has_died_out(bird.family) {
    @record("The {capitalized(bird.family)} family has died out.")
  }
}

// A family's birds all go before anything is recorded, so none is named as a stretch's last hope.
pub fn World.retire_birds(edit self, name: FamilyName) {
  claim laws.life_goes_on(old self, self) and laws.nobody_learns(old self, self)
  claim laws.lessons_stand(old self, self)
  claim if laws.is_sound(old self) {
    every id: BirdId {
      @birds.row(id)
        == if (old @birds).row(id)?.family == name { none } else { (old @birds).row(id) }
    }
  }

  kin = @kin(name)
  known = @lore.known_to(kin)
  for done, bird in kin {
    invariant laws.life_goes_on(old self, self) and laws.nobody_learns(old self, self)
    invariant every id: BirdId {
      @birds.row(id) == if kin[..done].any(it => it.id == id) { none } else { (old @birds).row(id) }
    }

    _ = @remove_bird(bird)
  }

  @record(retirement_notice(name))
  @record_losses(known, "The {capitalized(name)} family")
}

fn retirement_notice(name: FamilyName) -> Text { "The {capitalized(name)} family left the flyway." }

// Whether the chronicle tells of this family's retirement, after the entry with this number.
//
// It has to match the sentence, because that's the only record left of a retired family: its row,
// its key and its journal have gone, and a newcomer may have its name. So this wrongly returns
// false once the chronicle has dropped that entry, 1,000 entries later. A connection asks as soon
// as its family goes, so only one that has stalled for that long is told that the family died out.
pub fn World.was_retired(self, name: FamilyName, after: Int) -> Bool {
  notice = retirement_notice(name)
  @news.read(:chronicle, after).any(entry => entry.text == notice)
}

// The only way that a bird leaves the world, so what it knew always goes with it. Returns that.
fn World.remove_bird(edit self, bird: Bird) -> List<Stretch> {
  claim laws.just_one_dies(old self, self, bird.id)
  claim laws.lessons_stand(old self, self)

  @birds.remove(bird.id)
  known = @lore.known_to([bird])
  for done, stretch in known {
    invariant every other: Stretch {
      if @lore.remembers(bird.id, other) { known[done..].has(other) }
    }

    invariant every id: BirdId {
      every other: Stretch {
        id == bird.id or @lore.remembers(id, other) == (old @lore).remembers(id, other)
      }
    }

    @lore.forget(stretch, bird.id)
  }

  known
}

// Says which of these stretches are forgotten or down to one bird, now that `knower` has gone.
fn World.record_losses(edit self, known: [Stretch], knower: Str) {
  for stretch in known {
    if @lore.count_knowers(stretch) == 0 {
      @record("{stretch} is forgotten. {knower} was the last to know it.")
    } else if @lore.last_knower(stretch) is some(last) {
      @record("Only {@bird(last)} still remembers {stretch}.")
    }
  }
}
