import random
import /test/support/crowd { nth_name }
import ./fixtures { world_with }
import ./loans
import ./world { Family, World }

test "a journal keeps its latest entries, and is only for its family" {
  var news = News.new()
  news.write(:chronicle, Date {}, "for all")
  for i in 1..=45 { news.write(:own_news("reed"), Date {}, "{i}") }
  expect news.read(:journal("reed")).map(entry => entry.text) == List.filled_by(40, i => "{i + 6}")
  expect news.unread("ree", 0).map(entry => entry.text) == ["for all"]
}

test "the chronicle keeps its latest 1,000 entries" {
  var news = News.new()
  for _ in 0..1_005 { news.write(:chronicle, Date {}, "for all") }
  expect news.read(:chronicle).map(entry => entry.number) == List.filled_by(1_000, i => i + 6)
}

// ## A journal, against a diary of all that it was told

type Count = Int where 1 <= it <= 45

type Happening =
  | guests_join(Count)
  | guests_die(Count)
  | all_go_home
  | other_news(Count)
  | own_bird_is_lent
  | own_bird_dies

// All that Reed has been told, in order, and whether each was a notice about a guest.
type Diary { entries: List<(Text, Bool)> = [] }

fn Diary.act(edit self, edit world: World, happening: Happening) {
  var rng = random.new(1)
  guests = world.flock("reed").filter(bird => bird.family != "reed")
  match happening {
    :guests_join(count) => for _ in 0..count {
      family = nth_name(world.birds_ever)
      world.families.put(family, Family { place: :delta, founded: 1 })
      bird = world.add_bird(family, 5, edit rng)
      loans.hand_over(edit world, bird, "reed")
      @entries.push(("{bird} has been lent to your flock for this crossing.", true))
    }
    :guests_die(count) => for bird in guests.first_items(count) {
      world.lose_bird(bird, "died")
      @entries.push(("{bird} died.", true))
    }
    :all_go_home => {
      for bird in world.birds.all().values().filter(it => it.flock != it.family) {
        if bird.flock == "reed" { @entries.push(("{bird} has gone home.", true)) }
        if bird.family == "reed" { @entries.push(("{bird} has come home.", false)) }
      }

      loans.send_all_home(edit world)
    }
    :other_news(count) => for _ in 0..count {
      text = "news {@entries.size}"
      world.tell("reed", text)
      @entries.push((text, false))
    }
    :own_bird_is_lent => loans.hand_over(edit world, world.add_bird("reed", 5, edit rng), "wild")
    :own_bird_dies => {
      bird = world.kin("reed").last() else return
      world.lose_bird(bird, "died")
      @entries.push(("{bird} died.", false))
    }
  }
}

// The latest 40 of each kind.
fn Diary.journal(self) -> List<Text> {
  var kept = List<(Text, Bool)>()
  for entry in reverse @entries {
    if kept.count(later => later.1 == entry.1) < 40 { kept.push(entry) }
  }

  kept.reversed().map(entry => entry.0)
}

fn expect_fair_journal(happenings: [Happening]) {
  var world = world_with(["reed"]), diary = Diary {}
  for happening in happenings {
    diary.act(edit world, happening)
    expect world.news.read(:journal("reed")).map(entry => entry.text) == diary.journal()
  }
}

test "a journal keeps 40 notices about guests, and 40 other entries" (happenings: [Happening]) {
  expect_fair_journal(happenings.first_items(12))
}

test "however guests come and go, they push out no news of a family's own birds" {
  own: List<Happening> = [:own_bird_is_lent, :all_go_home, :own_bird_is_lent, :own_bird_dies]
  leaving = each(Happening.all_go_home, Happening.guests_die(45))
  expect_fair_journal(own + [:other_news(37), :own_bird_dies, :guests_join(45), leaving] + own)
}
