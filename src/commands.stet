// Carries out what a player asks of the world. Nothing here waits.
import random
import ./chart
import ./customs
import ./founding
import ./laws
import ./loans
import ./names { FamilyName }
import ./orders
import ./protocol { Command, Query }
import ./refusal { Refusal }
import ./views
import ./world { World }

pub fn run(edit world: World, family: FamilyName, command: Command, edit rng: random.Rng) -> Text {
  claim laws.is_fair_play(old world, world, family)
  claim command is :follow(_) | :follow_across(_) or laws.nobody_starts_following(old world, world)
  claim if succeeds { laws.replaces_following(old world, world, family, command) }
  claim if fails { laws.orders_stand(old world, world) }

  match command {
    :fly(to) => orders.fly(edit world, family, to)
    :follow(leader) => orders.follow(edit world, family, leader)
    :follow_across(leader) => orders.follow_across(edit world, family, leader)
    :scout(bird, to) => orders.scout(edit world, family, bird, to)
    :rest => orders.rest(edit world, family)
    :lend(bird, borrower) => loans.lend(edit world, family, bird, borrower)
    :custom(custom, is_on) => customs.set(edit world, family, custom, is_on)
    :anew => founding.start_anew(edit world, family, edit rng)
  }
}

// `viewer` is none for someone who hasn't signed in.
pub fn answer(world: World, viewer: FamilyName?, query: Query) -> Text {
  match query {
    :look => views.look(world, own(viewer))
    :map => chart.draw(world, viewer)
    :stretches => views.stretches(world, own(viewer))
    :families => views.families(world)
    :customs => views.customs(world, own(viewer))
    :journal => views.dated(world.news.read(:journal(own(viewer))))
    :chronicle(in_full) => views.chronicle(world, in_full)
    :flock(name) => views.flock(world, name else own(viewer))
    :trace(stretch, none) => views.lineage(world, stretch, viewer, none)
    :trace(stretch, some(bird)) =>
      views.lineage(world, stretch, viewer, world.own_bird(own(viewer), bird))
  }
}

fn own(viewer: FamilyName?) -> FamilyName { viewer else fail Refusal.not_signed_in }
