// What a family does by itself while its player is away.
import ./laws
import ./names { FamilyName }
import ./world { World }

pub table Custom | purpose: Str {
  shelter        | "wait out storms while there are days to spare"
  teach          | "fly the way that has the most to teach your youngsters"
  guide          | "lend a leader that you can spare to a flock that is stuck"
}

// This isn't an order, so the day still waits for one. Returns what to tell the player.
pub fn set(edit world: World, name: FamilyName, custom: Custom, is_on: Bool) -> Text {
  claim laws.is_fair_play(old world, world, name)

  customs = Custom.all.filter(it => if it == custom { is_on } else { world.keeps(name, it) })
  world.edit_family(name, family => { family.customs = customs })
  if is_on {
    "`{custom.name}` is on. Your family will {custom.purpose}."
  } else {
    "`{custom.name}` is off."
  }
}
