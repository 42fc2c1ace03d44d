// Which players are connected. This isn't saved, since nobody is connected after a restart.
import ./state { Login }

pub shared port Connected = Roll { add, remove, logins }

default Connected = Roll {}

// A family may be signed in on several connections, so each has an entry of its own.
pub type Roll { entries: Map<Int, Login> = Map(), entries_ever: Int = 0 }

// A connection holds one while it's signed in. It's dropped however that connection ends.
pub unique type Presence { entry: Int } cleanup Connected.remove(entry)

pub fn Roll.add(edit self, login: Login) -> Presence {
  @entries_ever += 1
  @entries[@entries_ever] = login
  Presence { entry: @entries_ever }
}

pub fn Roll.remove(edit self, entry: Int) { _ = @entries.swap_remove(entry) }

pub fn Roll.logins(self) -> List<Login> { @entries.values() }
