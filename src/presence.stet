// Which players are connected, and when the others left. This isn't saved, since nobody is
// connected after a restart.
import tasks
import ./state { Login }

pub shared port Connected = Roll { add, remove, roll_call, forget_departures }

default Connected = Roll {}

pub const arrivals = tasks.Notify.new()

// A family may be signed in on several connections, so each has an entry of its own.
pub type Roll {
  entries: Map<Int, Login> = Map(),
  entries_ever: Int = 0,
  departures: Map<Login, MonotonicTime> = Map(),  // when one of its connections last ended
}

// A connection holds one while it's signed in. It's dropped however that connection ends.
pub unique type Presence { entry: Int } cleanup Connected.remove(entry)

pub fn Roll.add(edit self, login: Login) -> Presence {
  @entries_ever += 1
  @entries[@entries_ever] = login
  arrivals.wake_all()
  Presence { entry: @entries_ever }
}

pub fn Roll.remove(edit self, entry: Int) {
  if @entries.swap_remove(entry) is some(login) { @departures[login] = Clock.monotonic() }
}

pub fn Roll.forget_departures(edit self, before: MonotonicTime) {
  @departures.retain((_, time) => time >= before)
}

pub data RollCall { now: MonotonicTime, logins: List<Login>, departures: Map<Login, MonotonicTime> }

pub fn Roll.roll_call(self) -> RollCall {
  RollCall { now: Clock.monotonic(), logins: @entries.values(), departures: @departures }
}
