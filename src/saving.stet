// How a change gets to the disk: the line that it waits in, and the check for disk space.
//
// On a full disk the store refuses orders, but it keeps a reserve for changes that remove rows, as
// a death does. So a change that may pass a day or cost a bird has to check for space first, or
// birds would die while their players could do nothing.
import error
import random
import semaphore
import tasks
import server/rules
import ./state { State, database }

const ballast_size = 500  // in bytes, which is over twice what any order writes

pub type Change<T: Any, E> = pure fn(edit State, edit random.Rng, Moment) -> T fails E uses nothing

// Makes one change, with fresh luck and the time, and returns once it's on disk. A refusal saves
// nothing. It doesn't check for space.
pub fn change<T: Copy + Owned, E: Copy + Owned>(apply: Change<T, E>) -> T {
  take_turn(() => {})  // It only waits in line, so that many changes can share one sync.
  commit(apply)
}

// Like `change`, but checks for space if `is_deadly` holds of the state that it would change.
pub fn change_checking_space_if<E: Copy + Owned>(
  is_deadly: pure fn(State) -> Bool uses nothing,
  apply: pure fn(edit State, edit random.Rng, Moment) fails E uses nothing,
) {
  is_done = change((state, rng, now) => {
    if is_deadly(state) { return false }
    apply(edit state, edit rng, now)
    true
  })

  if not is_done { with_disk_space(space => space.change(apply)) }
}

// Shows that the disk has just had space for an order, and that none has been tried since.
pub check DiskSpace {}

pub fn DiskSpace.change<T: Copy + Owned, E: Copy + Owned>(self, apply: Change<T, E>) -> T {
  commit(apply)
}

// First writes more than an order would, and fails if it can't. Other changes wait until `work`
// returns, since one of them could be the first to find the disk full.
pub fn with_disk_space<T: Any, E>(work: fn(DiskSpace) -> T fails E | error.Error) -> T {
  take_turn(() => {
    commit((state, _, _) => state.ballast.put(0, ".".repeat(ballast_size)))
    work(DiskSpace {})
  })
}

// The line that changes wait in, to take their turns one at a time.
shared port Turns = Line { handle }

default Turns = Line {}

// The semaphore is made on first use, since a port's default can't make one.
type Line { permits: semaphore.Semaphore? = none }

fn Line.handle(edit self, request: semaphore.Request) -> semaphore.Response {
  if @permits is none { @permits = semaphore.Semaphore.new(1) }
  edit permits = @permits else panic("the semaphore was just made")
  permits.handle(request)
}

fn take_turn<T: Any, E>(work: fn() -> T fails E | error.Error) -> T {
  semaphore.with_permit_from(request => Turns.handle(request), work) catch tasks.CancelReason(_) {
    fail error.stopped("it was still waiting for its turn")
  }
}

fn commit<T: Copy + Owned, E: Copy + Owned>(apply: Change<T, E>) -> T {
  seed = Random.bytes(8).load_le64(0)
  database.change(rules.no_caller(), (state, tx) => {
    var rng = random.new(seed)
    apply(edit state, edit rng, tx.now)
  })
}
