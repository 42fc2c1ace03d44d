// All that's saved. Its files in state/ are parts of one module, so that they alone can see the
// accounts. saving.stet says how a change gets to the disk.
part state/accounts, state/newcomers, state/older_saves, state/save_rules, state/secrecy

import codec
import random
import sha256
import server/saved_state
import server/store
import ./calendar
import ./commands
import ./dusk
import ./founding
import ./land
import ./laws
import ./names { FamilyName }
import ./protocol { Command, Query }
import ./refusal { Refusal }
import ./world { World }

pub type State {
  accounts: store.Table<FamilyName, Account> = store.Table(),
  pub world: World = World.new(),

  // Its one row is written just to check for disk space.
  pub ballast: store.Table<Int, Text> = store.Table(),
}

pub State is store.Tables

pub fn State.new() -> State { State {} }

pub const database = saved_state.Database<State>.new()
