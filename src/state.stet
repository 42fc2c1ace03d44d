// All that's saved, and the rules that every change to it has to follow.
import codec
import sha256
import server/saved_state
import server/store
import ./names { FamilyName }
import ./refusal { Refusal }

data Account { key_hash: Text }

pub type State { accounts: store.Table<FamilyName, Account> = store.Table() }

pub State is store.Tables

pub const database = saved_state.Database<State>.new()

pub State is saved_state.Stored {
  fn rules(_before: State, _after: State, edit _tx: saved_state.Tx) {}
}

// Keys are long and random, so a fast hash is enough.
fn hash_of(key: Str) -> Text { codec.hex(sha256.sha256(key)) }

pub fn State.found(edit self, name: FamilyName, key: Str) {
  if @accounts.has(name) { fail Refusal.name_taken }
  @accounts.insert(name, Account { key_hash: hash_of(key) })
}

// What a player signed in with.
pub data Login { family: FamilyName, key: Text }

pub fn State.check_login(self, login: Login) {
  if @accounts.get(login.family)?.key_hash != hash_of(login.key) { fail Refusal.wrong_key }
}
