// The saved patterns. Each is filed under the hash of its secret key, and the key isn't kept.
import sha256
import server/rules
import server/saved_state
import server/store
import ./pattern { Pattern }

type KeyHash = [u8; 32]

data Saved { pattern: Pattern }

pub type State { patterns: store.Table<KeyHash, Saved> = store.Table() }

pub State is store.Tables

pub State is saved_state.Stored {
  fn rules(_before: State, _after: State, edit _tx: saved_state.Tx) {}
}

pub const database = saved_state.Database<State>.new()

// A connection's access to one pattern. The only way to get one is with that pattern's key.
pub type Handle { key_hash: KeyHash }

pub fn create(key: Str, pattern: Pattern) -> Handle {
  key_hash = sha256.sha256(key)
  database.change(rules.no_caller(), (state, _) => state.patterns.insert(key_hash, Saved {
    pattern,
  }))

  Handle { key_hash }
}

pub fn open(key: Str) -> Handle? {
  key_hash = sha256.sha256(key)
  if database.state().patterns.has(key_hash) { Handle { key_hash } } else { none }
}

pub fn Handle.load(self) -> Pattern {
  saved = database.state().patterns.get(@key_hash) else panic("no pattern is ever removed")
  saved.pattern
}
