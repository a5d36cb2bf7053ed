// The saved patterns. Each is filed under the hash of its secret key, and the key isn't kept.
import sha256
import server/rules
import server/saved_state
import server/store
import ./pattern { Pattern }
import ./reply { Refusal }

type KeyHash = [u8; 32]

data Saved { pattern: Pattern, revision: Int = 0 }

pub type State { patterns: store.Table<KeyHash, Saved> = store.Table() }

pub State is store.Tables

pub State is saved_state.Stored {
  fn rules(_before: State, _after: State, edit _tx: saved_state.Tx) {}
}

pub const database = saved_state.Database<State>.new()

// A connection's access to one pattern, as that connection last saw it. The only way to get one is
// with the pattern's key.
pub type Handle { key_hash: KeyHash, revision: Int = 0 }

pub fn create(key: Str, pattern: Pattern) -> Handle {
  key_hash = sha256.sha256(key)
  database.change(rules.no_caller(), (state, _) => state.patterns.insert(key_hash, Saved {
    pattern,
  }))

  Handle { key_hash }
}

pub fn open(key: Str) -> Handle? {
  key_hash = sha256.sha256(key)
  Handle { key_hash, revision: try database.state().revision(key_hash) }
}

// Returns whether a pattern had that key.
pub fn erase(key: Str) -> Bool {
  key_hash = sha256.sha256(key)
  database.change(rules.no_caller(), (state, tx) => {
    tx.allow_when_full()
    existed = state.patterns.has(key_hash)
    state.patterns.remove(key_hash)
    existed
  })
}

pub fn Handle.read<T: Owned>(self, look: fn(Pattern) -> T) -> T {
  state = database.state()
  @check_is_current(state)
  state.patterns.read(@key_hash, saved => look(saved.pattern))
    else panic("a pattern that has a revision is saved")
}

pub fn Handle.save(edit self, pattern: Pattern) {
  revision = @revision + 1
  database.change(rules.no_caller(), (state, _) => {
    @check_is_current(state)
    state.patterns.put(@key_hash, Saved { pattern, revision })
  })

  @revision = revision
}

// A step's or a suggestion's number could mean something else once another connection has made a
// change.
fn Handle.check_is_current(self, state: State) {
  latest = state.revision(@key_hash) else fail Refusal("This pattern has been erased.")
  if latest != @revision {
    fail Refusal("This pattern was changed on another connection. Open it again.")
  }
}

fn State.revision(self, key_hash: KeyHash) -> Int? {
  @patterns.read(key_hash, saved => saved.revision)
}
