// The saved patterns. Each is filed under the hash of its secret key, and the key isn't kept.
part privacy

import sha256
import server/rules
import server/saved_state
import server/store
import ./daily_quota
import ./pattern { Pattern }
import ./reply { Refusal }

type KeyHash = [u8; 32]

data Saved { pattern: Pattern, revision: Int = 0 }

pub type State { patterns: store.Table<KeyHash, Saved> = store.Table() }

pub State is store.Tables

pub State is saved_state.Stored {
  // **Sound saves.** This is proved of every change to the store, and never runs, since that would
  // mean knitting every piece again at each save.
  fn rules(before: State, after: State, edit _tx: saved_state.Tx) {
    proved require if before.is_sound() { after.is_sound() }
  }
}

spec fn State.is_sound(self) -> Bool {
  every key_hash: KeyHash {
    if @patterns.row(key_hash) is some(saved) { saved.pattern.is_sound() }
  }
}

pub proof fn empty_shelf_is_sound() { claim State {}.is_sound() }

pub const database = saved_state.Database<State>.new()

// A connection's access to one pattern, as that connection last saw it. The only way to get one is
// with the pattern's key.
pub type Handle { key_hash: KeyHash, revision: Int = 0 }

// A pattern before and after a command. Being a type, it can carry its claim to another thread and
// into the store's change.
pub type Update { before: Frozen<Pattern>, after: Pattern }
  claim if @before.is_sound() { @after.is_sound() }

pub fn Update.new(before: Frozen<Pattern>, take after: Pattern) -> Update {
  proved require if before.is_sound() { after.is_sound() }

  Update { before, after }
}

// How many instructions the pattern gains, as a daily quota counts them. It's negative for a loss.
pub fn Update.growth(self) -> Int { daily_quota.price(@after) - daily_quota.price(@before) }

// ## What a connection can do
// Each of these only passes its inputs to a method of State. privacy.stet's proof covers those
// methods, so put any new logic there.

pub fn create(key: Str, title: Str, sizes: List<Text>) -> Handle {
  database.change(rules.no_caller(), (state, _) => state.create(key, title, sizes))
}

pub fn open(key: Str) -> Handle? { database.state().open(key) }

// Returns whether a pattern had that key.
pub fn erase(key: Str) -> Bool {
  database.change(rules.no_caller(), (state, tx) => {
    tx.allow_when_full()
    state.erase(key)
  })
}

pub fn Handle.read<T: Owned>(self, look: fn(Pattern) -> T) -> T {
  database.state().look_at(self, look)
}

pub fn Handle.save(edit self, update: Update) {
  self = database.change(rules.no_caller(), (state, _) => state.save(self, update))
}

// ## The table

fn State.create(edit self, key: Str, title: Str, sizes: List<Text>) -> Handle {
  key_hash = sha256.sha256(key)
  @patterns.insert(key_hash, Saved { pattern: Pattern(title, sizes) })
  Handle { key_hash }
}

fn State.open(self, key: Str) -> Handle? {
  key_hash = sha256.sha256(key)
  Handle { key_hash, revision: try @revision(key_hash) }
}

fn State.erase(edit self, key: Str) -> Bool {
  key_hash = sha256.sha256(key)
  existed = @patterns.has(key_hash)
  @patterns.remove(key_hash)
  existed
}

fn State.look_at<T: Owned>(self, handle: Handle, look: fn(Pattern) -> T) -> T {
  handle.check_is_current(self)
  @patterns.read(handle.key_hash, saved => look(saved.pattern))
    else panic("a pattern that has a revision is saved")
}

fn State.save(edit self, handle: Handle, update: Update) -> Handle {
  handle.check_is_current(self)
  if @patterns.read(handle.key_hash, saved => saved.pattern == update.before.value) != true {
    panic("an update starts from the pattern that it replaces")
  }

  revision = handle.revision + 1
  @patterns.put(handle.key_hash, Saved { pattern: update.after, revision })
  Handle { ..handle, revision }
}

// A step's or a suggestion's number could mean something else once another connection has made a
// change.
fn Handle.check_is_current(self, state: State) {
  latest = state.revision(@key_hash) else fail Refusal("This pattern has been erased.")
  if latest != @revision {
    fail Refusal("This pattern was changed on another connection. Open it again.")
  }
}

fn State.revision(self, key_hash: KeyHash) -> Int? {
  @patterns.read(key_hash, saved => saved.revision)
}
