// Proves that a pattern is hidden from anyone without its key, and safe from them. Nothing runs
// this.
part of shelf

// Everything that a connection can ask of the shelf with one key. Add a case for each new way.
pub type Ask =
  | create(title: Text, sizes: List<Text>)
  | open
  | erase
  | read(revision: Int)
  | save(revision: Int, update: Update)

type Answer = handle(Handle?) | existed(Bool) | pattern(Pattern) | refused(Refusal)

fn State.answer(edit self, key: Str, ask: Ask) -> Answer fails nothing {
  // **Whole keys.** A key only ever gets a handle for the hash of all of it, so those are the
  // handles that are tried here.
  claim if result is :handle(some(handle)) { handle.key_hash == sha256.sha256(key) }

  // **Only its own pattern.** What's done with one key changes nothing that's filed under another.
  claim agree_except_at(sha256.sha256(key), self, old self)

  key_hash = sha256.sha256(key)
  match ask {
    :create(title, sizes) => Answer.handle(@create(key, title, sizes))
    :open => :handle(@open(key))
    :erase => :existed(@erase(key))
    :read(revision) => :pattern(@look_at(Handle { key_hash, revision }, pattern => copy pattern))
    :save(revision, update) => :handle(@save(Handle { key_hash, revision }, update))
  } catch refusal {
    :refused(refusal)
  }
}

spec fn agree_except_at(key_hash: KeyHash, a: State, b: State) -> Bool {
  every other: KeyHash {
    other == key_hash or a.patterns.row(other) == b.patterns.row(other)
  }
}

// **Hidden patterns.** Take two shelves that differ only in my pattern, or in whether it exists. A
// stranger gets the same answer or refusal from both. They then still differ only there, so the
// same goes for all that she asks next.
pub fn stranger_learns_nothing(
  edit a: State,
  edit b: State,
  my_key: Str,
  her_key: Str,
  ask: Ask,
) -> ProofOnly<Bool> fails nothing {
  claim result

  mine = sha256.sha256(my_key)
  if sha256.sha256(her_key) == mine { return proof_only(true) }

  spec did_agree = agree_except_at(mine, a, b)
  from_a = a.answer(her_key, ask)
  from_b = b.answer(her_key, ask)
  proof_only(if did_agree { identical(from_a, from_b) and agree_except_at(mine, a, b) })
}
