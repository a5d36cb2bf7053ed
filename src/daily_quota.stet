// What one address may add in a day. Anyone may start a pattern, and every pattern stays in memory.
import server/rate
import ./limits
import ./notation { Step }
import ./pattern { Pattern }

const new_patterns = rate.Rate { name: "new patterns", n: 200, per: 24h }
const new_instructions = rate.Rate { name: "new instructions", n: 150_000, per: 24h }
const note_bytes_per_instruction = 200

// Returns false if the address has none left.
pub fn spend_pattern(address: u64) -> Bool { rate.spend(new_patterns, "{address}", 1) }

// Returns false if the address has too few left. A pattern that shrinks earns none back.
pub fn spend_instructions(address: u64, growth: Int) -> Bool {
  growth <= 0 or rate.spend(new_instructions, "{address}", growth)
}

// How many of the quota's instructions it takes to store the pattern.
pub fn price(pattern: Pattern) -> Int { pattern.total(step_price) }

// Unlike a pattern's own limits, the quota has to cover a note's length, which grows with the
// sizes.
fn step_price(step: Step) -> Int {
  if step.note_text() is some(text) {
    text.size.ceil_div(note_bytes_per_instruction)
  } else {
    limits.written_instructions(step)
  }
}
