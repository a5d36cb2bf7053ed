// The stitches that a pattern knows.
import server/store
import ./notation { Count, Loops, Stitch }
import ./reply { Refusal }

const max_definitions = 500
const max_name_size = 24

pub const name_bytes = ascii_set_where(c => c.is_letter() or c.is_digit() or c == '-')

pub data Definition { stitch: Stitch, meaning: Text }

pub type Dictionary { pub readonly definitions: List<Definition> }

pub Dictionary is store.Row

pub fn standard() -> Dictionary {
  Dictionary {
    definitions: [
      Definition("k", 1, 1, "knit"),
      Definition("p", 1, 1, "purl"),
      Definition("sl", 1, 1, "slip"),
      Definition("yo", 0, 1, "yarn over"),
      Definition("m1", 0, 1, "make one"),
      Definition("kfb", 1, 2, "knit into the front and back"),
      Definition("k2tog", 2, 1, "knit two together"),
      Definition("p2tog", 2, 1, "purl two together"),
      Definition("ssk", 2, 1, "slip, slip, knit"),
      Definition("co", 0, 1, "cast on"),
      Definition("pu", 0, 1, "pick up and knit"),
      Definition("bo", 1, 0, "bind off (the loop that remains is the first of the next stitches)"),
    ],
  }
}

pub fn Definition.new(name: Str, uses: Count, makes: Count, meaning: Str) -> Definition {
  Definition { stitch: Stitch { name, loops: Loops { uses, makes } }, meaning }
}

pub fn Dictionary.get(self, name: Str) -> Stitch? { @definitions[try @position(name)].stitch }

fn Dictionary.position(self, name: Str) -> Size? {
  @definitions.find_where(known => known.stitch.name.equals_no_case_ascii(name))
}

// Adds a stitch, or replaces the one of the same name.
pub fn Dictionary.define(edit self, definition: Definition) {
  name = definition.stitch.name
  check_name(name)
  if @position(name) is some(at) {
    @definitions[at] = definition
    return
  }

  for known in @definitions {
    other = known.stitch.name
    if stem(name).equals_no_case_ascii(other) or stem(other).equals_no_case_ascii(name) {
      fail Refusal("A knitter could confuse {name} with {other}, since digits can be a count.")
    }
  }

  if @definitions.size >= max_definitions {
    fail Refusal("A pattern can have at most {max_definitions} stitches.")
  }

  @definitions.push(definition)
}

fn check_name(name: Str) {
  is_word =
    name.get(0) is some(first) and first.is_letter() and name.bytes.all(c => name_bytes.has(c))
  if not is_word or name.size > max_name_size {
    fail Refusal(
      "A stitch's name is up to {max_name_size} letters, digits or hyphens, and begins with a letter."
    )
  }

  if name.lower_ascii() is "hold" | "resume" {
    fail Refusal("{name} already means something in a row.")
  }
}

// A word without the digits at its end, which in `k12` are a count.
pub fn stem(word: Str) -> Str {
  last = word.bytes.find_last_where(c => not c.is_digit()) else return ""
  word[..last + 1]
}
