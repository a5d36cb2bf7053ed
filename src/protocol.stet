// Reads a line of the dialogue as a request.
import ./dictionary { Definition }
import ./notation { Count, max_count }
import ./reply { Refusal }

const max_sizes = 20
const max_name_size = 40
const max_prose_size = 200

pub type Request =
  | blank
  | unknown
  | quit
  | new(sizes: List<Text>, title: Text)
  | open(key: Text)
  | command(Command)

// A request about the pattern that's open. Steps stay as text, since reading one takes the
// pattern's stitches and sizes.
pub type Command =
  | define(Definition)
  | stitches
  | piece(name: Text)
  | status
  | list
  | alter(Alteration)
  | finish
  | print(size: Text?)

// A change to the current piece.
pub type Alteration =
  | add(step: Text)
  | change(at: Size, step: Text)
  | insert(at: Size, step: Text)
  | delete(at: Size)
  | fix(step: Text)
  | pick(at: Size)
  | cancel

pub fn parse(bytes: [u8]) -> Request {
  line = (bytes.utf8() else fail Refusal("A line has to be in UTF-8.")).replace("\t", " ")
  if line.chars.any(char => char.is_unsafe_to_print()) {
    fail Refusal("A line can't hold control characters.")
  }

  (verb, rest) = first_word(line)
  if verb.is_empty() or verb.starts_with("#") { return :blank }
  match (verb.lower_ascii(), rest) {
    ("quit", "") => :quit
    ("new", _) => {
      (sizes, title) = first_word(rest)
      :new(parse_sizes(sizes), prose(title, "title"))
    }
    ("open", key) => :open(key)
    else => if parse_command(line) is some(command) { :command(command) } else { :unknown }
  }
}

fn parse_command(line: Str) -> Command? {
  (verb, rest) = first_word(line)
  match (verb.lower_ascii(), rest) {
    ("stitch", _) => :define(parse_definition(rest))
    ("stitches", "") => :stitches
    ("piece", _) => :piece(name(rest, "piece's name"))
    ("status", "") => :status
    ("finish", "") => :finish
    ("print", "") => :print(none)
    ("print", size) => :print(size)
    ("list", "") => :list
    ("cast" | "row" | "round" | "short" | "repeat" | "note", _) => :alter(:add(line))
    ("change", _) => {
      (number, step) = first_word(rest)
      :alter(:change(position(number), step))
    }
    ("insert", _) => {
      (number, step) = first_word(rest)
      :alter(:insert(position(number), step))
    }
    ("delete", _) => :alter(:delete(position(rest)))
    ("fix", _) => :alter(:fix(rest))
    ("pick", _) => :alter(:pick(position(rest)))
    ("cancel", "") => :alter(:cancel)
    else => none
  }
}

fn parse_definition(text: Str) -> Definition {
  words = text.words().list()
  [stitch, "uses", used, "makes", made, ..] = words
    else fail Refusal("Write it like this: stitch cdd uses 3 makes 1 centered double decrease")
  meaning = if words.size > 5 { prose(words[5..].join(" "), "meaning") } else { "" }
  Definition(stitch, count(used), count(made), meaning)
}

pub fn first_word(text: Str) -> (Str, Str) {
  (word, rest) = text.trim().cut(' ')
  (word, (rest else "").trim())
}

fn parse_sizes(text: Str) -> List<Text> {
  sizes = text.split('/').map(size => name(size, "size's name"))
  if sizes.size > max_sizes {
    fail Refusal("A pattern can have at most {max_sizes} sizes.")
  }

  if Set.of(sizes.map(size => size.lower_ascii())).size < sizes.size {
    fail Refusal("Each size needs a name of its own.")
  }

  sizes
}

pub fn name(text: Str, what: Str) -> Text { bounded(text, what, max_name_size) }

pub fn prose(text: Str, what: Str) -> Text { bounded(text, what, max_prose_size) }

fn bounded(text: Str, what: Str, max_size: Int) -> Text {
  if text.is_empty() { fail Refusal("The {what} is missing.") }
  if text.size > max_size { fail Refusal("The {what} is longer than {max_size} bytes.") }
  text
}

pub fn count(text: Str) -> Count {
  if text.parse_digits(10) is some(number) and Count.of(number) is some(in_range) {
    return in_range
  }

  fail Refusal("Expected a number from 0 to {max_count}, and not \"{text.first_bytes(20)}\".")
}

fn position(number: Str) -> Size {
  Size.of(count(number) - 1) else fail Refusal("Numbering starts at 1.")
}
