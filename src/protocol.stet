// Reads a line of the dialogue as a request.
import ./dictionary { Definition }
import ./limits { check_sizes, max_name_size, max_prose_size }
import ./notation { Count, max_count }
import ./pattern { Side }
import ./reply { Refusal }

pub const help = """
  strict                  at the top of a file: stop at the first line that's refused
  new S/M/L TITLE         start a pattern in those sizes, and get its key
  open KEY, erase KEY     come back to a pattern, or remove it for good
  add size XL after L, add size XS before S
                          add a size, which starts with the named size's numbers
  drop size M             take a size and its numbers out of every piece
  stitch cdd uses 3 makes 1 MEANING
                          define a stitch (stitches lists them all)
  piece NAME              start a piece, or turn back to one (discard NAME removes it)
  Each of these lines adds a step. Give one number for all sizes, or one for each.
    cast on 40/44/48
    row k2, [p2, [yo, k2tog] twice] 2/2/3 times, k to last 2, p2
    row p to end
    repeat steps 2-3 4/5/6 times
    round k10, hold 8/9/10 as sleeve, k to end
    round resume sleeve, k to end
    short k12
    note Work until \{30/32.5/35} cm
  A row can use markers. "The marker" is the first one on the left needle.
    round k4, place marker, k4, place marker, k to end
    round k to 1 before marker, kfb, slip marker, k to end
    round k to marker, remove marker, hold to marker as cuff, k to end
  change N STEP, insert N STEP, delete N
                          edit step N, and recheck the later ones
  pick N, fix STEP, cancel
                          in repair mode: take a suggestion, retype the step, or go back
  status, list            show the piece's stitch counts and sections, or its steps
  finish                  finish the piece, and print it for each size
  print, print SIZE       print the whole pattern
  quit
  """

pub type Request =
  | blank
  | unknown(reason: Text)  // It isn't a line of this protocol at all.
  | help
  | strict
  | quit
  | new(sizes: List<Text>, title: Text)
  | open(key: Text)
  | erase(key: Text)
  | command(Command)

// A request about the pattern that's open. Steps stay as text, since reading one takes the
// pattern's stitches and sizes.
pub type Command =
  | add_size(name: Text, side: Side, source: Text)
  | drop_size(name: Text)
  | define(Definition)
  | stitches
  | piece(name: Text)
  | discard(name: Text)
  | status
  | list
  | alter(Alteration)
  | finish
  | print(size: Text?)

pub fn Command.changes_sizes(self) -> Bool { self is :add_size(_, _, _) | :drop_size(_) }

// A change to the current piece.
pub type Alteration =
  | add(step: Text)
  | change(at: Size, step: Text)
  | insert(at: Size, step: Text)
  | delete(at: Size)
  | fix(step: Text)
  | pick(at: Size)
  | cancel

pub fn parse(bytes: [u8]) -> Request {
  if bytes.trim().first() is none | some('#') { return :blank }
  line = (bytes.utf8() else return :unknown("A line has to be in UTF-8.")).replace("\t", " ")
  if line.chars.any(char => char.is_unsafe_to_print()) {
    return :unknown("A line can't hold control characters.")
  }

  (verb, rest) = first_word(line)
  match (verb.lower_ascii(), rest) {
    ("help", _) => :help
    ("strict", "") => :strict
    ("quit", "") => :quit
    ("new", _) => {
      (sizes, title) = first_word(rest)
      :new(parse_sizes(sizes), prose(title, "title"))
    }
    ("open", key) => :open(key)
    ("erase", key) => :erase(key)
    else => :command(parse_command(line) else return :unknown("That isn't a command. Try help."))
  }
}

fn parse_command(line: Str) -> Command? {
  (verb, rest) = first_word(line)
  match (verb.lower_ascii(), rest) {
    ("add", _) => parse_new_size(try after_word(rest, "size"))
    ("drop", _) => :drop_size(size_name(try after_word(rest, "size")))
    ("stitch", _) => :define(parse_definition(rest))
    ("stitches", "") => :stitches
    ("piece", _) => :piece(name(rest, "piece's name"))
    ("discard", _) => :discard(name(rest, "piece's name"))
    ("status", "") => :status
    ("finish", "") => :finish
    ("print", "") => :print(none)
    ("print", size) => :print(size)
    ("list", "") => :list
    ("cast" | "row" | "round" | "short" | "repeat" | "note", _) => :alter(:add(line))
    ("change", _) => {
      (number, step) = first_word(rest)
      :alter(:change(position(number), step))
    }
    ("insert", _) => {
      (number, step) = first_word(rest)
      :alter(:insert(position(number), step))
    }
    ("delete", _) => :alter(:delete(position(rest)))
    ("fix", _) => :alter(:fix(rest))
    ("pick", _) => :alter(:pick(position(rest)))
    ("cancel", "") => :alter(:cancel)
    else => none
  }
}

fn parse_new_size(text: Str) -> Command {
  if text.words().list() is [new, word, source]
      and Side.from_name(word.lower_ascii()) is some(side) {
    return :add_size(size_name(new), side, size_name(source))
  }

  fail Refusal("Write it like this: add size XL after L, or add size XS before S")
}

fn parse_definition(text: Str) -> Definition {
  words = text.words().list()
  [stitch, "uses", used, "makes", made, ..] = words
    else fail Refusal("Write it like this: stitch cdd uses 3 makes 1 centered double decrease")
  meaning = if words.size > 5 { prose(words[5..].join(" "), "meaning") } else { "" }
  Definition(stitch, count(used), count(made), meaning)
}

pub fn first_word(text: Str) -> (Str, Str) {
  (word, rest) = text.trim().cut(' ')
  (word, (rest else "").trim())
}

// The rest of the text, if it begins with this word.
fn after_word(text: Str, expected: Str) -> Str? {
  (word, rest) = first_word(text)
  if word.equals_no_case_ascii(expected) { rest } else { none }
}

fn parse_sizes(text: Str) -> List<Text> {
  sizes = text.split('/').map(size => size_name(size))
  check_sizes(sizes)
  sizes
}

fn size_name(word: Str) -> Text {
  if word.has('/') { fail Refusal("A size's name can't have a slash.") }
  name(word, "size's name")
}

pub fn name(text: Str, what: Str) -> Text { bounded(text, what, max_name_size) }

fn prose(text: Str, what: Str) -> Text { bounded(text, what, max_prose_size) }

fn bounded(text: Str, what: Str, max_size: Int) -> Text {
  if text.is_empty() { fail Refusal("The {what} is missing.") }
  if text.size > max_size { fail Refusal("The {what} is longer than {max_size} bytes.") }
  text
}

pub fn count(text: Str) -> Count {
  if text.parse_digits(10) is some(number) and Count.of(number) is some(in_range) {
    return in_range
  }

  fail Refusal("Expected a number from 0 to {max_count}, and not \"{text.first_bytes(20)}\".")
}

fn position(number: Str) -> Size {
  Size.of(count(number) - 1) else fail Refusal("Numbering starts at 1.")
}
