// A test knitter, who follows printed instructions one stitch at a time. She has only the text, and
// shares no code with the server.
import ./dictionary
import ./pattern { Pattern }
import ./samples { pattern_of, say }

type Knitter {
  left: Int = 0,
  right: Int = 0,
  holders: Map<Text, Int> = Map(),
  rows: List<Text> = [],
}

// How many loops she slips off the left needle for a stitch, and how many more the right one has.
table loops_of(stitch: Str) -> (Int, Int)? {
  "k" or "p" or "sl"           => (1, 1)
  "yo" or "m1" or "co" or "pu" => (0, 1)
  "kfb"                        => (1, 2)
  "k2tog" or "p2tog" or "ssk"  => (2, 1)
  "bo"                         => (1, 0)
  else                         => none
}

// The stitch that a word names. The digits in `m1` are part of its name, and those in `k1` aren't.
fn stitch_in(word: Str) -> Str {
  if loops_of(word) is none { word.trim_chars(digits) } else { word }
}

const digits = ascii_set("0123456789")
const non_digits = ascii_set_where(c => not c.is_digit())

fn numbers_in(text: Str) -> List<Int> {
  text.split_in(non_digits).filter_map(word => word.to_int())
}

// Splits at the commas that are outside brackets.
fn phrases(text: Str) -> List<Text> {
  var found: List<Text> = [""], depth = 0
  for c in text.chars {
    if c == '[' { depth += 1 }
    if c == ']' { depth -= 1 }
    if c == ',' and depth == 0 { found.push("") } else { found[found.size - 1].push_char(c) }
  }

  found
}

fn Knitter.work(edit self, phrase: Str) {
  max_depth 20

  words = phrase.words().list()
  if phrase == "turn" { return }
  if words is ["put", .., holder] {
    expect not @holders.has(holder) and @left >= numbers_in(phrase)[0]
    @holders[holder] = numbers_in(phrase)[0]
    @left -= numbers_in(phrase)[0]
    return
  }

  if words is ["return", "the", "sts", "on", "holder", holder, ..] {
    @left += @holders.swap_remove(holder) else panic("there's no such holder")
    return
  }

  bracket = phrase.find_last(']')
  end = bracket else stitch_in(words[0]).size
  how_often = phrase[end..]
  is_open = how_often.contains(" to ")
  number = numbers_in(how_often).first()
    else if is_open { 0 } else if how_often.contains("twice") { 2 } else { 1 }
  var done = 0
  while (is_open and @left > number) or (not is_open and done < number) {
    if bracket is none {
      (taken, made) = loops_of(phrase[..end]) else panic("an unknown stitch")
      expect @left >= taken
      @left -= taken
      @right += made
    } else {
      for inner in phrases(phrase[1..end]) { @work(inner.trim()) }
    }

    done += 1
  }

  if is_open { expect @left == number }
}

fn Knitter.work_row(edit self, row: Text) {
  for phrase in phrases(row) { @work(phrase.trim()) }
  expect @left == 0 or row.ends_with("turn")
  swap(edit @left, edit @right)
  @rows.push(row)
}

fn follow(printed: Str) {
  var knitter = Knitter {}
  for line in printed.lines() {
    if line.contains("Cast on") { knitter.left += numbers_in(line)[0] }
    (label, some(rest)) = line.cut_text(": ") else continue
    (row, some(total)) = rest.cut_text(". (") else panic("a row has no count")
    expect numbers_in(label).first() == knitter.rows.size + 1
    if row.words().list() is ["work", _, range, "another" | "once", times, ..] {
      ends = numbers_in(range)
      for _ in 0..(times.to_int() else 1) {
        for number in ends[0]..=ends[ends.size - 1] { knitter.work_row(knitter.rows[number - 1]) }
      }
    } else {
      knitter.work_row(row)
    }

    expect numbers_in(label).last() == knitter.rows.size
    expect numbers_in(total) == [knitter.left + knitter.right]
  }

  expect knitter.holders.values().sum() == 0
}

// A stitch that's added to the dictionary fails this until the knitter has learned it.
test "the knitter agrees with the counts of every built-in stitch" {
  for known in dictionary.standard().definitions {
    var vest =
      pattern_of(["cast on 12", "short k1, {known.stitch.name} 1/2/3 times", "row p to end"])
    expect say(edit vest, "finish").ends_with(" live.")
    for size in ["S", "M", "L"] {
      printed = say(edit vest, "print {size}")
      expect printed.contains("Row 1: k1, {known.stitch.name}")
      follow(printed)
    }
  }
}

// ## Generated dialogues

type Small = Int where 0 <= it <= 4

type Shape =
  | plain
  | panel
  | lace
  | increase
  | decrease
  | exact
  | short
  | hold
  | resume
  | repeat
  | cast_on
  | note

type Action = add | change(Small) | insert(Small) | delete(Small)
type BuiltIn = k | p | sl | yo | m1 | kfb | k2tog | p2tog | ssk | co | pu | bo
data Move { action: Action, shape: Shape, stitch: BuiltIn, a: [Small; 3], b: [Small; 3] }

fn Move.line(self) -> Text {
  a = "{@a[0]}/{@a[1]}/{@a[2]}"
  b = "{@b[0]}/{@b[1]}/{@b[2]}"
  step: Text = match @shape {
    :plain => "round k to last {a} , p {a}"
    :panel => "row {@stitch.name} {a} , [k, [{@stitch.name}] {b} times] twice, k to end"
    :lace => "row [p {a} , [yo, ssk] {b} times] to end"
    :increase => "row [k, yo {a} ] {b} times, k to end"
    :decrease => "row bo {a} , ssk {b} times, k to end"
    :exact => "row k 20, p {a}"
    :short => "short k to last {a}"
    :hold => "row k {a} , hold {b} as arm, k to end"
    :resume => "row k {a} , resume arm, k to end"
    :repeat => "repeat steps 2-{2 + @a[0] % 2} {b} times"
    :cast_on => "cast on {a}"
    :note => "note Work \{{a}} cm or \{ {b} } in."
  }

  match @action {
    :add => step
    :change(at) => "change {at + 1} {step}"
    :insert(at) => "insert {at + 1} {step}"
    :delete(at) => "delete {at + 1}"
  }
}

// Replaces each list of numbers, such as 1/2/3, with the one for this size.
fn only_size(line: Str, size: Size) -> Text {
  words = line.words().map(word => {
    if not word.contains("/") { return "{word}" }
    start = word.find_in(digits) else panic("a slash is between numbers")
    end = word.bytes.find_last_where(c => c.is_digit()) else panic("a slash is between numbers")
    "{word[..start]}{numbers_in(word)[size]}{word[end + 1..]}"
  })

  words.join(" ")
}

test "whatever a designer does, each printed size can be knitted, and is as if she wrote only that size" (
  moves: List<Move>,
) {
  set_time_limit(120s)
  check_printing_after(moves)
}

// Drawn moves seldom get here.
test "the same goes after a repeat has left a holder in just one size" {
  plain = Move { action: :add, shape: :plain, stitch: :k, a: [0, 0, 0], b: [0, 0, 1] }
  check_printing_after([
    Move { ..plain, action: :change(1), shape: :hold },
    Move { ..plain, shape: :resume },
    Move { ..plain, shape: :repeat },
  ])
}

fn check_printing_after(moves: [Move]) {
  var vest = pattern_of(["cast on 20/24/30", "row k to end", "row p to end"])
  for move in moves {
    _ = say(edit vest, move.line())
    for line in ["pick 1", "pick 2", "pick 1", "cancel"] { _ = say(edit vest, line) }
  }

  while say(edit vest, "finish").contains("still has stitches set aside") {
    // If only some sizes have the holder, no row can resume it, so she takes a step back.
    if say(edit vest, "row resume arm, k to end").contains("nothing is set aside by that name") {
      _ = say(edit vest, "cancel")
      last = vest.piece().accepted.size
      expect say(edit vest, "delete {last}").starts_with("OK")
    }
  }

  steps =
    say(edit vest, "list").lines().filter_map(line => line.cut_text(". ").1.map(step => "{step}"))
  if steps.is_empty() { return }
  for size, name in copy vest.sizes {
    printed = say(edit vest, "print {name}")
    expect printed.ends_with("OK That's Vest in size {name}.")
    follow(printed)

    var alone = Pattern("Vest", [name])
    alone.turn_to("Back")
    for step in steps {
      expect say(edit alone, only_size(step, size)).starts_with("OK")
    }

    _ = say(edit alone, "finish")
    expect say(edit alone, "print {name}") == printed
  }
}
