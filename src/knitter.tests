// A test knitter, who follows printed instructions one stitch at a time. She has only the text, and
// shares no code with the server.
import ./dictionary
import ./pattern { Pattern }
import ./samples { is_ok, pattern_of, say, SizeChange }

type Thing = st | marker
data WorkedRow { text: Text, is_round: Bool }
type Stuck {}

// Each needle's last thing is the one at its tip.
type Knitter {
  left: List<Thing> = [],
  right: List<Thing> = [],
  holders: Map<Text, Int> = Map(),
  rows: List<WorkedRow> = [],
}

fn insist(is_possible: Bool) {
  if not is_possible { fail Stuck {} }
}

fn sts_on(needle: [Thing]) -> Int { needle.count(thing => thing is :st) }

fn Knitter.take_loops(edit self, count: Int) {
  while count > 0 and @left.last() == :marker { @pass_marker() }
  for _ in 0..count { insist(@left.pop() == :st) }
}

fn Knitter.pass_marker(edit self) {
  insist(@left.pop() == :marker)
  @right.push(:marker)
}

fn Knitter.sts_to(self, is_marker: Bool) -> Int {
  if not is_marker { return sts_on(@left) }
  sts_on(@left[(@left.find_last_where(thing => thing is :marker) else fail Stuck {})..])
}

fn Knitter.sections(self) -> List<Int> {
  var counts: List<Int> = [0]
  for thing in @right + @left.reversed() {
    if thing is :marker { counts.push(0) } else { counts[counts.size - 1] += 1 }
  }

  counts
}

// How many loops she slips off the left needle for a stitch, and how many more the right one has.
table loops_of(stitch: Str) -> (Int, Int)? {
  "k" or "p" or "sl"           => (1, 1)
  "yo" or "m1" or "co" or "pu" => (0, 1)
  "kfb"                        => (1, 2)
  "k2tog" or "p2tog" or "ssk"  => (2, 1)
  "bo"                         => (1, 0)
  else                         => none
}

// The stitch that a word names. The digits in `m1` are part of its name, and those in `k1` aren't.
fn stitch_in(word: Str) -> Str {
  if loops_of(word) is none { word.trim_chars(digits) } else { word }
}

const digits = ascii_set("0123456789")
const non_digits = ascii_set_where(c => not c.is_digit())

fn numbers_in(text: Str) -> List<Int> {
  text.split_in(non_digits).filter_map(word => word.to_int())
}

// Splits at the commas that are outside brackets.
fn phrases(text: Str) -> List<Text> {
  var found: List<Text> = [""], depth = 0
  for c in text.chars {
    if c == '[' { depth += 1 }
    if c == ']' { depth -= 1 }
    if c == ',' and depth == 0 { found.push("") } else { found[found.size - 1].push_char(c) }
  }

  found
}

fn Knitter.work(edit self, phrase: Str) {
  max_depth 20

  words = phrase.words().list()
  if phrase == "turn" { return }
  if phrase == "slip marker" { return @pass_marker() }
  if phrase == "remove marker" { return insist(@left.pop() == :marker) }
  if phrase == "place marker" {
    @right.push(:marker)
    return insist(@sections().size <= 21)
  }

  to_marker = phrase.contains(" marker")
  if words is ["put", .., holder] {
    count = if to_marker { @sts_to(true) } else { numbers_in(phrase)[0] }
    insist(not @holders.has(holder))
    @holders[holder] = count
    return @take_loops(count)
  }

  if words is ["return", "the", "sts", "on", "holder", holder, ..] {
    @left.grow_by(@holders.swap_remove(holder) else fail Stuck {}, :st)
    return
  }

  bracket = phrase.find_last(']')
  end = bracket else stitch_in(words[0]).size
  how_often = phrase[end..]
  is_open = how_often.contains(" to ")
  number = numbers_in(how_often).first()
    else if is_open { 0 } else if how_often.contains("twice") { 2 } else { 1 }
  stop = sts_on(@left) - @sts_to(to_marker) + number
  var done = 0
  while (is_open and sts_on(@left) > stop) or (not is_open and done < number) {
    if bracket is none {
      (taken, made) = loops_of(phrase[..end]) else panic("an unknown stitch")
      @take_loops(taken)
      @right.grow_by(made, :st)
    } else {
      for inner in phrases(phrase[1..end]) { @work(inner.trim()) }
    }

    done += 1
  }

  if is_open { insist(sts_on(@left) == stop) }
}

fn Knitter.work_row(edit self, row: WorkedRow) {
  for phrase in phrases(row.text) {
    @work(phrase.trim())
    insist(@sections().sum() <= 100_000)
  }

  if not row.text.ends_with("turn") {
    while not @left.is_empty() { @pass_marker() }
    if row.is_round { @right.reverse() }
  } else if row.is_round {
    insist(@left.is_empty())
  }

  swap(edit @left, edit @right)
  if @sections().sum() == 0 {
    @left.clear()
    @right.clear()
  }

  @rows.push(row)
}

fn Knitter.cast_on(edit self, count: Int) {
  insist(count <= 100_000 - @sections().sum())
  @left.grow_by(count, :st)
}

fn follow(printed: Str) {
  var knitter = Knitter {}
  for line in printed.lines() {
    if line.contains("Cast on") { knitter.cast_on(numbers_in(line)[0]) }
    (label, some(rest)) = line.cut_text(": ") else continue
    (row, some(total)) = rest.cut_text(". (") else panic("a row has no count")
    expect numbers_in(label).first() == knitter.rows.size + 1
    if row.words().list() is ["work", _, range, "another" | "once", times, ..] {
      ends = numbers_in(range)
      for _ in 0..(times.to_int() else 1) {
        for number in ends[0]..=ends[ends.size - 1] { knitter.work_row(knitter.rows[number - 1]) }
      }
    } else {
      knitter.work_row(WorkedRow { text: row, is_round: label.contains("Round") })
    }

    expect numbers_in(label).last() == knitter.rows.size
    sections = knitter.sections()
    expect numbers_in(total) == [sections.sum()] + if sections.size > 1 { sections } else { [] }
  }

  expect knitter.holders.values().sum() == 0
}

// A stitch that's added to the dictionary fails this until the knitter has learned it.
test "the knitter agrees with the counts of every built-in stitch" {
  for known in dictionary.standard().definitions {
    var vest =
      pattern_of(["cast on 12", "short k1, {known.stitch.name} 1/2/3 times", "row p to end"])
    expect say(edit vest, "finish").ends_with(" live.")
    for size in ["S", "M", "L"] {
      printed = say(edit vest, "print {size}")
      expect printed.contains("Row 1: k1, {known.stitch.name}")
      follow(printed)
    }
  }
}

// ## Generated dialogues

type Small = Int where 0 <= it <= 4

type Shape =
  | plain
  | panel
  | lace
  | increase
  | decrease
  | exact
  | short
  | hold
  | resume
  | repeat
  | cast_on
  | note
  | place
  | to_marker
  | short_to_marker
  | hold_to_marker

type Action = add | change(Small) | insert(Small) | delete(Small)
type BuiltIn = k | p | sl | yo | m1 | kfb | k2tog | p2tog | ssk | co | pu | bo
data Move { action: Action, shape: Shape, stitch: BuiltIn, a: [Small; 3], b: [Small; 3] }

fn Move.line(self) -> Text {
  a = "{@a[0]}/{@a[1]}/{@a[2]}"
  b = "{@b[0]}/{@b[1]}/{@b[2]}"
  step: Text = match @shape {
    :plain => "round k to last {a} , p {a}"
    :panel => "row {@stitch.name} {a} , [k, [{@stitch.name}] {b} times] twice, k to end"
    :lace => "row [p {a} , [yo, ssk] {b} times] to end"
    :increase => "row [k, yo {a} ] {b} times, k to end"
    :decrease => "row bo {a} , ssk {b} times, k to end"
    :exact => "row k 20, p {a}"
    :short => "short k to last {a}"
    :hold => "row k {a} , hold {b} as arm, k to end"
    :resume => "row k {a} , resume arm, k to end"
    :repeat => "repeat steps 2-{2 + @a[0] % 2} {b} times"
    :cast_on => "cast on {a}"
    :note => "note Work \{{a}} cm or \{ {b} } in."
    :place => "round k {a} , place marker, k to last {b} , place marker, k to end"
    :to_marker =>
      "round k to {a} before marker, [{@stitch.name}] {b} times, p to marker, slip marker, k to end"
    :short_to_marker => "short k to marker, slip marker, {@stitch.name} {a}"
    :hold_to_marker => "row hold to marker as arm, remove marker, k to end"
  }

  match @action {
    :add => step
    :change(at) => "change {at + 1} {step}"
    :insert(at) => "insert {at + 1} {step}"
    :delete(at) => "delete {at + 1}"
  }
}

// Replaces each list of numbers, such as 1/2/3, with the one for this size.
fn only_size(line: Str, size: Size) -> Text {
  words = line.words().map(word => {
    if not word.contains("/") { return "{word}" }
    start = word.find_in(digits) else panic("a slash is between numbers")
    end = word.bytes.find_last_where(c => c.is_digit()) else panic("a slash is between numbers")
    "{word[..start]}{numbers_in(word)[size]}{word[end + 1..]}"
  })

  words.join(" ")
}

test "whatever a designer does, each printed size can be knitted, and is as if she wrote only that size" (
  moves: List<Move>,
) {
  set_time_limit(120s)
  check_printing_after(moves)
}

// Drawn moves seldom get here.
test "each printed size can be knitted after a repeat has left a holder in just one size" {
  plain = Move { action: :add, shape: :plain, stitch: :k, a: [0, 0, 0], b: [0, 0, 1] }
  check_printing_after([
    Move { ..plain, action: :change(1), shape: :hold },
    Move { ..plain, shape: :resume },
    Move { ..plain, shape: :repeat },
  ])
}

fn check_printing_after(moves: [Move]) {
  var vest = pattern_of(["cast on 20/24/30", "row k to end", "row p to end"])
  for move in moves {
    _ = say(edit vest, move.line())
    for line in ["pick 1", "pick 2", "pick 1", "cancel"] { _ = say(edit vest, line) }
  }

  while say(edit vest, "finish").contains("still has stitches set aside") {
    // If only some sizes have the holder, no row can resume it, so she takes a step back.
    if say(edit vest, "row resume arm, k to end").contains("nothing is set aside by that name") {
      _ = say(edit vest, "cancel")
      last = vest.piece().accepted.size
      expect is_ok(say(edit vest, "delete {last}"))
    }
  }

  steps =
    say(edit vest, "list").lines().filter_map(line => line.cut_text(". ").1.map(step => "{step}"))
  if steps.is_empty() { return }
  for size, name in copy vest.sizes {
    printed = say(edit vest, "print {name}")
    expect printed.ends_with("OK That's Vest in size {name}.")
    follow(printed)

    var alone = Pattern("Vest", [name])
    alone.turn_to("Back")
    for step in steps { expect is_ok(say(edit alone, only_size(step, size))) }

    _ = say(edit alone, "finish")
    expect say(edit alone, "print {name}") == printed
  }
}

// ## Generated changes of size

type SizeChanges = List<SizeChange> where it.size <= 6
type Moves = List<Move> where it.size <= 12

test "however sizes come and go, each is printed as the one that it came from was" (
  moves: Moves,
  changes: SizeChanges,
) {
  set_time_limit(120s)
  var vest = pattern_of(["cast on 20/24/30", "row k to end", "row p to end", "finish"])
  for move in moves {
    // She keeps a move only if the piece can be finished after it.
    var tried = copy vest
    for line in [move.line(), "pick 1"] { _ = say(edit tried, line) }
    if is_ok(say(edit tried, "finish")) { vest = tried }
  }

  var sizes = copy vest.sizes
  var printed = sizes.map(name => instructions_in(edit vest, name))
  for turn, drawn in changes {
    // The only size can't be dropped.
    change = SizeChange { ..drawn, is_added: drawn.is_added or sizes.size == 1 }
    _ = say(edit vest, change.line(sizes, "N{turn}"))
    at = change.position(sizes)
    if change.is_added {
      place = if change.is_before { at } else { at + 1 }
      sizes.insert(place, "N{turn}")
      printed.insert(place, printed[at])
    } else {
      _ = sizes.remove(at)
      _ = printed.remove(at)
    }

    expect vest.sizes == sizes
    expect sizes.map(name => instructions_in(edit vest, name)) == printed
  }
}

// Leaves out the first line and the last, which name the size.
fn instructions_in(edit design: Pattern, name: Str) -> Text {
  printed = say(edit design, "print {name}")
  expect is_ok(printed)
  lines = printed.lines()
  lines[1..lines.size - 1].join("\n")
}

// ## Generated rows with markers
// The knitter tries each row before the server has judged it, so this covers refusals too.

type Phrase =
  | stitch(BuiltIn, Small)
  | nested(BuiltIn, BuiltIn, Small, Small)
  | to_last(BuiltIn, Small)
  | to_marker(BuiltIn, Small)
  | hold(Small)
  | hold_to_marker
  | resume
  | place(Small)
  | slip
  | remove

type Kind = row | round | short | cast_on(Small)
type Phrases = List<Phrase> where it.size <= 3
data DrawnRow { kind: Kind, phrases: Phrases, ending: BuiltIn }
type DrawnRows = List<DrawnRow> where it.size <= 12

// As the designer writes it, and as the knitter reads it.
fn Phrase.texts(self) -> (Text, Text) {
  both: Text = match self {
    :stitch(stitch, times) => "{stitch.name} {times} times"
    :nested(a, b, inner, outer) => "[{a.name}, [{b.name}, k] {inner} times, yo] {outer} times"
    :to_last(stitch, leave) => "[{stitch.name}, p] to last {leave} sts"
    :to_marker(stitch, leave) => "{motif_with_loops(stitch)} to {leave} sts before marker"
    :hold(count) => return ("hold {count} as a", "put the next {count} sts on holder a")
    :hold_to_marker => return ("hold to marker as a", "put the sts up to the marker on holder a")
    :resume => return ("resume a", "return the sts on holder a to the left needle")
    :place(count) => "k{count}, place marker"
    :slip => "k to marker, slip marker"
    :remove => "remove marker"
  }

  (both, both)
}

// She would never finish an open repeat that used none.
fn motif_with_loops(stitch: BuiltIn) -> Text {
  if loops_of(stitch.name) is some((0, _)) { "[{stitch.name}, k]" } else { stitch.name }
}

// Returns the designer's line, and the knitter after it unless she gets stuck.
fn Knitter.attempt(take self, drawn: DrawnRow) -> (Text, Knitter?) {
  if drawn.kind is :cast_on(count) {
    @cast_on(count)
    return ("cast on {count}", self)
  }

  ending: Text = if drawn.kind is :short { "k0" } else { "{motif_with_loops(drawn.ending)} to end" }
  texts = drawn.phrases.map(phrase => phrase.texts()) + [(ending, ending)]
  line = "{drawn.kind} {texts.map(text => text.0).join(", ")}"
  text = texts.map(text => text.1).join(", ") + if drawn.kind is :short { ", turn" } else { "" }
  was_bare = @sections().sum() == 0 and not text.contains("return")
  @work_row(WorkedRow { text, is_round: drawn.kind is :round }) catch Stuck(_) {
    return (line, none)
  }

  (line, if was_bare and @sections().sum() == 0 { none } else { self })
}

test "a row is accepted exactly when the knitter can work it, and leaves the sections that she has" (
  rows: DrawnRows,
) {
  set_time_limit(120s)
  check_rows(rows)
}

test "rows that double the stitches are accepted until the knitter has too many" {
  set_time_limit(120s)
  check_rows(List.filled(14, DrawnRow { kind: :row, phrases: [], ending: :kfb }))
}

fn check_rows(rows: [DrawnRow]) {
  first_row = "k4, place marker, k5, place marker, k to end"
  var vest = pattern_of(["cast on 12", "row {first_row}"])
  var knitter = Knitter { left: List.filled(12, Thing.st) }
  knitter.work_row(WorkedRow { text: first_row, is_round: false })
  for drawn in rows {
    (line, after) = knitter.attempt(drawn)
    var reply = say(edit vest, line)
    expect reply.contains("REPAIR") == (after is none)
    if after is some(next) { knitter = next } else { reply = say(edit vest, "cancel") }

    sections = knitter.sections()
    shown = "  S: {sections.map(count => "{count}").join(" | ")}\n"
    expect reply.starts_with(if sections.size > 1 { shown } else { "OK " })
    expect vest.piece().needles()[0].ahead == sts_on(knitter.left)
  }
}
