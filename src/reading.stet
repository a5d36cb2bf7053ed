// Reads a step as a designer writes it, such as `row k3, [yo, k2tog] 4/5/6 times, k to end`.
import scan
import ./dictionary { Dictionary, name_bytes }
import ./notation { Count, MarkerAction, Motif, Numbers, Part, Repeat, Row, RowKind, Run, Step }
import ./notes
import ./protocol
import ./reply { Refusal }

const max_nesting = 16
const digits = ascii_set("0123456789")

type Reader { input: scan.Scanner, stitches: read Dictionary, size_count: Size }

pub fn read_step(line: Str, stitches: Dictionary, size_count: Size) -> Step {
  // A note with a bad list would be printed whole, with every size's entries.
  claim if succeeds and result is :note(text) { notes.has_proper_lists(text, size_count) }

  (verb, rest) = protocol.first_word(line)
  if verb.equals_no_case_ascii("note") {
    if rest.is_empty() { fail Refusal("The note is missing.") }
    notes.check_note(rest, size_count)
    return :note(rest)
  }

  lower = line.lower_ascii()
  var reader = Reader { input: scan.new(lower), stitches, size_count }
  step = reader.step() catch TooDeep(_) {
    fail Refusal("Brackets can be at most {max_nesting} deep.")
  }

  if reader.input.skip_to_token() is not none {
    fail reader.expected(if step is :row(_) { "a comma" } else { "nothing more" })
  }

  step
}

fn Reader.step(edit self) -> Step {
  if @eat("cast") {
    @expect_word("on")
    return :cast_on(@numbers())
  }

  if @eat("repeat") { return :repeat(@repeat()) }
  for kind in RowKind.all {
    if not @eat(kind.name) { continue }
    var parts: List<Part> = [@part()]
    while @input.eat_token(",") { parts.push(@part()) }
    return :row(Row { kind, parts })
  }

  fail @expected("cast on, row, round, short, repeat or note")
}

// `steps 5-6 8/9/10 times`, or `step 5 once`.
fn Reader.repeat(edit self) -> Repeat {
  if not @eat("step") { @expect_word("steps") }
  first = @number()
  last = if @input.eat_token("-") { @number() } else { first }
  if not (1 <= first <= last) {
    fail Refusal("Steps count from 1, and the lower comes first.")
  }

  times = @times() else fail @expected("how many times")
  Repeat { first: first - 1, last: last - 1, times }
}

fn Reader.part(edit self) -> Part {
  if @marker_action() is some(action) { return :marker(action) }
  if @eat("resume") { return :resume(@holder()) }
  if @eat("hold") { return @hold() }

  (motif, times) = @motif_and_times()
  if times is some(given) { return :run(Run { motif, times: given }) }
  if not @eat("to") { return :run(Run { motif, times: @in_every_size(1) }) }
  if @eat("end") { return :fill(motif, @in_every_size(0)) }
  if @eat("last") { return :fill(motif, @stitch_count()) }
  if @eat("marker") { return :fill_to_marker(motif, @in_every_size(0)) }
  if not @is_at_number() { fail @expected("end, last, marker or a number") }
  leave = @stitch_count()
  @expect_word("before")
  @expect_word("marker")
  :fill_to_marker(motif, leave)
}

// `8/10/12 as thumb`, or `to marker as sleeve`.
fn Reader.hold(edit self) -> Part {
  if @eat("to") {
    @expect_word("marker")
    @expect_word("as")
    return :hold_to_marker(@holder())
  }

  count = @numbers()
  @expect_word("as")
  :hold(@holder(), count)
}

fn Reader.stitch_count(edit self) -> Numbers {
  count = @numbers()
  _ = @eat("sts") or @eat("st")
  count
}

// It takes both words, since a stitch may be called `slip` or `place`.
fn Reader.marker_action(edit self) -> MarkerAction? {
  var rest = copy @input
  action = try MarkerAction.from_name(rest.eat_word(name_bytes))
  if not rest.eat_keyword("marker", name_bytes) { return none }
  @input = rest
  action
}

fn Reader.holder(edit self) -> Text { protocol.name(@input.eat_word(name_bytes), "holder's name") }

fn Reader.motif_and_times(edit self) -> (Motif, Numbers?) {
  if @input.eat_token("[") { return (@group("]"), @times()) }
  if @input.eat_token("(") { return (@group(")"), @times()) }

  if @marker_action() is some(action) {
    fail Refusal("{action.name} marker can't go inside brackets.")
  }

  word: Text = @input.eat_word(name_bytes)
  if word.is_empty() { fail @expected("a stitch") }
  if word is "hold" | "resume" { fail Refusal("{word} can't go inside brackets.") }
  if @stitches.get(word) is some(stitch) { return (:stitch(stitch), @times()) }

  stem = dictionary.stem(word)
  counted =
    @stitches.get(stem) else fail Refusal("There's no stitch called {word}. Define it with stitch.")
  (:stitch(counted), @numbers_from(protocol.count(word[stem.size..])))
}

fn Reader.group(edit self, closing: Str) -> Motif {
  max_depth max_nesting

  var runs = List<Run>()
  loop {
    (motif, times) = @motif_and_times()
    runs.push(Run { motif, times: times else @in_every_size(1) })
    if @input.eat_token(closing) { return :group(runs) }
    if not @input.eat_token(",") { fail @expected("a comma or {closing}") }
  }
}

fn Reader.times(edit self) -> Numbers? {
  if @eat("once") { return @in_every_size(1) }
  if @eat("twice") { return @in_every_size(2) }
  if not @is_at_number() { return none }
  numbers = @numbers()
  _ = @eat("times")
  numbers
}

fn Reader.is_at_number(edit self) -> Bool {
  @input.skip_to_token() is some(next) and digits.has(next)
}

fn Reader.numbers(edit self) -> Numbers { @numbers_from(@number()) }

// One number stands for every size. Otherwise each size has its own, as in `80/88/96`.
fn Reader.numbers_from(edit self, first: Count) -> Numbers {
  var numbers: Numbers = [first]
  while @input.eat_token("/") { numbers.push(@number()) }
  if numbers.size == 1 { return @in_every_size(first) }
  if numbers.size != @size_count {
    written = numbers.map(number => "{number}").join("/")
    fail Refusal(
      "{written} is {numbers.size} numbers, for {@size_count.with_noun("size", "sizes")}."
    )
  }

  numbers
}

fn Reader.number(edit self) -> Count {
  word: Text = @input.eat_word(digits)
  if word.is_empty() { fail @expected("a number") }
  protocol.count(word)
}

fn Reader.in_every_size(self, number: Count) -> Numbers { List.filled(@size_count, number) }

fn Reader.eat(edit self, word: Str) -> Bool { @input.eat_keyword(word, name_bytes) }

fn Reader.expect_word(edit self, word: Str) {
  if not @eat(word) { fail @expected("\"{word}\"") }
}

fn Reader.expected(edit self, what: Str) -> Refusal {
  rest = @input.eat_until('\n').trim().first_bytes(20)
  Refusal(
    if rest.is_empty() { "Expected {what} at the end." } else { "Expected {what} at \"{rest}\"." }
  )
}
