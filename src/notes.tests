import ./pattern { Pattern }
import ./samples { pattern_of, say, SizeChange }

const lengths = `Work until {30/32.5/35} cm or { 11¾ / 12¾ / 13¾ } in, then 1/2 inch in {rib}.`

fn vest_with_lengths() -> Pattern { pattern_of(["cast on 10", "row k to end", "note {lengths}"]) }

test "each size is printed with its own entries, and the note is listed as typed" {
  var vest = vest_with_lengths()
  small = "  Work until 30 cm or 11¾ in, then 1/2 inch in rib."
  medium = "  Work until 32.5 cm or 12¾ in, then 1/2 inch in rib."
  large = "  Work until 35 cm or 13¾ in, then 1/2 inch in rib."
  expect notes_in(say(edit vest, "finish")) == [small, medium, large]
  expect notes_in(say(edit vest, "print")) == [small, medium, large]
  expect notes_in(say(edit vest, "print M")) == [medium]
  expect say(edit vest, "list").contains("  3. note {lengths}\n")
}

fn notes_in(printed: Str) -> List<Text> {
  printed.lines().filter(line => line.contains("until")).map(line => "{line}")
}

test "a note with a bad list is refused, however it's entered" {
  (note, reason) = each(
    (`{30/32} cm`, `{30/32} is 2 entries, for 3 sizes.`),
    (`{1/2/3/4}`, `{1/2/3/4} is 4 entries, for 3 sizes.`),
    (`{1/2/3} or {4/5}`, `{4/5} is 2 entries, for 3 sizes.`),
    (`{30//34} cm`, `{30//34} has an empty entry.`),
    (`{30/32/ } cm`, `{30/32/ } has an empty entry.`),
    (`{}`, `{} has an empty entry.`),
    (`{30/32/34 cm`, `The note has a { with no } after it.`),
    (`30} cm`, `The note has a } with no { before it.`),
    (`{30}} cm`, `The note has a } with no { before it.`),
    (`{a/{b}/c}`, "A note's braces can't be nested."),
  )
  var vest = vest_with_lengths()
  _ = say(edit vest, "finish")
  for verb in ["note", "insert 3 note", "change 3 note"] {
    expect say(edit vest, "{verb} {note}") == "ERR {reason}"
    expect say(edit vest, "status") == "OK Back, 3 steps, finished: 10 sts live."
  }

  expect say(edit vest, "row k9").contains("REPAIR")
  expect say(edit vest, "fix note {note}") == "ERR {reason}"
  expect say(edit vest, `fix note {1/2/3}`) == "OK Back, 4 steps: 10 sts live."
}

const too_long = "ERR The note is longer than 200 bytes."

test "each size may have 200 bytes of a note, with the braces and the spaces around its entry" {
  var hat = Pattern("Hat", ["S", "M"])
  hat.turn_to("Brim")
  (letters, ending) = each(
    (200, ""),
    (198, "é"),
    (197, `{a/b}`),
    (196, `{a/bc}`),
    (196, `{a/ b}`),
    (196, `{a /b}`),
    (196, `{ab}`),
    (192, `{a/bcd}{efg/h}`),
  )
  expect say(edit hat, "note {"x".repeat(letters)}{ending}").starts_with("OK")
  expect say(edit hat, "note {"x".repeat(letters + 1)}{ending}") == too_long
}

test "a note that's missing, or has a bad list, isn't refused for its length" {
  var vest = pattern_of([])
  entry = "x".repeat(150)
  expect say(edit vest, "note") == "ERR The note is missing."
  expect say(edit vest, "note \{{entry}/{entry}}").ends_with(" is 2 entries, for 3 sizes.")
}

test "a pattern in one size takes lists of one entry" {
  var scarf = Pattern("Scarf", ["One"])
  scarf.turn_to("Panel")
  expect say(edit scarf, `note {1/2} inch`) == `ERR {1/2} is 2 entries, for 1 size.`
  _ = say(edit scarf, `note Work until {2} m`)
  expect notes_in(say(edit scarf, "finish")) == ["  Work until 2 m"]
}

// A word processor may put a no-break space beside a number.
expect in_size(:note("\{1/\u{a0}2 cm\u{a0}/3}"), 1, 3) == "2 cm"

test "a note that was saved with bad braces is printed whole, and doesn't get in the way" {
  note = each(`Use {A/B} or {1/2/3}`, `Use {1/2/3} or {A/B}`, `Use {1/2/3} :-}`, `Use {1/2/3} {`)
  var vest = pattern_of(["cast on 10"])
  vest.piece().add(:note(note))  // as it was saved before notes were checked
  _ = say(edit vest, "finish")
  expect say(edit vest, "print").count("\n  {note}\n") == 3
  expect say(edit vest, "row k to end").starts_with("OK")
  expect say(edit vest, "change 1 cast on 12").starts_with("OK")
  expect say(edit vest, "finish").count("\n  {note}\n") == 3
}

test "a note that was saved with bad braces stays whole when the sizes come to match its list" {
  note = each(`Use {A/B}`, `Use {A/B/C/D}`, `Use {1/2/3} or {A/B}`, `Use {1/2/3} :-}`)
  var vest = pattern_of(["cast on 10"])
  vest.piece().add(:note(note))
  _ = say(edit vest, "finish")
  for line in ["add size XL after L", "drop size S", "drop size M", "add size S before L"] {
    _ = say(edit vest, line)
    expect say(edit vest, "print").count("\n  {note}\n") == vest.sizes.size
    expect say(edit vest, "list").contains("  2. note {note}\n")
  }
}

test "a note that was saved with bad braces can be covered by a repeat, and can be retyped" {
  var vest = pattern_of(["cast on 10", "row k10"])
  vest.piece().add(:note(`Use {A/B}`))
  for line in ["row p10", "drop size L", "repeat steps 2-4 twice"] { _ = say(edit vest, line) }
  (deleted, row, note) = each((2, 3, 2), (4, 2, 3))
  _ = say(edit vest, "delete {deleted}")
  expect say(edit vest, "list").contains("4. repeat step {row} twice")
  _ = say(edit vest, "change {note} note Use \{A/B}")
  expect say(edit vest, "finish").contains("\n  Use B\n")
}

// ## A slow model

// Reads a note one character at a time, and returns none if it breaks a rule.
fn model(note: Str, size: Size, size_count: Size) -> Text? {
  var text = "", entries = List<Text>()
  for char in note.chars {
    is_in_list = not entries.is_empty()
    if char == '{' {
      if is_in_list { return none }
      entries.push("")
    } else if char == '}' {
      if entries.size != 1 and entries.size != size_count { return none }
      if entries.any(entry => entry.is_blank()) { return none }
      text.add((entries.get(size) else entries[0]).trim())
      entries.clear()
    } else if not is_in_list {
      text.push_char(char)
    } else if char == '/' {
      entries.push("")
    } else {
      entries[entries.size - 1].push_char(char)
    }
  }

  if entries.is_empty() { text } else { none }
}

const fragments: List<Text> = [
  `{`,
  `}`,
  "/",
  " ",
  "a",
  "¾ in",
  `{b}`,
  `{1/ 2}`,
  `{ 3 /4/5 6}`,
  `{7/8`,
  `/9}`,
]

type Choices = List<u8> where it.size <= 8

test "any note is refused or printed just as the model says" (choices: Choices) {
  note = choices.map(choice => fragments[Int(choice) % fragments.size]).join("")
  for size_count in 1..=3 {
    var is_accepted = true
    check_note(note, size_count) catch _ { is_accepted = false }
    for size in 0..size_count {
      expected = model(note, size, size_count)
      expect is_accepted == (expected is not none)
      expect in_size(:note(note), size, size_count) == (expected else note)
    }
  }
}

test "in another range of sizes, any note reads for each as it did for its source" (
  choices: Choices,
) {
  note = choices.map(choice => fragments[Int(choice) % fragments.size]).join("")
  ranges: List<(Size, List<Size>)> = [
    (1, [0, 0]),
    (2, [1]),
    (2, [0, 1, 1]),
    (3, [0, 2]),
    (3, [0, 0, 1, 2]),
  ]

  for (size_count, sources) in ranges {
    after = resized(:note(note), size_count, sources)
    for size, source in sources {
      expected = model(note, source, size_count)
      if after is :note(text) {
        expect expected is not none and model(text, size, sources.size) == expected
      } else {
        expect expected is none and after == :whole_note(note)
      }
    }
  }
}

// ## Notes near the limit

type Length = Int where 1 <= it <= 40
data Entry { letters: Length, is_spaced: Bool }
type Stretch = words(Length) | for_all(Entry) | for_each([Entry; 3])
type Stretches = List<Stretch> where it.size <= 4
type Longest = Int where 199 <= it <= 202
type SizeChanges = List<SizeChange> where it.size <= 17

fn Entry.text(self) -> Text {
  if @is_spaced { " {"e".repeat(@letters)} " } else { "e".repeat(@letters) }
}

// The note as it's typed for just these sizes.
fn typed_for(stretches: [Stretch], sizes: [Int]) -> Text {
  texts = stretches.map(stretch => match stretch {
    :words(length) => "w".repeat(length)
    :for_all(entry) => "\{{entry.text()}}"
    :for_each(entries) => "\{{sizes.map(size => entries[size].text()).join("/")}}"
  })

  texts.join("")
}

test "a note is accepted if no size has over 200 bytes, and can be retyped however sizes change" (
  stretches: Stretches,
  longest: Longest,
  changes: SizeChanges,
) {
  unpadded = [0, 1, 2].map(size => typed_for(stretches, [size]).size).max() else panic("no sizes")
  note = "p".repeat(longest - unpadded) + typed_for(stretches, [0, 1, 2])
  var vest = pattern_of([])
  accepted = "OK Back, 1 step: 0 sts live."
  expect say(edit vest, "note {note}") == if longest <= 200 { accepted } else { too_long }
  if longest > 200 { return }

  for turn, change in changes {
    _ = say(edit vest, change.line(vest.sizes, "N{turn}"))
    listed = say(edit vest, "list").lines()[0].trim_prefix("  1. ")
    expect say(edit vest, "change 1 {listed}") == accepted
  }
}
