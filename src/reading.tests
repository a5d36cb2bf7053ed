import ./counting
import ./notation { Loops }
import ./samples { step_of }
import ./writing

// The line as the server writes it, or else why it's refused.
fn echo(line: Str) -> Text {
  writing.step_text(step_of(line)) catch e { e.reason }
}

test "a step is written as it was read" {
  line = each(
    "cast on 80/88/96",
    "row k1, [p2, [yo, k2tog] 2/3/4 times] twice, m1, ssk 0/1/1 times, k to last 1/2/3 sts",
    "round hold 4/5/6 as left-arm, resume right, [k2, p2] to end",
    "short k5/6/7",
    "round k to marker, [k2, p2] to 0/1/2 sts before marker, hold to marker as sleeve",
    "round place marker, k2, slip marker, remove marker",
    "repeat steps 2-3 0/1/12 times",
    "repeat step 4 once",
    "note Change to Größe 4 needles.",
  )
  expect echo(line) == line
}

expect echo("ROW K 2,(P,K2TOG 3)4 / 5 / 6,k7/7/7") == "row k2, [p1, k2tog 3 times] 4/5/6 times, k7"

test "digits are a count only where they aren't part of a stitch's name" {
  :row(Row { parts: [:run(run)], .. }) = step_of("row [m1, k2tog, k2/3/12]") else panic("not a run")
  expect counting.motif_loops(run.motif, 2) == Loops { uses: 14, makes: 14 }
}

test "a mistake is refused, with what was wrong" {
  expect echo("cast on 80/88") == "80/88 is 2 numbers, for 3 sizes."
  expect echo("row k1/2/3/4") == "1/2/3/4 is 4 numbers, for 3 sizes."
  expect echo("cast on 80 88 96") == `Expected nothing more at "88 96".`
  expect echo("cast on -1") == `Expected a number at "-1".`
  expect echo("row k100001") == `Expected a number from 0 to 100000, and not "100001".`
  expect echo("row k2 p2") == `Expected a comma at "p2".`
  expect echo("row k2 to end") == `Expected a comma at "to end".`
  expect echo("row k2,") == "Expected a stitch at the end."
  expect echo("row c4f") == "There's no stitch called c4f. Define it with stitch."
  expect echo("row [k2, p2) twice") == `Expected a comma or ] at ") twice".`
  expect echo("row [k to end]") == `Expected a comma or ] at "to end]".`
  expect echo("row [hold 2 as arm]") == "hold can't go inside brackets."
  expect echo("row [k2, Slip Marker] twice") == "slip marker can't go inside brackets."
  expect echo("row [k to marker]") == `Expected a comma or ] at "to marker]".`
  expect echo("row [hold to marker as arm]") == "hold can't go inside brackets."
  expect echo("row k to 2 marker") == `Expected "before" at "marker".`
  expect echo("row k to the end") == `Expected end, last, marker or a number at "the end".`
  expect echo("row place marker twice") == `Expected a comma at "twice".`
  expect echo("row {"[".repeat(16)}k{"]".repeat(16)}").starts_with("row [")
  expect echo("row {"[".repeat(each(17, 5_000))}") == "Brackets can be at most 16 deep."
  expect echo("repeat steps {each("0-1", "3-2")} once")
    == "Steps count from 1, and the lower comes first."
}

test "a stitch may be named by one of the words for markers" {
  name = each("place", "slip", "remove", "marker", "pm")
  var known = dictionary.standard()
  known.define(dictionary.Definition(name, 1, 1, ""))
  line = "row {name}, [{name} twice, {name}] to end, {name} to marker, slip marker, {name} 3 times"
  expect writing.step_text(read_step(line, known, 3)) == line
}

const fragments: List<Text> = [
  "k",
  "k2",
  "m1",
  ", p",
  "[yo",
  "]",
  " to end",
  " to last 2",
  " 0/1/2",
  " times",
  ", slip marker",
  " to marker",
  " to 1/0/2 before marker",
  ", hold to marker as a",
]

type Choices = List<u8> where it.size <= 500

test "whatever is accepted reads back the same" (choices: Choices) {
  var line = "row k"
  for choice in choices {
    longer = line + fragments[Int(choice) % fragments.size]
    for candidate in [longer, "row [{longer[4..]}]"] {
      step = step_of(candidate) catch _ { continue }
      expect step_of(writing.step_text(step)) == step
      if candidate == longer or choice >= 128 { line = candidate }
    }
  }
}
