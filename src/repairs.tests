import ./samples { piece_of, step_of }
import ./writing

fn suggested(lines: [Str]) -> List<Text> {
  back = piece_of(lines)
  suggest(back.steps(), back.mismatches(), 3)
    .map(found => "{found.at + 1}. {writing.step_text(found.step)}")
}

test "the number that differs by size is suspected first" {
  expect suggested(["cast on 20/24/28", "row k3, p14/19/20, ssk, k1"])
    == ["2. row k3, p14/18/22, ssk, k1", "2. row k3/2/5, p14/19/20, ssk, k1", "1. cast on 20/25/26"]
}

test "it's still suspected first when every size is out by the same amount" {
  found = suggested(["cast on 24/27/24", "row k1, [p1, yo, ssk] 6/7/6 times, hold 2 as tab"])
  expect found[0] == "2. row k1, [p1, yo, ssk] 7/8/7 times, hold 2 as tab"
}

test "ribbing that doesn't divide gets the cast-ons on each side, and stays the same ribbing" {
  expect suggested(["cast on 80/90/96", "round [k2, p2] to end"])
    == ["1. cast on 80/88/96", "1. cast on 80/92/96"]
}

test "a count inside nested brackets can be repaired" {
  expect suggested(["cast on 12/16/20", "row k12/16/20", "row [k2, [yo, k2tog] 2/3/5 times] twice"])
    == ["3. row [k2, [yo, k2tog] 2/3/4 times] twice"]
}

test "the shaping that led up to a row can be lengthened" {
  lines: List<Str> = [
    "cast on 10",
    "row k10",
    "row kfb, k to end",
    "repeat step 3 1/2/3 times",
    "row k12/13/16",
  ]
  expect suggested(lines) == ["5. row k12/13/14", "4. repeat step 3 1/2/5 times"]
}

expect suggested(["cast on 10", "row k60"]) == ["2. row k10", "1. cast on 60"]
expect suggested(["cast on 10", "row k61"]) == []
expect suggested(["cast on 10", "row resume arm"]) == []

type Small = Int where 1 <= it <= 9

test "a mistyped number is found again, and every suggestion fits and spares the right sizes" (
  meant: [Small; 3],
  typed: [Small; 3],
  edge: Small,
) {
  if meant == typed { return }
  cast_on = step_of("cast on {meant.map(n => "{edge + 3 * n + 2}").join("/")}")
  rows = [meant, typed].map(
    times => step_of(
      "row k{edge}, [p1, yo, ssk] {times.map(n => "{n}").join("/")} times, hold 2 as tab"
    )
  )
  steps: List<Step> = [cast_on, rows[1]]
  suggestions = suggest(steps, knitting.first_mismatches(steps, 3), 3)
  expect suggestions.any(found => found.at == 1)
  if typed.min() != typed.max() { expect suggestions[0].step == rows[0] }

  for found in suggestions {
    var repaired = copy steps
    repaired[found.at] = found.step
    expect knitting.first_mismatches(repaired, 3) == []
    for size in 0..3 {
      if meant[size] == typed[size] {
        expect numbers_in(found.step, size) == numbers_in(steps[found.at], size)
      }
    }
  }
}

fn numbers_in(take step: Step, size: Size) -> List<Int> {
  var found = List<Int>()
  each_number(edit step, (numbers, _) => found.push(numbers[size]))
  found
}
