import ./notation { Motif }
import ./samples { piece_of, step_of }
import ./writing

fn suggested(lines: [Str]) -> List<Text> {
  back = piece_of(lines)
  suggest(back.steps(), back.mismatches(), 3)
    .map(found => "{found.at + 1}. {writing.step_text(found.step)}")
}

test "the number that differs by size is suspected first" {
  expect suggested(["cast on 20/24/28", "row k3, p14/19/20, ssk, k1"])
    == ["2. row k3, p14/18/22, ssk, k1", "2. row k3/2/5, p14/19/20, ssk, k1", "1. cast on 20/25/26"]
}

test "the number that differs by size is suspected first, even if every size is equally far out" {
  found = suggested(["cast on 24/27/24", "row k1, [p1, yo, ssk] 6/7/6 times, hold 2 as tab"])
  expect found[0] == "2. row k1, [p1, yo, ssk] 7/8/7 times, hold 2 as tab"
}

test "ribbing that doesn't divide gets the cast-ons on each side, and stays the same ribbing" {
  expect suggested(["cast on 80/90/96", "round [k2, p2] to end"])
    == ["1. cast on 80/88/96", "1. cast on 80/92/96"]
}

test "a count inside nested brackets can be repaired" {
  expect suggested(["cast on 12/16/20", "row k12/16/20", "row [k2, [yo, k2tog] 2/3/5 times] twice"])
    == ["3. row [k2, [yo, k2tog] 2/3/4 times] twice"]
}

test "the shaping that led up to a row can be lengthened" {
  lines: List<Str> = [
    "cast on 10",
    "row k10",
    "row kfb, k to end",
    "repeat step 3 1/2/3 times",
    "row k12/13/16",
  ]
  expect suggested(lines) == ["5. row k12/13/14", "4. repeat step 3 1/2/5 times"]
}

test "the count before a marker can be repaired" {
  lines: List<Str> = [
    "cast on 12",
    "round k8, place marker, k to end",
    "round k to 2/3/2 before marker, k2tog, slip marker, k to end",
  ]
  expect suggested(lines) == ["3. round k to 2 sts before marker, k2tog, slip marker, k to end"]
}

test "a hold of one stitch can be repaired" {
  expect suggested(["cast on 12", "row k to last 2, hold 1 as tab"])
    == ["2. row k to last 1 st, hold 1 as tab", "2. row k to last 2 sts, hold 2 as tab"]
}

test "a lone increase or decrease is left as it is" {
  shaping = each("k2tog", "[k2tog] once")
  expect suggested(["cast on 12", "row k8, {shaping}"])
    == ["2. row k10, {shaping}", "1. cast on 10"]
}

expect suggested(["cast on 10", "row k60"]) == ["2. row k10", "1. cast on 60"]
expect suggested(["cast on 10", "row k61"]) == []
expect suggested(["cast on 10", "row resume arm"]) == []

test "a try that lengthens a repeat counts toward the search's limit at its new length" {
  back = piece_of(["cast on 10", "row yo, k to end", "repeat step 2 0 times", "row k61/11/11"])
  var search = Search(back.steps(), 2, back.mismatches())
  expect search.best_steps() == [step_of("repeat step 2 50/0/0 times")]

  // It tried 1 to 50 passes of 3 instructions, and the repeat and the last row have 3 more.
  expect search.effort == 3 * 1_275 + 3 * 50
}

type Small = Int where 1 <= it <= 9

test "a mistyped number is found again, and every suggestion fits and spares the right sizes" (
  meant: [Small; 3],
  typed: [Small; 3],
  edge: Small,
) {
  if meant == typed { return }
  cast_on = step_of("cast on {meant.map(n => "{edge + 3 * n + 2}").join("/")}")
  rows = [meant, typed].map(
    times => step_of(
      "row k{edge}, [p1, yo, ssk] {times.map(n => "{n}").join("/")} times, hold 2 as tab"
    )
  )
  steps: List<Step> = [cast_on, rows[1]]
  suggestions = suggest(steps, knitting.first_mismatches(steps, 3), 3)
  expect suggestions.any(found => found.at == 1)
  if typed.min() != typed.max() { expect suggestions[0].step == rows[0] }

  for found in suggestions {
    var repaired = copy steps
    repaired[found.at] = found.step
    expect knitting.first_mismatches(repaired, 3) == []
    for size in 0..3 {
      if meant[size] == typed[size] {
        expect numbers_in(found.step, size) == numbers_in(steps[found.at], size)
      }
    }
  }
}

fn numbers_in(step: Step, size: Size) -> List<Count> { counts_of(step).map(count => count[size]) }

// ## Every kind of step

// Each # is a count. A repeat's @ is the rows just before it.
table Shape   | template: Str {
  cast_on     | "cast on #"
  exact       | "row k#, ssk # times, p#"
  shaping     | "row bo#, yo # times, k to last #, p#"
  open        | "round k#, [p#, yo # times, k2tog # times] to last #, k#"
  nested      | "row [k#, [yo # times, [ssk # times] # times] # times] # times, p#"
  nested_open | "row [k#, [kfb # times] # times] to last #"
  short       | "short k to last #"
  hold        | "row hold # as arm, k to last #"
  resume      | "row resume arm, k#"
  repeat      | "repeat steps @ # times"
  place       | "round k#, place marker, k to last #"
  to_marker   | "round [k#, kfb # times] to # before marker, ssk # times, slip marker, k to last #"
  hold_marker | "round k#, hold to marker as arm, remove marker, k to last #"
}

type Digit = Int where 0 <= it <= 4
type Drawn = same(Digit) | graded([Digit; 3])
data Line { shape: Shape, counts: [Drawn; 7], span: Digit }
type Lines = List<Line> where it.size <= 8

fn filled(template: Str, counts: [Numbers]) -> Step {
  var line = ""
  for at, text in template.split('#').list() {
    if at > 0 { line.add(writing.numbers_text(counts[at - 1])) }
    line.add(text)
  }

  step_of(line)
}

// A step's counts as they're written. This doesn't use the search's own way of finding them.
fn counts_of(step: Step) -> List<Numbers> {
  match step {
    :cast_on(count) => [count]
    :repeat(repeat) => [repeat.times]
    :note(_) | :whole_note(_) => []
    :row(row) => row.parts.flat_map(part => match part {
      :run(run) => counts_in(:group([run]))
      :fill(motif, leave) | :fill_to_marker(motif, leave) => counts_in(motif) + [leave]
      :hold(_, count) => [count]
      :hold_to_marker(_) | :resume(_) | :marker(_) => []
    })
  }
}

fn counts_in(motif: Motif) -> List<Numbers> {
  :group(runs) = motif else return []
  runs.flat_map(run => counts_in(run.motif) + [run.times])
}

fn can_knit(steps: [Step], size: Size) -> Bool {
  _ = knitting.knit(steps, size) catch _ { return false }
  true
}

fn replaced(steps: [Step], at: Size, step: Step) -> List<Step> {
  steps[..at] + [step] + steps[at + 1..]
}

// The last of the steps is the broken one, and `template` is that of the step to be changed.
fn check_suggestion(steps: [Step], found: Suggestion, template: Str) {
  for size in 0..3 { expect can_knit(replaced(steps, found.at, found.step), size) }

  (was, now) = (counts_of(steps[found.at]), counts_of(found.step))
  expect found.step == filled(template, now)
  [place] = List.filled_by(was.size, at => at).filter(at => was[at] != now[at])
    else panic("a suggestion changes one count")
  for size, number in now[place] {
    if can_knit(steps, size) {
      expect number == was[place][size]
    } else {
      expect number > 0 and (number - was[place][size]).abs() <= 50
    }
  }

  if is_in_brackets(template, place) and Set.of(was[place]).size == 1 {
    expect Set.of(now[place]).size == 1
  }
}

// Whether a suggestion has to be looked for in this count, going by the words around it.
fn must_be_tried(template: Str, place: Size, count: Numbers) -> Bool {
  if Set.of(count).size > 1 { return true }
  if is_in_brackets(template, place) { return false }  // Its sizes may need different numbers.
  texts = template.split('#').list()
  (before, after) = (texts[place], texts[place + 1])
  is_to_end = count[0] == 0 and (before.ends_with(" to last ") or before.ends_with(" to "))

  // In these rows, "times" only follows an increase, a decrease or brackets that have one.
  is_shaping = before.ends_with("bo") or after.starts_with(" times")
  is_lone_shaping = count[0] == 1 and is_shaping and not template.starts_with("repeat")
  not is_to_end and not is_lone_shaping
}

fn is_in_brackets(template: Str, place: Size) -> Bool {
  text_before = template.split('#').list()[..place + 1].join("")
  text_before.count("[") > text_before.count("]")
}

// Whether this count has a nearby value from 1 to 6 that fits, in each wrong size.
fn has_easy_repair(steps: [Step], at: Size, template: Str, place: Size) -> Bool {
  counts = counts_of(steps[at])
  var wrong_sizes = [0, 1, 2].filter(size => not can_knit(steps, size)), tried = copy counts
  for number in 1..=6 {
    tried[place] = [number]
    repaired = replaced(steps, at, filled(template, tried))
    wrong_sizes.retain(size => counts[place][size] - number > 50 or not can_knit(repaired, size))
  }

  wrong_sizes.is_empty()
}

// Unless the step has all three of its suggestions, each count with an easy repair has one.
fn check_none_missed(steps: [Step], at: Size, template: Str, offered: [Suggestion]) {
  if offered.size == 3 { return }
  for place, count in counts_of(steps[at]) {
    if must_be_tried(template, place, count) and has_easy_repair(steps, at, template, place) {
      expect offered.any(found => counts_of(found.step)[place] != count)
    }
  }
}

test "for any kind of step, a suggestion fits and spares the right sizes, and an easy one is found" (
  lines: Lines,
) {
  set_time_limit(120s)
  var templates: List<Text> = ["cast on #", "row ssk # times, k to last #"]
  var steps: List<Step> = [step_of("cast on 12/18/24"), step_of("row ssk 3 times, k to end")]
  for line in lines {
    row_count = steps.size - 1 - (steps.find_last_where(step => step is not :row(_)) else 0)
    if line.shape is :repeat and row_count == 0 { continue }
    first = steps.size - min(line.span, row_count - 1)
    template = line.shape.template.replace("@", "{first}-{steps.size}")
    counts: List<Numbers> = line.counts.map(drawn => match drawn {
      :same(number) => [number]
      :graded([small, medium, large]) => [small, medium, large]
    })

    templates.push(template)
    steps.push(filled(template, counts))
    mismatches = knitting.first_mismatches(steps, 3)
    if mismatches.is_empty() { continue }

    // A later step, which never fits, has to make no difference.
    suggestions = suggest(steps + [step_of("row resume leg")], mismatches, 3)
    for found in suggestions { check_suggestion(steps, found, templates[found.at]) }
    earlier = steps[..steps.size - 1]
    for at in 0..steps.size {
      is_suspect = at == earlier.size
        or earlier.find_last_where(step => step is :repeat(_)) == at
        or earlier.find_last_where(step => step is :cast_on(_)) == at
      offered = suggestions.filter(found => found.at == at)
      expect offered.size <= if is_suspect { 3 } else { 0 }
      if is_suspect { check_none_missed(steps, at, templates[at], offered) }
    }

    if suggestions.first() is some(best) {
      steps[best.at] = best.step
    } else {
      _ = steps.pop()
      _ = templates.pop()
    }
  }
}

test "whatever step it varies, the search counts at least the work that it has done" (
  shape: Shape,
  counts: [[Digit; 3]; 7],
  passes: Digit,
  width: Digit,
) {
  templates: List<Text> = [
    "cast on #",
    "row yo # times, k to last #",
    "repeat step 2 # times",
    shape.template.replace("@", "2"),
    "row k#",
  ]

  steps: List<Step> = [
    filled(templates[0], [[24]]),
    filled(templates[1], [[1], [0]]),
    filled(templates[2], [[passes]]),
    filled(templates[3], counts.map(([small, medium, large]) => [small, medium, large])),
    filled(templates[4], [[20 + 5 * width]]),
  ]

  mismatches = knitting.first_mismatches(steps, 3)
  broken = mismatches.first()?.at else return
  for at in 0..=broken {
    var search = Search(steps[..broken + 1], at, mismatches)
    for found in search.best_steps() {
      expect search.effort >= work_to_reach(steps[..broken + 1], at, found, templates[at])
    }
  }
}

// To reach a number, the search has to work the steps with each one on the way there.
fn work_to_reach(steps: [Step], at: Size, found: Step, template: Str) -> Int {
  var work = 0
  for place, count in counts_of(found) {
    for size, reached in count {
      var tried = counts_of(steps[at]), number = tried[place][size]
      while number != reached {
        number += (reached - number).sign()
        tried[place] = [number]
        work += limits.instructions_with_repeated_rows(
          replaced(steps, at, filled(template, tried)),
          size,
        )[at..].sum()
      }
    }
  }

  work
}
