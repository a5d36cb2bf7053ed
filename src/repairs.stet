// Suggests nearby counts for a step that doesn't fit. Each suggestion changes one number, and only
// in the sizes that are wrong.
import ./knitting { Mismatch }
import ./needles { Needles }
import ./notation { Count, max_count, Motif, Numbers, Step }
import ./quotas

const max_distance = 50  // How far a number may move and still be nearby.
const max_per_step = 3

// The search of a step stops once it has worked this many instructions, and offers what it has by
// then.
const max_effort = 20_000_000

pub data Suggestion { at: Size, step: Step }

// The best come first. Each makes the steps fit as far as the broken one, in every size.
pub fn suggest(steps: [Step], mismatches: [Mismatch], size_count: Size) -> List<Suggestion> {
  broken = mismatches.first()?.at else return []
  earlier = steps[..broken]
  targets: List<Size?> = [
    broken,
    earlier.find_last_where(step => step is :repeat(_)),
    earlier.find_last_where(step => step is :cast_on(_)),
  ]

  var suggestions = List<Suggestion>()
  for target in targets {
    at = target else continue
    var search = Search(steps[..broken + 1], at, mismatches)
    for step in search.best_steps() {
      if not quotas.is_too_long(steps[..at] + [step] + steps[at + 1..], size_count) {
        suggestions.push(Suggestion { at, step })
      }
    }
  }

  suggestions
}

// ## The search

// A size that's wrong, with its stitches before the step that's being varied.
data WrongSize { size: Size, start: Needles, effort_per_try: Int }

// Varies the numbers of `steps[at]` until the last of the steps fits.
type Search { steps: List<Step>, at: Size, wrong_sizes: List<WrongSize>, effort: Int = 0 }

// The least drastic changes sort first: a number that already differs by size is the likeliest to
// be wrong, and one that doesn't shape the piece leaves its outline alone.
data Rank { was_uniform: Bool, splits_sizes: Bool, is_shaping: Bool, distance: Int }

Rank is Ordered

fn Search.new(steps: [Step], at: Size, mismatches: [Mismatch]) -> Search {
  wrong_sizes = mismatches.map(mismatch => WrongSize {
    size: mismatch.size,
    start: knitting.knit(steps[..at], mismatch.size) catch _ {
      panic("the steps before a first mismatch fit")
    },
    effort_per_try: quotas.worked(steps, mismatch.size)[at..].sum(),
  })

  Search { steps: copy steps, at, wrong_sizes }
}

fn Search.best_steps(edit self) -> List<Step> {
  var slots = List<(Numbers, Role)>(), found = List<(Rank, Size, Numbers)>()
  each_number(edit @steps[@at], (numbers, role) => slots.push((numbers, role)))
  for slot, (before, role) in slots {
    // A lone increase or decrease has no count to get wrong.
    if role.is_shaping and before.all(number => number == 1) and @steps[@at] is :row(_) { continue }
    for after in @nearest_numbers(slot, before) {
      was_uniform = is_uniform(before)
      splits_sizes = was_uniform and not is_uniform(after)
      if splits_sizes and role.is_in_brackets { continue }  // The sizes would differ in fabric.
      var distance = 0
      for size, number in after { distance += (number - before[size]).abs() }
      rank = Rank { was_uniform, splits_sizes, is_shaping: role.is_shaping, distance }
      found.push((rank, slot, after))
    }
  }

  found.sort_by(((rank, _, _)) => rank)
  found.first_items(max_per_step).map(((_, slot, after)) => {
    var step = copy @steps[@at]
    edit_slot(edit step, slot, numbers => { numbers = after })
    step
  })
}

// Returns the numbers that fit by going down where they can, and those that fit by going up.
fn Search.nearest_numbers(edit self, slot: Size, before: Numbers) -> List<Numbers> {
  var lower = copy before, higher = copy before
  for index in 0..@wrong_sizes.size {
    wrong = @wrong_sizes[index]
    below = @nearest(slot, wrong, before[wrong.size], -1)
    above = @nearest(slot, wrong, before[wrong.size], 1)
    lower[wrong.size] = below else above else return []
    higher[wrong.size] = above else lower[wrong.size]
  }

  if lower == higher { [lower] } else { [lower, higher] }
}

fn Search.nearest(edit self, slot: Size, wrong: WrongSize, from: Count, direction: Int) -> Count? {
  for distance in 1..=max_distance {
    number = from + direction * distance
    if not (1 <= number <= max_count) or @effort >= max_effort { return none }
    @effort += wrong.effort_per_try
    edit_slot(edit @steps[@at], slot, numbers => { numbers[wrong.size] = number })
    does_fit = @fits(wrong)
    edit_slot(edit @steps[@at], slot, numbers => { numbers[wrong.size] = from })
    if does_fit { return number }
  }

  none
}

fn Search.fits(self, wrong: WrongSize) -> Bool {
  var work = copy wrong.start
  for at in @at..@steps.size {
    knitting.work_step(edit work, @steps[..at], @steps[at], wrong.size) catch _ { return false }
  }

  true
}

fn is_uniform(numbers: Numbers) -> Bool { numbers.min() == numbers.max() }

// ## A step's numbers
// Each place where a step has numbers is a slot. They're counted in the order they're written.

data Role { is_shaping: Bool, is_in_brackets: Bool = false }

fn edit_slot(edit step: Step, slot: Size, change: fn(edit Numbers)) {
  var seen = 0
  each_number(edit step, (numbers, _) => {
    if seen == slot { change(edit numbers) }
    seen += 1
  })
}

fn each_number(edit step: Step, visit: fn(edit Numbers, Role)) {
  shaping = Role { is_shaping: true }
  match edit step {
    :cast_on(count) => visit(edit count, shaping)
    :repeat(repeat) => visit(edit repeat.times, shaping)
    :note(_) => {}
    :row(row) => for edit part in row.parts {
      match edit part {
        :run(run) => {
          is_shaping = each_number_inside(edit run.motif, visit)
          visit(edit run.times, Role { is_shaping })
        }
        :fill(motif, leave) => {
          is_shaping = each_number_inside(edit motif, visit)
          if leave.any(number => number > 0) { visit(edit leave, Role { is_shaping }) }
        }
        :hold(_, count) => visit(edit count, shaping)
        :resume(_) => {}
      }
    }
  }
}

// Returns whether the motif has an increase or a decrease.
fn each_number_inside(edit motif: Motif, visit: fn(edit Numbers, Role)) -> Bool {
  match edit motif {
    :stitch(stitch) => stitch.loops.uses != stitch.loops.makes
    :group(runs) => {
      var has_shaping = false
      for edit run in runs {
        // allow(may-not-terminate): this goes only as deep as the brackets do.
        is_shaping = each_number_inside(edit run.motif, visit)
        visit(edit run.times, Role { is_shaping, is_in_brackets: true })
        has_shaping = has_shaping or is_shaping
      }

      has_shaping
    }
  }
}
