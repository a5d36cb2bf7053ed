// Suggests nearby counts for a step that doesn't fit. Each suggestion changes one number, and only
// in the sizes that are wrong.
import ./by_hand { after_steps }
import ./knitting { are_first_mismatches, Mismatch }
import ./limits
import ./needles { Needles }
import ./notation { Count, max_count, Numbers, Step }
import ./one_size { are_alike, other_sizes_dont_matter }
import ./slots { exchange, Route, Slot, slots_of, step_numbers, step_with }

const max_distance = 50  // How far a number may move and still be nearby.
const max_per_step = 3

// The search of a step stops once it has worked this many instructions, and offers what it has by
// then.
const max_effort = 20_000_000

pub data Suggestion { at: Size, step: Step }

// The best come first.
pub fn suggest(steps: [Step], mismatches: [Mismatch], size_count: Size) -> List<Suggestion> {
  proved require mismatches.is_empty() or are_first_mismatches(mismatches, steps, size_count)

  // **Suggestions.** Each makes the steps fit as far as the broken one, in every size. A size that
  // was right has just the same stitches to work.
  claim every found in result {
    mismatches.first() is some(first) and is_repair(found, steps[..first.at + 1], size_count)
  }

  broken = mismatches.first()?.at else return []
  earlier = steps[..broken]
  targets: List<Size?> = [
    broken,
    earlier.find_last_where(step => step is :repeat(_)),
    earlier.find_last_where(step => step is :cast_on(_)),
  ]

  var suggestions = List<Suggestion>()
  for target in targets {
    at = target else continue
    var search = Search(steps[..broken + 1], at, mismatches)
    for step in search.best_steps() {
      proof answers_are_repairs(search, step, size_count)
      if not limits.has_too_many_repeated_rows(steps[..at] + [step] + steps[at + 1..], size_count) {
        suggestions.push(Suggestion { at, step })
      }
    }
  }

  suggestions
}

// The last of these steps is the broken one.
spec fn is_repair(found: Suggestion, steps: [Step], size_count: Int) -> Bool {
  found.at < steps.size and every size in 0..size_count {
    fits_with(steps, found.at, found.step, size)
      and (after_steps(steps, size) is none or are_alike(steps[found.at], found.step, size))
  }
}

spec fn fits_with(steps: [Step], at: Size, step: Step, size: Int) -> Bool {
  at < steps.size and after_steps(steps.with_item_at(at, step), size) is not none
}

// ## The search

// A size that's wrong, with its stitches before the step that's being varied.
data WrongSize { size: Size, start: Needles, cost: Cost }

// The instructions that one try works. Only a repeat's number changes that, by adding passes.
data Cost { fixed: Int, per_pass: Int }

fn Cost.new(steps: [Step], at: Size, size: Size) -> Cost {
  counts = limits.instructions_with_repeated_rows(steps, size)
  Cost {
    fixed: limits.written_instructions(steps[at]) + counts[at + 1..].sum(),
    per_pass: if steps[at] is :repeat(repeat) {
      counts[repeat.first..repeat.last + 1].sum()
    } else {
      0
    },
  }
}

// Varies the numbers of `steps[at]` until the last of the steps fits.
type Search { steps: List<Step>, at: Size, wrong_sizes: List<WrongSize>, effort: Int = 0 }
  claim @at < @steps.size
  claim every wrong in @wrong_sizes { after_steps(@steps[..@at], wrong.size) == wrong.start }
  // Every number that's tried is put back.
  claim every method {
    @steps == old @steps and @at == old @at and @wrong_sizes == old @wrong_sizes
  }

// The least drastic changes sort first: a number that already differs by size is the likeliest to
// be wrong, and one that doesn't shape the piece leaves its outline alone.
data Rank { was_uniform: Bool, splits_sizes: Bool, shapes_piece: Bool, distance: Int }

Rank is Ordered

data Candidate { rank: Rank, route: Route, numbers: Numbers }

fn Candidate.applied_to(self, take step: Step) -> Step {
  claim result == step_with(old step, @route, @numbers)

  var numbers = copy @numbers
  exchange(edit step, @route, edit numbers)
  step
}

fn Search.new(steps: [Step], at: Size, mismatches: [Mismatch]) -> Search {
  proved require at < steps.size

  claim result.steps == steps and result.at == at and result.wrong_sizes.size == mismatches.size
  claim every index, mismatch in mismatches { result.wrong_sizes[index].size == mismatch.size }

  wrong_sizes = mismatches.map(mismatch => WrongSize {
    size: mismatch.size,
    start: knitting.knit(steps[..at], mismatch.size) catch _ {
      panic("the steps before a first mismatch fit")
    },
    cost: Cost(steps, at, mismatch.size),
  })

  Search { steps: copy steps, at, wrong_sizes }
}

fn Search.best_steps(edit self) -> List<Step> {
  claim every step in result { @is_answer(step) }

  var found = List<Candidate>()
  for slot in slots_of(@steps[@at]) {
    invariant every candidate in found {
      @is_answer(step_with(@steps[@at], candidate.route, candidate.numbers))
    }

    found.append(@candidates(slot))
  }

  found.sort_by(candidate => candidate.rank)
  found.first_items(max_per_step).map(candidate => candidate.applied_to(@steps[@at]))
}

fn Search.candidates(edit self, slot: Slot) -> List<Candidate> {
  claim every candidate in result {
    @is_answer(step_with(@steps[@at], candidate.route, candidate.numbers))
  }

  before = @numbers_at(slot.route)
  var found = List<Candidate>()
  for after in @nearest_numbers(slot.route, before) {
    was_uniform = is_uniform(before)
    splits_sizes = was_uniform and not is_uniform(after)
    if splits_sizes and slot.is_in_brackets() { continue }  // The sizes would differ in fabric.
    var distance = 0
    for size, number in after { distance += (number - before[size]).abs() }
    rank = Rank { was_uniform, splits_sizes, shapes_piece: slot.shapes_piece, distance }
    found.push(Candidate { rank, route: slot.route, numbers: after })
  }

  found
}

fn Search.numbers_at(edit self, route: Route) -> Numbers {
  claim result == step_numbers(@steps[@at], route)

  var taken: Numbers = []
  exchange(edit @steps[@at], route, edit taken)
  numbers = copy taken
  exchange(edit @steps[@at], route, edit taken)
  numbers
}

// Returns the numbers that fit by going down where they can, and those that fit by going up.
fn Search.nearest_numbers(edit self, route: Route, before: Numbers) -> List<Numbers> {
  proved require before == step_numbers(@steps[@at], route)

  claim every numbers in result { @is_answer(step_with(@steps[@at], route, numbers)) }

  var lower = copy before, higher = copy before
  for index in 0..@wrong_sizes.size {
    // Sizes are mended one at a time, since no size's number can spoil another's.
    invariant @has_mended(index, route, before, lower) and @has_mended(index, route, before, higher)

    wrong = @wrong_sizes[index]
    below = @nearest(route, wrong, before, -1)
    above = @nearest(route, wrong, before, 1)
    lower[wrong.size] = below else above else return []
    higher[wrong.size] = above else lower[wrong.size]
  }

  proof mended_is_answer(self, route, before, lower)
  proof mended_is_answer(self, route, before, higher)
  if lower == higher { [lower] } else { [lower, higher] }
}

fn Search.nearest(
  edit self,
  route: Route,
  wrong: WrongSize,
  before: Numbers,
  direction: Int,
) -> Count? {
  proved require @wrong_sizes.has(wrong)

  claim if result is some(number) { is_good_number(@steps, @at, route, wrong.size, number) }

  var tried = copy before
  for distance in 1..=max_distance {
    number = before[wrong.size] + direction * distance
    if not (1 <= number <= max_count) or @effort >= max_effort { return none }
    @effort += wrong.cost.fixed + number * wrong.cost.per_pass
    tried[wrong.size] = number
    proof one_try_is_enough(@steps, @at, route, tried, wrong.size)
    exchange(edit @steps[@at], route, edit tried)
    does_fit = @fits(wrong)
    exchange(edit @steps[@at], route, edit tried)
    if does_fit { return number }
  }

  none
}

fn Search.fits(self, wrong: WrongSize) -> Bool {
  proved require @wrong_sizes.has(wrong)

  claim if result { after_steps(@steps, wrong.size) is not none }

  var work = copy wrong.start
  for at in @at..@steps.size {
    knitting.work_step(edit work, @steps[..at], @steps[at], wrong.size) catch _ { return false }
  }

  true
}

fn is_uniform(numbers: Numbers) -> Bool { numbers.min() == numbers.max() }

// ## Why the search is right

// A step that fits in the wrong sizes, and is the same for any other.
spec fn Search.is_answer(self, step: Step) -> Bool {
  (every wrong in @wrong_sizes { fits_with(@steps, @at, step, wrong.size) })
    and every size: Size { @is_wrong(size) or are_alike(@steps[@at], step, size) }
}

spec fn Search.is_wrong(self, size: Int) -> Bool {
  any wrong in @wrong_sizes { wrong.size == size }
}

// The first `count` wrong sizes have good numbers, and the right ones have those that they had.
spec fn Search.has_mended(
  self,
  count: Int,
  route: [Size],
  before: Numbers,
  after: Numbers,
) -> Bool {
  (every index, wrong in @wrong_sizes {
    index >= count
      or is_good_number(@steps, @at, route, wrong.size, by_hand.number(after, wrong.size))
  }) and every size: Size { @is_wrong(size) or after.get(size) == before.get(size) }
}

// With this number in the slot, this size fits, whatever the other sizes have there.
spec fn is_good_number(steps: [Step], at: Size, route: [Size], size: Int, number: Int) -> Bool {
  opaque
  at < steps.size and every numbers: Numbers {
    if by_hand.number(numbers, size) == number {
      fits_with(steps, at, step_with(steps[at], route, numbers), size)
    }
  }
}

proof fn one_try_is_enough(steps: [Step], at: Size, route: [Size], tried: Numbers, size: Int) {
  require at < steps.size

  claim if fits_with(steps, at, step_with(steps[at], route, tried), size) {
    is_good_number(steps, at, route, size, by_hand.number(tried, size))
  }

  prove every numbers: Numbers {
    if by_hand.number(numbers, size) == by_hand.number(tried, size) {
      fits_with(steps, at, step_with(steps[at], route, numbers), size)
        == fits_with(steps, at, step_with(steps[at], route, tried), size)
    }
  } by {
    slots.only_own_number_matters(steps[at], route, numbers, tried, size)
    other_sizes_dont_matter(
      steps,
      at,
      step_with(steps[at], route, numbers),
      step_with(steps[at], route, tried),
      size,
    )
  }
}

proof fn mended_is_answer(search: Search, route: [Size], before: Numbers, after: Numbers) {
  require before == step_numbers(search.steps[search.at], route)
  require search.has_mended(search.wrong_sizes.size, route, before, after)

  claim search.is_answer(step_with(search.steps[search.at], route, after))

  step = search.steps[search.at]
  slots.own_numbers_change_nothing(step, route, before)
  prove every size: Size {
    if not search.is_wrong(size) { are_alike(step, step_with(step, route, after), size) }
  } by {
    slots.only_own_number_matters(step, route, before, after, size)
  }
}

proof fn answers_are_repairs(search: Search, step: Step, size_count: Size) {
  require search.is_answer(step)
  require every size in 0..size_count {
    search.is_wrong(size) == (after_steps(search.steps, size) is none)
  }

  claim is_repair(Suggestion { at: search.at, step }, search.steps, size_count)

  prove every size in 0..size_count {
    if not search.is_wrong(size) { fits_with(search.steps, search.at, step, size) }
  } by {
    other_sizes_dont_matter(search.steps, search.at, search.steps[search.at], step, size)
  }
}
