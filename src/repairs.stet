// Suggests nearby counts for a step that doesn't fit. Each suggestion changes one number, and only
// in the sizes that are wrong.
import ./knitting { Mismatch }
import ./needles { Needles }
import ./notation { Count, max_count, Numbers, Step }
import ./quotas
import ./slots { exchange, Route, Slot, slots_of }

const max_distance = 50  // How far a number may move and still be nearby.
const max_per_step = 3

// The search of a step stops once it has worked this many instructions, and offers what it has by
// then.
const max_effort = 20_000_000

pub data Suggestion { at: Size, step: Step }

// The best come first. Each makes the steps fit as far as the broken one, in every size.
pub fn suggest(steps: [Step], mismatches: [Mismatch], size_count: Size) -> List<Suggestion> {
  broken = mismatches.first()?.at else return []
  earlier = steps[..broken]
  targets: List<Size?> = [
    broken,
    earlier.find_last_where(step => step is :repeat(_)),
    earlier.find_last_where(step => step is :cast_on(_)),
  ]

  var suggestions = List<Suggestion>()
  for target in targets {
    at = target else continue
    var search = Search(steps[..broken + 1], at, mismatches)
    for step in search.best_steps() {
      if not quotas.is_too_long(steps[..at] + [step] + steps[at + 1..], size_count) {
        suggestions.push(Suggestion { at, step })
      }
    }
  }

  suggestions
}

// ## The search

// A size that's wrong, with its stitches before the step that's being varied.
data WrongSize { size: Size, start: Needles, effort_per_try: Int }

// Varies the numbers of `steps[at]` until the last of the steps fits.
type Search { steps: List<Step>, at: Size, wrong_sizes: List<WrongSize>, effort: Int = 0 }

// The least drastic changes sort first: a number that already differs by size is the likeliest to
// be wrong, and one that doesn't shape the piece leaves its outline alone.
data Rank { was_uniform: Bool, splits_sizes: Bool, is_shaping: Bool, distance: Int }

Rank is Ordered

data Candidate { rank: Rank, route: Route, numbers: Numbers }

fn Candidate.applied_to(self, take step: Step) -> Step {
  var numbers = copy @numbers
  exchange(edit step, @route, edit numbers)
  step
}

fn Search.new(steps: [Step], at: Size, mismatches: [Mismatch]) -> Search {
  wrong_sizes = mismatches.map(mismatch => WrongSize {
    size: mismatch.size,
    start: knitting.knit(steps[..at], mismatch.size) catch _ {
      panic("the steps before a first mismatch fit")
    },
    effort_per_try: quotas.worked(steps, mismatch.size)[at..].sum(),
  })

  Search { steps: copy steps, at, wrong_sizes }
}

fn Search.best_steps(edit self) -> List<Step> {
  var found = List<Candidate>()
  for slot in slots_of(@steps[@at]) { found.append(@candidates(slot)) }
  found.sort_by(candidate => candidate.rank)
  found.first_items(max_per_step).map(candidate => candidate.applied_to(@steps[@at]))
}

fn Search.candidates(edit self, slot: Slot) -> List<Candidate> {
  before = @numbers_at(slot.route)

  // A lone increase or decrease has no count to get wrong.
  if slot.is_shaping and before.all(number => number == 1) and @steps[@at] is :row(_) { return [] }
  var found = List<Candidate>()
  for after in @nearest_numbers(slot.route, before) {
    was_uniform = is_uniform(before)
    splits_sizes = was_uniform and not is_uniform(after)
    if splits_sizes and slot.is_in_brackets() { continue }  // The sizes would differ in fabric.
    var distance = 0
    for size, number in after { distance += (number - before[size]).abs() }
    rank = Rank { was_uniform, splits_sizes, is_shaping: slot.is_shaping, distance }
    found.push(Candidate { rank, route: slot.route, numbers: after })
  }

  found
}

fn Search.numbers_at(edit self, route: Route) -> Numbers {
  var taken: Numbers = []
  exchange(edit @steps[@at], route, edit taken)
  numbers = copy taken
  exchange(edit @steps[@at], route, edit taken)
  numbers
}

// Returns the numbers that fit by going down where they can, and those that fit by going up.
fn Search.nearest_numbers(edit self, route: Route, before: Numbers) -> List<Numbers> {
  var lower = copy before, higher = copy before
  for index in 0..@wrong_sizes.size {
    wrong = @wrong_sizes[index]
    below = @nearest(route, wrong, before, -1)
    above = @nearest(route, wrong, before, 1)
    lower[wrong.size] = below else above else return []
    higher[wrong.size] = above else lower[wrong.size]
  }

  if lower == higher { [lower] } else { [lower, higher] }
}

fn Search.nearest(
  edit self,
  route: Route,
  wrong: WrongSize,
  before: Numbers,
  direction: Int,
) -> Count? {
  var tried = copy before
  for distance in 1..=max_distance {
    number = before[wrong.size] + direction * distance
    if not (1 <= number <= max_count) or @effort >= max_effort { return none }
    @effort += wrong.effort_per_try
    tried[wrong.size] = number
    exchange(edit @steps[@at], route, edit tried)
    does_fit = @fits(wrong)
    exchange(edit @steps[@at], route, edit tried)
    if does_fit { return number }
  }

  none
}

fn Search.fits(self, wrong: WrongSize) -> Bool {
  var work = copy wrong.start
  for at in @at..@steps.size {
    knitting.work_step(edit work, @steps[..at], @steps[at], wrong.size) catch _ { return false }
  }

  true
}

fn is_uniform(numbers: Numbers) -> Bool { numbers.min() == numbers.max() }
