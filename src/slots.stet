// Each place where a step has numbers is a slot. This finds them, and changes one.
import ./by_hand { number, written_out }
import ./notation { Motif, Numbers, Part, Repeat, Row, Run, Step }
import ./one_size { are_alike, runs_are_alike }

// In a row, this is an instruction's position, and then a position inside each pair of brackets on
// the way in. It's empty for a cast-on or a repeat.
pub type Route = List<Size>

pub data Slot {
  route: Route,
  // Whether another number there may change the piece's outline. That goes for a cast-on, a hold
  // and a repeat of rows, which set its width or its length, and for any increase or decrease.
  shapes_piece: Bool,
}

pub fn Slot.is_in_brackets(self) -> Bool { @route.size > 1 }

// The slots whose numbers are worth varying, in the order they're written.
pub fn slots_of(step: Step) -> List<Slot> {
  match step {
    :cast_on(_) | :repeat(_) => [Slot { route: [], shapes_piece: true }]
    :row(row) => {
      var slots = List<Slot>()
      for at, part in row.parts { add_part_slots(edit slots, part, [at]) }
      slots
    }
    else => []
  }
}

fn add_part_slots(edit slots: List<Slot>, part: Part, route: Route) {
  match part {
    :run(run) => _ = add_run_slots(edit slots, run, route)
    :fill(motif, leave) | :fill_to_marker(motif, leave) => {
      has_shaping = add_motif_slots(edit slots, motif, route)

      // A plain `to end` or `to marker` has no count to get wrong.
      if leave.any(count => count > 0) { slots.push(Slot { route, shapes_piece: has_shaping }) }
    }
    :hold(_, _) => slots.push(Slot { route, shapes_piece: true })
    :hold_to_marker(_) | :resume(_) | :marker(_) => {}
  }
}

// Returns whether the run has an increase or a decrease.
fn add_run_slots(edit slots: List<Slot>, run: Run, route: Route) -> Bool {
  has_shaping = add_motif_slots(edit slots, run.motif, route)

  // A lone increase or decrease has no count to get wrong.
  is_lone_shaping = has_shaping and run.times.all(times => times == 1)
  if not is_lone_shaping { slots.push(Slot { route, shapes_piece: has_shaping }) }
  has_shaping
}

// Returns whether the motif has an increase or a decrease.
fn add_motif_slots(edit slots: List<Slot>, motif: Motif, outer: Route) -> Bool {
  match motif {
    :stitch(stitch) => stitch.loops.uses != stitch.loops.makes
    :group(runs) => {
      var has_shaping = false
      for at, run in runs {
        route = copy outer + [at]
        if add_run_slots(edit slots, run, route) { has_shaping = true }
      }

      has_shaping
    }
  }
}

// Exchanges `numbers` with those in the slot, so doing it again undoes it.
pub fn exchange(edit step: Step, route: [Size], edit numbers: Numbers) {
  claim step == step_with(old step, route, old numbers) and numbers == step_numbers(old step, route)
  claim old step == step_with(step, route, numbers) and old numbers == step_numbers(step, route)

  match edit step {
    :cast_on(count) => swap(edit count, edit numbers)
    :repeat(repeat) => swap(edit repeat.times, edit numbers)
    :row(row) => exchange_in_part(edit row.parts[route[0]], route[1..], edit numbers)
    else => panic("a route leads to a slot")
  }
}

fn exchange_in_part(edit part: Part, route: [Size], edit numbers: Numbers) {
  claim part == part_with(old part, route, old numbers) and numbers == part_numbers(old part, route)
  claim old part == part_with(part, route, numbers) and old numbers == part_numbers(part, route)

  match edit part {
    :run(run) if route.is_empty() => swap(edit run.times, edit numbers)
    :run(run) => exchange_in_motif(edit run.motif, route, edit numbers)
    :fill(_, leave) | :fill_to_marker(_, leave) if route.is_empty() =>
      swap(edit leave, edit numbers)
    :fill(motif, _) | :fill_to_marker(motif, _) =>
      exchange_in_motif(edit motif, route, edit numbers)
    :hold(_, count) => swap(edit count, edit numbers)
    :hold_to_marker(_) | :resume(_) | :marker(_) => panic("a route leads to a slot")
  }
}

fn exchange_in_motif(edit motif: Motif, route: [Size], edit numbers: Numbers) {
  claim motif == motif_with(old motif, route, old numbers)
    and numbers == motif_numbers(old motif, route)
  claim old motif == motif_with(motif, route, numbers)
    and old numbers == motif_numbers(motif, route)

  match edit motif {
    :group(runs) if route.size == 1 => swap(edit runs[route[0]].times, edit numbers)
    :group(runs) => exchange_in_motif(edit runs[route[0]].motif, route[1..], edit numbers)
    :stitch(_) => panic("a route leads to a slot")
  }
}

// ## Terms for claims
// `_numbers` is what a slot holds, and `_with` puts other numbers there. A route that leads nowhere
// finds none, and changes nothing.

pub spec fn step_numbers(step: Step, route: [Size]) -> Numbers {
  match step {
    :cast_on(count) => count
    :repeat(repeat) => repeat.times
    :row(row) if route.first() is some(at) and at < row.parts.size =>
      part_numbers(row.parts[at], route[1..])
    else => []
  }
}

spec fn part_numbers(part: Part, route: [Size]) -> Numbers {
  match part {
    :run(run) => if route.is_empty() { run.times } else { motif_numbers(run.motif, route) }
    :fill(motif, leave) | :fill_to_marker(motif, leave) => if route.is_empty() {
      leave
    } else {
      motif_numbers(motif, route)
    }
    :hold(_, count) => count
    :hold_to_marker(_) | :resume(_) | :marker(_) => []
  }
}

spec fn motif_numbers(motif: Motif, route: [Size]) -> Numbers {
  :group(runs) = motif else return []
  if route.is_empty() or route[0] >= runs.size { return [] }
  run = runs[route[0]]
  if route.size == 1 { run.times } else { motif_numbers(run.motif, route[1..]) }
}

pub spec fn step_with(step: Step, route: [Size], numbers: Numbers) -> Step {
  match step {
    :cast_on(_) => :cast_on(numbers)
    :repeat(repeat) => :repeat(Repeat { ..repeat, times: numbers })
    :row(row) if route.first() is some(at) and at < row.parts.size => {
      part = part_with(row.parts[at], route[1..], numbers)
      :row(Row { ..row, parts: row.parts.with_item_at(at, part) })
    }
    else => step
  }
}

spec fn part_with(part: Part, route: [Size], numbers: Numbers) -> Part {
  match part {
    :run(run) if route.is_empty() => :run(Run { ..run, times: numbers })
    :run(run) => :run(Run { ..run, motif: motif_with(run.motif, route, numbers) })
    :fill(motif, _) if route.is_empty() => :fill(motif, numbers)
    :fill(motif, leave) => :fill(motif_with(motif, route, numbers), leave)
    :fill_to_marker(motif, _) if route.is_empty() => :fill_to_marker(motif, numbers)
    :fill_to_marker(motif, leave) => :fill_to_marker(motif_with(motif, route, numbers), leave)
    :hold(holder, _) => :hold(holder, numbers)
    :hold_to_marker(_) | :resume(_) | :marker(_) => part
  }
}

spec fn motif_with(motif: Motif, route: [Size], numbers: Numbers) -> Motif {
  :group(runs) = motif else return motif
  if route.is_empty() or route[0] >= runs.size { return motif }
  run = runs[route[0]]
  changed = if route.size == 1 {
    Run { ..run, times: numbers }
  } else {
    Run { ..run, motif: motif_with(run.motif, route[1..], numbers) }
  }

  :group(runs.with_item_at(route[0], changed))
}

// ## Lemmas

// What's put in a slot for other sizes makes no difference to this one.
pub proof fn only_own_number_matters(step: Step, route: [Size], a: Numbers, b: Numbers, size: Int) {
  require number(a, size) == number(b, size)

  claim are_alike(step_with(step, route, a), step_with(step, route, b), size)

  if step is :row(row) and route.first() is some(at) and at < row.parts.size {
    if row.parts[at] is :run(run) { motifs_are_alike(run.motif, route[1..], a, b, size) }
    if row.parts[at] is :fill(motif, _) | :fill_to_marker(motif, _) {
      motifs_are_alike(motif, route[1..], a, b, size)
    }
  }
}

proof fn motifs_are_alike(motif: Motif, route: [Size], a: Numbers, b: Numbers, size: Int) {
  require number(a, size) == number(b, size)

  claim written_out(motif_with(motif, route, a), size)
    == written_out(motif_with(motif, route, b), size)

  if motif is :group(runs) and route.first() is some(at) and at < runs.size {
    motifs_are_alike(runs[at].motif, route[1..], a, b, size)
    if motif_with(motif, route, a) is :group(with_a)
        and motif_with(motif, route, b) is :group(with_b) {
      runs_are_alike(with_a, size, with_b, size)
    }
  }
}

pub proof fn own_numbers_change_nothing(step: Step, route: [Size], own: Numbers) {
  claim if own == step_numbers(step, route) { step_with(step, route, own) == step }

  if step is :row(row) and route.first() is some(at) and at < row.parts.size {
    if row.parts[at] is :run(run) { motif_is_unchanged(run.motif, route[1..], own) }

    // An open repeat has a motif too.
    if row.parts[at] is :fill(motif, _) | :fill_to_marker(motif, _) {
      motif_is_unchanged(motif, route[1..], own)
    }
  }
}

proof fn motif_is_unchanged(motif: Motif, route: [Size], own: Numbers) {
  claim if own == motif_numbers(motif, route) { motif_with(motif, route, own) == motif }
}
