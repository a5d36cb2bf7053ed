// Each place where a step has numbers is a slot. This finds them, and changes one.
import ./notation { Motif, Numbers, Part, Step }

// In a row, this is an instruction's position, and then a position inside each pair of brackets on
// the way in. It's empty for a cast-on or a repeat.
pub type Route = List<Size>

pub data Slot { route: Route, is_shaping: Bool }

pub fn Slot.is_in_brackets(self) -> Bool { @route.size > 1 }

// They're listed in the order they're written.
pub fn slots_of(step: Step) -> List<Slot> {
  match step {
    :cast_on(_) | :repeat(_) => [Slot { route: [], is_shaping: true }]
    :note(_) => []
    :row(row) => {
      var slots = List<Slot>()
      for at, part in row.parts { add_part_slots(edit slots, part, [at]) }
      slots
    }
  }
}

fn add_part_slots(edit slots: List<Slot>, part: Part, route: Route) {
  match part {
    :run(run) => {
      is_shaping = add_motif_slots(edit slots, run.motif, route)
      slots.push(Slot { route, is_shaping })
    }
    :fill(motif, leave) => {
      is_shaping = add_motif_slots(edit slots, motif, route)
      if leave.any(number => number > 0) { slots.push(Slot { route, is_shaping }) }
    }
    :hold(_, _) => slots.push(Slot { route, is_shaping: true })
    :resume(_) => {}
  }
}

// Returns whether the motif has an increase or a decrease.
fn add_motif_slots(edit slots: List<Slot>, motif: Motif, outer: Route) -> Bool {
  match motif {
    :stitch(stitch) => stitch.loops.uses != stitch.loops.makes
    :group(runs) => {
      var has_shaping = false
      for at, run in runs {
        route = outer + [at]
        is_shaping = add_motif_slots(edit slots, run.motif, route)
        slots.push(Slot { route, is_shaping })
        has_shaping = has_shaping or is_shaping
      }

      has_shaping
    }
  }
}

// Exchanges `numbers` with those in the slot, so doing it again undoes it.
pub fn exchange(edit step: Step, route: [Size], edit numbers: Numbers) {
  match edit step {
    :cast_on(count) => swap(edit count, edit numbers)
    :repeat(repeat) => swap(edit repeat.times, edit numbers)
    :row(row) => exchange_in_part(edit row.parts[route[0]], route[1..], edit numbers)
    :note(_) => panic("a route leads to a slot")
  }
}

fn exchange_in_part(edit part: Part, route: [Size], edit numbers: Numbers) {
  match edit part {
    :run(run) if route.is_empty() => swap(edit run.times, edit numbers)
    :run(run) => exchange_in_motif(edit run.motif, route, edit numbers)
    :fill(_, leave) if route.is_empty() => swap(edit leave, edit numbers)
    :fill(motif, _) => exchange_in_motif(edit motif, route, edit numbers)
    :hold(_, count) => swap(edit count, edit numbers)
    :resume(_) => panic("a route leads to a slot")
  }
}

fn exchange_in_motif(edit motif: Motif, route: [Size], edit numbers: Numbers) {
  match edit motif {
    :group(runs) if route.size == 1 => swap(edit runs[route[0]].times, edit numbers)
    :group(runs) => exchange_in_motif(edit runs[route[0]].motif, route[1..], edit numbers)
    :stitch(_) => panic("a route leads to a slot")
  }
}
