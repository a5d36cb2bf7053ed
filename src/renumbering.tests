// A model in which each line keeps an id for good, so nothing is ever renumbered. It also covers
// what the claims don't: reading the commands, and that no edit panics.
import ./samples { pattern_of, say }

type Line = cast_on | row(id: Int) | note(id: Int) | repeat(row_ids: List<Int>)

// Where the rows with these ids are now.
fn positions(lines: [Line], ids: [Int]) -> List<Int> {
  ids.filter_map(id => lines.find(:row(id)).map(at => Int(at))).sorted()
}

fn row_ids(lines: [Line]) -> List<Int> {
  lines.filter_map(line => if line is :row(id) { id } else { none })
}

fn typed(line: Line, lines: [Line]) -> Text {
  match line {
    :cast_on => "cast on 1000"
    :row(id) => "row p{id}, k to end"
    :note(id) => "note {id}"
    :repeat(ids) => {
      numbers = positions(lines, ids).map(at => at + 1)
      if numbers is [only] { return "repeat step {only} 1/2/3 times" }
      "repeat steps {numbers[0]}-{numbers[numbers.size - 1]} 1/2/3 times"
    }
  }
}

// Has each repeat take in the rows that are now among its own. Returns none if one can't stand.
fn settled(take lines: List<Line>) -> List<Line>? {
  for at in 0..lines.size {
    :repeat(ids) = lines[at] else continue
    found = positions(lines, ids)
    last = try found.last()
    block = lines[found[0]..last + 1]
    if last > at or block.any(line => line is :cast_on | :repeat(_)) { return none }
    lines[at] = :repeat(row_ids(block))
  }

  lines
}

fn first_number(text: Str) -> Int {
  text.words().filter_map(word => word.trim_suffix(",").to_int())[0]
}

type Place = Int where 0 <= it <= 9
type Kind = cast_on | row | note | repeat(Place, Place)
type Move = insert(Place, Kind) | delete(Place)
type Moves = List<Move> where it.size <= 30

test "through any insertions and deletions, each repeat stays with its rows" (moves: Moves) {
  var lines: List<Line> = [
    :cast_on,
    :row(1),
    :note(2),
    :row(3),
    :note(4),
    :row(5),
    :repeat([1, 3, 5]),
    :repeat([3, 5]),
  ]
  var vest = pattern_of([])
  for line in lines { _ = say(edit vest, typed(line, lines)) }

  for turn, move in moves {
    var wanted = copy lines
    command: Text = match move {
      :insert(at, kind) if 1 <= at <= lines.size => {
        line: Line = match kind {
          :cast_on => :cast_on
          :row => :row(10 + turn)
          :note => :note(10 + turn)
          :repeat(end, count) => :repeat(row_ids(lines.first_items(end).last_items(count)))
        }

        if line == :repeat([]) { continue }
        wanted.insert(at, line)
        "insert {at + 1} {typed(line, wanted)}"
      }
      :delete(at) if 1 <= at < lines.size => {
        _ = wanted.remove(at)
        "delete {at + 1}"
      }
      else => continue
    }

    reply = say(edit vest, command)
    allowed = settled(wanted)
    expect reply.starts_with(if allowed is none { "ERR" } else { "OK" })
    if allowed is none {
      // A refusal names the step that was asked for, or a repeat by the number that it still has.
      named = first_number(reply)
      expect named == first_number(command) or lines.get(named - 1) is some(:repeat(_))
    }

    lines = allowed else lines
    expect samples.lines_of(vest.piece().steps()) == lines.map(line => typed(line, lines))
  }
}
