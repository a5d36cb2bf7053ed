// Pieces and patterns in three sizes, for the tests of other modules.
import ./dialogue
import ./dictionary
import ./notation { Step }
import ./pattern { Pattern }
import ./piece { Piece }
import ./protocol
import ./reading
import ./writing

pub fn step_of(line: Str) -> Step { reading.read_step(line, dictionary.standard(), 3) }

pub fn piece_of(lines: [Str]) -> Piece {
  var sample = Piece("Back", 3)
  for line in lines { sample.add(step_of(line)) }
  sample
}

pub fn lines_of(steps: [Step]) -> List<Text> { steps.map(writing.step_text) }

// Runs a command as a connection does, and returns the reply.
pub fn say(edit design: Pattern, line: Str) -> Text {
  var after = copy design
  request = protocol.parse(line) catch e { return "ERR {e.reason}" }
  :command(command) = request else panic("that isn't a command for a pattern")
  reply = dialogue.run(edit after, command) catch e { return "ERR {e.reason}" }
  design = after
  reply.text().trim_end()
}

pub fn is_ok(reply: Str) -> Bool {
  reply.lines().last() is some(last) and last.starts_with("OK")
}

pub fn pattern_of(lines: [Str]) -> Pattern { design_of("Vest", ["piece Back"] + lines) }

pub fn design_of(title: Str, lines: [Str]) -> Pattern {
  var design = Pattern(title, ["S", "M", "L"])
  for line in lines { expect is_ok(say(edit design, line)) }

  design
}

// A change of sizes for a generated test to draw. `named` picks one of whatever sizes there are.
pub data SizeChange { is_added: Bool, is_before: Bool, named: u8 }

pub fn SizeChange.position(self, sizes: [Text]) -> Size { Int(@named) % sizes.size }

// `new_name` is for a size that's added.
pub fn SizeChange.line(self, sizes: [Text], new_name: Str) -> Text {
  named = sizes[@position(sizes)]
  side = if @is_before { "before" } else { "after" }
  if @is_added { "add size {new_name} {side} {named}" } else { "drop size {named}" }
}
