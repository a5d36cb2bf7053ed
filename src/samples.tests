// Pieces in three sizes, for the tests of other modules.
import ./dictionary
import ./notation { Step }
import ./piece { Piece }
import ./reading
import ./writing

pub fn step_of(line: Str) -> Step { reading.read_step(line, dictionary.standard(), 3) }

pub fn piece_of(lines: [Str]) -> Piece {
  var sample = Piece("Back", 3)
  for line in lines { sample.add(step_of(line)) }
  sample
}

pub fn lines_of(steps: [Step]) -> List<Text> { steps.map(writing.step_text) }
