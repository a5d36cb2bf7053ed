// Carries out a command on a pattern. Nothing here waits or saves.
import ./dictionary { Definition }
import ./pattern { Pattern }
import ./protocol { Command }
import ./reply { Reply }

// If the command is refused, discard the pattern, which may have been partly changed.
pub fn run(edit pattern: Pattern, command: Command) -> Reply {
  match command {
    :define(definition) => {
      pattern.define(definition)
      Reply { message: definition_text(definition) }
    }
    :stitches => Reply {
      message: "{pattern.stitches.definitions.size} stitches.",
      details: pattern.stitches.definitions.map(definition_text),
    }
  }
}

fn definition_text(definition: Definition) -> Text {
  stitch = definition.stitch
  "{stitch.name} uses {stitch.loops.uses} makes {stitch.loops.makes} {definition.meaning}".trim_end()
}
