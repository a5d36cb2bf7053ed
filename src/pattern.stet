// One design, in all of its sizes.
import server/store
import ./dictionary { Definition, Dictionary }

pub type Pattern {
  pub readonly title: Text,
  pub readonly sizes: List<Text>,
  pub readonly stitches: Dictionary,
}

pub Pattern is store.Row

pub fn Pattern.new(title: Str, sizes: List<Text>) -> Pattern {
  Pattern { title, sizes, stitches: dictionary.standard() }
}

pub fn Pattern.define(edit self, definition: Definition) { @stitches.define(definition) }
