// One design, in all of its sizes.

pub data Pattern { title: Text, sizes: List<Text> }
