// A note's lists in braces, as in `Work until {30/32.5/35} cm`. A note is kept as it was typed.
import unicode
import ./reply { Refusal }

// Part of a note: text outside braces, or a list's entries with any spaces that are around them.
type Span = plain(Str) | list(List<Str>)

// Refuses a note whose braces break the rules.
pub fn check_lists(note: Str, size_count: Size) { _ = read_spans(note, size_count) }

// The note as it's printed for one size.
pub fn in_size(note: Str, size: Size, size_count: Size) -> Text {
  // Only a note that was saved before braces had a meaning can break the rules.
  spans = read_spans(note, size_count) catch Refusal(_) { return note }
  var text = ""
  for span in spans {
    text.add(match span {
      :plain(words) => words
      :list(entries) => unicode.trim(entries[if entries.size == 1 { 0 } else { size }])
    })
  }

  text
}

fn read_spans(note: Str, size_count: Size) -> List<Span> {
  var spans = List<Span>(), rest = note
  loop {
    (words, opened) = rest.cut('{')
    if words.has('}') { fail Refusal("The note has a } with no \{ before it.") }
    spans.push(:plain(words))
    (list, closed) = (opened else return spans).cut('}')
    rest = closed else fail Refusal("The note has a \{ with no } after it.")
    if list.has('{') { fail Refusal("A note's braces can't be nested.") }
    spans.push(:list(read_entries(list, size_count)))
  }
}

fn read_entries(list: Str, size_count: Size) -> List<Str> {
  entries = list.split('/').list()
  if entries.any(entry => unicode.trim(entry).is_empty()) {
    fail Refusal("\{{list}} has an empty entry.")
  }

  if entries.size != 1 and entries.size != size_count {
    fail Refusal(
      "\{{list}} is {entries.size} entries, for {size_count.with_noun("size", "sizes")}."
    )
  }

  entries
}
