// A note's lists in braces, as in `Work until {30/32.5/35} cm`. A note is kept as it was typed.
import unicode
import ./limits { max_prose_size }
import ./notation { Step }
import ./reply { Refusal }

// Part of a note: text outside braces, or a list's entries with any spaces that are around them.
type Span = plain(Str) | list(List<Str>)

// Refuses a note whose braces break the rules, or that's too long in some size.
pub fn check_note(note: Str, size_count: Size) {
  spans = read_spans(note, size_count)
  for size in 0..size_count {
    if spans.sum(span => span.bytes_in(size)) > max_prose_size {
      fail Refusal("The note is longer than {max_prose_size} bytes.")
    }
  }
}

// As it was typed, with just this size's entry left between the braces.
fn Span.bytes_in(self, size: Size) -> Int {
  match self {
    :plain(words) => words.size
    :list(entries) => entry_for(entries, size).size + `{}`.size
  }
}

fn entry_for(entries: [Str], size: Size) -> Str {
  entries[if entries.size == 1 { 0 } else { size }]
}

// The note as it's printed for one size.
pub fn in_size(note: Step, size: Size, size_count: Size) -> Text {
  // **Her own entries.** Each list gives way to just this size's entry, and the rest is unchanged.
  claim if note is :note(typed) and read_spans(typed, size_count) returns spans {
    result == as_printed(spans, size)
  }

  claim if note is :note(typed) and read_spans(typed, size_count) fails { result == typed }
  claim if note is :whole_note(typed) { result == typed }

  spans = spans_unless_whole(note, size_count) else return text_of(note)
  var text = ""
  for span in spans {
    text.add(match span {
      :plain(words) => words
      :list(entries) => unicode.trim(entry_for(entries, size))
    })
  }

  text
}

// The note for another range of sizes, each of which takes the entries of the size at its source.
pub fn resized(note: Step, size_count: Size, sources: [Size]) -> Step {
  spans = spans_unless_whole(note, size_count) else return :whole_note(text_of(note))
  var text = ""
  for span in spans {
    match span {
      :plain(words) => text.add(words)
      :list([for_all]) => text.add("\{{for_all}}")
      :list(entries) => text.add("\{{sources.map(size => entries[size]).join("/")}}")
    }
  }

  :note(text)
}

// Returns none for a note that's kept whole, which is one that was saved before braces had a
// meaning and breaks their rules. It's a plain `:note` until the sizes change, and a `:whole_note`
// after.
fn spans_unless_whole(note: Step, size_count: Size) -> List<Span>? {
  :note(text) = note else return none
  read_spans(text, size_count) catch Refusal(_) { return none }
}

fn text_of(note: Step) -> Str { note.note_text() else panic("the step is a note") }

fn read_spans(note: Str, size_count: Size) -> List<Span> {
  // The spans are the whole note, and every brace in it is one end of a list that keeps the rules.
  claim if succeeds { as_typed(result) == note }
  claim if succeeds {
    every span in result { is_proper(span, size_count) }
  }

  var spans = List<Span>(), rest = note
  loop {
    invariant as_typed(spans) + rest == note

    (words, opened) = rest.cut('{')
    if words.has('}') { fail Refusal("The note has a } with no \{ before it.") }
    spans.push(:plain(words))
    (list, closed) = (opened else return spans).cut('}')
    rest = closed else fail Refusal("The note has a \{ with no } after it.")
    if list.has('{') { fail Refusal("A note's braces can't be nested.") }
    spans.push(:list(read_entries(list, size_count)))
  }
}

fn read_entries(list: Str, size_count: Size) -> List<Str> {
  claim if succeeds { result.join("/") == list }
  claim if succeeds and not list.has('{') and not list.has('}') {
    is_proper(:list(result), size_count)
  }

  entries = list.split('/').list()
  if entries.any(entry => unicode.trim(entry).is_empty()) {
    fail Refusal("\{{list}} has an empty entry.")
  }

  if entries.size != 1 and entries.size != size_count {
    fail Refusal(
      "\{{list}} is {entries.size} entries, for {size_count.with_noun("size", "sizes")}."
    )
  }

  entries
}

// ## The terms of the claims

pub spec fn has_proper_lists(note: Str, size_count: Size) -> Bool {
  read_spans(note, size_count) returns _
}

spec fn as_typed(spans: [Span]) -> [u8] {
  last = spans.last() else return []
  as_typed(spans[..spans.size - 1]) + match last {
    :plain(words) => words.bytes
    :list(entries) => ['{'] + entries.join("/") + ['}']
  }
}

spec fn as_printed(spans: [Span], size: Int) -> [u8] {
  last = spans.last() else return []
  as_printed(spans[..spans.size - 1], size) + match last {
    :plain(words) => words.bytes
    :list([for_all]) => unicode.trim(for_all).bytes
    :list(entries) => unicode.trim(entries.get(size) else "").bytes
  }
}

spec fn is_proper(span: Span, size_count: Int) -> Bool {
  match span {
    :plain(words) => not words.has('{') and not words.has('}')
    :list(entries) => (entries.size == 1 or entries.size == size_count) and every entry in entries {
      not (entry.has('{') or entry.has('}') or entry.has('/') or unicode.trim(entry).is_empty())
    }
  }
}
