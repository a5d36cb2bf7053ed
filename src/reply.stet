// What the server says. Only a reply's last line isn't indented, so a client can tell where it
// ends.

pub type Status = ok | repair | err | bye

pub data Reply { status: Status = :ok, message: Text, details: List<Text> = [] }

pub fn Reply.text(self) -> Text {
  var text = ""
  for line in @details { text.add("  {line}\n") }
  text.add("{@status.name.upper_ascii()} {@message}\n")
  text
}

// Why a command wasn't carried out, in words for the designer. A refused command changes nothing.
pub data Refusal { reason: Text }

pub fn Refusal.new(reason: Str) -> Refusal { Refusal { reason } }
