// Lines for generated scenes to send, and a model of the replies that they should get.
import ../main { send, start_hat }
import ../pattern { Pattern }
import ../samples { say }

// There's one of each command here.
pub const commands: List<Text> = [
  "piece Brim",
  "piece Crown",
  "discard Brim",
  "stitch MB uses 1 makes 1 bobble",
  "stitches",
  "cast on 8/10",
  "row k8",
  "row MB, p to end",
  "change 1 cast on 6",
  "insert 2 note Turn.",
  "delete 2",
  "fix row k to end",
  "pick 1",
  "cancel",
  "status",
  "list",
  "finish",
  "print",
  "add size L after M",
  "drop size L",
]

// These are the lines that aren't among `commands`, with each way of being refused.
pub const other_lines: List<Text> = [
  "",
  "# a comment",
  "strict",
  "help",
  "rwo k2",
  "\u{1}",
  "new S/S Hat",
  "delete 0",
]

pub type Choices = List<u8> where it.size <= 12

pub fn chosen(known: [Text], choice: u8) -> Text { known[Int(choice) % known.size] }

pub const strict_reply = "OK From here on, a refused line closes the connection."

pub const unseen = "ERR You haven't been shown a repair since the pattern was opened or its sizes "
  + "changed. Use status first."

pub const first_lines: List<Text> = ["piece Crown", "piece Brim", "cast on 8/10"]

// A hat in memory, and whether its designer has to be shown a repair before she can answer one.
pub data Model { hat: Pattern, must_look: Bool = false }

pub fn Model.reply_to(edit self, line: Str) -> Text {
  verb = line.cut(' ').0
  if @must_look and verb is "pick" | "fix" { return unseen }
  reply = say(edit @hat, line)
  if reply.starts_with("OK The sizes are ") { @must_look = true }
  if reply.contains("\nREPAIR ") { @must_look = false }
  reply
}

// Starts a hat, and returns its key and its model.
pub fn start_with_model(connection: Str) -> (Text, Model) {
  var model = Model { hat: Pattern("Hat", ["S", "M"]) }
  key = start_hat(connection)
  for line in first_lines { expect send(connection, line) == model.reply_to(line) }
  (key, model)
}
