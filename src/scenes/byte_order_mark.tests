// A byte order mark is ignored at the very start of a connection, and nowhere else.
import server/scenarios { write_bytes }
import ../main { send, send_lines, with_server }
import ./model { Choices, chosen, other_lines, strict_reply }

with scenarios

const mark = "\u{feff}"

test "a file may begin with a byte order mark, and that's still line 1" {
  with_server(() => {
    replies = send_lines("ann", ["{mark}strict", "new S/M Hat", "cast on 10"])
    expect replies[0] == strict_reply and replies[1].starts_with("OK Started Hat.")
    expect replies[2..] == ["BYE Line 3: First name a piece, as in: piece Back"]
    expect send_lines("bea", ["{mark}# a comment", "quit"]) == ["BYE Happy knitting."]
  })
}

test "a byte order mark isn't ignored anywhere but at the very start" {
  start = each("\n{mark}", "# a comment\n{mark}", "{mark}\n{mark}", "{mark}{mark}", " {mark}")
  with_server(() => {
    expect send_lines("ann", ["{start}strict", "quit"]) == ["BYE That isn't a command. Try help."]
  })
}

type Cut = Int where 0 <= it <= 3

test "a byte order mark in front of any file changes no reply, however the mark arrives" (
  choices: Choices,
  cut: Cut,
  is_crlf: Bool,
) {
  set_time_limit(120s)
  known = other_lines + ["status", mark, "#".repeat(8_192), "#".repeat(8_193)]
  lines = choices.map(choice => chosen(known, choice)) + ["quit"]
  if lines[0] == mark { return }  // The plain file would have a mark too.
  file = lines.join(if is_crlf { "\r\n" } else { "\n" })
  with_server(() => {
    _ = write_bytes("marked", mark.bytes[..cut], 1s)
    expect send("marked", concat([mark.bytes[cut..], file])) == send("plain", file)
  })
}

test "a first line may have 8,192 bytes, with or without a byte order mark" {
  start = each("", mark)
  with_server(() => {
    expect send("ann", "{start}{"#".repeat(8_192)}\nquit") == "BYE Happy knitting."
    expect send("bea", "{start}{"#".repeat(8_193)}\nquit")
      == "BYE That line is longer than 8192 bytes."
  })
}
