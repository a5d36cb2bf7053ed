fn refusal(line: [u8]) -> Text {
  _ = parse(line) catch e { return e.reason }
  "accepted"
}

expect parse(" NEW\tS/M/L  Harbour Sweater ") == :new(["S", "M", "L"], "Harbour Sweater")
expect parse("# a comment") == :blank
expect parse("frog it") == :unknown("That isn't a command. Try help.")

test "a pattern needs a title, and sizes that can be told apart" {
  expect refusal("new S/M") == "The title is missing."
  expect refusal("new S//L Hat") == "The size's name is missing."
  expect refusal("new S/s Hat") == "Each size needs a name of its own."
  expect refusal("new S {"x".repeat(201)}") == "The title is longer than 200 bytes."
  sizes = List.filled_by(21, i => "{i}").join("/")
  expect refusal("new {sizes} Hat") == "A pattern can have at most 20 sizes."
}

test "text that a terminal can't show safely is refused" {
  expect parse([0xff]) == :unknown("A line has to be in UTF-8.")
  expect parse("new S a\rb") == :unknown("A line can't hold control characters.")
}

test "a stitch is defined by its loops, with or without a meaning" {
  expect parse("stitch MB uses 1 makes 1") == :command(:define(Definition("MB", 1, 1, "")))
  expect refusal("stitch MB 1 1").starts_with("Write it like this:")
  expect refusal("stitch MB uses -1 makes 1") == `Expected a number from 0 to 100000, and not "-1".`
}
