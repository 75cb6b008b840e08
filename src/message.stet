// Builds the messages that name several things.

// The separator is followed by a space.
pub fn list<T: Shown>(items: [T], separator: LogLine) -> LogLine {
  require not items.is_empty()

  var line: LogLine = "{items[0]}"
  for item in items[1..] { line.add("{separator} {item}") }
  line
}
