test "a name is quoted if it comes first, or isn't a plain word" {
  names: List<Text> = ["in/a", "in/b", "in/c d"]
  expect "{list(names, ",")}" == `"in/a", in/b, "in/c d"`
}

test "whole messages are listed as they are" {
  problems: List<LogLine> = ["a is damaged", "b is gone"]
  expect "{list(problems, ";")}" == "a is damaged; b is gone"
  expect "{list(problems[..1], ";")}" == "a is damaged"
}
