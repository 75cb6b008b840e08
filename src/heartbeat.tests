const valid =
  `{"viewer":"ann","title":"dune","at":"1970-01-01T00:01:00.250Z","position_ms":7,"state":"paused"}`

fn reason_for(line: Str) -> Text {
  _ = parse(line) catch e { return e.reason }
  "it was accepted"
}

test "a line gives its five fields" {
  expect parse(valid) == Heartbeat {
    viewing: Viewing { viewer: "ann", title: "dune" },
    sample: Sample { at: 60_250, position: 7, state: :paused },
  }
}

test "other fields, a carriage return and a time zone make no difference" {
  expect parse(valid.replace(`"viewer"`, `"device":[1],"viewer"`)) == parse(valid)
  expect parse("{valid}\r") == parse(valid)
  expect parse(valid.replace("00:01:00.250Z", "02:01:00.250999+02:00")) == parse(valid)
}

test "a line that's refused says which field is wrong" {
  expect reason_for(valid.replace("ann", "")).starts_with(`"viewer": `)
  expect reason_for(valid.replace(`"title":"dune",`, "")).starts_with(`"title": `)
  expect reason_for(valid.replace("250Z", "250")) == `"at": must be an RFC 3339 time`
  expect reason_for(valid.replace(":7", each(":-7", ":7.5", ":9223372036854775808")))
    .starts_with(`"position_ms": `)
  expect reason_for(valid.replace("paused", "stopped")).starts_with(`"state": `)
}

fn with_speed(value: Str) -> Text { valid.replace("}", ",\"speed_percent\":{value}}") }

test "a speed is a whole number from 25 to 400, and is 100 if it's missing or null" {
  speed = each(25..=400)
  expect parse(with_speed("{speed}")) == parse(valid).id().with_speed(speed)
  expect parse(with_speed("150.0")).sample.speed == 150
  expect parse(each(valid, with_speed("null"))).sample.speed == 100
}

test "any other speed is refused by name" {
  numbers = ["24", "401", "0", "-100", "150.5", "1.5", "1.5e2", "1e999", "9223372036854775808"]
  others = [`"150"`, `""`, "true", "[]", "[150]", "\{}"]
  for value in numbers[..] + others {
    expect reason_for(with_speed(value)).starts_with(`"speed_percent": `)
  }

  // This isn't a JSON value, so the whole line is at fault.
  expect reason_for(with_speed("NaN")).starts_with("must be JSON")
}

test "a line that's cut short is refused" {
  expect parse(valid.bytes[..each(0..valid.size)]) fails Invalid { .. }
}

test "any time that can be written is read back" (at: Instant) {
  expect parse(valid.replace("1970-01-01T00:01:00.250Z", format_instant(at))).sample.at == at
}

test "a damaged line is read or refused, and never panics" (index: u8, new_byte: u8) {
  var line = copy valid.bytes
  line[Int(index) % valid.size] = new_byte
  _ = parse(line) catch e {
    expect not e.reason.is_empty()
    return
  }
}
