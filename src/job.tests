const usual = Policy { silence_ms: 1_800_000, lateness_ms: 60_000, quorum: 1 }

fn beat(viewer: Str, clock: Str, position_ms: Int) -> Text {
  `{"viewer":"`
    + "{viewer}\",\"title\":\"dune\",\"at\":\"1970-01-01T{clock}Z\","
    + "\"position_ms\":{position_ms},\"state\":\"playing\"}"
}

fn after(lines: [Text]) -> (Job, Map<Text, Text>) {
  var job = Job.new(usual), unwritten: Unwritten = Map()
  for index, line in lines {
    job.take_line(0, "in.jsonl", index + 1, line, edit unwritten)
  }

  job.close_sessions(edit unwritten)
  files = unwritten.map((file, text) => ("{file.folder()}/{file.name()}", text.utf8_lossy()))
  (job, Map.of_pairs(files))
}

test "a session that crosses an hour goes whole into the hour of its end" {
  (_, files) = after([
    beat("ann", "00:59:50", 60_000),
    beat("ann", "01:00:00", 70_000),
    beat("ann", "01:00:01", 55_000),
    beat("ann", "01:00:11", 65_000),
    beat("bob", "02:00:00", 0),
  ])
  expect files.keys() == ["hours/1970-01-01T01.jsonl"]
  expect files["hours/1970-01-01T01.jsonl"]
    == `{"viewer":"ann","title":"dune","start":"1970-01-01T00:59:50.000Z",`
      + `"end":"1970-01-01T01:00:11.000Z","heartbeats":4,"watched_ms":20000,"paused_ms":0,`
      + `"seeking_ms":1000,"seeks":1,"seen_ms":15000,"seen":[[55000,70000]]}`
      + "\n"
}

test "an hour is complete once the silence and the lateness have passed after its end" {
  expect not after([beat("ann", "01:30:59.999", 0)]).0.is_hour_complete(0)
  expect after([beat("ann", "01:31:00", 0)]).0.is_hour_complete(0)
}

test "late and unreadable lines are set aside, and everything but a blank line is counted" {
  on_time = beat("ann", "00:10:00", 0)
  late = beat("bob", "00:08:59", 0)
  (job, files) = after([on_time, " \r", late, `{}`, on_time])
  expect job.totals == Totals { lines: 4, accepted: 1, duplicates: 1, late: 1, rejected: 1 }
  expect files["late/in.jsonl"] == "{late}\n"
  expect files["rejected/in.jsonl"]
    == `{"line":4,"reason":"\"viewer\": is needed","text":"{}"}` + "\n"
}

test "a long line's text ends at 1,024 bytes, even inside a character" {
  (_, files) = after(["x" + "é".repeat(8192)])
  expect files["rejected/in.jsonl"]
    == `{"line":1,"reason":"longer than 16384 bytes","text":"x` + "é".repeat(511) + "\u{fffd}\"}\n"
}
