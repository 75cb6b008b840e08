import ./scene { beat }

const usual = Policy { silence_ms: 1_800_000, lateness_ms: 60_000, quorum: 1 }
const ten_o_clock = 1_799_229_600_000

fn after(lines: [Text]) -> (Job, Map<Text, Text>) {
  var job = Job.new(usual), unwritten: Unwritten = Map()
  for index, line in lines {
    job.take_line(0, "in.jsonl", index + 1, line.trim_suffix("\n"), edit unwritten)
  }

  job.close_sessions(edit unwritten)
  files = unwritten.map((file, text) => ("{file.folder()}/{file.name()}", text.utf8_lossy()))
  (job, Map.of_pairs(files))
}

test "a session that crosses an hour goes whole into the hour of its end" {
  (_, files) = after([
    beat("ann", "10:59:50", 60s),
    beat("ann", "11:00:00", 70s),
    beat("ann", "11:00:01", 55s),
    beat("ann", "11:00:11", 65s),
    beat("bob", "12:00:00"),
  ])
  expect files.keys() == ["hours/2027-01-06T11.jsonl"]
  expect files["hours/2027-01-06T11.jsonl"]
    == `{"viewer":"ann","title":"dune","start":"2027-01-06T10:59:50.000Z",`
      + `"end":"2027-01-06T11:00:11.000Z","heartbeats":4,"watched_ms":20000,"paused_ms":0,`
      + `"seeking_ms":1000,"seeks":1,"seen_ms":15000,"seen":[[55000,70000]]}`
      + "\n"
}

test "an hour is complete once the silence and the lateness have passed after its end" {
  expect not after([beat("ann", "11:30:59.999")]).0.is_hour_complete(ten_o_clock)
  expect after([beat("ann", "11:31:00")]).0.is_hour_complete(ten_o_clock)
}

test "late and unreadable lines are set aside, and everything but a blank line is counted" {
  on_time = beat("ann", "10:10:00")
  late = beat("bob", "10:08:59")
  (job, files) = after([on_time, " \r", late, `{}`, on_time])
  expect job.totals == Totals { lines: 4, accepted: 1, duplicates: 1, late: 1, rejected: 1 }
  expect files["late/in.jsonl"] == late
  expect files["rejected/in.jsonl"]
    == `{"line":4,"reason":"\"viewer\": is needed","text":"{}"}` + "\n"
}

test "a long line's text ends at 1,024 bytes, even inside a character" {
  (_, files) = after(["x" + "é".repeat(8192)])
  expect files["rejected/in.jsonl"]
    == `{"line":1,"reason":"longer than 16384 bytes","text":"x` + "é".repeat(511) + "\u{fffd}\"}\n"
}
