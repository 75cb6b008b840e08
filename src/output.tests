import time

fn hour_name(at: Instant) -> Text { OutputFile.hour(start_of_hour(at)).name() }

test "an hour's file is named for its start in UTC" {
  expect hour_name(each(0, 3_599_999)) == "1970-01-01T00.jsonl"
  expect hour_name(3_600_000) == "1970-01-01T01.jsonl"
  expect hour_name(-1) == "1969-12-31T23.jsonl"
  expect hour_name(time.min_millis) == "0000-01-01T00.jsonl"
  expect hour_name(time.max_millis) == "9999-12-31T23.jsonl"
}

test "every file is in one of the folders" (file: OutputFile) { expect folders.has(file.folder()) }
