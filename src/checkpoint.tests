import codec
import ./job { Unwritten }
import ./scene { beat }

// It has an open session, and two waiting heartbeats whose order matters.
fn mid_session() -> Checkpoint {
  var checkpoint = Checkpoint.new(Policy { silence_ms: 60_000, lateness_ms: 0, quorum: 1 })
  var unwritten: Unwritten = Map()
  for (second, position) in [(0, 0s), (1, 1s), (2, 2s), (2, 500ms)] {
    line = beat("a", "10:00:0{second}", position)
    checkpoint.job.take_line(0, "in", 1, line.trim(), edit unwritten)
  }

  checkpoint.job.close_sessions(edit unwritten)
  checkpoint.resume_at(Input { name: "in", lines: 4 })
  checkpoint.add_lines(:late("in"), "ab\n")
  checkpoint
}

test "a checkpoint reads back, with its waiting heartbeats in their order" {
  restored = decode(mid_session().encode()) else panic("it can't be read")
  expect restored == mid_session() and restored.job.tracker.open.size == 1
  expect restored.job.tracker.sources[0].waiting.map((id, _) => id.position) == [2000, 500]
}

test "a checkpoint that's cut short or has a bit flipped is refused" {
  saved = mid_session().encode()
  for index in 0..saved.size {
    var damaged = copy saved
    damaged[index] ^= 1
    expect decode(damaged) is none and decode(saved[..index]) is none
  }
}

test "a checkpoint from a build that had no horizon gets one of 24 hours" {
  hex = "84f958c57942db08f260e06247312e6a736f6e6c84c60ddf30d8c789cd8205071a661a2040981ff815041f96"
    + "3af81847312e6a736f6e6c018287abfcfa1b75d68988185982cd7bdc97859717bf34c66772e826fc60830338"
    + "a9844aff1ae09304011a40771b1d205d6ceaa20161824414745a83ad42c74a45dd1d00f170eaa201c0da2900"
    + "826c2dba7641744161820b04ad42a102ad42ba761d00f170eaa20141611d205d6ceaa20186802a0693389ed8"
    + "c7facfb7f701000001000012f382ba"
  restored = decode(codec.from_hex(hex) else panic("it isn't hex")) else panic("it can't be read")
  expect restored.job.tracker.count_waiting() == 1
  expect restored.job.tracker.policy
    == Policy { silence_ms: 1_800_000, lateness_ms: 300_000, quorum: 1, horizon_ms: 86_400_000 }
}

test "a checkpoint from a build that had no sources goes on where it stopped" {
  hex = "85f958c5790fa042db08f26084c60ddf30d8c789cd8205071a661a6d40981f118bacc51766f81847312e6a73"
    + "6f6e6c038287abfcfa1b44ba7528191f01606082cd7bdc97859717bf34c66772e826fc62826c2dba76446475"
    + "6e6543616e6e884a15bf52f461fa772c922f96f8bb49eb00001d00f170eaa20100006083ad42c74a45dd1d00"
    + "f170eaa201c0da290001840338a984f4d84aff1ae09304011b005c26051a40771b1d60db71eaa20162824414"
    + "745a83ad42c74a45dd1d406f76eaa201c0da291a407e05826c2dba764464756e6543616e6e824414745a83ad"
    + "42c74a45dd1d406f76eaa201c0da2900826c2dba764464756e6543616e6e820b04ad42a102ad42ba761d406f"
    + "76eaa20143616e6e1d60db71eaa20186802a0693389ed8c7facfb7f703000003000082a0c44a"
  restored = decode(codec.from_hex(hex) else panic("it isn't hex")) else panic("it can't be read")
  tracker = restored.job.tracker
  [only] = tracker.sources else panic("it should be one source")
  expect only.name == "" and only.waiting.map((id, _) => id.position) == [360_000, 0]
  expect only.cutoff.at == 1_799_229_660_000 and only.cutoff.recent.size == 1
  expect tracker.settled == only.cutoff.at and tracker.open.size == 1
  expect restored.reading[""].lines == 3
}

test "a checkpoint from a build that had no speeds has all its heartbeats at 100" {
  hex = "860000f958c5790fa042db08f202606060644c656173742f312e6a736f6e6c84c60ddf30d8c789cd8205071a"
    + "661a6b40981fc9fe4244d46cf8184c656173742f312e6a736f6e6c038287abfcfa1b6808f1a2195f014c7765"
    + "73742f312e6a736f6e6c84c60ddf30d8c789cd8205071a661a6c40981fc9fe4244d46cf8184c776573742f31"
    + "2e6a736f6e6c018287abfcfa1b58bff8a3187682cd7bdc978500009717bf34c6672fea0262826c2dba764464"
    + "756e6543616e6e884a15bf52f461fa772c922f96f8bb49eb00001d00f170eaa20100006083ad42c74a45dd1d"
    + "00f170eaa201c0da290001840338a984f4d84aff198813011b005c26051a40771b1d880471eaa201a204df30"
    + "3e3f72e826fc44656173740062824414745a83ad42c74a45dd1d101871eaa201c0da29191027826c2dba7644"
    + "64756e6543616e6e824414745a83ad42c74a45dd1d101871eaa201c0da291aa0bb0d826c2dba764464756e65"
    + "43616e6e820b04ad42a102ad42ba761d101871eaa20143616e6e1d880471eaa2014477657374016182441474"
    + "5a83ad42c74a45dd1d101871eaa201c0da29191027826c2dba764464756e6543616e6e820b04ad42a102ad42"
    + "ba761d101871eaa20143616e6e1d880471eaa20186802a0693389ed8c7facfb7f703010004000089c8e062"
  restored = decode(codec.from_hex(hex) else panic("it isn't hex")) else panic("it can't be read")
  var tracker = copy restored.job.tracker
  expect tracker.open.values().map(session => session.last.speed) == [100]
  expect tracker.sources.map(source => source.waiting.values()) == [[100, 100], [100]]
  expect tracker.sources.map(source => source.is_retired) == [false, true]

  // Ann played from 0 s to 10 s, which both sources sent, and then skipped to 900 s.
  tracker.expect_nothing_before(1_800_000_000_000)
  [closed] = tracker.settle() else panic("it should be one session")
  session = closed.session
  expect (session.heartbeats, session.watched_ms, session.seeks) == (3, 10_000, 1)
  expect session.last.position == 900_000 and session.last.speed == 100
}

test "an hour that an older build reported as damaged counts as reported" {
  hex = "860000f958c5790fa042db08f20262c10c9a1d00f170eaa2018287abfcfa1b71ed47261937026061c10c9a1d"
    + "00f170eaa2016247312e6a736f6e6c84c60ddf30d8c789cd8205071a661a5f40981fd22dd8eaba71f8184731"
    + "2e6a736f6e6c068287abfcfa1bda9b653119280282cd7bdc978500009717bf34c6672fea0260840338a984f4"
    + "d84aff1ae09304031b005c26051a40771b1d20fc90eaa201a1050000df303e3f72e826fc0240006684ad42c7"
    + "4a745a45dd1d009095eaa201c0da29826c2dba764464756e65416100186484ad42c74a745a45dd1d009095ea"
    + "a201c0da29826c2dba764464756e65416200186484ad42c74a745a45dd1d009095eaa201c0da29826c2dba76"
    + "4464756e654163001864820b04ad42a302ad42ba761d009095eaa20141611d009095eaa20141621d009095ea"
    + "a20141631d20fc90eaa20186802a0693389ed8c7facfb7f70600000600035835e743"
  restored = decode(codec.from_hex(hex) else panic("it isn't hex")) else panic("it can't be read")
  expect restored.reported.map(file => file.path()) == ["hours/2027-01-06T10.jsonl"]
  expect restored.held == restored.reported and restored.given_up.is_empty()
  expect restored.drafts.size == 1 and restored.finished.size == 1
}

test "each source has its own place to resume at" {
  var checkpoint = Checkpoint.new(policy.defaults, "east")
  for name in ["east/1.jsonl", "west/1.jsonl"] { checkpoint.resume_at(Input { name, lines: 4 }) }
  checkpoint.finish(Input { name: "east/1.jsonl", lines: 9 })
  checkpoint.resume_at(Input { name: "east/2.jsonl" })
  expect checkpoint.reading.values() == [Input { name: "west/1.jsonl", lines: 4 }]
}
