// Helpers for the tests that run the real main on a simulated machine.
import server/scenarios { main_host, run_command, write_file }
import ./main

pub const ten = "hours/2027-01-06T10.jsonl"

// Starts with these files in the inbox.
pub fn with_files(files: [(Str, Text)], scene: fn()) {
  paths = files.map(((name, _)) => "in/{name}")
  disk = List.filled_by(files.size, i => (paths[i][..], files[i].1.bytes))
  scenarios.run(main.main, autostart: false, files: disk, scene)
}

pub fn with_inbox(lines: [Text], scene: fn()) { with_files([("1.jsonl", lines.join(""))], scene) }
pub fn with_machine(scene: fn()) { with_files([(".keep", "")], scene) }
pub fn deliver(name: Str, lines: [Text]) { write_file("in/{name}", lines.join("")) }

const today = "2027-01-06"

// A line of input. `speed` is JSON, and `padding` is the size of a field that's ignored.
pub fn beat(
  viewer: Str,
  clock: Str,
  position: Duration = 0s,
  state: Str = "playing",
  title: Str = "dune",
  day: Str = today,
  speed: Str? = none,
  padding: Size? = none,
) -> Text {
  var line = "\{\"viewer\":\"{viewer}\",\"title\":\"{title}\",\"at\":\"{day}T{clock}Z\","
    + "\"position_ms\":{position.ms()},\"state\":\"{state}\""
  if speed is some(percent) { line.add(",\"speed_percent\":{percent}") }
  if padding is some(size) { line.add(",\"pad\":\"{"x".repeat(size)}\"") }
  line + "}\n"
}

// A heartbeat from each of several viewers, who by default make a quorum.
pub fn crowd(
  clock: Str,
  viewers: [Str] = ["x", "y", "z"],
  position: Duration = 0s,
  day: Str = today,
) -> Text {
  viewers.map(viewer => beat(viewer, clock, position, day: day)).join("")
}

// What a run prints. Its lines are the sum of the first four.
pub fn counts(
  accepted: Int = 0,
  duplicates: Int = 0,
  late: Int = 0,
  rejected: Int = 0,
  closed: Int = 0,
) -> Text {
  "\{\"lines\":{accepted + duplicates + late + rejected},\"accepted\":{accepted},"
    + "\"duplicates\":{duplicates},\"late\":{late},\"rejected\":{rejected},"
    + "\"closed_sessions\":{closed}}\n"
}

// The part of a status that gives the default policy, and then these totals.
pub fn policy_and_totals(totals: Str) -> Text {
  `"policy":{"silence_ms":1800000,"lateness_ms":300000,"quorum":3,"horizon_ms":86400000},`
    + "\"totals\":{totals.trim()}"
}

pub fn succeed(arguments: Str) -> Text {
  result = run_command(arguments)
  expect result.stderr == "" and result.exit_code == 0
  result.stdout
}

pub fn complaint(arguments: Str, exit_code: Int = 1) -> Text {
  result = run_command(arguments)
  expect result.exit_code == exit_code
  result.stderr
}

// The contents of the files under a folder, by their paths below it.
pub fn files_under(folder: Str) -> Map<Text, Text> {
  main_host().edit_disk((edit disk) => {
    Map.of_pairs(disk.files.filter_map((path, contents) => {
      (copy try path.strip_prefix("{folder}/"), contents.utf8_lossy())
    }))
  })
}

pub fn published(out: Str = "out") -> Map<Text, Text> {
  files_under(out).filter((path, _) => not path.starts_with("work/"))
}
