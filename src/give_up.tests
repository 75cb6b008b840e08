// Gives up damaged files, with the real main.
import server/scenarios { remove_file, write_file }
import ./main
import ./scene { beat, complaint, crowd, files_under, published, succeed }

const ten = "hours/2027-01-06T10.jsonl"

fn with_machine(scene: fn()) { scenarios.run(main.main, autostart: false, scene) }

test "the later hours come out once a damaged one is given up" with scenarios {
  with_machine(() => {
    write_file("in/east/1.jsonl", crowd("10:00:00") + crowd("10:40:00"))
    _ = succeed("run in out --sources east,west --until 2027-01-06T10:35:00Z")
    remove_file("in/east/1.jsonl")
    write_file("in/east/2.jsonl", crowd("12:30:00"))
    write_file("in/west/1.jsonl", beat("w", "10:41:00", 0) + beat("w", "10:41:10", 10))
    _ = succeed("run in out")
    expect complaint("run in out --give-up {ten}").contains("2027-01-06T10.jsonl")

    write_file("out/work/{ten}", "x")
    message = complaint("run in out")
    expect message.contains("damaged") and message.contains("--give-up {ten}")
    expect succeed("run in out --give-up {ten} --until 2027-01-06T15:00:00Z")
      == `{"lines":0,"accepted":0,"duplicates":0,"late":0,"rejected":0,"closed_sessions":7}` + "\n"
    expect succeed("status out")
      == `{"published_before":"2027-01-06T14:00:00.000Z","late_before":"2027-01-06T15:00:00.000Z",`
        + `"open_sessions":0,"waiting_heartbeats":0,"finished_files":3,"reading":null,`
        + `"policy":{"silence_ms":1800000,"lateness_ms":300000,"quorum":3,"horizon_ms":86400000},`
        + `"totals":{"lines":11,"accepted":11,"duplicates":0,"late":0,"rejected":0,"closed_sessions":10},`
        + `"sources":[{"name":"east","late_before":"2027-01-06T15:00:00.000Z","retired":false},`
        + `{"name":"west","late_before":"2027-01-06T15:00:00.000Z","retired":false}],`
        + `"given_up":["hours/2027-01-06T10.jsonl"]}`
        + "\n"
    expect published().keys() == ["hours/2027-01-06T12.jsonl"]
    expect published().values()[0].lines().size == 3
    expect files_under("out/work").keys() == ["checkpoint"]
  })
}
