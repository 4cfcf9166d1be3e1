// Tests --log: what its records hold, and what happens if one is lost.
import json
import unix { Stderr }
import server/scenarios { run_command }
import /src/main { with_tool }

test "--log records each routing decision and its predicted cost" with scenarios {
  with_tool(() => {
    result = run_command("replay sample --log")
    expect result.stdout == run_command("replay sample").stdout

    records = result.stderr.lines().map(line => json.parse(line))
    expect records.map(record => {
      half = record.at("half").opt_text() else "none"
      "{record.at("policy").text()} {record.at("request").int()} {half}"
    })
      == [
        "predictive 2 none", "predictive 2 b", "predictive 3 a", "predictive 4 a",
        "alternating 2 none", "alternating 2 b", "alternating 3 a", "alternating 4 b",
      ]
    expect records[0].at("msg").text() == "read held"
    expect records[1].at("a_state").text() == "behind" and records[1].at("at_us").int() == 3_006
    expect records[1].at("a_queue").int() == 1 and records[1].at("a_cost_us").int() == 9_195
    expect records[3].at("cost_us").int() == 0 and records[3].at("a_head").int() == 9_000
    expect records[7].at("cost_us").int() == 9_535
    expect records[1].at("b_state").text() == "ready" and records[1].at("b_queue").int() == 0
    expect records[3].at("b_head").int() == 5 and records[3].at("b_cost_us").int() == 9_535
    expect records[3].at("block").int() == 9_000_500 and records[3].at("cylinder").int() == 9_000
  })
}

test "--log has the count of each read of several blocks, and what a long queue costs"
    with scenarios {
  with_tool(() => {
    result = run_command("replay - --log", input: "0 write 998 4\n1 read 1001 8\n2 read 1002\n")
    records = result.stderr.lines().map(line => json.parse(line))
    expect records[..3].map(record => record.at("blocks").opt_int()) == [8, none, 8]
    expect records[0].at("msg").text() == "read held" and records[0].at("a_head").int() == 1
    expect records[0].at("a_cost_us").int() == 9_195 + 3 * 6
  })
}

test "--log has a record of each read that shares, in place of its routing" with scenarios {
  with_tool(() => {
    input = "0 write 5000\n100 read 5000\n200 read 5000\n300 read 7 8\n400 read 7 8\n"
    lines = run_command("replay - --share-reads --log", input).stderr.lines()
    expect lines.size == 12
    for index, policy in ["predictive", "alternating"] {
      records = lines[6 * index..6 * index + 6].map(line => line.cut_text(`"msg":`).1 else line)
      expect records.map(record => record.split('"').get(1) else record)
        == ["read held", "read held", "read routed", "read shared", "read routed", "read shared"]

      start = `"read shared","policy":"` + policy
      expect records[3]
        == start + `","half":"a","request":5,"at_us":400,"block":7,"blocks":8,"with":4}`
      expect records[5] == start + `","half":"b","request":3,"at_us":3006,"block":5000,"with":2}`
    }
  })
}

test "one lost record fails the run, which still prints its report and the other records"
    with scenarios {
  with_tool(() => {
    for _ in 0..each(0..8) { Stderr.write.answer_next(:done) }
    Stderr.write.answer_next(:failed(:full))
    result = run_command("replay sample --log")
    expect result.exit_code == 1 and result.stdout == run_command("replay sample").stdout
    expect Stderr.write.calls.size == 8
    expect result.stderr.ends_with("mirror: the log is incomplete: the disk is full\n")
  })
}
