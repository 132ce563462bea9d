import ./samples

fn call_in(pids: [Int], tool: Str, caller: Str?) -> Call {
  var call = samples.call(tool, caller)
  call.origin.lineage = pids.map(pid => ProcessId { pid, start_time: 0 })
  call
}

test "a call with a cleared environment goes under the nearest call above its process" {
  var reused = call_in([10], "reused", none)
  reused.origin.lineage[0].start_time = 1
  calls = [
    call_in([10, 1], "make", call_log.script_id),
    call_in([11, 10, 1], "env", "make"),
    call_in([11, 10, 1], "sh", none),  // This took env's place.
    call_in([13, 12, 11, 10, 1], "sort", "another run's"),
    call_in([14, 10, 1], "job", call_log.script_id),  // It was forked before 10 became make.
    reused,
  ]

  expect callers(calls) == [none, 0, 1, 2, none, none]
}

fn plain_rows(parents: [Int], parent: Int, depth: Size) -> List<Row> {
  var found = List<Row>()
  for call in 0..parents.size {
    if parents[call] != parent { continue }
    found.push(Row { call, depth, is_last_child: not parents[call + 1..].has(parent) })
    found.append(plain_rows(parents, call, depth + 1))
  }

  found
}

test "every call has one row, under its caller" (choices: List<u8>) {
  // A parent is an earlier call, or -1 for the script.
  parents = List.filled_by(choices.size, at => Int(choices[at]) % (at + 1) - 1)
  var calls = List<Call>()
  for at, parent in parents {
    calls.push(if parent < 0 { samples.call("{at}") } else { samples.call("{at}", "{parent}") })
  }

  expect rows(calls).size == calls.size
  expect rows(calls) == plain_rows(parents, -1, 0)
}
