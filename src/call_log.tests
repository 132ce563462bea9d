import sim
import system { FakeDisk }
import tasks
import ./samples

with Fs, Disk, FileInfo, FileControl = FakeDisk.new()

fn own_heading() -> Text { samples.start().heading() }

test "any calls are read back as they were written" (calls: List<Call>) {
  create("log", samples.start())
  for call in calls { append("log", own_heading(), :call(call)) }
  expect read("log") == Run { start: samples.start(), calls }
}

test "an earlier log isn't overwritten, and another file isn't taken for a log" {
  io.save("log", each("", "notes\n"))
  expect create("log", samples.start()) fails io.Error { reason: :exists, .. }
  expect read("log") fails NotALog { .. }
}

test "a log that was removed or emptied takes no more records" {
  record = Record.call(samples.call("sort"))
  expect append("log", own_heading(), record) fails io.Error { reason: :missing, .. }
  expect not io.exists("log")

  io.save("log", "")
  expect append("log", own_heading(), record) fails io.Error { reason: :changed, .. }
  expect io.read("log").is_empty()
}

test "a log takes no records from a run that began at another moment" (start: Start) {
  own = Start { ..start, at: Clock.now() }
  other = Start { ..own, at: own.at + each(1us, 1s, 24h) }
  create("log", own)
  record = Record.call(samples.call("sort"))
  expect append("log", other.heading(), record) fails io.Error { reason: :changed, .. }

  append("log", own.heading(), record)
  expect read("log") == Run { start: own, calls: [samples.call("sort")] }
}

test "a record that was added survives a power cut" {
  create("log", samples.start())
  append("log", own_heading(), :call(samples.call("sort")))
  Disk.restart(each(0..9))
  expect read("log") == Run { start: samples.start(), calls: [samples.call("sort")] }
}

test "a record that was cut short is reported, and spoils no other" {
  create("log", samples.start())
  torn = encode(:call(samples.call("sort")))
  io.open_to_write("log").add(torn.bytes[..each(1..torn.size)])
  append("log", own_heading(), :call(samples.call("cut")))
  expect read("log")
    == Run { start: samples.start(), calls: [samples.call("cut")], damaged_lines: [2] }
}

test "on a sound disk, writers at the same time all succeed, even after a torn record" {
  create("log", samples.start())
  is_torn = each(false, true)
  if is_torn { io.open_to_write("log").add("\{") }
  calls = ["cut", "sort", "wc"].map(tool => samples.call(tool))
  _ = simulate(only: [], () => tasks.map(calls, call => append("log", own_heading(), :call(call))))

  run = read("log")
  expect run.calls.sorted_by(call => call.tool) == calls
  expect run.damaged_lines == if is_torn { [2] } else { [] }
}

test "writers at the same time each leave one record, even on a failing disk" {
  create("log", samples.start())
  calls = ["sort", "cut", "wc"].map(tool => samples.call(tool))
  were_written = simulate(() => tasks.map(calls, call => {
    append("log", own_heading(), :call(call)) catch _ { return false }
    true
  }))

  run = read("log")
  for at, call in calls {
    copies = run.calls.count(found => found == call)
    expect if were_written[at] { copies == 1 } else { copies <= 1 }
  }
}

test "a second start or end is damage, and doesn't take the first one's place" {
  end = End { at: Moment.epoch(), ending: :exited(3), left_running: 0, new_tools: [] }
  extra = each(Record.start(samples.start()), Record.end(End { ..end, ending: :exited(0) }))
  io.save("log", line_of(:start(samples.start())) + line_of(:end(end)) + line_of(extra))
  expect read("log") == Run { start: samples.start(), end, damaged_lines: [3] }
}

test "a long wait for the log prints nothing, since the stream is the tool's" {
  create("log", samples.start())
  delay = each(11s, 10m)
  _ = tasks.map([true, false], is_holder => {
    if is_holder {
      _turn = io.open_appender("log")
      _ = tasks.sleep(delay)
    } else {
      _ = tasks.sleep(1ms)
      append("log", own_heading(), :call(samples.call("sort")))
    }
  })

  expect read("log").calls == [samples.call("sort")]
  expect Log.line never called
}
