// The log of one run. It has a JSON object on each line: the start, then the calls, then the end.
import io
import json { Json }
import ./contents { Digest }
import ./inventory { Inventory }
import ./policy { Mode, Verdict }

pub type Record = start(Start) | call(Call) | launch_failure(LaunchFailure) | end(End)

pub Record is Json {
  tag = :member("record")
  is_saved = true
}

pub data Start is Json {
  at: Moment,
  command: List<Text>,
  search_path: Text,  // the original one, without the stand-ins
  mode: Mode,
  inventory: Inventory?,
  missing_tools: List<Text> = [],  // approved, but not on the search path, in name order
}

pub spec fn Start.approves(self, name: Text) -> Bool {
  @inventory is some(held) and held.approvals.has(name)
}

pub type CallId = Text

// What a call has for its `caller` if the script itself made it.
pub const script_id = "script"

pub data Call {
  id: CallId,
  at: Moment,
  tool: Text,
  arguments: List<Text>,
  path: Text?,  // the real tool, unless it's gone
  sha256: Digest?,
  verdict: Verdict,
  is_allowed: Bool,
  origin: Origin,
}

// Who made a call.
pub data Origin {
  caller: CallId?,  // from the environment, so none if that was cleared
  parent_program: Text?,
  lineage: List<ProcessId>,  // the call's own process, its parent, and so on up to the script
}

// The system reuses a pid, but not with the same start time.
pub data ProcessId { pid: Int, start_time: Int }

// The system wouldn't start the tool of an allowed call.
pub data LaunchFailure { call: CallId, reason: Text }

pub type Ending = exited(code: u8) | killed(signal: u8)

pub data End {
  at: Moment,
  ending: Ending,
  left_running: Size,              // background jobs that outlived the stand-ins
  new_tools: List<Text>,           // those that appeared during the run, and so had no stand-in
  has_lost_records: Bool = false,  // a stand-in couldn't record a call, or was removed or changed
}

// A log that has been read. `end` is none if the run is still going, or was killed.
pub data Run {
  start: Start,
  calls: List<Call> = [],
  launch_failures: Map<CallId, Text> = Map(),
  end: End? = none,
  damaged_lines: List<Int> = [],
}

// The log is whole, and none of its calls was refused or failed to start.
pub spec fn Run.ran_every_call(self) -> Bool {
  (every call in @calls { call.is_allowed })
    and @launch_failures.is_empty()
    and @damaged_lines.is_empty()
    and @end is some(end)
    and not end.has_lost_records
}

pub data NotALog { path: Text }

pub NotALog is Shown {
  fn text(self) -> LogLine { "{@path} doesn't begin with the start of a run" }
}

// How this run's log begins. That includes the time to the microsecond, which tells it from any
// other file. The whole first line can be too long to read at every call.
pub fn Start.heading(self) -> Text { line_of(:start(self)).first_bytes(100) }

// A log is evidence, so this fails if there's already a file at `path`.
pub fn create(path: Path, start: Start) {
  claim never uses files except [io.save_new_private]
  claim if succeeds {
    any io.save_new_private(file, saved, _) returned _ {
      identical(file, path) and saved == line_of(:start(start))
    }
  }

  io.save_new_private(path, line_of(:start(start)))
}

// A year is as good as forever. A wait with no end is announced on standard error, which for a
// stand-in is its tool's.
const longest_wait = 24h * 365

// Writers take turns under a lock, and the record is on the disk when this returns. If one is
// killed partway, the next starts on a new line.
//
// This fails unless the file at `path` begins with the run's `heading`. Another in its place might
// not be private, and the run's report would never show its records.
pub fn append(path: Path, heading: Str, record: Record) {
  // The record is added in a single turn, as a line of its own, and then synced.
  claim never uses files except [files.read, io.open_appender, io.Appender.add, io.Appender.sync]
  claim io.open_appender.calls.size <= 1
  claim if succeeds {
    any io.Appender.sync(log) returned _ {
      log.file.name == path.display()
        and log.synced_size == log.size
        and (log.added == "\n".bytes + line_of(record)
          or log.added == line_of(record)
            and ends_with_newline(log.file, log.size - log.added.size))
    }
  }

  // It never begins a file, which would lack the permissions that `create` gives.
  claim before io.Appender.add(log, _) { log.size > 0 }

  // Nor does it add to another run's log, or to any other file that has taken the name.
  claim before io.Appender.add(log, _) {
    any io.File.read_exact(file, at, _) returned first {
      file.name == log.file.name and at == 0 and first == heading.bytes
    }
  }

  line = line_of(record)
  if not io.exists(path) { fail io.error(path, :missing) }
  var log = io.open_appender(path, wait: longest_wait)

  // If the log was removed during the wait for the lock, an empty one has just been made.
  if log.size == 0 { fail io.error(path, :changed) }
  if log.file.read_exact(0, heading.size) != heading.bytes { fail io.error(path, :changed) }
  if log.file.read_exact(log.size - 1, 1) != "\n".bytes { log.add("\n") }
  log.add(line)
  log.sync()
}

spec fn ends_with_newline(file: io.File, size: Int) -> Bool {
  any io.File.read_exact(read_from, at, _) returned last {
    read_from.name == file.name and at == size - 1 and last == "\n".bytes
  }
}

pub fn read(path: Path) -> Run {
  // Each line that was read counts: as one call, a launch failure or the end, or else as damage.
  claim if succeeds {
    result.calls == decode.calls.filter_map(line => if line.result is some(some(:call(call))) {
      call
    } else {
      none
    })
  }

  claim if succeeds {
    every decode(_) returned record {
      match record {
        some(:launch_failure(failure)) => result.launch_failures.has(failure.call)
        some(:end(end)) => result.end == end or not result.damaged_lines.is_empty()
        none => not result.damaged_lines.is_empty()
        else => true
      }
    }
  }

  claim if succeeds and result.end is some(end) {
    any decode(_) returned record { record == Record.end(end) }
  }

  var lines = io.reader(path)
  some(:start(start)) = decode(lines.read_line() else []) else fail NotALog { path: path.display() }
  var run = Run { start }, number = 1
  lines.each_line(line => {
    number += 1
    match decode(line) {
      some(:call(call)) => run.calls.push(call)
      some(:launch_failure(failure)) => run.launch_failures[failure.call] = failure.reason
      some(:end(end)) if run.end is none => run.end = end
      some(:start(_) | :end(_)) | none => run.damaged_lines.push(number)
    }
  })

  run
}

fn line_of(record: Record) -> Text {
  claim result.ends_with("\n") and decode(result.bytes[..result.size - 1]) == record

  "{encode(record)}\n"
}

fn encode(record: Record) -> Text {
  claim decode(result) == record
  claim not result.has('\n')

  json.encode(record)
}

fn decode(line: [u8]) -> Record? { json.try_decode<Record>(try line.utf8()) }
