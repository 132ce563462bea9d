// Finds out who called this stand-in.
import unix { Machine, Process, ProcessInfo }
import ./call_log { CallId, Origin, ProcessId }

// The variables that make `id` the caller of whatever a program goes on to run.
pub fn variables(id: CallId) -> List<(Text, Text)> {
  [("WHICHTOOLS_CALLER", id), ("WHICHTOOLS_DEPTH", "{depth() + 1}")]
}

// How deeply this call is nested. The count starts again wherever the environment is cleared.
pub fn depth() -> Int {
  number = Env.get("WHICHTOOLS_DEPTH")?.to_int() else return 0
  u32.of(number) else 0
}

pub fn of_this_process(wrapper_pid: Int) -> Origin {
  Origin {
    caller: Env.get("WHICHTOOLS_CALLER").map(id => "{id}"),
    parent_program: look_up(Process.identity().parent)?.name,
    lineage: lineage(wrapper_pid),
  }
}

// This stops early at a process that has just exited, or that the system hides.
fn lineage(wrapper_pid: Int) -> List<ProcessId> {
  var processes = List<ProcessId>(), pid = Process.pid()
  while pid != wrapper_pid {
    process = look_up(pid) else break
    processes.push(ProcessId { pid, start_time: process.start_time else break })
    pid = process.parent
  }

  processes
}

fn look_up(pid: Int) -> ProcessInfo? {
  if pid > 0 and Machine.process(pid) is :ok(process) { process } else { none }
}
