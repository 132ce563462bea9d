// Finds out who called this stand-in.
import unix { Machine, Process, ProcessInfo }
import ./call_log { CallId, Origin, ProcessId }

// The variables that make `id` the caller of whatever a program goes on to run.
pub fn variables(id: CallId) -> List<(Text, Text)> { [("WHICHTOOLS_CALLER", id)] }

pub fn of_this_process(wrapper_pid: Int) -> Origin {
  Origin {
    caller: Env.get("WHICHTOOLS_CALLER").map(id => "{id}"),
    parent_program: look_up(Process.identity().parent)?.name,
    lineage: lineage(wrapper_pid),
  }
}

// This stops early at a process that has just exited, or that the system hides.
fn lineage(wrapper_pid: Int) -> List<ProcessId> {
  var processes = List<ProcessId>(), pid = Process.pid()
  while pid != wrapper_pid {
    process = look_up(pid) else break
    processes.push(ProcessId { pid, start_time: process.start_time else break })
    pid = process.parent
  }

  processes
}

fn look_up(pid: Int) -> ProcessInfo? {
  if pid > 0 and Machine.process(pid) is :ok(process) { process } else { none }
}
