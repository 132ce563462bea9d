// The `run` command.
import exec
import io
import system { any_path }
import ./call_log { End, Ending, Start }
import ./launch { Launch }
import ./search_path

// Runs the script, and returns the code to exit with.
pub fn run(script: Str, arguments: [Text], log: Path) -> u8 {
  start = Start {
    at: Clock.now(),
    command: ["{script}"] + arguments,
    search_path: search_path.current(),
    mode: :recording,
    inventory: none,
  }

  call_log.create(log, start)
  child = launch.start_child(Launch {
    path: script,
    name: script,
    arguments,
    variables: [],
  }) catch e {
    io.remove(log)  // Nothing ran, and the log would be in the way of another try.
    fail e
  }

  ending: Ending = match exec.wait_for_end(child) {
    :exited(code) => :exited(u8(code))
    :killed(signal) => :killed(u8(signal))
    :gone | :timed_out => panic("nothing else waits for the script, and there's no time limit")
  }

  call_log.append(log, :end(End { at: Clock.now(), ending }))
  exit_code(ending)
}

fn exit_code(ending: Ending) -> u8 {
  match ending {
    :exited(code) => code
    :killed(signal) => 128 + signal
  }
}
