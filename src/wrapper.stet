// The `run` command.
import exec
import io
import unix { Process }
import ./call_log { End, Ending, Start }
import ./launch { Launch }
import ./origin
import ./search_path
import ./session { Session }

// Runs the script behind stand-ins, and returns the code to exit with.
pub fn run(script: Str, arguments: [Text], log: Path) -> u8 {
  start = Start {
    at: Clock.now(),
    command: ["{script}"] + arguments,
    search_path: search_path.current(),
    mode: :recording,
    inventory: none,
  }

  io.with_temp_folder(folder => {
    call_log.create(log, start)
    child = start_script(start, log, folder) catch e {
      io.remove(log)  // Nothing ran, and the log would be in the way of another try.
      fail e
    }

    ending: Ending = match exec.wait_for_end(child) {
      :exited(code) => :exited(u8(code))
      :killed(signal) => :killed(u8(signal))
      :gone | :timed_out => panic("nothing else waits for the script, and there's no time limit")
    }

    call_log.append(log, :end(End { at: Clock.now(), ending }))
    exit_code(ending)
  })
}

fn start_script(start: Start, log: Path, folder: Path) -> exec.Child {
  stand_ins = Session {
    search_path: start.search_path,
    mode: start.mode,
    inventory: start.inventory,
    log: io.real_path(log),
    wrapper_pid: Process.pid(),
  }.install(folder, search_path.tool_names(start.search_path))

  // A name with no slash is looked up on the new search path, so `sh` in `sh job` is a call too.
  script = start.command[0]
  launch.start_child(Launch {
    path: script,
    name: script,
    arguments: start.command[1..],
    variables: origin.variables(call_log.script_id) + [("PATH", "{stand_ins}:{start.search_path}")],
  })
}

fn exit_code(ending: Ending) -> u8 {
  match ending {
    :exited(code) => code
    :killed(signal) => 128 + signal
  }
}
