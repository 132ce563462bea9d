// The `run` command.
import exec
import io
import unix { Process }
import ./call_log { End, Ending, Start }
import ./inventory
import ./launch { Launch }
import ./origin
import ./policy { Mode }
import ./search_path
import ./session { Session }

// Runs the script behind stand-ins, and returns the code to exit with.
pub fn run(script: Str, arguments: [Text], log: Path, inventory_folder: Path?, mode: Mode) -> u8 {
  start = Start {
    at: Clock.now(),
    command: ["{script}"] + arguments,
    search_path: search_path.current(),
    mode,
    inventory: if inventory_folder is some(folder) { inventory.load(folder) } else { none },
  }

  io.with_temp_folder(folder => {
    call_log.create(log, start)
    child = start_script(start, log, folder) catch e {
      io.remove(log)  // Nothing ran, and the log would be in the way of another try.
      fail e
    }

    ending: Ending = match exec.wait_for_end(child) {
      :exited(code) => :exited(u8(code))
      :killed(signal) => :killed(u8(signal))
      :gone | :timed_out => panic("nothing else waits for the script, and there's no time limit")
    }

    call_log.append(log, :end(End { at: Clock.now(), ending }))
    if mode == :enforcing and ending == :exited(0) {
      code_for_refusals(log)
    } else {
      exit_code(ending)
    }
  })
}

fn start_script(start: Start, log: Path, folder: Path) -> exec.Child {
  stand_ins = Session {
    search_path: start.search_path,
    mode: start.mode,
    inventory: start.inventory,
    log: io.real_path(log),
    wrapper_pid: Process.pid(),
  }.install(folder, search_path.tool_names(start.search_path))

  // A name with no slash is looked up on the new search path, so `sh` in `sh job` is a call too.
  script = start.command[0]
  launch.start_child(Launch {
    path: script,
    name: script,
    arguments: start.command[1..],
    variables: origin.variables(call_log.script_id) + [("PATH", path_for_script(start, stand_ins))],
  })
}

// A tool that's installed during the run has no stand-in. When recording, the script can still
// reach it. When enforcing, it mustn't, since nothing would check it.
fn path_for_script(start: Start, stand_ins: Str) -> Text {
  claim if start.mode == :enforcing { result == stand_ins }

  match start.mode {
    :recording => "{stand_ins}:{start.search_path}"
    :enforcing => stand_ins
  }
}

// A script often doesn't notice that a call was refused, as in the middle of a pipeline. Its output
// is then incomplete, so the run mustn't look like a success.
fn code_for_refusals(log: Path) -> u8 {
  refusals = call_log.read(log).calls.count(call => not call.is_allowed)
  if refusals == 0 { return 0 }
  io.report(
    launch.cannot_run_code,
    "whichtools: the script exited with 0, but had {refusals} of its calls refused",
  )
}

fn exit_code(ending: Ending) -> u8 {
  match ending {
    :exited(code) => code
    :killed(signal) => 128 + signal
  }
}
