// The `run` command.
import exec
import io
import sockets { Signals }
import unix { Process, SignalKind }
import ./call_log { End, Ending, Start }
import ./inventory { Inventory }
import ./launch { Launch }
import ./origin
import ./policy { Mode }
import ./quoting { quote }
import ./search_path
import ./session { Seal, Session }
import ./supervisor { Outcome }

pub data Request {
  command: List<Text>,  // the script, and then its arguments
  log: Path,
  inventory: Path?,
  mode: Mode,
  patience: Duration,  // how long to wait for background jobs once the script has ended
} where command.size > 0

// Runs the script behind stand-ins, and returns the code to exit with.
pub fn run(request: Request) -> u8 {
  // The log's first line has the settings that were asked for.
  claim before call_log.create(log, logged) {
    identical(log, request.log)
      and logged.command == request.command
      and was_asked_for(request, logged.mode, logged.inventory, logged.search_path)
  }

  // So do the stand-ins, and they write to that same log.
  claim before Session.install(settings, _, _) {
    was_asked_for(request, settings.mode, settings.inventory, settings.search_path)
      and is_own_heading(settings.log_heading)
      and any io.real_path(log) returned absolute {
        identical(log, request.log) and absolute == settings.log
      }
  }

  // The search path and the inventory are read once, so the log and the stand-ins agree on them.
  claim search_path.current.calls.size <= 1 and inventory.load.calls.size <= 1

  // The script starts behind the stand-ins. When enforcing, it has nothing else to search.
  claim before supervisor.start(script) {
    [script.path] + script.arguments == request.command
      and any Session.install(settings, _, _) returned stand_ins {
        script.variables.last() is some((name, value))
          and name == "PATH"
          and value
            == if request.mode == :enforcing {
              stand_ins
            } else {
              "{stand_ins}:{settings.search_path}"
            }
      }
  }

  // No approved tool is lost from sight: it has a stand-in, or else the log says that it's missing.
  claim before supervisor.start(_) {
    any call_log.create(_, logged) returned _ {
      any Session.install(_, _, stand_ins) returned _ {
        every name: Text {
          if logged.missing_tools.has(name) {
            logged.approves(name)
              and was_absent(logged.search_path, name)
              and not stand_ins.has(name)
          } else if logged.approves(name) {
            was_found(logged.search_path, name) and stand_ins.has(name)
          }
        }
      }
    }
  }

  // Any other name has a stand-in exactly if it's a tool on the search path. One too many would
  // fool `command -v`, and one too few would go unseen.
  claim before Session.install(settings, _, stand_ins) {
    any search_path.tool_names(searched) returned listed {
      searched == settings.search_path and every name: Text {
        settings.inventory?.approvals.has(name) == true or stand_ins.has(name) == listed.has(name)
      }
    }
  }

  // The log's last line says how the script ended, and what the run knows that it missed.
  claim before call_log.append(log, heading, record) {
    identical(log, request.log)
      and is_own_heading(heading)
      and record is :end(end)
      and supervisor.wait(_, _, _) returned Outcome {
        ending: end.ending,
        left_running: end.left_running,
      }
      and after supervisor.wait(_, _, _) returned _ {
        session.has_lost_records(_, _) returned end.has_lost_records
      }
  }

  // An enforcing run only succeeds if it began with all of its approved tools.
  claim if succeeds and result == 0 and request.mode == :enforcing {
    any call_log.create(_, logged) returned _ { logged.missing_tools.is_empty() }
  }

  // And only if its own log, as it stands once the script has ended, shows that every call ran.
  claim if succeeds and result == 0 and request.mode == :enforcing {
    any call_log.create(_, own) returned _ {
      after supervisor.wait(_, _, _) returned _ {
        any call_log.read(log) returned logged {
          identical(log, request.log)
            and logged.start.heading() == own.heading()
            and logged.ran_every_call()
        }
      }
    }
  }

  // A script that failed never looks like a success, and one that's only watched keeps its code.
  claim if succeeds {
    any supervisor.wait(_, _, _) returned outcome {
      match outcome.ending {
        :exited(0) if request.mode == :enforcing => result is 0 | 126
        :exited(code) => result == code
        :killed(signal) => result == 128 + signal
      }
    }
  }

  searched = search_path.current()
  approved = if request.inventory is some(folder) { inventory.load(folder) } else { none }
  tools = survey(searched, search_path.tool_names(searched), approved?.approvals.keys() else [])
  start = Start {
    at: Clock.now(),
    command: request.command,
    search_path: searched,
    mode: request.mode,
    inventory: approved,
    missing_tools: tools.missing,
  }

  script_ending = sockets.receive_signals(
    supervisor.watched,
    signals => io.with_temp_folder(folder => {
      call_log.create(request.log, start)
      for tool in tools.missing {
        io.print_error("whichtools: {quote(tool)} is approved but isn't on the search path")
      }

      (script, seal) = start_script(start, request.log, folder, tools.present) catch e {
        io.remove(request.log)  // Nothing ran, and the log would be in the way of another try.
        fail e
      }

      Outcome { ending, left_running } = supervisor.wait(script, signals, request.patience)
      end = End {
        at: Clock.now(),
        ending,
        left_running,
        new_tools: search_path.tool_names(start.search_path).difference(tools.present).keys(),
        has_lost_records: session.has_lost_records(folder, seal),
      }

      call_log.append(request.log, start.heading(), :end(end))
      ending
    }),
  )

  match script_ending {
    :exited(0) if request.mode == :enforcing => {
      code = code_for_refusals(request.log, start.heading())
      if tools.missing.is_empty() { code } else { launch.cannot_run_code }
    }
    :exited(code) => code
    :killed(signal) => end_by_signal(signal)
  }
}

spec fn was_asked_for(request: Request, mode: Mode, approved: Inventory?, searched: Text) -> Bool {
  mode == request.mode and search_path.current() returned searched and match request.inventory {
    some(asked) => any inventory.load(folder) returned loaded {
      identical(folder, asked) and identical(approved, some(loaded))
    }
    none => approved is none
  }
}

spec fn is_own_heading(heading: Str) -> Bool {
  any call_log.create(_, start) returned _ { start.heading() == heading }
}

spec fn was_found(searched: Str, name: Str) -> Bool {
  search_path.find(searched, name) returned some(_)
}

spec fn was_absent(searched: Str, name: Str) -> Bool {
  search_path.find(searched, name) returned none
}

// The tools that get a stand-in, and the approved ones that don't. A stand-in for one of those
// would fool a script that tests for the tool with `command -v`.
data Tools { present: Set<Text>, missing: List<Text> }

// `listed` is what the search path's folders showed. It doesn't decide for an approved tool, since
// a shell also finds tools in a folder that can't be listed.
fn survey(searched: Str, take listed: Set<Text>, approved: [Text]) -> Tools {
  claim every name in result.missing {
    approved.has(name) and was_absent(searched, name) and not result.present.has(name)
  }

  claim every name in approved {
    result.missing.has(name) or (was_found(searched, name) and result.present.has(name))
  }

  claim every name: Text {
    approved.has(name) or result.present.has(name) == (old listed).has(name)
  }

  var present = listed, missing = Set<Text>()
  for at, name in approved {
    invariant every tool in missing { approved.has(tool) and was_absent(searched, tool) }
    invariant every tool: Text {
      approved.has(tool) or present.has(tool) == (old listed).has(tool)
    }

    invariant every tool in approved[..at] {
      missing.has(tool) or (was_found(searched, tool) and present.has(tool))
    }

    if search_path.find(searched, name) is none { missing.add(name) } else { present.add(name) }
  }

  present.remove_all(missing)
  Tools { present, missing: missing.keys().sorted() }
}

fn start_script(start: Start, log: Path, folder: Path, tools: Set<Text>) -> (exec.Child, Seal) {
  stand_ins = Session {
    search_path: start.search_path,
    mode: start.mode,
    inventory: start.inventory,
    log: io.real_path(log),
    log_heading: start.heading(),
    wrapper_pid: Process.pid(),
  }.install(folder, tools)

  seal = session.seal(folder)

  // A name with no slash is looked up on the new search path, so `sh` in `sh job` is a call too.
  script = start.command[0]
  child = supervisor.start(Launch {
    path: script,
    name: script,
    arguments: start.command[1..],
    variables: origin.variables(call_log.script_id) + [("PATH", path_for_script(start, stand_ins))],
  })

  (child, seal)
}

// A tool that's installed during the run has no stand-in. When recording, the script can still
// reach it. When enforcing, it mustn't, since nothing would check it.
fn path_for_script(start: Start, stand_ins: Str) -> Text {
  claim if start.mode == :enforcing { result == stand_ins }

  match start.mode {
    :recording => "{stand_ins}:{start.search_path}"
    :enforcing => stand_ins
  }
}

// A script often doesn't notice that a call was refused, as in the middle of a pipeline. Its output
// is then incomplete, so the run mustn't look like a success.
fn code_for_refusals(log: Path, heading: Str) -> u8 {
  claim if succeeds {
    any call_log.read(from) returned logged {
      identical(from, log)
        and logged.start.heading() == heading
        and result == if logged.ran_every_call() { 0 } else { 126 }
    }
  }

  logged = call_log.read(log)
  if logged.start.heading() != heading { fail io.error(log, :changed) }
  refusals = logged.calls.count(call => not call.is_allowed) + logged.launch_failures.size
  if refusals > 0 {
    return io.report(
      launch.cannot_run_code,
      "whichtools: the script exited with 0, but {refusals} of its calls didn't run",
    )
  }

  // A call only runs once its whole record is in the log.
  if logged.damaged_lines.is_empty() and logged.end?.has_lost_records == false { return 0 }
  io.report(
    launch.cannot_run_code,
    "whichtools: the script exited with 0, but the log may lack calls that didn't run",
  )
}

// After Ctrl-C, a shell's loop only stops if its command died of the signal too.
fn end_by_signal(number: u8) -> u8 {
  if SignalKind.of_number(number) is some(signal) and signal is :int | :term | :hup {
    Signals.exit_with_signal(signal)
  }

  128 + number
}
