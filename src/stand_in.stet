// What this program does when it's called in a tool's place: it finds the real tool, checks it,
// records the call and then becomes the tool. So the tool keeps the process that its caller
// started, and signals, streams and exit codes need no passing on.
import codec
import io
import system { any_path }
import unix { Process }
import ./call_log { Call, LaunchFailure }
import ./contents
import ./inspection
import ./launch { Launch }
import ./origin
import ./policy
import ./search_path
import ./session { Session, StandIn }

// A tool such as ccache runs the first other file of its own name on the search path. That's its
// stand-in, which leads back to it. With no limit, the two would go on until the disk was full.
const max_depth = 1000

// This only returns, with an exit code, if the tool wasn't run.
pub fn run(stand_in: StandIn) -> u8 {
  // The call is served once, under its own run's settings, with this process's arguments.
  claim serve.calls.size <= 1
  claim before serve(settings, served, arguments) {
    served == stand_in
      and (any StandIn.load_session(link) returned loaded {
        link == stand_in and identical(loaded, settings)
      })
      and any Env.args returned given {
        arguments.size == given.size and every at, word in given { arguments[at] == "{word}" }
      }
  }

  // A call that the log lacks is never passed over in silence.
  claim serve returned _ or StandIn.mark_lost_record(stand_in) called
  claim result != 0

  arguments: List<Text> = Env.args().map(argument => "{argument}")
  serve(stand_in.load_session(), stand_in, arguments) catch e {
    stand_in.mark_lost_record() catch cause {
      io.print_error("whichtools: the report won't know of this call: {cause}")
    }

    io.report(launch.own_failure_code, "whichtools: can't record a call of {stand_in.tool}: {e}")
  }
}

fn serve(run: Session, stand_in: StandIn, arguments: [Text]) -> u8 {
  // What runs is the original search path's choice, with the caller's arguments.
  claim before launch.replace(program) {
    program.arguments == arguments and any search_path.find(searched, name) returned found {
      searched == run.search_path and name == stand_in.tool and found == program.path
    }
  }

  // In enforcing mode, the tool that this file leads to has passed its check.
  claim before launch.replace(program) {
    run.mode == :recording or any inspection.inspect(approved, name, path) returned found {
      identical(approved, run.inventory)
        and name == stand_in.tool
        and leads_to(program.path, path)
        and found.verdict == :approved
    }
  }

  // The log already says what is about to run.
  claim before launch.replace(program) {
    any call_log.append(_, _, record) returned _ {
      record is :call(logged)
        and logged.is_allowed
        and logged.tool == stand_in.tool
        and leads_to(program.path, logged.path)
        and logged.arguments == program.arguments
    }
  }

  // A call has one record, in its run's log. Only a launch failure can follow it.
  claim before call_log.append(log, heading, record) {
    identical(log, any_path(run.log))
      and heading == run.log_heading
      and if call_log.append called { record is :launch_failure(_) } else { record is :call(_) }
  }

  // In either mode, the record says just what was asked for, found and decided.
  claim before call_log.append(_, _, record) {
    if record is :call(logged) {
      logged.tool == stand_in.tool
        and logged.arguments == arguments
        and logged.is_allowed == policy.allows(run.mode, logged.verdict)
        and (any search_path.find(searched, name) returned found {
          searched == run.search_path and name == logged.tool and leads_to(found, logged.path)
        })
        and any inspection.inspect(approved, name, path) returned found {
          identical(approved, run.inventory)
            and name == logged.tool
            and path == logged.path
            and found.verdict == logged.verdict
            and found.sha256 == logged.sha256
        }
    }
  }

  // If this returns, the tool didn't run, and the log says so.
  claim if succeeds { has_logged_refusal() or has_logged_launch_failure() }

  // A call that's allowed is launched, unless it's nested too deep or its tool has just changed.
  claim if succeeds and launch.replace never called {
    has_logged_refusal()
      or (any origin.depth() returned depth { depth > 1000 })
      or (run.mode == :enforcing and has_seen_two_versions())
  }

  tool = stand_in.tool

  // Inside another run, the choice is that run's stand-in. Launching it lets both see the call.
  chosen = search_path.find(run.search_path, tool)
  real = session.tool_behind(chosen)
  checked_version = version_of(real)
  checked = inspection.inspect(run.inventory, tool, real)
  call = Call {
    id: codec.hex(Random.bytes(12)),
    at: Clock.now(),
    tool,
    arguments,
    path: real,
    sha256: checked.sha256,
    verdict: checked.verdict,
    is_allowed: policy.allows(run.mode, checked.verdict),
    origin: origin.of_this_process(run.wrapper_pid),
  }

  call_log.append(any_path(run.log), run.log_heading, :call(call))
  (some(file), some(_)) = (chosen, real) else return refuse(launch.not_found_code, call)
  if not call.is_allowed { return refuse(launch.cannot_run_code, call) }

  if origin.depth() > max_depth {
    return abandon(launch.cannot_run_code, run, call, "calls are nested over {max_depth} deep")
  }

  // The wait for the log may have been long enough for an upgrade to replace the tool.
  if run.mode == :enforcing and version_of(real) != checked_version {
    return abandon(launch.cannot_run_code, run, call, "it changed just after its check")
  }

  failure = launch.replace(Launch {
    path: file,
    name: name_for_tool(stand_in, file, own_name()),
    arguments,
    variables: origin.variables(call.id),
  })

  abandon(failure.exit_code(), run, call, "{failure.reason}")
}

spec fn leads_to(file: Str?, tool: Str?) -> Bool {
  any session.tool_behind(found) returned behind { found == file and behind == tool }
}

spec fn has_logged_refusal() -> Bool {
  any call_log.append(_, _, record) returned _ { record is :call(logged) and not logged.is_allowed }
}

spec fn has_logged_launch_failure() -> Bool {
  any call_log.append(_, _, first) returned _ {
    any call_log.append(_, _, second) returned _ {
      first is :call(logged) and second is :launch_failure(failure) and failure.call == logged.id
    }
  }
}

spec fn has_seen_two_versions() -> Bool {
  any version_of(_) returned first {
    any version_of(_) returned second { first != second }
  }
}

// Corrects the log, which says that the call was allowed, when its tool doesn't start after all.
fn abandon(code: u8, run: Session, call: Call, reason: Str) -> u8 {
  failure = LaunchFailure { call: call.id, reason }
  call_log.append(any_path(run.log), run.log_heading, :launch_failure(failure))
  io.report(code, "whichtools: can't run {call.tool}: {system.unquoted_line(reason)}")
}

fn refuse(code: u8, call: Call) -> u8 {
  io.report(code, "whichtools: refused {call.tool}: {system.unquoted_line(call.verdict.label)}")
}

fn version_of(file: Str?) -> contents.Version? { contents.version(any_path(try file)) }

fn own_name() -> Text {
  match Process.program_name() {
    :ok(name) => name
    :failed(reason) => fail io.error("/proc/self/cmdline", reason)
  }
}

// The tool gets its caller's argv[0], unless that would lead it back to the stand-in.
fn name_for_tool(stand_in: StandIn, real_path: Str, given_name: Str) -> Text {
  if given_name == stand_in.path
      or (looks_itself_up(stand_in.tool) and is_name_of(stand_in, given_name)) {
    real_path
  } else {
    given_name
  }
}

fn is_name_of(stand_in: StandIn, name: Str) -> Bool {
  file: Text? = if name.has('/') { name } else { search_path.find(search_path.current(), name) }
  name == stand_in.tool or (file is some(found) and session.stand_in_of(found) == stand_in)
}

// These find their own files by looking for argv[0] on the search path. If they found a stand-in,
// Python would silently leave its virtual environment, and GCC would have no compiler. A name may
// have a target before it and a version after it.
fn looks_itself_up(tool: Str) -> Bool {
  tool.starts_with("python")
    or tool.starts_with("pypy")
    or tool.split('-').any(word => word is "gcc" | "g++" | "cc" | "c++" | "cpp" | "gfortran")
}

expect looks_itself_up(each("python3.11", "cc", "x86_64-linux-gnu-gcc-12"))
expect not looks_itself_up(each("sort", "ccache"))
