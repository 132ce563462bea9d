// whichtools runs a script behind recording stand-ins, and holds its tools to an inventory.
import cli
import io
import ./approving
import ./call_log
import ./inventory
import ./launch { CannotRun, own_failure_code }
import ./report
import ./session
import ./stand_in
import ./wrapper

// A stand-in has no way to run a tool but the one that stand_in.serve's claims cover.
claim never uses launch.replace except [stand_in.serve]
claim never uses programs except [launch.replace, wrapper.run]

// A run is just what the command line asked for.
claim before wrapper.run(request) {
  any cli.read<Action>(_, _, _, _, _) returned action {
    action is :run(script, arguments, options)
      and (request.mode == :enforcing) == options.enforce
      and identical(request.inventory, options.inventory?.path())
      and identical(request.log, options.log.path())
      and request.command == ["{script.text()}"] + arguments.texts()
  }
}

// Lists the tools that a script calls, and holds them to an approved inventory.
type Action =
  | run(script: cli.Setting, arguments: cli.Rest, RunOptions)  // run a script, and log its calls
  | report(log: cli.File)  // show a run's calls and unused approvals
  | approve(tools: ToolNames, InventoryOption)  // save a copy of each tool, and approve it
  | approve_run(log: cli.File, InventoryOption)  // approve the tools that ran in a log
  | revoke(tools: ToolNames, InventoryOption)  // withdraw approvals
  | check(InventoryOption)  // compare approved tools with their copies

type ToolName = Text where not it.is_empty() and not it.has('/'), "has to be a name, and not a path"
type ToolNames = List<ToolName> where it.size > 0

data RunOptions {
  log: cli.File,         // a new file for the records
  inventory: cli.File?,  // check each tool against this inventory
  enforce: Bool,         // refuse a tool that's changed or unapproved
  wait: Duration?,       // give up on background jobs this long after the script ends
} where not enforce or inventory is not none, "--enforce needs --inventory"

data InventoryOption {
  inventory: cli.File,  // the inventory's folder
}

Action is cli.Cli
RunOptions is cli.Cli { log as "-l --log FILE", inventory as "-i --inventory FOLDER" }
InventoryOption is cli.Cli { inventory as "-i --inventory FOLDER" }

fn perform(action: Action) -> u8 {
  match action {
    :run(script, arguments, options) => return run(script.text(), arguments.texts(), options)
    :report(log) => return print_report(log.path())
    :approve(tools, options) => approving.approve(options.inventory.path(), tools)
    :approve_run(log, options) => approving.approve_run(options.inventory.path(), log.path())
    :revoke(tools, options) => inventory.revoke(options.inventory.path(), tools)
    :check(options) => if not approving.check(options.inventory.path()) { return 1 }
  }

  0
}

fn run(script: Str, arguments: [Text], options: RunOptions) -> u8 {
  request = wrapper.Request {
    command: ["{script}"] + arguments,
    log: options.log.path(),
    inventory: options.inventory?.path(),
    mode: if options.enforce { :enforcing } else { :recording },
    patience: options.wait else forever,
  }

  wrapper.run(request) catch e {
    code = if e is CannotRun(failure) { failure.exit_code() } else { own_failure_code }
    io.report(code, "whichtools: {e}")
  }
}

fn print_report(log: Path) -> u8 {
  claim if succeeds {
    any call_log.read(from) returned logged {
      identical(from, log) and result == if report.is_clean(logged) { 0 } else { 1 }
    }
  }

  logged = call_log.read(log)
  io.with_stdout(write => write(report.render(logged)))
  if report.is_clean(logged) { 0 } else { 1 }
}

fn main() -> u8 {
  // A run's exit code is the one that was chosen for it, and a run that failed doesn't exit with 0.
  claim every wrapper.run(_) returned code { result == code }
  claim if wrapper.run failed _ { result != 0 }

  // The same goes for a report.
  claim every print_report(_) returned code { result == code }
  claim if print_report failed _ { result != 0 }

  own = session.own_stand_in() catch e { return io.report(own_failure_code, "whichtools: {e}") }
  if own is some(link) { return stand_in.run(link) }

  action = cli.read<Action>("whichtools") catch e { return cli.report(e) }
  perform(action) catch e { io.report(2, "whichtools: {e}") }
}
