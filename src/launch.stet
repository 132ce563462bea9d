// Starts programs as a shell would, with all of this process's streams, descriptors and variables.
import exec
import io
import system { FsError, any_path, any_setting }

pub data Launch {
  path: Text,
  name: Text,  // what the program gets as its argv[0]
  arguments: List<Text>,
  variables: List<(Text, Text)>,  // set on top of those that it inherits
}

pub data CannotRun { path: Text, reason: FsError }

pub CannotRun is Shown {
  fn text(self) -> LogLine { "can't run {@path}: {@reason}" }
}

// These are the exit codes of env and of shells.
pub const own_failure_code: u8 = 125
pub const cannot_run_code: u8 = 126
pub const not_found_code: u8 = 127

pub fn CannotRun.exit_code(self) -> u8 {
  if @reason is :missing { not_found_code } else { cannot_run_code }
}

pub fn start_child(program: Launch) -> exec.Child {
  claim before exec.start(command, _) {
    is_command_for(program, command, is_retry: exec.start called)
  }

  var started = exec.start(program.command(), program.options())
  if started is :not_runnable and is_text(program.path) {
    shell = program.through_shell()
    started = exec.start(shell.command(), shell.options())
  }

  match take started {
    :started(child) => child
    :not_runnable => fail CannotRun { path: program.path, reason: :invalid }
    :failed(reason) => fail CannotRun { path: program.path, reason }
  }
}

// Turns this process into the program, and so only returns if that fails.
pub fn replace(program: Launch) -> CannotRun {
  claim exec.replace called
  claim before exec.replace(command, _) {
    is_command_for(program, command, is_retry: exec.replace called)
  }

  var reason = exec.replace(program.command(), program.options())
  if reason is :invalid and is_text(program.path) {
    shell = program.through_shell()
    reason = exec.replace(shell.command(), shell.options())
  }

  CannotRun { path: program.path, reason }
}

// The first try has the program's own path and arguments, and a retry has sh run those, if the
// file is text. A command has no words if the system can't take one of them, and then never starts.
spec fn is_command_for(program: Launch, command: Command, is_retry: Bool) -> Bool {
  words = exec.argv_of(command)
  skipped = if is_retry { 2 } else { 0 }
  words.is_empty()
    or (words.size == skipped + 1 + program.arguments.size
      and (not is_retry
        or (words[0] == "/bin/sh" and words[1] == "--" and is_text(program.path) returned true))
      and words[skipped] == program.path
      and every at, argument in program.arguments { words[skipped + 1 + at] == argument })
}

// The kernel won't run a script that has no #! line, but shells and execvp hand it to sh.
fn Launch.through_shell(self) -> Launch {
  Launch { ..self, path: "/bin/sh", name: "/bin/sh", arguments: ["--", @path] + @arguments }
}

// A shell refuses a file that has a zero byte early in its first line, such as a program for
// another processor, and doesn't run its bytes as commands. Nor can it run one that can't be read.
fn is_text(path: Str) -> Bool {
  var start = [u8(0); 128]
  size = io.open(any_path(path)).read_at(0, edit start) catch _ { return false }
  not start[..size].cut('\n').0.has(0)
}

fn Launch.command(self) -> Command { exec.any_program(@path, @arguments) }

fn Launch.options(self) -> exec.Start {
  variables = withheld_variables() + @variables
  exec.Start {
    input: :inherit,
    output: :inherit,
    error: :inherit,
    passes_inherited_fds: true,
    argv0: any_setting(@name),
    settings: variables.map(((name, value)) => exec.any_env(any_setting(name), value)),
    overrides: exec.any_start(),
  }
}

// The runtime keeps these from a child unless they're passed by name.
fn withheld_variables() -> List<(Text, Text)> {
  Env.names().filter(name => name.starts_with("STET_")).filter_map(name => {
    value: Text = "{try Env.get_any(name)}"
    (name, value)
  })
}
