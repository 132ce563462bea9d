// Starts programs as a shell would, with all of this process's streams, descriptors and variables.
import exec
import system { FsError, any_setting }

pub data Launch {
  path: Text,
  name: Text,  // what the program gets as its argv[0]
  arguments: List<Text>,
  variables: List<(Text, Text)>,  // set on top of those that it inherits
}

pub data CannotRun { path: Text, reason: FsError }

pub CannotRun is Shown {
  fn text(self) -> LogLine { "can't run {@path}: {@reason}" }
}

// These are the exit codes of env and of shells.
pub const own_failure_code: u8 = 125
pub const cannot_run_code: u8 = 126
pub const not_found_code: u8 = 127

pub fn CannotRun.exit_code(self) -> u8 {
  if @reason is :missing { not_found_code } else { cannot_run_code }
}

pub fn start_child(program: Launch) -> exec.Child {
  var started = exec.start(program.command(), program.options())
  if started is :not_runnable {
    shell = program.through_shell()
    started = exec.start(shell.command(), shell.options())
  }

  match take started {
    :started(child) => child
    :not_runnable => fail CannotRun { path: program.path, reason: :invalid }
    :failed(reason) => fail CannotRun { path: program.path, reason }
  }
}

// Turns this process into the program, and so only returns if that fails.
pub fn replace(program: Launch) -> CannotRun {
  // The command has the same path and arguments, or else has sh run those.
  claim before Launch.command(given) {
    (given.path == program.path and given.arguments == program.arguments)
      or (given.path == "/bin/sh" and given.arguments == ["--", program.path] + program.arguments)
  }

  var reason = exec.replace(program.command(), program.options())
  if reason is :invalid {
    shell = program.through_shell()
    reason = exec.replace(shell.command(), shell.options())
  }

  CannotRun { path: program.path, reason }
}

// The kernel won't run a script that has no #! line, but shells and execvp hand it to sh.
fn Launch.through_shell(self) -> Launch {
  Launch { ..self, path: "/bin/sh", name: "/bin/sh", arguments: ["--", @path] + @arguments }
}

fn Launch.command(self) -> Command { exec.any_program(@path, @arguments) }

fn Launch.options(self) -> exec.Start {
  variables = withheld_variables() + @variables
  exec.Start {
    input: :inherit,
    output: :inherit,
    error: :inherit,
    passes_inherited_fds: true,
    argv0: any_setting(@name),
    settings: variables.map(((name, value)) => exec.any_env(any_setting(name), value)),
    overrides: exec.any_start(),
  }
}

// The runtime keeps these from a child unless they're passed by name.
fn withheld_variables() -> List<(Text, Text)> {
  Env.names().filter(name => name.starts_with("STET_")).filter_map(name => {
    value: Text = "{try Env.get_any(name)}"
    (name, value)
  })
}
