// Sees the script and its background jobs to their end, since they need the stand-ins until then.
import exec { Exec }
import io
import sockets { SignalQueue }
import unix { SignalKind }
import ./call_log { Ending }
import ./launch { CannotRun, Launch }

// The queue that's passed to `wait` has to receive these.
pub const watched: List<SignalKind> = [:chld, :term, :hup, :int, :quit, :usr1, :usr2]

pub data Outcome { ending: Ending, left_running: Size }

pub fn start(script: Launch) -> exec.Child {
  claim before launch.start_child(program) { program == script }

  // A background job whose parent exits becomes our child, so that we can wait for it.
  if Exec.adopt_orphans() is :failed(reason) { fail CannotRun { path: script.path, reason } }
  launch.start_child(script)
}

// Waits for the script, and then for up to `patience` for what it left in the background.
pub fn wait(script: exec.Child, signals: SignalQueue, patience: Duration) -> Outcome {
  var is_stopping = false
  while not Exec.has_ended(script) {
    signal = signals.next() else panic("there's no time limit, and nothing cancels this task")
    if is_passed_on(signal) { _ = Exec.signal(script, signal, false) }  // It may have just ended.
    if asks_to_stop(signal) { is_stopping = true }
    _ = reap_orphans()
  }

  ending: Ending = match exec.wait_for_end(script) {
    :exited(code) => :exited(u8(code))
    :killed(signal) => :killed(u8(signal))
    :gone | :timed_out => panic("the script has ended, and nothing else waits for it")
  }

  Outcome {
    ending,
    left_running: wait_for_orphans(signals, if is_stopping { 0s } else { patience }),
  }
}

// The terminal sends Ctrl-C and Ctrl-\ to the script itself, which mustn't get them twice.
fn is_passed_on(signal: SignalKind) -> Bool { signal is :term | :hup | :usr1 | :usr2 }

fn asks_to_stop(signal: SignalKind) -> Bool { signal is :term | :hup | :int | :quit }

// Returns how many are still running.
fn wait_for_orphans(signals: SignalQueue, patience: Duration) -> Size {
  began = Clock.monotonic()
  var has_explained = false
  loop {
    running = count_orphans()
    waited = Clock.monotonic() - began
    if running == 0 or waited >= patience { return running }
    if waited >= 2s and not has_explained {
      Log.line("whichtools: the script has ended; waiting for its background jobs (see --wait)")
      has_explained = true
    }

    if signals.next(wait: min(patience - waited, 1s)) is some(signal) and asks_to_stop(signal) {
      return count_orphans()
    }
  }
}

fn count_orphans() -> Size {
  loop {
    running = match Exec.adopted() {
      :ok(pids) => pids.size
      :failed(reason) => fail io.error("/proc", reason)
    }

    // One that exited while we counted may have left children that we missed.
    if not reap_orphans() { return running }
  }
}

// Returns whether any had exited. Until one is reaped, it looks alive to a script's `kill -0`.
fn reap_orphans() -> Bool {
  var found_any = false
  while Exec.reap() is :exited(..) | :killed(..) { found_any = true }
  found_any
}
