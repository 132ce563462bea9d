// The `approve`, `approve-run` and `check` commands.
import io
import ./call_log
import ./inspection
import ./quoting { quote }
import ./inventory { Approvals }
import ./search_path
import ./session

// Approves all of the named tools as they are now, or none of them.
pub fn approve(folder: Path, names: [Text]) {
  var approvals = Approvals()
  for name in names {
    path = find_tool(name) else fail search_path.NotFound { name }
    approvals[name] = inventory.save_copy(folder, path)
  }

  inventory.add(folder, approvals)
}

fn find_tool(name: Str) -> Text? {
  session.tool_behind(search_path.find(search_path.current(), name))
}

pub data NotAsLogged { name: Text }

pub NotAsLogged is Shown {
  fn text(self) -> LogLine {
    "{@name} isn't the same as when it was called, so nothing was approved"
  }
}

// Approves all of the tools that ran in a logged run, or none of them. Whoever asks for this has
// read that run's report, so each tool has to be just as it was then.
pub fn approve_run(folder: Path, log: Path) {
  // What's approved is every tool that was allowed, with the digest that was logged, and no other.
  claim before inventory.add(to, added) {
    identical(to, folder) and any call_log.read(from) returned logged {
      identical(from, log) and are_approvals_of(added, logged.calls)
    }
  }

  claim if succeeds { inventory.add returned _ } else { inventory.add never returned _ }

  var approvals = Approvals()
  calls = call_log.read(log).calls
  for at, call in calls {
    invariant are_approvals_of(approvals, calls[..at])

    if not call.is_allowed { continue }
    if not approvals.has(call.tool) {
      path = call.path else fail search_path.NotFound { name: call.tool }
      approvals[call.tool] = inventory.save_copy(folder, path)
    }

    if approvals.get(call.tool)?.sha256 != call.sha256 { fail NotAsLogged { name: call.tool } }
  }

  inventory.add(folder, approvals)
}

spec fn are_approvals_of(approvals: Approvals, calls: [call_log.Call]) -> Bool {
  (every name, _ in approvals {
    any call in calls { call.is_allowed and call.tool == name }
  })
    and every call in calls {
      if call.is_allowed {
        approvals.get(call.tool) is some(approval) and call.sha256 == approval.sha256
      }
    }
}

// Prints how each approved tool stands today, and returns whether all are as they were approved.
pub fn check(folder: Path) -> Bool {
  approved = inventory.load(folder)
  var all_match = true
  for name in approved.approvals.keys().sorted() {
    path = find_tool(name)
    verdict = inspection.inspect(approved, name, path).verdict
    io.write_stdout("{quote(name)}: {verdict.label}\n")
    if verdict != :approved { all_match = false }
  }

  all_match
}
